// Reads the one token that starts at a position, in text that has no address.
import ./codes { end_of_chain, is_code }
import ./doubts { doubt_if }
import ./glyphs { Glyph, block_break, line_break }
import ./items { starts_item }
import ./letters { Language, is_letter, is_word_char, key }
import ./lexicon { Lexicon, Match }
import ./numbers { is_percentage_or_count }
import ./pieces { Reading }
import ./punctuation { is_apostrophe }
import ./quantities { quantity_at, starts_counted_word }
import ./rates { divisor_after, divisor_at }
import ./scanning { is_at, is_gap, run_end, run_start }
import ./tokens { Kind, Token }
import ./units { bare_unit_at, has_unit, looks_like_unit }
import ./words { holds_word, looks_like_acronym, may_be_code_part, may_be_series }

// The text up to the next address, so that no other token can reach into one.
pub data Prose {
  chars: [Char],
  visible: [Glyph],
  terms: read Lexicon,
  sizes: Set<Size>,
  non_items: read Set<Size>,
}

// `earlier` has the tokens so far, and `chain_end` is the end of the latest chain. Remembering that
// saves reading a long chain again from each of its words.
pub fn Prose.token_at(
  self,
  start: Size,
  earlier: [Token],
  reading: Reading,
  edit chain_end: Size,
) -> Token {
  claim result.start == start and result.end <= @chars.size

  if is_word_char(@chars[start]) {
    return @word_or_code_at(start, earlier, reading, edit chain_end)
  }

  follows_word = earlier.last() is some(last) and last.end == start and not last.is_punctuation()
  @punctuation_at(start, follows_word)
}

fn Prose.punctuation_at(self, start: Size, follows_word: Bool) -> Token {
  claim result.start == start and result.end <= @chars.size

  symbol = @chars[start]
  if follows_word and is_apostrophe(symbol) and is_at(@chars, start + 1, is_letter) {
    return Token { kind: :suffix, start, end: run_end(@chars, start + 1, is_letter) }
  }

  // A listed name may start with punctuation, as .NET does, but a row of dashes isn't a name.
  if not follows_word
      and @terms.match_at(@chars, start) is some(term)
      and term.form.any(is_letter) {
    return listed_token(term, start)
  }

  kind: Kind = if symbol == line_break {
    :line_break
  } else if symbol == block_break {
    :block_break
  } else {
    :symbol
  }

  Token { kind, start, end: start + 1 }
}

// Reads a token that starts with a letter or a digit.
fn Prose.word_or_code_at(
  self,
  start: Size,
  earlier: [Token],
  reading: Reading,
  edit chain_end: Size,
) -> Token {
  claim result.start == start and result.end <= @chars.size

  // 1. Read it by itself. It's the longest of the things that have a known form, or else a word.
  divisor = divisor_at(@chars, start, earlier)
  quantity = @quantity_token_at(start)
  is_divisor = divisor is not none
  is_count = quantity is some(number) and starts_counted_word(@chars, number.end, @terms, reading)
  known = longer(longer(@term_at(start), divisor), quantity)
  known_end = known?.end else start
  token = known else @word_at(start)

  // 2. No chain starts inside another, at either unit of a rate, or at the number of a list's item.
  stands_alone = start < chain_end
    or is_divisor
    or divisor_after(@chars, token) is not none
    or starts_item(@chars, start, @terms, @non_items)
  if stands_alone { return token }

  // 3. Read the chain. If it's a code, and is longer than what's known, it's the token instead.
  chain_end = end_of_chain(@chars, start, @terms, reading, is_count)
  chain = @chars[start..chain_end]
  if is_count or chain_end <= known_end or not is_code(chain) { return token }

  Token { kind: :code, start, end: chain_end, doubt: doubt_if(holds_word(chain), :code) }
}

// The first wins a tie.
fn longer(take first: Token?, take second: Token?) -> Token? {
  if (second?.end else 0) > (first?.end else 0) { second } else { first }
}

fn Prose.term_at(self, start: Size) -> Token? {
  claim if result is some(token) { token.start == start and token.end <= @chars.size }

  listed_token(try @terms.match_at(@chars, start), start)
}

fn Prose.quantity_token_at(self, start: Size) -> Token? {
  claim if result is some(token) { token.start == start and token.end <= @chars.size }

  quantity = try quantity_at(@chars, start, @terms, @sizes)
  end = quantity.end()
  doubt = doubt_if(quantity.is_doubtful, :unit)
  Token { kind: :quantity(quantity.form), start, end, doubt }
}

fn listed_token(term: Match, start: Size) -> Token {
  Token { kind: :listed(term.role, term.form), start, end: start + term.form.size }
}

fn Prose.word_at(self, start: Size) -> Token {
  claim result.start == start and result.end <= @chars.size

  end = run_end(@chars, start, is_word_char)
  word = @chars[start..end]
  language = @visible[start].language
  if not word.all(is_letter) or looks_like_unit(word) { return Token { kind: :code, start, end } }

  if word.size == 1 { return @letter_at(start, language) }

  precedes_model = @is_model_number(run_end(@chars, end, is_gap))
  if not precedes_model and bare_unit_at(@chars, start, end) is some(unit) {
    return listed_token(unit, start)
  }

  is_in_code = may_be_code_part(word)
    and not @terms.is_dotted_word(word)
    and (precedes_model or @follows_model_number(start) or @is_linked_to_acronym(start, end))
  if is_in_code or looks_like_acronym(word, language) {
    return Token { kind: :code, start, end, doubt: :acronym }
  }

  may_name_series = precedes_model and may_be_series(word)
  Token { kind: :word, start, end, doubt: doubt_if(may_name_series, :acronym) }
}

fn Prose.follows_model_number(self, start: Size) -> Bool {
  @is_model_number(run_start(@chars, run_start(@chars, start, is_gap), c => c.is_digit()))
}

// Whether a hyphen links the word to an acronym or a consonant, as in AF-S.
fn Prose.is_linked_to_acronym(self, start: Size, end: Size) -> Bool {
  var parts = List<[Char]>()
  if @chars.get(start - 1) == '-' {
    parts.push(@chars[run_start(@chars, start - 1, is_letter)..start - 1])
  }

  if @chars.get(end) == '-' {
    parts.push(@chars[end + 1..run_end(@chars, end + 1, is_letter)])
  }

  parts.any(part => not part.is_empty() and looks_like_acronym(part, :turkish))
}

// A model's number has at least three digits, which may have a dot among them, and no unit.
// It's never a percentage or a count.
fn Prose.is_model_number(self, start: Size) -> Bool {
  var end = run_end(@chars, start, c => c.is_digit())
  if end > start and @chars.get(end) == '.' { end = run_end(@chars, end + 1, c => c.is_digit()) }
  @chars[start..end].count(c => c.is_digit()) >= 3
    and not has_unit(@chars, start)
    and not is_percentage_or_count(@chars, start)
}

// A letter by itself usually names a type, as in V YAKA and C VİTAMİNİ, or is an initial, as in
// T.C.
fn Prose.letter_at(self, start: Size, language: Language) -> Token {
  var initials_end = start
  while is_at(@chars, initials_end, is_letter) and @chars.get(initials_end + 1) == '.' {
    initials_end += 2
  }

  if initials_end > start + 2 { return Token { kind: :code, start, end: initials_end } }

  end = start + 1
  match (key(@chars[start]), language) {
    ('o', :turkish) => Token { kind: :word, start, end }
    ('e', _) if @chars.get(end) == '-' => Token { kind: :word, start, end }
    ('a', :foreign) => Token { kind: :word, start, end, doubt: :acronym }
    else => Token { kind: :code, start, end }
  }
}
