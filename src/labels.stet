// Finds the names that follow a label such as YAZAR: or MARKA:.
import ./letters { is_word_char, key_of, key_set }
import ./punctuation { links_word }
import ./scanning { is_at, run_start }
import ./sentences { Place }
import ./tokens { Token }

const label_words = key_set("marka yazar çevirmen cevirmen yayınevi üretici uretici")

type Stage = outside | after_label | in_value

// Returns whether each token is in a label's value.
pub fn find_values(chars: [Char], all_tokens: [Token], places: [Place]) -> List<Bool> {
  require places.size == all_tokens.size
  claim result.size == all_tokens.size
  claim every at in 0..result.size {
    if result[at] { is_in_reach(chars, all_tokens, places, at) }
  }

  headings = find_headings(chars, all_tokens)
  var is_in_value = List<Bool>(), stage: Stage = :outside
  for at, token in all_tokens {
    invariant if stage == :after_label { follows_label(chars, all_tokens, at) }
    invariant if stage == :in_value { at > 0 and is_in_reach(chars, all_tokens, places, at - 1) }

    if headings.has(at) {
      stage = :outside
    } else if stage == :after_label and not token.is_punctuation() {
      stage = :in_value
    } else if stage == :in_value and ends_value(chars, token, places[at]) {
      stage = :outside
    }

    is_in_value.push(stage == :in_value)
    if is_colon(chars, token) and at > 0 and is_label(chars, all_tokens[at - 1]) {
      stage = :after_label
    }
  }

  is_in_value
}

fn ends_value(chars: [Char], token: Token, place: Place) -> Bool {
  place is :start | :joined_start | :likely_start
    or (token.kind is :symbol and chars[token.start] is ';' | '(' | '[' | '{')
}

// A label may end a longer token, as in X200-MARKA.
fn is_label(chars: [Char], token: Token) -> Bool {
  text = token.text(chars)
  token.kind is not :address | :suffix
    and label_words.has(key_of(text[run_start(text, text.size, is_word_char)..]))
}

fn is_colon(chars: [Char], token: Token) -> Bool {
  token.kind is :symbol and chars[token.start] == ':'
}

// Returns the index of the first token of each word that has a colon next.
fn find_headings(chars: [Char], all_tokens: [Token]) -> Set<Size> {
  var headings = Set<Size>()
  for colon in 1..all_tokens.size {
    last = all_tokens[colon - 1]
    if not is_colon(chars, all_tokens[colon]) or last.is_punctuation() { continue }

    start = if is_label(chars, last) { last.start } else { start_of_word(chars, last.start) }
    headings.add(all_tokens.partition_point(token => token.end <= start))
  }

  headings
}

// A word takes in its suffixes and its hyphenated parts, as E-POSTA does.
fn start_of_word(chars: [Char], at: Size) -> Size {
  var start = run_start(chars, at, is_word_char)
  while is_at(chars, start - 1, links_word) and is_at(chars, start - 2, is_word_char) {
    start = run_start(chars, start - 1, is_word_char)
  }

  start
}

// Whether a label and its colon come before the token at `at`, with only punctuation between.
spec fn follows_label(chars: [Char], all_tokens: [Token], at: Int) -> Bool {
  at <= all_tokens.size and any colon in 1..at {
    all_tokens[colon - 1].end <= chars.size
      and all_tokens[colon].start < chars.size
      and is_label(chars, all_tokens[colon - 1])
      and is_colon(chars, all_tokens[colon])
      and every between in colon + 1..at { all_tokens[between].is_punctuation() }
  }
}

// Whether a label's next word is at `at`, or runs on to it with no new sentence, semicolon or
// opening bracket.
spec fn is_in_reach(chars: [Char], all_tokens: [Token], places: [Place], at: Int) -> Bool {
  at < all_tokens.size and at < places.size and any first in 0..=at {
    follows_label(chars, all_tokens, first)
      and not all_tokens[first].is_punctuation()
      and every next in first + 1..=at {
        (not places[next].is_start or places[next] == :after_initial)
          and not (all_tokens[next].kind is :symbol
            and chars.get(all_tokens[next].start) is some(';') | some('(') | some('[') | some('{'))
      }
  }
}
