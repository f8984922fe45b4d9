// Decides which stretches of a description are shouting.
part proofs/shouting

import unicode
import ./letters { key_of, key_set }
import ./sentences { Place }
import ./tokens { Token, are_apart }
import ./words { looks_like_long_word }

// In a mixed-case sentence, fewer capital words in a row than this are taken as emphasis.
const min_stretch_words = 3

// A heading or a sentence with no ordinary word in it needs only this many.
const min_heading_words = 2

// Turkish spelling keeps these small even in a heading.
const connectives = key_set("ve ile veya ya da de")

// What a token's case says about its sentence. A dot joins a joined word to an earlier capital one.
// A capital term is a name, a unit, a suffix or a doubtful code, and a small one is a name, an
// abbreviation or a connective. A small acronym is a term such as usb, whose form is in capitals.
table Voice          | is_capital_word: Bool | has_small_letters: Bool | counts_in_row: Bool {
  long_capital_word  | true                  | false                   | true
  short_capital_word | true                  | false                   | true
  long_joined_word   | true                  | false                   | false
  short_joined_word  | true                  | false                   | false
  capital_term       | false                 | false                   | false
  small_term         | false                 | true                    | false
  small_acronym      | false                 | true                    | false
  small_suffix       | false                 | true                    | false
  ordinary_word      | false                 | true                    | false
  colon              | false                 | false                   | false
  silent             | false                 | false                   | false
}

// Software that only knows ASCII leaves some letters small, as in GüZEL, and sellers type i for İ.
pub fn is_in_capitals(text: [Char]) -> Bool {
  claim result == (has_capital(text) and not looks_small(text))

  if not text.any(unicode.is_lower) { return text.any(unicode.is_upper) }
  text[1..].any(unicode.is_upper)
    and text.all(c => not unicode.is_lower(c) or c is 'ç' | 'ğ' | 'ı' | 'i' | 'ö' | 'ş' | 'ü' | 'ß')
}

// A word with a capital after its first letter counts the same, whether its seller typed İ or i.
pub proof fn either_dotted_i_counts_the_same(token: Token, dotted: [Char], typed_small: [Char]) {
  require has_capital(typed_small[min(1, typed_small.size)..])
  require dotted.size == typed_small.size and every at in 0..dotted.size {
    typed_small[at] == dotted[at] or (dotted[at] == 'İ' and typed_small[at] == 'i')
  }

  claim is_in_capitals(typed_small) == is_in_capitals(dotted)
  claim is_capital_word(token, typed_small) == is_capital_word(token, dotted)
}

pub fn is_capital_word(token: Token, text: [Char]) -> Bool {
  token.kind is :word and text.size > 1 and is_in_capitals(text)
}

pub fn is_ordinary(token: Token, text: [Char]) -> Bool { voice_of(token, text) == :ordinary_word }

fn is_connective(text: [Char]) -> Bool { connectives.has(key_of(text)) }

fn voice_of(token: Token, text: [Char]) -> Voice {
  claim is_voice_of(result, token, text)

  if is_capital_word(token, text) {
    is_long = looks_like_long_word(text)
    if token.join == :to_word {
      return if is_long { :long_joined_word } else { :short_joined_word }
    }

    return if is_long { :long_capital_word } else { :short_capital_word }
  }

  has_small_letters = text.any(unicode.is_lower)
  match token.kind {
    :word if has_small_letters => if is_connective(text) { :small_term } else { :ordinary_word }
    :suffix | :listed(_, _) | :quantity(_) if is_in_capitals(text) => :capital_term
    // These may really be shouted words, and only a shouting token's doubt is listed.
    :code | :address if token.doubt is not none and is_in_capitals(text) => :capital_term
    :listed(:unit, _) => :silent
    :listed(_, form) if has_small_letters => if is_in_capitals(form) {
      :small_acronym
    } else {
      :small_term
    }
    :suffix if has_small_letters => :small_suffix
    :symbol if text == [':'] => :colon
    else => :silent
  }
}

// Returns whether each token is in a shouting stretch. Only a certain start that isn't joined parts
// two sentences here, so that a wrong guess can't cut a capital word out of an ordinary sentence.
pub fn find_shouting(chars: [Char], all_tokens: [Token], places: [Place]) -> List<Bool> {
  proved require places.size == all_tokens.size and are_apart(all_tokens, chars.size)
  claim result.size == all_tokens.size

  // An ordinary word never shouts, whatever is around it.
  claim every at, token in all_tokens {
    if is_ordinary_word(token, typed(token, chars)) { not result[at] }
  }

  claim every end in 0..=all_tokens.size {
    every start in 0..end {
      if is_sentence(places, start, end) {
        is_judged(chars, all_tokens[start..end], result[start..end])
      }
    }
  }

  voices = all_tokens.map(token => voice_of(token, token.text(chars)))
  prove are_voices_of(voices, chars, all_tokens)
  var is_shouting = List.filled(voices.size, false), start = 0
  for end in 1..=voices.size {
    invariant is_shouting.size == voices.size and 0 <= start < end
    invariant start == 0 or start == voices.size or places[start] == :start
    invariant every at in start + 1..min(end, voices.size) { places[at] != :start }
    invariant every at in start..voices.size { not is_shouting[at] }

    invariant every last in 0..=start {
      every first in 0..last {
        if is_sentence(places, first, last) {
          is_judged(chars, all_tokens[first..last], is_shouting[first..last])
        }
      }
    }

    if end < voices.size and places[end] != :start { continue }
    flag_sentence(voices[start..end], edit is_shouting[start..end])
    proof rules_agree(chars, all_tokens[start..end], voices[start..end])
    prove is_judged(chars, all_tokens[start..end], is_shouting[start..end])
    start = end
  }

  is_shouting
}

fn flag_sentence(voices: [Voice], edit is_shouting: [Bool]) {
  require voices.size == is_shouting.size

  // An ordinary word and at most one word in capitals: no part of that sentence is shouting.
  claim if voices.has(:ordinary_word) and capital_words(voices) <= 1 {
    is_shouting == old is_shouting
  }

  // Nor is any part of a longer one, in which the capital words are only emphasis.
  claim if sounds_ordinary(voices) { is_shouting == old is_shouting }
  claim every at in 0..voices.size {
    if voices[at] == :ordinary_word { is_shouting[at] == (old is_shouting)[at] }
  }

  // A sentence with a word in capitals and no small letters is shouting from end to end.
  claim if capital_words(voices) > 0 and not voices.any(voice => voice.has_small_letters) {
    every flag in is_shouting { flag }
  }

  if is_all_capitals(voices) or is_loud_heading(voices) { return flag_all(edit is_shouting) }

  var heading_end = 0
  if voices.find(:colon) is some(colon) and is_loud_heading(voices[..colon]) {
    flag_all(edit is_shouting[..colon])
    heading_end = colon
  }

  var start = 0
  for end in 0..=voices.size {
    invariant start <= end
      and every at in start..min(end, voices.size) { voices[at] != :ordinary_word }
    invariant every at in 0..voices.size {
      if voices[at] == :ordinary_word { is_shouting[at] == (old is_shouting)[at] }
    }

    invariant if sounds_ordinary(voices) { is_shouting == old is_shouting and heading_end == 0 }

    if end < voices.size and voices[end] != :ordinary_word { continue }
    if has_loud_row(voices[start..end], heading_end - start) {
      flag_all(edit is_shouting[start..end])
    }

    start = end + 1
  }
}

fn is_all_capitals(voices: [Voice]) -> Bool {
  not voices.any(voice => voice.has_small_letters)
    and (capital_words(voices) > 0 or voices.has(:capital_term))
}

fn is_loud_heading(voices: [Voice]) -> Bool {
  not voices.has(:ordinary_word) and capital_words(voices) >= min_heading_words
}

// A small term parts a row, as in ZARA, MANGO ve KOTON, but doesn't end a stretch that has one. An
// acronym doesn't part it before `heading_end`, since a second fix would find that in capitals.
fn has_loud_row(voices: [Voice], heading_end: Int) -> Bool {
  claim if result { capital_words(voices) >= 3 }
  claim if result and heading_end <= 0 {
    any end in 0..=voices.size {
      any start in 0..=end {
        not has_small_term(voices[start..end]) and words_in_row(voices[start..end]) >= 3
      }
    }
  }

  var start = 0
  for end in 0..=voices.size {
    invariant if heading_end <= 0 {
      every at in start..min(end, voices.size) { voices[at] is not :small_term | :small_acronym }
    }

    ends_row = end == voices.size
      or voices[end] == :small_term
      or (voices[end] == :small_acronym and end >= heading_end)
    if not ends_row { continue }

    proof only_capital_words_count(voices[start..end])
    if is_loud_row(voices[start..end]) { return true }
    start = end + 1
  }

  false
}

// A row of short words may be a list of acronyms.
fn is_loud_row(voices: [Voice]) -> Bool {
  words_in_row(voices) >= min_stretch_words
    and voices.any(voice => voice is :long_capital_word | :long_joined_word)
}

fn words_in_row(voices: [Voice]) -> Int { voices.count(voice => voice.counts_in_row) }
fn capital_words(voices: [Voice]) -> Int { voices.count(voice => voice.is_capital_word) }

fn flag_all(edit is_shouting: [Bool]) {
  for edit flag in is_shouting { flag = true }
}

// The claims give the rules in terms of the letters that were typed, and spell out their numbers.
pub spec fn typed(token: Token, chars: [Char]) -> [Char] {
  if token.end <= chars.size { chars[token.start..token.end] } else { [] }
}

spec fn has_capital(text: [Char]) -> Bool {
  any c in text { unicode.is_upper(c) }
}

spec fn has_small(text: [Char]) -> Bool {
  any c in text { unicode.is_lower(c) }
}

// Güzel, güzel and McQueen do, and GüZEL and SiYAH don't.
spec fn looks_small(text: [Char]) -> Bool {
  (has_small(text) and not has_capital(text[1..])) or any c in text {
    unicode.is_lower(c) and c is not 'ç' | 'ğ' | 'ı' | 'i' | 'ö' | 'ş' | 'ü' | 'ß'
  }
}

pub spec fn is_ordinary_word(token: Token, text: [Char]) -> Bool {
  token.kind is :word and looks_small(text) and not is_connective(text)
}

spec fn is_loud_word(token: Token, text: [Char]) -> Bool {
  token.kind is :word and text.size > 1 and has_capital(text) and not looks_small(text)
}

// A word, a suffix, a name or an abbreviation with a small letter.
spec fn is_small_word(token: Token, text: [Char]) -> Bool {
  token.kind is :word | :suffix | :listed(_, _)
    and token.kind is not :listed(:unit, _)
    and has_small(text)
}

// Whether `start..end` runs from one certain start of a sentence to the next.
pub spec fn is_sentence(places: [Place], start: Int, end: Int) -> Bool {
  0 <= start < end <= places.size
    and (start == 0 or places[start] == :start)
    and (end == places.size or places[end] == :start)
    and every at in start + 1..end { places[at] != :start }
}

spec fn has_ordinary_word(chars: [Char], stretch: [Token]) -> Bool {
  any token in stretch { is_ordinary_word(token, typed(token, chars)) }
}

// A word, a name or an abbreviation that isn't in capitals.
spec fn parts_row(token: Token, text: [Char]) -> Bool {
  token.kind is :word | :listed(_, _) and token.kind is not :listed(:unit, _) and looks_small(text)
}

spec fn is_row(chars: [Char], stretch: [Token]) -> Bool {
  not any token in stretch { parts_row(token, typed(token, chars)) }
}

spec fn loud_words(chars: [Char], stretch: [Token]) -> Int {
  stretch.count(token => is_loud_word(token, typed(token, chars)))
}

// Those that dots join count as one.
spec fn separate_loud_words(chars: [Char], stretch: [Token]) -> Int {
  stretch.count(token => is_loud_word(token, typed(token, chars)) and token.join != :to_word)
}

// It has an ordinary word, never three capital words in a row, and no heading of two.
pub spec fn is_ordinary_sentence(chars: [Char], sentence: [Token]) -> Bool {
  has_ordinary_word(chars, sentence) and every end in 0..=sentence.size {
    every start in 0..=end {
      stretch = sentence[start..end]
      is_heading = start == 0
        and end < sentence.size
        and typed(sentence[end], chars) == [':']
        and not has_ordinary_word(chars, stretch)
      (not is_row(chars, stretch) or separate_loud_words(chars, stretch) < 3)
        and (not is_heading or loud_words(chars, stretch) < 2)
    }
  }
}

pub spec fn is_capital_sentence(chars: [Char], sentence: [Token]) -> Bool {
  (any token in sentence { is_loud_word(token, typed(token, chars)) })
    and not any token in sentence { is_small_word(token, typed(token, chars)) }
}

// No part of an ordinary sentence shouts, and all of one in capitals does.
pub spec fn is_judged(chars: [Char], sentence: [Token], is_shouting: [Bool]) -> Bool {
  (not is_ordinary_sentence(chars, sentence) or not is_shouting.has(true))
    and (not is_capital_sentence(chars, sentence) or not is_shouting.has(false))
}
