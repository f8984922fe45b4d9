// Decides which stretches of a description are shouting.
import unicode
import ./letters { key_of, key_set }
import ./sentences { Place }
import ./tokens { Token }
import ./words { looks_like_long_word }

// In a mixed-case sentence, fewer capital words in a row than this are taken as emphasis.
const min_stretch_words = 3

// A heading or a sentence with no ordinary word in it needs only this many.
const min_heading_words = 2

// Turkish spelling keeps these small even in a heading.
const connectives = key_set("ve ile veya ya da de")

// What a token's case says about its sentence.
table Voice          | is_capital_word: Bool | has_small_letters: Bool {
  long_capital_word  | true                  | false
  short_capital_word | true                  | false
  capital_term       | false                 | false  // a name, a unit or a suffix
  small_term         | false                 | true   // a name, a suffix or a connective
  ordinary_word      | false                 | true
  colon              | false                 | false
  silent             | false                 | false
}

// Software that only knows ASCII leaves some letters small, as in GüZEL.
pub fn is_in_capitals(text: [Char]) -> Bool {
  if not text.any(unicode.is_lower) { return text.any(unicode.is_upper) }
  text[1..].any(unicode.is_upper)
    and text.all(c => not unicode.is_lower(c) or c is 'ç' | 'ğ' | 'ı' | 'ö' | 'ş' | 'ü' | 'ß')
}

pub fn is_capital_word(token: Token, text: [Char]) -> Bool {
  token.kind is :word and text.size > 1 and is_in_capitals(text)
}

fn voice_of(token: Token, text: [Char]) -> Voice {
  if is_capital_word(token, text) {
    return if looks_like_long_word(text) { :long_capital_word } else { :short_capital_word }
  }

  has_small_letters = text.any(unicode.is_lower)
  match token.kind {
    :word if has_small_letters => if connectives.has(key_of(text)) {
      :small_term
    } else {
      :ordinary_word
    }
    :suffix | :listed(_, _) | :quantity(_) if is_in_capitals(text) => :capital_term
    :listed(:unit, _) => :silent
    :suffix | :listed(_, _) if has_small_letters => :small_term
    :symbol if text == [':'] => :colon
    else => :silent
  }
}

// Returns whether each token is in a shouting stretch. Only a certain start parts two sentences
// here, so that a wrong guess can't cut a capital word out of an ordinary sentence.
pub fn find_shouting(chars: [Char], all_tokens: [Token], places: [Place]) -> List<Bool> {
  voices = all_tokens.map(token => voice_of(token, chars[token.start..token.end]))
  var is_shouting = List.filled(voices.size, false), start = 0
  for end in 1..=voices.size {
    if end < voices.size and places[end] != :start { continue }
    mark_sentence(voices[start..end], edit is_shouting[start..end])
    start = end
  }

  is_shouting
}

fn mark_sentence(voices: [Voice], edit is_shouting: [Bool]) {
  require voices.size == is_shouting.size

  // An ordinary word and at most one word in capitals: no part of that sentence is shouting.
  claim if voices.has(:ordinary_word) and capital_words(voices) <= 1 {
    is_shouting == old is_shouting
  }

  // A sentence with a word in capitals and no small letters is shouting from end to end.
  claim if capital_words(voices) > 0 and not voices.any(voice => voice.has_small_letters) {
    every flag in is_shouting { flag }
  }

  if is_all_capitals(voices) or is_loud_heading(voices) { return mark(edit is_shouting) }
  if voices.find(:colon) is some(colon) and is_loud_heading(voices[..colon]) {
    mark(edit is_shouting[..colon])
  }

  var start = 0
  for end in 0..=voices.size {
    if end < voices.size and voices[end] != :ordinary_word { continue }
    if is_loud_stretch(voices[start..end]) { mark(edit is_shouting[start..end]) }
    start = end + 1
  }
}

fn is_all_capitals(voices: [Voice]) -> Bool {
  not voices.any(voice => voice.has_small_letters)
    and (capital_words(voices) > 0 or voices.has(:capital_term))
}

fn is_loud_heading(voices: [Voice]) -> Bool {
  not voices.has(:ordinary_word) and capital_words(voices) >= min_heading_words
}

// A row of short words may be a list of acronyms.
fn is_loud_stretch(voices: [Voice]) -> Bool {
  capital_words(voices) >= min_stretch_words and voices.has(:long_capital_word)
}

fn capital_words(voices: [Voice]) -> Int { voices.count(voice => voice.is_capital_word) }

fn mark(edit is_shouting: [Bool]) {
  for edit flag in is_shouting { flag = true }
}
