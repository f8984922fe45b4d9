// The wording of the claims about shouting. It gives the rules in terms of the letters that were
// typed, and spells out their numbers.
part of shouting

pub spec fn typed(token: Token, chars: [Char]) -> [Char] {
  if token.end <= chars.size { chars[token.start..token.end] } else { [] }
}

// Whether `start..end` runs from one certain start of a sentence to the next.
pub spec fn is_sentence(places: [Place], start: Int, end: Int) -> Bool {
  0 <= start < end <= places.size
    and (start == 0 or places[start] == :start)
    and (end == places.size or places[end] == :start)
    and every at in start + 1..end { places[at] != :start }
}

spec fn has_ordinary_word(chars: [Char], stretch: [Token]) -> Bool {
  any token in stretch { is_ordinary_word(token, typed(token, chars)) }
}

spec fn is_row(chars: [Char], stretch: [Token]) -> Bool {
  not any token in stretch { parts_row(token, typed(token, chars)) }
}

spec fn loud_words(chars: [Char], stretch: [Token]) -> Int {
  stretch.count(token => is_loud_word(token, typed(token, chars)))
}

// Those that dots join count as one.
spec fn separate_loud_words(chars: [Char], stretch: [Token]) -> Int {
  stretch.count(token => is_loud_word(token, typed(token, chars)) and token.join != :to_word)
}

// It has an ordinary word, never three capital words in a row, and no heading of two.
pub spec fn is_ordinary_sentence(chars: [Char], sentence: [Token]) -> Bool {
  has_ordinary_word(chars, sentence) and every end in 0..=sentence.size {
    every start in 0..=end {
      stretch = sentence[start..end]
      is_heading = start == 0
        and end < sentence.size
        and typed(sentence[end], chars) == [':']
        and not has_ordinary_word(chars, stretch)
      (not is_row(chars, stretch) or separate_loud_words(chars, stretch) < 3)
        and (not is_heading or loud_words(chars, stretch) < 2)
    }
  }
}

pub spec fn is_capital_sentence(chars: [Char], sentence: [Token]) -> Bool {
  (any token in sentence { is_loud_word(token, typed(token, chars)) })
    and not any token in sentence { is_small_word(token, typed(token, chars)) }
}

// No part of an ordinary sentence shouts, and all of one in capitals does.
pub spec fn is_judged(chars: [Char], sentence: [Token], is_shouting: [Bool]) -> Bool {
  (not is_ordinary_sentence(chars, sentence) or not is_shouting.has(true))
    and (not is_capital_sentence(chars, sentence) or not is_shouting.has(false))
}
