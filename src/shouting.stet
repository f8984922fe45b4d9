// Decides which stretches of a description are shouting.
part claims/shouting, proofs/shouting

import ./sentences { Place }
import ./tokens { Token, are_apart }
import ./voices {
  Voice, is_loud_word, is_ordinary_word, is_small_word, is_voice_of, parts_row, voice_of,
}

// In a mixed-case sentence, fewer capital words in a row than this are taken as emphasis.
const min_stretch_words = 3

// A heading or a sentence with no ordinary word in it needs only this many.
const min_heading_words = 2

// Returns whether each token is in a shouting stretch. Only a certain start that isn't joined parts
// two sentences here, so that a wrong guess can't cut a capital word out of an ordinary sentence.
pub fn find_shouting(chars: [Char], all_tokens: [Token], places: [Place]) -> List<Bool> {
  proved require places.size == all_tokens.size and are_apart(all_tokens, chars.size)
  claim result.size == all_tokens.size

  // An ordinary word never shouts, whatever is around it.
  claim every at, token in all_tokens {
    if is_ordinary_word(token, typed(token, chars)) { not result[at] }
  }

  claim every end in 0..=all_tokens.size {
    every start in 0..end {
      if is_sentence(places, start, end) {
        is_judged(chars, all_tokens[start..end], result[start..end])
      }
    }
  }

  voices = all_tokens.map(token => voice_of(token, token.text(chars)))
  prove are_voices_of(voices, chars, all_tokens)
  var is_shouting = List.filled(voices.size, false), start = 0
  for end in 1..=voices.size {
    invariant is_shouting.size == voices.size and 0 <= start < end
    invariant start == 0 or start == voices.size or places[start] == :start
    invariant every at in start + 1..min(end, voices.size) { places[at] != :start }
    invariant every at in start..voices.size { not is_shouting[at] }

    invariant every last in 0..=start {
      every first in 0..last {
        if is_sentence(places, first, last) {
          is_judged(chars, all_tokens[first..last], is_shouting[first..last])
        }
      }
    }

    if end < voices.size and places[end] != :start { continue }
    flag_sentence(voices[start..end], edit is_shouting[start..end])
    proof rules_agree(chars, all_tokens[start..end], voices[start..end])
    prove is_judged(chars, all_tokens[start..end], is_shouting[start..end])
    start = end
  }

  is_shouting
}

fn flag_sentence(voices: [Voice], edit is_shouting: [Bool]) {
  require voices.size == is_shouting.size

  // No part of a sentence is shouting if its capital words are only emphasis.
  claim if sounds_ordinary(voices) { is_shouting == old is_shouting }
  claim every at in 0..voices.size {
    if voices[at] == :ordinary_word { is_shouting[at] == (old is_shouting)[at] }
  }

  // A sentence with a word in capitals and no small letters is shouting from end to end.
  claim if capital_words(voices) > 0 and not voices.any(voice => voice.has_small_letters()) {
    every flag in is_shouting { flag }
  }

  if is_all_capitals(voices) or is_loud_heading(voices) { return flag_all(edit is_shouting) }

  // In a mixed-case sentence, a heading may shout, and so may each stretch between ordinary words.
  var heading_end: Size = 0
  if voices.find(:colon) is some(colon) and is_loud_heading(voices[..colon]) {
    flag_all(edit is_shouting[..colon])
    heading_end = colon
  }

  var start = 0
  for end in 0..=voices.size {
    invariant start <= end
      and every at in start..min(end, voices.size) { voices[at] != :ordinary_word }
    invariant every at in 0..voices.size {
      if voices[at] == :ordinary_word { is_shouting[at] == (old is_shouting)[at] }
    }

    invariant if sounds_ordinary(voices) { is_shouting == old is_shouting and heading_end == 0 }

    if end < voices.size and voices[end] != :ordinary_word { continue }

    // A loud heading has no ordinary word, so all of it is in the first stretch.
    heading_size = if start == 0 { heading_end } else { 0 }
    if has_loud_row(voices[start..end], heading_size) { flag_all(edit is_shouting[start..end]) }
    start = end + 1
  }
}

fn is_all_capitals(voices: [Voice]) -> Bool {
  not voices.any(voice => voice.has_small_letters())
    and (capital_words(voices) > 0 or voices.has(:capital_term))
}

fn is_loud_heading(voices: [Voice]) -> Bool {
  not voices.has(:ordinary_word) and capital_words(voices) >= min_heading_words
}

// A small term parts a row, as in ZARA, MANGO ve KOTON, but doesn't end a stretch that has one. An
// acronym doesn't part it in a loud heading, since a second fix would find that in capitals. The
// first `heading_size` voices are in such a heading.
fn has_loud_row(voices: [Voice], heading_size: Size) -> Bool {
  claim if result { capital_words(voices) >= 3 }
  claim if result and heading_size == 0 {
    any end in 0..=voices.size {
      any start in 0..=end {
        not has_small_term(voices[start..end]) and words_in_row(voices[start..end]) >= 3
      }
    }
  }

  var start = 0
  for end in 0..=voices.size {
    invariant if heading_size == 0 {
      every at in start..min(end, voices.size) { voices[at] is not :small_term | :small_acronym }
    }

    ends_row = end == voices.size
      or voices[end] == :small_term
      or (voices[end] == :small_acronym and end >= heading_size)
    if not ends_row { continue }

    proof only_capital_words_count(voices[start..end])
    if is_loud_row(voices[start..end]) { return true }
    start = end + 1
  }

  false
}

// A row of short words may be a list of acronyms.
fn is_loud_row(voices: [Voice]) -> Bool {
  words_in_row(voices) >= min_stretch_words
    and voices.any(voice => voice is :capital_word(word) and word.is_long)
}

fn words_in_row(voices: [Voice]) -> Int { voices.count(voice => voice.counts_in_row()) }
fn capital_words(voices: [Voice]) -> Int { voices.count(voice => voice.is_capital_word()) }

fn flag_all(edit is_shouting: [Bool]) {
  for edit flag in is_shouting { flag = true }
}
