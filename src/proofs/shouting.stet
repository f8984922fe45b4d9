// Ties the rules about typed letters to the voices that the code goes by.
part of shouting

// The same as is_ordinary_sentence, of its voices.
spec fn sounds_ordinary(voices: [Voice]) -> Bool {
  voices.has(:ordinary_word) and every end in 0..=voices.size {
    every start in 0..=end {
      stretch = voices[start..end]
      is_heading = start == 0 and end < voices.size and voices[end] == :colon
      stretch.has(:ordinary_word)
        or ((has_small_term(stretch) or stretch.count(voice => voice.counts_in_row()) < 3)
          and (not is_heading or stretch.count(voice => voice.is_capital_word()) < 2))
    }
  }
}

spec fn has_small_term(voices: [Voice]) -> Bool {
  voices.has(:small_term) or voices.has(:small_acronym)
}

spec fn are_voices_of(voices: [Voice], chars: [Char], stretch: [Token]) -> Bool {
  voices.size == stretch.size and every at in 0..voices.size {
    is_voice_of(voices[at], stretch[at], typed(stretch[at], chars))
  }
}

proof fn only_capital_words_count(voices: [Voice]) {
  claim voices.count(voice => voice.counts_in_row())
    <= voices.count(voice => voice.is_capital_word())
}

proof fn counts_agree(chars: [Char], stretch: [Token], voices: [Voice]) {
  require are_voices_of(voices, chars, stretch)
  claim voices.count(voice => voice.is_capital_word()) == loud_words(chars, stretch)
  claim voices.count(voice => voice.counts_in_row()) == separate_loud_words(chars, stretch)
  claim voices.has(:ordinary_word) == has_ordinary_word(chars, stretch)
  claim (voices.has(:ordinary_word) or has_small_term(voices)) != is_row(chars, stretch)
}

proof fn rules_agree(chars: [Char], sentence: [Token], voices: [Voice]) {
  require are_voices_of(voices, chars, sentence)
  claim if is_ordinary_sentence(chars, sentence) { sounds_ordinary(voices) }
  claim if is_capital_sentence(chars, sentence) {
    voices.count(voice => voice.is_capital_word()) > 0
      and not voices.any(voice => voice.has_small_letters())
  }

  prove every end in 0..=voices.size {
    every start in 0..=end {
      voices[start..end].count(voice => voice.is_capital_word())
          == loud_words(chars, sentence[start..end])
        and voices[start..end].count(voice => voice.counts_in_row())
          == separate_loud_words(chars, sentence[start..end])
        and voices[start..end].has(:ordinary_word) == has_ordinary_word(chars, sentence[start..end])
        and (voices[start..end].has(:ordinary_word) or has_small_term(voices[start..end]))
          != is_row(chars, sentence[start..end])
    }
  } by {
    counts_agree(chars, sentence[start..end], voices[start..end])
  }
}
