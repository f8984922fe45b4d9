// Applies a word list to a recased description. Each Turkish I that was made small is ı by then, so
// all that's left is to add dots.
import ./draft { Draft }
import ./glyphs { Glyph }
import ./letters { in_case }
import ./tokens { Token }
import ./word_list { WordList }
import ./words { is_turkish_letter, is_vowel }

pub fn add_dots(edit text: Draft, all_tokens: [Token], is_shouting: [Bool], list: WordList) {
  require is_shouting.size == all_tokens.size

  if list.is_empty() { return }

  has_turkish_keyboard = text.glyphs.any(glyph => is_turkish_letter(glyph.char))
  for index, token in all_tokens {
    if token.kind is not :word or not is_shouting[index] { continue }

    word = text.glyphs[token.start..token.end]
    if word.all(glyph => glyph.language == :foreign) { continue }

    entries = list.best_matches(word.map(glyph => glyph.char), has_turkish_keyboard)
    if not entries.is_empty() {
      dot_word(edit text, token, suffixed_end(all_tokens, index), entries)
    }
  }
}

// Returns where a word ends, along with any suffixes after it.
fn suffixed_end(all_tokens: [Token], word: Size) -> Size {
  var last = word
  while last + 1 < all_tokens.size and all_tokens[last + 1].kind is :suffix { last += 1 }
  all_tokens[last].end
}

// The word's suffixes run on to `end`. If its entries disagree, it's left as it is.
fn dot_word(edit text: Draft, word: Token, end: Size, entries: [List<Char>]) {
  typed = text.glyphs[word.start..end]
  dots = find_dots(typed, entries[0])
  if entries[1..].any(entry => find_dots(typed, entry) != dots) { return }

  for at in word.start..end {
    if dots[at - word.start] { text.add_dot(at) }
  }
}

// Returns whether each glyph of a word and its suffixes is an I that stands for i. The entry spells
// the first ones, and the rest follow vowel harmony.
fn find_dots(typed: [Glyph], entry: [Char]) -> List<Bool> {
  var dots = List<Bool>(), follows_front_vowel = false
  for at, glyph in typed {
    letter = entry.get(at) else in_harmony(glyph, follows_front_vowel)
    if is_vowel(letter) { follows_front_vowel = letter is 'e' | 'i' | 'ö' | 'ü' }
    dots.push(glyph.char == 'I' and letter == 'i')
  }

  dots
}

fn in_harmony(glyph: Glyph, follows_front_vowel: Bool) -> Char {
  if glyph.char == 'I' and follows_front_vowel { return 'i' }
  in_case(glyph.char, :lower, glyph.language)
}
