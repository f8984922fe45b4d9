// Applies a word list to a recased description. Each Turkish I that was made small is ı by then, so
// all that's left is to add dots.
import ./draft { Draft }
import ./glyphs { Glyph }
import ./letters { in_case }
import ./tokens { Token, are_apart }
import ./word_list { WordList }
import ./words { is_turkish_letter, is_vowel }

// What a list makes of a word's doubt between i and ı.
pub type Verdict = settled | doubtful

// Returns the verdicts by their tokens' indexes. A word with none is judged as with no list.
pub fn add_dots(
  edit text: Draft,
  all_tokens: [Token],
  is_shouting: [Bool],
  list: WordList,
) -> Map<Size, Verdict> {
  require is_shouting.size == all_tokens.size
  proved require are_apart(all_tokens, text.glyphs.size)
  claim only_gained_dots(text, old text)
  claim if list.is_empty() { text.chars == old text.chars }
  claim every at in 0..text.chars.size {
    text.chars[at] == (old text.chars)[at]
      or is_in_match(at, text.glyphs, all_tokens, is_shouting, list)
  }

  var verdicts = Map<Size, Verdict>()
  if list.is_empty() { return verdicts }

  for index, token in all_tokens {
    if token.kind is not :word or not is_shouting[index] { continue }

    entries = entries_for(token.glyphs(text.glyphs), list, text.has_turkish_keyboard)
    if entries.is_empty() { continue }

    end = suffixed_end(all_tokens, index)
    if dot_word(edit text, token, end, entries) is some(verdict) { verdicts[index] = verdict }
  }

  verdicts
}

fn entries_for(word: [Glyph], list: WordList, has_turkish_keyboard: Bool) -> List<List<Char>> {
  if word.all(glyph => glyph.language == :foreign) { return [] }
  list.best_matches(word.map(glyph => glyph.char), has_turkish_keyboard)
}

// Returns where a word ends, along with any suffixes after it.
fn suffixed_end(all_tokens: [Token], word: Size) -> Size {
  claim any last in word..all_tokens.size {
    result == all_tokens[last].end
      and every index in word + 1..=last { all_tokens[index].kind is :suffix }
  }

  var last = word
  while last + 1 < all_tokens.size and all_tokens[last + 1].kind is :suffix { last += 1 }
  all_tokens[last].end
}

// The word's suffixes run on to `end`. If its entries disagree, it's left as it is.
fn dot_word(edit text: Draft, word: Token, end: Size, entries: [List<Char>]) -> Verdict? {
  claim only_gained_dots(text, old text)
  claim every at in 0..text.chars.size {
    text.chars[at] == (old text.chars)[at] or word.start <= at < end
  }

  typed = text.glyphs[word.start..end]
  dots = find_dots(typed, entries[0])
  if entries[1..].any(entry => find_dots(typed, entry) != dots) { return :doubtful }

  var lacks_dot = false
  for at in word.start..end {
    if not dots[at - word.start] { continue }

    // A capital gets none, and nor does one that would make markup.
    text.add_dot(at)
    if text.chars[at] != 'i' and text.glyphs[at].language == :turkish { lacks_dot = true }
  }

  if lacks_dot { return :doubtful }

  // Harmony is a guess, which is wrong for the ending of orijinaldir.
  for at in word.start + entries[0].size..word.end {
    if text.glyphs[at].char == 'I' and text.chars[at] == 'ı' { return none }
  }

  :settled
}

// Returns whether each glyph of a word and its suffixes is an I that stands for i. The entry spells
// the first ones, and the rest follow vowel harmony.
fn find_dots(typed: [Glyph], entry: [Char]) -> List<Bool> {
  var dots = List<Bool>(), follows_front_vowel = false
  for at, glyph in typed {
    letter = entry.get(at) else in_harmony(glyph, follows_front_vowel)
    if is_vowel(letter) { follows_front_vowel = letter is 'e' | 'i' | 'ö' | 'ü' }
    dots.push(glyph.char == 'I' and letter == 'i')
  }

  dots
}

fn in_harmony(glyph: Glyph, follows_front_vowel: Bool) -> Char {
  if glyph.char == 'I' and follows_front_vowel { return 'i' }
  in_case(glyph.char, :lower, glyph.language)
}

// Whether all that differs is that some typed I is i and not ı, and none of those opens a tag.
pub spec fn only_gained_dots(text: Draft, before: Draft) -> Bool {
  text.source == before.source
    and text.glyphs == before.glyphs
    and (every at in 0..text.chars.size {
      text.chars[at] == before.chars[at]
        or (text.glyphs[at].char == 'I' and before.chars[at] == 'ı' and text.chars[at] == 'i')
    })
    and every at in 1..text.chars.size {
      if text.opens_new_tag(at) { before.opens_new_tag(at) }
    }
}

// Whether a glyph is in a shouting word that matches an entry, or in a suffix after one.
pub spec fn is_in_match(
  at: Int,
  glyphs: [Glyph],
  all_tokens: [Token],
  is_shouting: [Bool],
  list: WordList,
) -> Bool {
  is_shouting.size == all_tokens.size and any first in 0..all_tokens.size {
    is_shouting[first]
      and is_matched(all_tokens[first], glyphs, list)
      and any last in first..all_tokens.size {
        all_tokens[first].start <= at < all_tokens[last].end
          and every index in first + 1..=last { all_tokens[index].kind is :suffix }
      }
  }
}

spec fn is_matched(token: Token, glyphs: [Glyph], list: WordList) -> Bool {
  has_turkish_keyboard = glyphs.any(glyph => is_turkish_letter(glyph.char))
  token.kind is :word
    and token.end <= glyphs.size
    and not entries_for(glyphs[token.start..token.end], list, has_turkish_keyboard).is_empty()
}
