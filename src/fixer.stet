// The whole job, from a description's source to the fixed one. `calm` ends with the main steps.
import json { Json }
import ./capitals { are_due_capitals, find_capitals }
import ./dotting { Verdict, add_dots, is_in_match, only_gained_dots }
import ./draft { Draft, may_become_markup }
import ./glyphs { read_glyphs }
import ./labels { find_values }
import ./lexicon { Lexicon }
import ./recasing { covers, is_due, may_change, recase }
import ./review { Uncertain, list_uncertain }
import ./sentences { Place, find_places }
import ./shouting { find_shouting, is_capital_sentence, is_ordinary_sentence, is_sentence, typed }
import ./tokenizer { tokenize }
import ./tokens { Token }
import ./voices { is_ordinary_word }
import ./word_list { WordList }

pub data Fixed is Json { description: Text, uncertain: List<Uncertain> }

pub fn fix(source: Str, terms: Lexicon, list: WordList = WordList()) -> Fixed {
  // So all that `calm_with_list` and Draft claim of the letters is true of the description.
  claim calm_with_list(source, terms, list).text.is_written_as(result.description)

  calmed = calm_with_list(source, terms, list)
  uncertain = list_uncertain(
    calmed.text, calmed.tokens, calmed.places, calmed.is_shouting, calmed.undone, calmed.verdicts,
  )
  Fixed { description: calmed.text.write(), uncertain }
}

// The recased text, and what was found in it. `places`, `takes_capital` and `is_shouting` have
// an item for each token.
data Calmed {
  text: Draft,
  tokens: List<Token>,
  places: List<Place>,
  takes_capital: List<Bool>,
  is_shouting: List<Bool>,
  undone: Set<Size>,
  verdicts: Map<Size, Verdict> = Map(),
}
  where places.size == tokens.size,
    takes_capital.size == tokens.size,
    is_shouting.size == tokens.size

fn calm_with_list(source: Str, terms: Lexicon, list: WordList) -> Calmed {
  spec plain = calm(source, terms)

  // A list changes nothing but whether a typed I comes out as i or ı.
  claim only_gained_dots(result.text, plain.text)
  claim if list.is_empty() { result.text.chars == plain.text.chars }

  // A word that matches no entry, and its suffix, are recased as with no list. So is all else.
  claim every at in 0..plain.text.chars.size {
    result.text.chars[at] == plain.text.chars[at]
      or is_in_match(at, plain.text.glyphs, plain.tokens, plain.is_shouting, list)
  }

  var calmed = calm(source, terms)
  calmed.verdicts = add_dots(edit calmed.text, calmed.tokens, calmed.is_shouting, list)
  calmed
}

// Recases a description as with no word list.
fn calm(source: Str, terms: Lexicon) -> Calmed {
  claim result.text.source == source and result.text.glyphs == read_glyphs(source)
  claim result.tokens == tokenize(result.text.glyphs, terms)
  claim result.places == find_places(result.typed(), result.tokens)

  // A label changes no capital outside its value, and none but a word's inside it.
  claim are_due_capitals(
    result.takes_capital,
    result.typed(),
    result.tokens,
    result.places,
    find_values(result.typed(), result.tokens, result.places),
  )

  // Addresses, model codes and whatever isn't shouting stay as typed.
  claim every index, token in result.tokens {
    if not may_change(token) or not result.is_shouting[index] { result.keeps(token) }
  }

  // An ordinary word is left alone, and so is all of an ordinary sentence.
  claim every token in result.tokens {
    if is_ordinary_word(token, typed(token, result.typed())) { result.keeps(token) }
  }

  claim every end in 0..=result.tokens.size {
    every start in 0..end {
      if is_sentence(result.places, start, end)
          and is_ordinary_sentence(result.typed(), result.tokens[start..end]) {
        every index in start..end { result.keeps(result.tokens[index]) }
      }
    }
  }

  // Whatever is shouting is recased, and that includes all of a sentence in capitals.
  claim every index in 0..result.tokens.size {
    if result.is_shouting[index] { result.recases(index) }
  }

  claim every end in 0..=result.tokens.size {
    every start in 0..end {
      if is_sentence(result.places, start, end)
          and is_capital_sentence(result.typed(), result.tokens[start..end]) {
        every index in start..end { result.recases(index) }
      }
    }
  }

  // Nothing changes between the tokens.
  claim every at in 0..result.text.chars.size {
    result.text.chars[at] == result.text.glyphs[at].char
      or any token in result.tokens { covers(token, at) }
  }

  // Turkish never gets an i for an I, and a foreign word never gets an ı.
  claim every token in result.tokens {
    if token.kind is :word | :suffix {
      every at in token.start..token.end {
        if result.text.glyphs[at].char == 'I' {
          result.text.chars[at]
            != if result.text.glyphs[at].language == :turkish { 'i' } else { 'ı' }
        }
      }
    }
  }

  claim every at in 1..result.text.chars.size { not result.text.opens_new_tag(at) }

  var text = Draft(source)
  chars = text.glyphs.map(glyph => glyph.char)
  all_tokens = tokenize(text.glyphs, terms)
  places = find_places(chars, all_tokens)
  is_shouting = find_shouting(chars, all_tokens, places)
  is_in_value = find_values(chars, all_tokens, places)
  takes_capital = find_capitals(chars, all_tokens, places, is_in_value)

  recase(edit text, all_tokens, takes_capital, is_shouting)
  undone = Set.of(text.undo_new_markup())
  Calmed { text, tokens: all_tokens, places, takes_capital, is_shouting, undone }
}

spec fn Calmed.typed(self) -> [Char] { @text.glyphs.map(glyph => glyph.char) }

spec fn Calmed.keeps(self, token: Token) -> Bool {
  token.end <= @text.chars.size
    and every at in token.start..token.end { @text.chars[at] == @text.glyphs[at].char }
}

// Each character has its due case, unless it was left as typed so as not to become markup.
spec fn Calmed.recases(self, index: Int) -> Bool {
  require 0 <= index < @tokens.size

  token = @tokens[index]
  token.end <= @text.chars.size and every at in token.start..token.end {
    is_due(@text.chars[at], @text.glyphs[at], token, at, @takes_capital[index])
      or (@text.chars[at] == @text.glyphs[at].char
        and may_become_markup(@text.source, @text.glyphs, at))
  }
}
