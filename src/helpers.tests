// What the tests share. They all go through the real steps, from a description's source.
import ./fixer { Fixed, fix }
import ./glyphs { Glyph, read_glyphs }
import ./letters { in_case, text_of }
import ./lexicon { Lexicon }
import ./sentences { Place, find_places }
import ./tokenizer { tokenize }
import ./tokens { Token }
import ./word_list { WordList }

pub const built_in = Lexicon.built_in()

// `names` is what a --names file holds.
pub fn with_names(names: Str) -> Lexicon {
  var terms = copy built_in
  terms.add_names(names)
  terms
}

// The entries are separated by spaces.
pub fn list_of(entries: Str) -> WordList {
  var list = WordList()
  list.add_entries(entries.replace(" ", "\n"))
  list
}

pub fn fix_with(source: Str, entries: Str = "", names: Str = "") -> Fixed {
  list = list_of(entries)
  if names.is_empty() { fix(source, built_in, list) } else { fix(source, with_names(names), list) }
}

pub fn fixed(source: Str, entries: Str = "", names: Str = "") -> Text {
  fix_with(source, entries, names).description
}

// Expects that a fix gives `expected`, and that a second one changes nothing.
pub fn expect_fixed(source: Str, expected: Str, entries: Str = "") {
  expect fixed(source, entries) == expected
  expect fixed(expected, entries) == expected
}

// Lists each uncertain word as it's printed, with its reasons.
pub fn doubts_in(source: Str, entries: Str = "") -> Text {
  listed = fix_with(source, entries).uncertain
  listed.map(word => "{word.fixed}: {word.reasons.map(reason => reason.name).join(" ")}").join(", ")
}

// Returns the fixed description, with each listed word's reasons after it. It also expects that
// tags make no difference, and that a second fix changes nothing.
pub fn outcome(source: Str) -> Text {
  plain = fix_with(source)
  formatted = fix_with(with_tags(source))
  expect without_tags(formatted.description) == plain.description
  expect formatted.uncertain.map(word => word.reasons) == plain.uncertain.map(word => word.reasons)
  expect fixed(plain.description) == plain.description

  plain.description + plain.uncertain.map(word => " ({word.fixed}: {word.reasons})").join("")
}

pub fn in_capitals(text: Str) -> Text {
  text_of(text.char_list().map(c => in_case(c, :upper, :turkish)))
}

// Wraps each character in a tag.
pub fn with_tags(text: Str) -> Text { text.char_list().map(c => "<b>{c}</b>").join("") }
pub fn without_tags(text: Str) -> Text { text.replace("<b>", "").replace("</b>", "") }

// What the first steps find in a description, for the tests of a later one.
pub data Parsed { glyphs: List<Glyph>, chars: List<Char>, tokens: List<Token>, places: List<Place> }

pub fn parse(source: Str, terms: Lexicon = built_in) -> Parsed {
  visible = read_glyphs(source)
  chars = visible.map(glyph => glyph.char)
  all_tokens = tokenize(visible, terms)
  places = find_places(chars, all_tokens)
  Parsed { glyphs: visible, chars, tokens: all_tokens, places }
}
