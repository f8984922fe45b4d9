// What the visible text is split into: words, and the things that aren't recased as words are.
import ./doubts { Doubt }
import ./glyphs { Glyph }
import ./lexicon { Role }

pub type Kind =
  | word
  | suffix  // what follows an apostrophe, along with it
  | listed(Role, form: List<Char>)
  | quantity(form: List<Char>)
  | code  // a model code, an acronym or a letter that stands alone
  | address
  | symbol
  | line_break
  | block_break

// What a dot with no space joins a token to. Only words and names in capitals are joined.
pub type Join =
  | apart
  | to_names  // none of those before it counts as a capital word
  | to_word

// The glyphs at `start..end`. The gaps between tokens are white space.
pub data Token { kind: Kind, start: Size, end: Size, doubt: Doubt? = none, join: Join = :apart }
  where start < end

pub fn Token.text(self, chars: [Char]) -> [Char] {
  from chars

  chars[@start..@end]
}

pub fn Token.glyphs(self, visible: [Glyph]) -> [Glyph] { visible[@start..@end] }
pub fn Token.is_punctuation(self) -> Bool { @kind is :symbol | :line_break | :block_break }

// Whether the tokens follow each other without overlapping, and all end by `limit`.
pub spec fn are_apart(tokens: [Token], limit: Int) -> Bool {
  (every token in tokens { token.end <= limit }) and every later in 0..tokens.size {
    every earlier in 0..later { tokens[earlier].end <= tokens[later].start }
  }
}
