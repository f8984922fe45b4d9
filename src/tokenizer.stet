// Splits the visible text into tokens. `tokenize` has the steps, in order.
import ./addresses { find_addresses }
import ./doubts { doubt_if }
import ./glyphs { Glyph }
import ./items { find_non_items }
import ./joins { join_at_dots }
import ./lexicon { Lexicon }
import ./pieces { keep_as_typed, needs_second_reading }
import ./prose { Prose }
import ./scanning { is_gap, run_end }
import ./sizes { find_sizes }
import ./tokens { Token, are_apart }

pub fn tokenize(visible: [Glyph], terms: Lexicon) -> List<Token> {
  claim are_apart(result, visible.size)

  // 1. Split the text, taking each number that may start a list's item for one, as in 2-ÜTÜ.
  chars = visible.map(glyph => glyph.char)
  var tokens = split(chars, visible, terms, non_items: Set())

  // 2. Only the sentences show which of those start a code instead. If any does, split it again.
  non_items = find_non_items(chars, tokens, terms)
  if not non_items.is_empty() {
    tokens = []  // so that only one list is in memory
    tokens = split(chars, visible, terms, non_items)
  }

  // 3. Note the dots that may be inside a name.
  join_at_dots(chars, edit tokens, terms)
  tokens
}

// Finds the addresses, and reads the prose around them.
fn split(chars: [Char], visible: [Glyph], terms: Lexicon, non_items: Set<Size>) -> List<Token> {
  claim are_apart(result, chars.size)

  var tokens = List<Token>(), done: Size = 0
  for address in find_addresses(chars) {
    before = chars[..address.start]
    sizes = find_sizes(before, done)
    add_tokens(edit tokens, Prose { chars: before, visible, terms, sizes, non_items }, done)
    doubt = doubt_if(not address.is_certain, :address)
    tokens.push(Token { kind: :address, start: address.start, end: address.end, doubt })
    done = address.end
  }

  sizes = find_sizes(chars, done)
  add_tokens(edit tokens, Prose { chars, visible, terms, sizes, non_items }, done)
  tokens
}

fn add_tokens(edit tokens: List<Token>, prose: Prose, from: Size) {
  proved require are_apart(tokens, from) and from <= prose.chars.size
  claim are_apart(tokens, prose.chars.size)

  var start = run_end(prose.chars, from, is_gap), chain_end: Size = 0
  while start < prose.chars.size {
    invariant are_apart(tokens, start) and start <= prose.chars.size

    token = prose.token_at(start, tokens, :as_typed, edit chain_end)
    if needs_second_reading(prose.chars, token, chain_end) {
      start = add_pieces(edit tokens, prose, token)
    } else {
      start = run_end(prose.chars, token.end, is_gap)
      tokens.push(token)
    }
  }
}

// Reads a code a second time, as pieces.stet explains. Returns where to go on from.
fn add_pieces(edit tokens: List<Token>, prose: Prose, code: Token) -> Size {
  proved require are_apart(tokens, code.start) and code.end <= prose.chars.size
  claim are_apart(tokens, result) and result <= prose.chars.size

  first = tokens.size
  var start = code.start, chain_end: Size = 0
  while start < code.end {
    piece = prose.token_at(start, tokens, :as_calmed, edit chain_end)
    start = run_end(prose.chars, piece.end, is_gap)
    tokens.push(piece)
  }

  keep_as_typed(prose.chars, edit tokens[first..], code.end)
  start
}
