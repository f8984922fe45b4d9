// Reads a description's HTML into the characters that a buyer sees. Inline tags leave nothing
// behind, so later steps see words and sentences whole, however they're formatted.
import html
import unicode
import ./elements { OpenElements }
import ./letters { Language }

// What a `<br>` or a seller's newline reads as.
pub const line_break: Char = '\n'

// What either end of a paragraph, a list item or a cell reads as.
pub const block_break: Char = '\u{2029}'

pub const picture: Char = '\u{fffc}'

// A visible character, which is written at `start..end` in the source.
pub data Glyph { char: Char, language: Language, start: Size, end: Size } where start <= end

pub fn read_glyphs(source: Str) -> List<Glyph> {
  claim are_in_order(result, source.size)
  claim are_in_text(result, source)

  var glyphs = List<Glyph>(), open = OpenElements(), tokenizer = html.tokenizer(source)
  spec var skipped = TokenCount { count: 0 }
  loop {
    // The loop's tokenizer is the one that the claim describes.
    invariant skipped.count >= 0
      and tokenizer_after(source, skipped.count) is some(now)
      and identical(now, tokenizer)
    invariant are_in_text(glyphs, source)

    start = tokenizer.position
    token = tokenizer.next() else return glyphs
    end = tokenizer.position
    prove if token is :text(_) {
      every glyph: Glyph {
        if start <= glyph.start and is_spelled_in(glyph, source, end) { is_in_text(glyph, source) }
      }
    }

    spec skipped = TokenCount { count: skipped.count + 1 }
    match token {
      :start(tag) => open.start(tag)
      :end(name) => open.end(name)
      :text(_) => if open.is_prose() { read_text(edit glyphs, source[..end], start, open) }
      :comment(_) => {}
    }

    if open.is_prose() and stand_in(token) is some(char) {
      glyphs.push(Glyph { char, language: open.language(), start, end })
    }
  }
}

// Returns the character that stands for a tag which parts the text around it.
fn stand_in(token: html.Token) -> Char? {
  name: Str = match token {
    :start(tag) => tag.name
    :end(ended) => ended
    :text(_) | :comment(_) => return none
  }

  match name {
    "br" => line_break
    "img" => picture
    else => if elements.is_block(name) { block_break } else { none }
  }
}

// Adds the glyphs of the text that runs from `from` to the end of `source`.
fn read_text(edit glyphs: List<Glyph>, source: Str, from: Size, open: OpenElements) {
  proved require are_in_order(glyphs, from)
  claim are_in_order(glyphs, source.size)
  claim (old glyphs).is_prefix_of(glyphs)
  claim every at in old glyphs.size..glyphs.size {
    from <= glyphs[at].start
      and (may_stand_in(glyphs[at].char) or is_spelled_in(glyphs[at], source, source.size))
  }

  // The tokenizer counts these two kinds of markup as part of a text.
  var end = from
  while source[end..].starts_with("</>") { end += "</>".size }
  if source[end..].starts_with("<![CDATA[") { return }

  while end < source.size {
    start = end
    (written, size) = first_char(source[start..])
    end += size
    if unicode.is_default_ignorable(written) { continue }  // A soft hyphen doesn't end a word.
    if written == '\r' and source[end..].starts_with("\n") { continue }

    newline = if open.keeps_newlines() { line_break } else { ' ' }
    char = if written is '\n' | '\r' { newline } else { written }
    glyphs.push(Glyph { char, language: open.language(), start, end })
  }
}

// Returns the character that a text starts with, and how many bytes spell it. That may be a
// reference such as `&Uuml;`, or a letter followed by a combining accent.
pub fn first_char(text: Str) -> (Char, Size) {
  claim 0 < result.1 <= text.size

  var rest = text
  first = rest.next_char() else panic("the text isn't empty")
  if first == '&' and html.parse_reference(rest, false) is some((meaning, size)) {
    [only] = meaning.char_list() else return ('\u{fffd}', 1 + size)
    return (only, 1 + size)
  }

  if first is 'A'..='Z' | 'a'..='z'
      and rest.next_char() is some(accent)
      and unicode.compose_chars(first, accent) is some(composed) {
    return (composed, text.size - rest.size)
  }

  (first, first.utf8_size())
}

// Whether the glyphs follow each other without overlapping, and all end by `limit`.
pub spec fn are_in_order(glyphs: [Glyph], limit: Int) -> Bool {
  (every glyph in glyphs { glyph.end <= limit })
    and every at in 1..glyphs.size { glyphs[at - 1].end <= glyphs[at].start }
}

// Whether `c` may stand for a tag or a newline. None of these has a case.
pub spec fn may_stand_in(c: Char) -> Bool {
  c == line_break or c == block_break or c == picture or c == ' '
}

// Whether each other glyph is a character of the text, and so is no part of a tag or a comment.
pub spec fn are_in_text(glyphs: [Glyph], source: Str) -> Bool {
  every glyph in glyphs { may_stand_in(glyph.char) or is_in_text(glyph, source) }
}

// Whether the HTML tokenizer finds a run of text around the glyph, which spells its character
// there.
spec fn is_in_text(glyph: Glyph, source: Str) -> Bool {
  any skipped: TokenCount {
    tokenizer_after(source, skipped.count) is some(before)
      and next_token(before) is some((:text(_), after))
      and before.position <= glyph.start
      and is_spelled_in(glyph, source, after.position)
  }
}

spec fn is_spelled_in(glyph: Glyph, source: Str, limit: Int) -> Bool {
  glyph.start < glyph.end <= limit <= source.size
    and source.is_boundary(glyph.start)
    and source.is_boundary(limit)
    and first_char(source[glyph.start..limit]) == (glyph.char, glyph.end - glyph.start)
}

spec data TokenCount { count: Int }

spec fn tokenizer_after(source: Str, count: Int) -> html.Tokenizer? {
  if count <= 0 { return html.tokenizer(source) }
  next_token(try tokenizer_after(source, count - 1))?.1
}

// Only claims call this, since they can't call a method that edits.
fn next_token(tokenizer: html.Tokenizer) -> (html.Token, html.Tokenizer)? {
  var rest = copy tokenizer
  token = try rest.next()
  (token, rest)
}
