// Reads a description's HTML into the characters that a buyer sees. Inline tags leave nothing
// behind, so later steps see words and sentences whole, however they're formatted.
import html
import unicode
import ./elements { OpenElements }
import ./letters { Language }

// What a `<br>` or a seller's newline reads as.
pub const line_break: Char = '\n'

// What either end of a paragraph, a list item or a cell reads as.
pub const block_break: Char = '\u{2029}'

pub const picture: Char = '\u{fffc}'

// A visible character, which is written at `start..end` in the source.
pub data Glyph { char: Char, language: Language, start: Size, end: Size } where start <= end

pub fn read_glyphs(source: Str) -> List<Glyph> {
  var glyphs = List<Glyph>(), open = OpenElements(), tokenizer = html.tokenizer(source)
  loop {
    start = tokenizer.position
    token = tokenizer.next() else return glyphs
    end = tokenizer.position
    match token {
      :start(tag) => open.start(tag)
      :end(name) => open.end(name)
      :text(_) => if open.is_prose() { read_text(edit glyphs, source[..end], start, open) }
      :comment(_) => {}
    }

    if open.is_prose() and stand_in(token) is some(char) {
      glyphs.push(Glyph { char, language: open.language(), start, end })
    }
  }
}

// Returns the character that stands for a tag which parts the text around it.
fn stand_in(token: html.Token) -> Char? {
  name: Str = match token {
    :start(tag) => tag.name
    :end(ended) => ended
    :text(_) | :comment(_) => return none
  }

  match name {
    "br" => line_break
    "img" => picture
    else => if elements.is_block(name) { block_break } else { none }
  }
}

// Adds the glyphs of the text that runs from `from` to the end of `source`.
fn read_text(edit glyphs: List<Glyph>, source: Str, from: Size, open: OpenElements) {
  // The tokenizer counts these two kinds of markup as part of a text.
  var end = from
  while source[end..].starts_with("</>") { end += "</>".size }
  if source[end..].starts_with("<![CDATA[") { return }

  while end < source.size {
    start = end
    (written, size) = first_char(source[start..])
    end += size
    if unicode.is_default_ignorable(written) { continue }  // A soft hyphen doesn't end a word.
    if written == '\r' and source[end..].starts_with("\n") { continue }

    newline = if open.keeps_newlines() { line_break } else { ' ' }
    char = if written is '\n' | '\r' { newline } else { written }
    glyphs.push(Glyph { char, language: open.language(), start, end })
  }
}

// Returns the character that a text starts with, and how many bytes spell it. That may be a
// reference such as `&Uuml;`, or a letter followed by a combining accent.
pub fn first_char(text: Str) -> (Char, Size) {
  var rest = text
  first = rest.next_char() else panic("the text isn't empty")
  if first == '&' and html.parse_reference(rest, false) is some((meaning, size)) {
    [only] = meaning.char_list() else return ('\u{fffd}', 1 + size)
    return (only, 1 + size)
  }

  if first is 'A'..='Z' | 'a'..='z'
      and rest.next_char() is some(accent)
      and unicode.compose_chars(first, accent) is some(composed) {
    return (composed, text.size - rest.size)
  }

  (first, first.utf8_size())
}
