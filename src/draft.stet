// A description that's being recased. This is the only module that can change one, and all that it
// can change is the case of a visible letter.
import html
import unicode
import ./glyphs { Glyph, first_char, read_glyphs }
import ./letters { Case, Language, in_case, is_same_letter }

// No name of a character reference is longer than this.
const max_reference_size = 32

// `chars` holds what each of the glyphs has become.
pub type Draft {
  pub readonly source: Str,
  pub readonly glyphs: List<Glyph>,
  pub readonly chars: List<Char>,
}
  claim @chars.size == @glyphs.size
  claim every at in 0..@chars.size { is_same_letter(@glyphs[at].char, @chars[at]) }

pub fn Draft.new(source: Str) -> Draft {
  claim result.source == source and result.is_untouched()

  visible = read_glyphs(source)
  chars = visible.map(glyph => glyph.char)
  Draft { source, glyphs: visible, chars }
}

pub spec fn Draft.is_untouched(self) -> Bool {
  every at in 0..@chars.size { @chars[at] == @glyphs[at].char }
}

pub fn Draft.set_case(edit self, at: Size, case: Case, language: Language) {
  require at < @glyphs.size
  claim @source == old @source and @glyphs == old @glyphs
  claim @chars == (old @chars).with_item_at(at, in_case(@glyphs[at].char, case, language))

  @chars[at] = in_case(@glyphs[at].char, case, language)
}

// A change of case can turn text into markup: a browser shows `<İMG` and `&NOT` as they are, but
// not `<img` and `&not`. This puts back as few letters as will prevent that, and returns where the
// first one is in each such place.
pub fn Draft.undo_new_markup(edit self) -> List<Size> {
  claim @source == old @source and @glyphs == old @glyphs
  claim every at in 0..@chars.size {
    @chars[at] == (old @chars)[at] or @chars[at] == @glyphs[at].char
  }

  var undone = List<Size>()
  for opener in 0..@glyphs.size {
    if not @opens_new_markup(opener) { continue }

    undone.push(opener + 1)
    for at in opener + 1..@glyphs.size {
      @chars[at] = @glyphs[at].char
      if not @opens_new_markup(opener) { break }
    }
  }

  undone
}

fn Draft.opens_new_markup(self, opener: Size) -> Bool {
  written = @written(opener)
  if written != "<" and not written.starts_with("&") { return false }

  var following = ""
  for at in opener + 1..min(opener + 1 + max_reference_size, @glyphs.size) {
    if @glyphs[at].start != @glyphs[at - 1].end { break }
    following.add(@spelling(at))
  }

  if written == "<" { return following.get(0) is some(next) and next.is_letter() }
  own = @spelling(opener)
  first_char(own + following).1 != own.size
}

fn Draft.written(self, at: Size) -> Str { @source[@glyphs[at].start..@glyphs[at].end] }

// Spells a glyph as it is now, in the way that the seller's editor spelled it.
fn Draft.spelling(self, at: Size) -> Text {
  written = @written(at)
  char = @chars[at]
  if char == @glyphs[at].char { return written }
  if written.starts_with("&") { return reference_like(written, char) }
  if written.char_count() > 1 { unicode.nfd("{char}") } else { "{char}" }
}

fn reference_like(written: Str, char: Char) -> Text {
  if written.lower_ascii().starts_with("&#x") { return "&#x{Int(char).hex(1)};" }

  for named in [written.lower_ascii(), written[..2].upper_ascii() + written[2..]] {
    if html.unescape(named) == "{char}" { return named }
  }

  "&#{Int(char)};"
}

// Returns the source, with just the changed letters replaced.
pub fn Draft.write(self) -> Text {
  claim if @is_untouched() { result == @source }

  var output = "", copied = 0
  for at, glyph in @glyphs {
    if @chars[at] == glyph.char { continue }
    output.add(@source[copied..glyph.start])
    output.add(@spelling(at))
    copied = glyph.end
  }

  output + @source[copied..]
}
