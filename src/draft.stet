// A description that's being recased. This is the only module that can change one, and all that it
// can change is the case of a visible letter.
import html
import unicode
import ./glyphs { Glyph, are_in_order, are_in_text, first_char, may_stand_in, read_glyphs }
import ./letters { Case, Language, in_case, is_same_letter }
import ./words { is_turkish_letter }

// No name of a character reference is longer than this.
const max_reference_size = 32

// `chars` holds what each of the glyphs has become.
pub type Draft {
  pub readonly source: Str,
  pub readonly glyphs: List<Glyph>,
  pub readonly chars: List<Char>,
  pub readonly has_turkish_keyboard: Bool,  // its seller typed a letter such as İ or Ş
}
  claim @has_turkish_keyboard == @glyphs.any(glyph => is_turkish_letter(glyph.char))
  claim @chars.size == @glyphs.size
  claim every at in 0..@chars.size { is_same_letter(@glyphs[at].char, @chars[at]) }
  claim are_in_order(@glyphs, @source.size) and are_in_text(@glyphs, @source)

  // What stands for a tag never changes, so every glyph that does is in the text.
  claim every at in 0..@chars.size {
    if may_stand_in(@glyphs[at].char) { @chars[at] == @glyphs[at].char }
  }

pub fn Draft.new(source: Str) -> Draft {
  claim result.source == source and result.is_untouched()
  claim result.glyphs == read_glyphs(source)

  visible = read_glyphs(source)
  chars = visible.map(glyph => glyph.char)
  has_turkish_keyboard = visible.any(glyph => is_turkish_letter(glyph.char))
  Draft { source, glyphs: visible, chars, has_turkish_keyboard }
}

pub spec fn Draft.is_untouched(self) -> Bool {
  every at in 0..@chars.size { @chars[at] == @glyphs[at].char }
}

pub fn Draft.set_case(edit self, at: Size, case: Case, language: Language) {
  require at < @glyphs.size
  claim @source == old @source and @glyphs == old @glyphs
  claim @chars == (old @chars).with_item_at(at, in_case(@glyphs[at].char, case, language))

  @chars[at] = in_case(@glyphs[at].char, case, language)
}

// A change of case can turn text into markup: a browser shows `<İMG` and `&NOT` as they are, but
// not `<img` and `&not`. This puts back as few letters as will prevent that, and returns where the
// first one is in each such place.
pub fn Draft.undo_new_markup(edit self) -> List<Size> {
  claim @source == old @source and @glyphs == old @glyphs
  claim every at in 0..@chars.size {
    @chars[at] == (old @chars)[at]
      or (@chars[at] == @glyphs[at].char and may_become_markup(@source, @glyphs, at))
  }

  // No changed letter is left where it would open a tag.
  claim every at in 1..@chars.size { not @opens_new_tag(at) }

  var undone = List<Size>()
  for opener in 0..@glyphs.size {
    invariant every at in 1..min(opener + 1, @chars.size) { not @opens_new_tag(at) }

    if not @is_opener(opener) { continue }

    end = @markup_end(opener)
    if not @opens_new_markup(opener, end) { continue }

    undone.push(opener + 1)
    spec before = @chars
    prove every at in opener + 1..end { may_become_markup(@source, @glyphs, at) }
    for at in opener + 1..end {
      invariant every other in 0..@chars.size {
        @chars[other] == before[other]
          or (@chars[other] == @glyphs[other].char and opener < other < end)
      }

      // The letter after a < is the first to be put back, so no tag is left even if the loop runs
      // out.
      invariant if at > opener + 1 { @chars[opener + 1] == @glyphs[opener + 1].char }

      @chars[at] = @glyphs[at].char
      if not @opens_new_markup(opener, end) { break }
    }
  }

  undone
}

// Makes an I that has become ı into i, unless that would turn text into markup: a browser shows
// `&mıcro` as it is, but not `&micro`.
pub fn Draft.add_dot(edit self, at: Size) {
  require at < @glyphs.size
  claim @source == old @source and @glyphs == old @glyphs
  claim @chars == old @chars
    or (@glyphs[at].char == 'I'
      and (old @chars)[at] == 'ı'
      and @chars == (old @chars).with_item_at(at, 'i'))
  claim every other in 1..@chars.size {
    if @opens_new_tag(other) { (old self).opens_new_tag(other) }
  }

  if @glyphs[at].char != 'I' or @chars[at] != 'ı' { return }

  @chars[at] = 'i'
  if @is_in_new_markup(at) { @chars[at] = 'ı' }
}

// Only the nearest opener matters, since no name has another in it.
fn Draft.is_in_new_markup(self, at: Size) -> Bool {
  require at < @glyphs.size
  claim if at > 0 and @opens_new_tag(at) { result }

  for opener in reverse max(at - max_reference_size, 0)..at {
    if @is_opener(opener) {
      end = @markup_end(opener)
      return at < end and @opens_new_markup(opener, end)
    }
  }

  false
}

// Whether it's a <, an & or a reference with no semicolon, which letters could turn into markup.
fn Draft.is_opener(self, at: Size) -> Bool {
  written = @written(at)
  written == "<" or (written.starts_with("&") and not written.ends_with(";"))
}

// Returns the end of what could be markup along with the opener. A space or a tag ends it.
fn Draft.markup_end(self, opener: Size) -> Size {
  limit = min(opener + 1 + max_reference_size, @glyphs.size)
  for at in opener + 1..limit {
    if @glyphs[at].start != @glyphs[at - 1].end or @glyphs[at].char is ' ' | '\n' { return at }
  }

  limit
}

fn Draft.opens_new_markup(self, opener: Size, end: Size) -> Bool {
  if @written(opener) == "<" {
    return opener + 1 < end and starts_tag_name(@spelling(opener + 1))
  }

  var following = ""
  for at in opener + 1..end { following.add(@spelling(at)) }
  own = @spelling(opener)
  first_char(own + following).1 != own.size
}

fn starts_tag_name(text: Str) -> Bool { text.get(0) is some(first) and first.is_letter() }

fn Draft.written(self, at: Size) -> Str { @source[@glyphs[at].start..@glyphs[at].end] }

// Spells a glyph as it is now.
fn Draft.spelling(self, at: Size) -> Text {
  claim @is_spelled_by(at, result)

  if @chars[at] == @glyphs[at].char { @written(at) } else { respelling(@written(at), @chars[at]) }
}

// Spells `char` in the way that the seller's editor spelled what's `written`.
fn respelling(written: Str, char: Char) -> Text {
  claim spells(result, char)

  if written.starts_with("&") { return reference_like(written, char) }
  if written.char_count() > 1 { decomposed(char) } else { "{char}" }
}

fn decomposed(char: Char) -> Text { unicode.nfd("{char}") }

fn reference_like(written: Str, char: Char) -> Text {
  claim refers_to(result, char)

  if written.lower_ascii().starts_with("&#x") { return "&#x{Int(char).hex(1)};" }

  for named in [written.lower_ascii(), written[..2].upper_ascii() + written[2..]] {
    if html.unescape(named) == "{char}" { return named }
  }

  "&#{Int(char)};"
}

// Returns the source, with just the changed letters replaced.
pub fn Draft.write(self) -> Text {
  claim @is_written_as(result)
  claim if @is_untouched() { result == @source }

  var output = "", copied = 0
  spec var spellings = List<List<u8>>()
  for at, glyph in @glyphs {
    invariant spellings.size == at and 0 <= copied <= @end_of_first(at) <= @source.size
    invariant every done in 0..at { @is_spelled_by(done, spellings[done]) }

    // What's written, with the unchanged part that's still to be copied, is all of it so far.
    invariant output.bytes + @source.bytes[copied..@end_of_first(at)] == @spliced(spellings)

    if @chars[at] == glyph.char {
      spec spellings = spellings + [@source.bytes[glyph.start..glyph.end]]
      continue
    }

    spelling = @spelling(at)
    spec spellings = spellings + [spelling.bytes]
    output.add(@source[copied..glyph.start])
    output.add(spelling)
    copied = glyph.end
  }

  output + @source[copied..]
}

// Whether `output` is the source with each changed glyph spelled anew, and every other byte as it
// was.
pub spec fn Draft.is_written_as(self, output: [u8]) -> Bool {
  any spellings: List<List<u8>> {
    spellings.size == @glyphs.size
      and (every at in 0..@glyphs.size { @is_spelled_by(at, spellings[at]) })
      and output == @spliced(spellings) + @source.bytes[@end_of_first(@glyphs.size)..]
  }
}

// The source as far as the last of `spellings`, with each of them in place of its glyph.
spec fn Draft.spliced(self, spellings: [List<u8>]) -> [u8] {
  require spellings.size <= @glyphs.size

  last = spellings.last() else return []
  at = spellings.size - 1
  @spliced(spellings[..at]) + @source.bytes[@end_of_first(at)..@glyphs[at].start] + last
}

spec fn Draft.end_of_first(self, count: Int) -> Int {
  require 0 <= count <= @glyphs.size

  if count == 0 { 0 } else { @glyphs[count - 1].end }
}

spec fn Draft.is_spelled_by(self, at: Int, bytes: [u8]) -> Bool {
  require 0 <= at < @glyphs.size

  glyph = @glyphs[at]
  if @chars[at] == glyph.char {
    bytes == @source.bytes[glyph.start..glyph.end]
  } else {
    spells(bytes, @chars[at]) and @is_respelled_as(at, bytes)
  }
}

// Whether `bytes` are the character itself, its letter and accents, or a reference to it.
spec fn spells(bytes: [u8], c: Char) -> Bool {
  bytes == "{c}" or bytes == decomposed(c) or refers_to(bytes, c)
}

spec fn refers_to(bytes: [u8], c: Char) -> Bool {
  opaque
  bytes == "&#{Int(c)};"
    or bytes == "&#x{Int(c).hex(1)};"
    or (bytes.utf8() is some(name) and html.unescape(name) == "{c}")
}

// Whether a glyph follows a <, or an & that's no complete reference, with no space or tag between.
pub spec fn may_become_markup(source: [u8], glyphs: [Glyph], at: Int) -> Bool {
  0 <= at < glyphs.size and any opener in 0..at {
    glyphs[opener].end <= source.size
      and is_opener(source[glyphs[opener].start..glyphs[opener].end])
      and every next in opener + 1..=at {
        glyphs[next].start == glyphs[next - 1].end and glyphs[next].char is not ' ' | '\n'
      }
  }
}

spec fn is_opener(written: [u8]) -> Bool {
  written == "<" or (written.starts_with("&") and not written.ends_with(";"))
}

spec fn Draft.is_respelled_as(self, at: Int, bytes: [u8]) -> Bool {
  require 0 <= at < @glyphs.size

  @source.slice(@glyphs[at].start, @glyphs[at].end) is some(written)
    and bytes == respelling(written, @chars[at])
}

// Whether a changed glyph is written as an ASCII letter, right after a <.
pub spec fn Draft.opens_new_tag(self, at: Int) -> Bool {
  require 0 < at < @glyphs.size

  before = @glyphs[at - 1]
  glyph = @glyphs[at]
  @source.bytes[before.start..before.end] == "<"
    and before.end == glyph.start
    and @chars[at] != glyph.char
    and @source.slice(glyph.start, glyph.end) is some(written)
    and respelling(written, @chars[at]).get(0) is some('A'..='Z') | some('a'..='z')
}
