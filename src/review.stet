// Lists the words whose case was a guess, for a person to check.
import unicode
import ./dotting { Verdict }
import ./doubts { Doubt }
import ./draft { Draft }
import ./glyphs { Glyph }
import ./letters { key, text_of }
import ./sentences { Place }
import ./tokens { Token }
import ./voices { is_capital_word }
import ./words { has_unlikely_dotless_i }

// `line` and `column` count from 1, in the characters of the source as it was given.
pub data Uncertain { typed: Text, fixed: Text, line: Int, column: Int, reasons: List<Doubt> }

// `undone` has the glyphs where a letter was put back, so that it wouldn't become markup.
pub fn list_uncertain(
  text: Draft,
  all_tokens: [Token],
  places: [Place],
  is_shouting: [Bool],
  undone: Set<Size>,
  verdicts: Map<Size, Verdict>,
) -> List<Uncertain> {
  var listed = List<Uncertain>(), position = Position {}
  for index, token in all_tokens {
    typed = token.glyphs(text.glyphs).map(glyph => glyph.char)
    fixed = token.text(text.chars)
    var reasons = List<Doubt>()
    if not is_shouting[index] {
      if is_capital_word(token, typed) { reasons.push(:emphasis) }
    } else if fixed != typed or typed.any(unicode.is_upper) {
      if token.doubt is some(doubt) { reasons.push(doubt) }
      match verdicts.get(index) {
        some(:settled) => {}
        some(:doubtful) => reasons.push(:word_spelling)
        none => if doubt_about_dots(text, token) is some(doubt) { reasons.push(doubt) }
      }

      if token.kind is :word and not places[index].is_certain { reasons.push(:sentence_start) }
    }

    // A listed name may have an & in the middle.
    if has_any_in(undone, token) { reasons.push(:markup) }
    if reasons.is_empty() { continue }

    position.advance(text.source, text.glyphs[token.start].start)
    listed.push(Uncertain {
      typed: text_of(typed),
      fixed: text_of(fixed),
      line: position.line,
      column: position.column,
      reasons,
    })
  }

  listed
}

fn has_any_in(positions: Set<Size>, token: Token) -> Bool {
  for at in token.start..token.end {
    if positions.has(at) { return true }
  }

  false
}

// A seller who typed no Turkish letter at all may have had only I for both ı and i.
fn doubt_about_dots(text: Draft, token: Token) -> Doubt? {
  typed = token.glyphs(text.glyphs)
  fixed = token.text(text.chars)
  match token.kind {
    :listed(:name, form) => for at, proper in form {
      if key(proper) == 'i' and fixed[at] != proper { return :name_spelling }
    }
    :word | :suffix if fixed.has('ı') => {
      // A word is judged as with no word list, and a suffix as it's printed.
      spelling = if token.kind is :word { without_added_dots(typed, fixed) } else { copy fixed }
      has_new_dotless_i = spelling.count(c => c == 'ı') > typed.count(glyph => glyph.char == 'ı')
      if has_new_dotless_i and (has_unlikely_dotless_i(spelling) or not text.has_turkish_keyboard) {
        return :dotless_i
      }
    }
    else => {}
  }

  none
}

// Only a word list makes a Turkish I into i.
fn without_added_dots(typed: [Glyph], fixed: [Char]) -> List<Char> {
  var spelling = copy fixed
  for at, glyph in typed {
    if glyph.char == 'I' and glyph.language == :turkish and fixed[at] == 'i' { spelling[at] = 'ı' }
  }

  spelling
}

type Position { offset: Size = 0, line: Int = 1, column: Int = 1 }

fn Position.advance(edit self, source: Str, offset: Size) {
  for c in source[@offset..offset].chars {
    if c == '\n' { @line += 1 }
    @column = if c == '\n' { 1 } else { @column + 1 }
  }

  @offset = offset
}
