// Finds model codes, which have both letters and digits, and may be a chain: several parts
// that are linked by punctuation, as in SM-A525F/DS.
import ./letters { is_letter, is_word_char }
import ./lexicon { Lexicon }
import ./pieces { Reading, looks_turkish }
import ./punctuation { links_chain }
import ./scanning { is_at, run_end }
import ./words { has_i, looks_like_word }

// A run of letters and digits. If it's in a listed term, `form` has that term's from here on.
type Part { start: Size, end: Size, form: List<Char> }

// Returns the end of the chain that begins at `start`, which `is_code` can then judge. If it
// begins with a count, as 2ADET-KALEM-38 does, it holds no code.
pub fn end_of_chain(
  chars: [Char],
  start: Size,
  terms: Lexicon,
  reading: Reading = :as_typed,
  is_count: Bool = false,
) -> Size {
  first_end = run_end(chars, start, is_word_char)
  if not is_link_at(chars, first_end) { return first_end }

  var left = part_at(chars, start, terms)
  if left.is_name_before_number(chars) { return start + left.form.size }

  while is_link_at(chars, left.end) {
    right = left.next(chars, terms)
    text = left.text(chars)

    // Its I may become ı, and then a second fix would stop here.
    ends_count = is_count and has_i(text) and looks_like_word(text)
    if ends_count or not are_linked(chars, left, right, reading) { break }

    left = right
  }

  left.end
}

pub fn is_link_at(chars: [Char], at: Size) -> Bool {
  is_at(chars, at, links_chain) and is_at(chars, at + 1, is_word_char)
}

fn part_at(chars: [Char], start: Size, terms: Lexicon) -> Part {
  Part { start, end: run_end(chars, start, is_word_char), form: terms.form_at(chars, start) }
}

fn Part.next(self, chars: [Char], terms: Lexicon) -> Part {
  start = @end + 1
  if @start + @form.size <= start { return part_at(chars, start, terms) }
  Part { start, end: run_end(chars, start, is_word_char), form: @form[start - @start..] }
}

fn Part.text(self, chars: [Char]) -> [Char] { chars[@start..@end] }

// Whether it starts a listed name that has a slash and a plain number next, as in 13 PRO/14 PRO.
fn Part.is_name_before_number(self, chars: [Char]) -> Bool {
  slash = @start + @form.size
  if chars.get(slash) != '/' { return false }

  number = chars[slash + 1..run_end(chars, slash + 1, is_word_char)]
  not number.is_empty() and number.all(c => c.is_digit())
}

fn are_linked(chars: [Char], left: Part, right: Part, reading: Reading) -> Bool {
  (text, next) = (left.text(chars), right.text(chars))
  match chars[left.end] {
    '/' => not looks_like_word(text)
      and not looks_like_word(next)
      and not right.is_name_before_number(chars)
    '.' => not looks_like_word(text) and next.any(c => c.is_digit())
    else =>
      not looks_turkish(text, left.form, reading) and not looks_turkish(next, right.form, reading)
  }
}

pub fn is_code(chain: [Char]) -> Bool { chain.any(is_letter) and chain.any(c => c.is_digit()) }
