// Finds model codes, which have both letters and digits, and may be a chain: several parts
// that are linked by punctuation, as in SM-A525F/DS.
import unicode
import ./letters { is_letter, is_word_char, key }
import ./lexicon { Lexicon }
import ./punctuation { links_chain }
import ./scanning { is_at, run_end }
import ./words { has_i, is_in_capitals, is_turkish_letter, looks_like_long_word, looks_like_word }

// An İ or an ı shows that a part is a word, but a fix may leave only an i or an I there. To read a
// text as calmed is to allow for that.
pub type Reading = as_typed | as_calmed

// A run of letters and digits. If it's in a listed term, `form` has that term's from here on.
type Part { start: Size, end: Size, form: List<Char> }

// Returns the end of the chain that begins at `start`, which `is_code` can then judge. If it
// begins with a count, as 2ADET-KALEM-38 does, it holds no code.
pub fn end_of_chain(
  chars: [Char],
  start: Size,
  terms: Lexicon,
  reading: Reading = :as_typed,
  is_counted: Bool = false,
) -> Size {
  first_end = run_end(chars, start, is_word_char)
  if not is_link_at(chars, first_end) { return first_end }

  var left = part_at(chars, start, terms)
  if left.is_name_before_number(chars) { return start + left.form.size }

  while is_link_at(chars, left.end) {
    right = left.next(chars, terms)
    text = left.text(chars)

    // Its I may become ı, and then a second fix would stop here.
    ends_count = is_counted and has_i(text) and looks_like_word(text)
    if ends_count or not are_linked(chars, left, right, reading) { break }

    left = right
  }

  left.end
}

pub fn is_link_at(chars: [Char], at: Size) -> Bool {
  is_at(chars, at, links_chain) and is_at(chars, at + 1, is_word_char)
}

fn part_at(chars: [Char], start: Size, terms: Lexicon) -> Part {
  Part { start, end: run_end(chars, start, is_word_char), form: terms.form_at(chars, start) }
}

fn Part.next(self, chars: [Char], terms: Lexicon) -> Part {
  start = @end + 1
  if @start + @form.size <= start { return part_at(chars, start, terms) }
  Part { start, end: run_end(chars, start, is_word_char), form: @form[start - @start..] }
}

fn Part.text(self, chars: [Char]) -> [Char] { chars[@start..@end] }

// Whether it starts a listed name that has a slash and a plain number next, as in 13 PRO/14 PRO.
fn Part.is_name_before_number(self, chars: [Char]) -> Bool {
  slash = @start + @form.size
  if chars.get(slash) != '/' { return false }

  number = chars[slash + 1..run_end(chars, slash + 1, is_word_char)]
  not number.is_empty() and number.all(c => c.is_digit())
}

fn are_linked(chars: [Char], left: Part, right: Part, reading: Reading) -> Bool {
  (text, next) = (left.text(chars), right.text(chars))
  match chars[left.end] {
    '/' => not looks_like_word(text)
      and not looks_like_word(next)
      and not right.is_name_before_number(chars)
    '.' => not looks_like_word(text) and next.any(c => c.is_digit())
    else =>
      not looks_turkish(text, left.form, reading) and not looks_turkish(next, right.form, reading)
  }
}

// Whether it's a word with a letter that no maker would put in a code. `form` starts with its
// listed form, if it has one. What passes as typed has to pass as calmed, however it's then
// recased.
pub fn looks_turkish(part: [Char], form: [Char], reading: Reading) -> Bool {
  if not looks_like_word(part) { return false }
  if part.any(c => is_turkish_letter(c) and key(c) != 'i') { return true }

  // A name such as IBAN would keep no trace of an ı.
  proper = form.first_items(part.size)
  if not proper.is_empty() and not proper.any(unicode.is_lower) { return false }

  may_be_calmed =
    part.any(unicode.is_lower) and (not is_in_capitals(part) or is_in_capitals(proper))
  part.any(is_turkish_letter) or (reading == :as_calmed and may_be_calmed and has_i(part))
}

pub fn is_code(chain: [Char]) -> Bool { chain.any(is_letter) and chain.any(c => c.is_digit()) }

// Whether a code may really be a word and a number, as BEDEN-38 is.
pub fn holds_word(code: [Char]) -> Bool {
  code.split_where(c => not is_letter(c)).any(part => looks_like_long_word(part))
}
