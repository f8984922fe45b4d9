// Scans numbers, ranges and dimensions, and spots percentages and counts.
import ./letters { is_word_char, key_of }
import ./punctuation { is_cross, is_times_sign, links_range }
import ./scanning { is_at, is_digit_at, is_gap, run_end }

pub fn start_of_number(chars: [Char], at: Size) -> Size {
  var start = at
  while is_in_number(chars, start - 1) { start -= 1 }
  start
}

fn end_of_number(chars: [Char], at: Size) -> Size {
  var end = at
  while is_in_number(chars, end) { end += 1 }
  end
}

// A number may have a dot or a comma between two of its digits.
fn is_in_number(chars: [Char], at: Int) -> Bool {
  if not is_at(chars, at, c => c is '.' | ',') { return is_digit_at(chars, at) }
  is_digit_at(chars, at - 1) and is_digit_at(chars, at + 1)
}

// Returns the start and the end of the number or the range that the digit at `at` is in.
fn range_around(chars: [Char], at: Size) -> (Size, Size) {
  start = start_of_number(chars, at)
  end = end_of_number(chars, at)
  if is_at(chars, start - 1, links_range) and is_digit_at(chars, start - 2) {
    return (start_of_number(chars, start - 2), end)
  }

  if not is_at(chars, end, links_range) or not is_digit_at(chars, end + 1) { return (start, end) }

  // A range doesn't lose digits, so EOS 250-2 ADET is a model and then a count.
  range_end = end_of_number(chars, end + 1)
  is_range = digits_in(chars[end..range_end]) >= digits_in(chars[start..end])
  (start, if is_range { range_end } else { end })
}

fn digits_in(chars: [Char]) -> Int { chars.count(c => c.is_digit()) }

// Returns the proper form of what may stand between two numbers, as in 1,5 and 30 X 40.
pub fn separator_at(chars: [Char], start: Size) -> List<Char>? {
  if is_at(chars, start, c => c is '.' | ',' | '-' | '/' | '*') { return [chars[start]] }

  sign = run_end(chars, start, is_gap)
  if not is_at(chars, sign, is_cross) { return none }

  // A space may follow the sign only if one comes before it, since 2X by itself is a code.
  end = if sign == start { sign + 1 } else { run_end(chars, sign + 1, is_gap) }
  chars[start..end].map(c => c.lower_ascii())
}

// Returns the end of the number, the range or the dimensions that the digit at `at` is in.
pub fn end_of_amount(chars: [Char], at: Size) -> Size {
  var end = range_around(chars, at).1
  while separator_at(chars, end) is some(separator)
      and separator.any(is_times_sign)
      and is_digit_at(chars, end + separator.size) {
    end = end_of_number(chars, end + separator.size)
  }

  end
}

// Whether it could be the number of an item in a list.
pub fn is_small_number(part: [Char]) -> Bool { part.size <= 2 and part.all(c => c.is_digit()) }

// Whether `start..end` is the 100 of %100, or the like. Before a dash, it's read as a small
// number is, so that %100-PAMUK comes out as %95-PAMUK does.
pub fn is_whole_percentage(chars: [Char], start: Size, end: Size) -> Bool {
  chars.get(start - 1) == '%' and chars[start..end].all(c => c.is_digit())
}

// Whether the digit at `at` is in a percentage or a count, such as %99.99 or 100-150 ADET.
pub fn is_percentage_or_count(chars: [Char], at: Size) -> Bool {
  (start, end) = range_around(chars, at)
  chars.get(start - 1) == '%' or chars.get(end) == '%' or next_word(chars, end) == "adet"
}

// Returns the key of the word that follows any gap at `at`.
pub fn next_word(chars: [Char], at: Size) -> Text {
  start = run_end(chars, at, is_gap)
  key_of(chars[start..run_end(chars, start, is_word_char)])
}
