// Tells the G or the M of a network or a chip, as in 4.5 G and 920M, from grams or metres.
import ./letters { is_letter, key_of, key_set, text_of }
import ./numbers { start_of_number }
import ./punctuation { is_times_sign, links_range }
import ./scanning { is_at, is_digit_at, is_gap, is_inside_word, run_start }

// With a G after them, these may be a network and not a weight.
const network_numbers = key_set("2.4 2,4 3 4 4.5 4,5 5")

// Whether a unit that touches its digits may instead end a code, as in 2.4G, 4G/5G and 920M/940M.
// `before` is the part of the quantity that comes before those digits, and `has_code` says whether
// it has such a code. 2X500G, 10-15G and 1,5M can only be measures.
pub fn may_end_code(unit: [Char], before: [Char], has_code: Bool) -> Bool {
  if before.last_where(c => not is_gap(c)) is some(sign) and is_times_sign(sign) { return false }

  match key_of(unit) {
    "g" => not (before.last() == '-' and is_digit_at(before, before.size - 2))
    "m" => before.is_empty() or has_code
    else => false
  }
}

// Whether the number that ends at `end` may be that of a network, as in 4.5 G.
pub fn may_be_network(chars: [Char], end: Size) -> Bool {
  start = start_of_number(chars, end)
  network_numbers.has(text_of(chars[start..end]))
    and chars.get(start - 1) != '%'
    and not ends_range(chars, start, end)
    and not follows_times_sign(chars, start)
}

// A dash with spaces may only part a title, as in IPHONE 13 - 5 G, so such a range has to go up.
fn ends_range(chars: [Char], start: Size, end: Size) -> Bool {
  dash = run_start(chars, start, is_gap) - 1
  if not is_at(chars, dash, links_range) { return false }
  if is_digit_at(chars, dash - 1) { return dash + 1 == start }

  low_end = run_start(chars, dash, is_gap)
  low_start = start_of_number(chars, low_end)
  not is_inside_word(chars, low_start)
    and value_of(chars[low_start..low_end]) is some(low)
    and value_of(chars[start..end]) is some(high)
    and low < high
}

fn value_of(number: [Char]) -> F64? { text_of(number).replace(",", ".").to_float() }

// An X or a * is only a times sign after a number, which may have a word, as in 10 ADET X 5 G.
fn follows_times_sign(chars: [Char], start: Size) -> Bool {
  sign = run_start(chars, start, is_gap) - 1
  if not is_at(chars, sign, is_times_sign) { return false }
  if chars[sign] == '×' { return true }
  if sign + 1 < start and is_inside_word(chars, sign) { return false }  // as in 10 MAX 5 G

  end = run_start(chars, sign, is_gap)
  may_be_bullet = chars[sign] == '*' and end < sign
  word_start = if may_be_bullet { end } else { run_start(chars, end, is_letter) }
  is_digit_at(chars, run_start(chars, word_start, is_gap) - 1)
}
