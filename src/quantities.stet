// Reads a number with its unit, or several that are linked, as in 1,5 LT, 10-15CM and 30 X 40 CM.
import ./letters { is_letter, key_of, key_set }
import ./lexicon { Lexicon }
import ./networks { may_be_network, may_end_code }
import ./numbers { separator_at }
import ./pieces { Reading, looks_turkish }
import ./scanning { is_at, is_digit_at, is_gap, is_inside_word, run_end }
import ./units { unit_at }

pub data Quantity {
  start: Size,
  form: List<Char> = [],      // the proper form of each character that was read
  is_doubtful: Bool = false,  // one of its units may be a size, a network or the end of a code
  has_code: Bool = false,     // one of them may end a code, as in 920M
}

pub fn Quantity.end(self) -> Size { @start + @form.size }

// Sellers run these into the number before them, as in 2ADET and 6LI.
const counted_words = key_set("""
  adet ay beden derece gram kat litre metre numara paket pamuk tane volt watt yıl li lu lü lik luk lük
  """)

// `sizes` has the letters that `find_sizes` found.
pub fn quantity_at(chars: [Char], start: Size, terms: Lexicon, sizes: Set<Size>) -> Quantity? {
  claim if result is some(quantity) { start + quantity.form.size <= chars.size }

  var quantity = Quantity { start }, whole_size = 0
  while is_digit_at(chars, quantity.end()) {
    quantity.add_measure(chars, sizes)
    if can_end_at(chars, quantity.end(), terms) { whole_size = quantity.form.size }
    quantity.form.append(separator_at(chars, quantity.end()) else break)
  }

  if whole_size == 0 { return none }
  quantity.form.truncate(whole_size)
  quantity
}

// Reads the next run of digits, and its unit or size if it has one.
fn Quantity.add_measure(edit self, chars: [Char], sizes: Set<Size>) {
  before = chars[@start..@end()]
  number_end = run_end(chars, @end(), c => c.is_digit())
  unit_start = run_end(chars, number_end, is_gap)
  is_size = is_at(chars, unit_start, c => c is 'M' | 'm') and sizes.has(unit_start)
  if is_size { return @keep_until(chars, unit_start + 1) }

  unit = unit_at(chars, unit_start) else return @keep_until(chars, number_end)
  is_attached = unit_start == number_end
  ends_code = is_attached and may_end_code(unit, before, @has_code)
  is_spaced_g = not is_attached and unit == ['g'] and chars[unit_start] == 'G'
  if ends_code or (is_spaced_g and may_be_network(chars, number_end)) {
    @is_doubtful = true
    if ends_code { @has_code = true }
    return @keep_until(chars, unit_start + unit.size)
  }

  // 38 M may be a size, but 2X3 M can only be a length.
  may_be_size = before.is_empty() and not is_attached and key_of(unit) is "m" | "m2" | "m3"
  if may_be_size { @is_doubtful = true }
  @keep_until(chars, unit_start)
  @form.extend(unit)
}

// Reads on as far as `end`, with each character as it was typed.
fn Quantity.keep_until(edit self, chars: [Char], end: Size) { @form.extend(chars[@end()..end]) }

// The 1,5 of 1,5KİLO has to end in the same place once it's 1,5kilo. A second reading would come
// too late for that, since it would start after the comma. So this always reads the word as calmed.
fn can_end_at(chars: [Char], end: Size, terms: Lexicon) -> Bool {
  not is_inside_word(chars, end) or starts_counted_word(chars, end, terms, :as_calmed)
}

pub fn starts_counted_word(chars: [Char], at: Size, terms: Lexicon, reading: Reading) -> Bool {
  if not is_inside_word(chars, at) { return false }
  end = run_end(chars, at, is_letter)
  word = chars[at..end]
  not is_inside_word(chars, end)
    and (counted_words.has(key_of(word)) or looks_turkish(word, terms.form_at(chars, at), reading))
}
