// Reads a number with its unit, or several that are linked, as in 1,5 LT, 10-15CM and 30 X 40 CM.
import unicode
import ./codes { Reading, looks_turkish }
import ./letters { is_letter, is_word_char, key, key_of, key_set, text_of }
import ./lexicon { Lexicon }
import ./punctuation { is_apostrophe, is_cross, is_power, is_times_sign, links_range }
import ./scanning { is_at, is_gap, is_inside_word, run_end, run_start }

// `form` has the proper form of each character that was read.
pub data Quantity { form: List<Char>, is_doubtful: Bool }

// Sellers run these into the number before them, as in 2ADET and 6LI.
const counted_words = key_set("""
  adet ay beden derece gram kat litre metre numara paket pamuk tane volt watt yıl li lu lü lik luk lük
  """)

// These are recased as words are.
const spelled_units = key_set("""
  amper derece gram kilo kilogram lira litre metre mililitre milimetre santim santimetre volt watt
  """)

// These are sizes even with no BEDEN beside them.
const longer_sizes = key_set("xs xl xxl xxxl")

// With a G after them, these may be a network and not a weight.
const network_numbers = key_set("2.4 2,4 3 4 4.5 4,5 5")

pub fn starts_counted_word(chars: [Char], at: Size, terms: Lexicon, reading: Reading) -> Bool {
  if not is_inside_word(chars, at) { return false }
  end = run_end(chars, at, is_letter)
  word = chars[at..end]
  not is_inside_word(chars, end)
    and (counted_words.has(key_of(word)) or looks_turkish(word, terms.form_at(chars, at), reading))
}

pub fn quantity_at(
  chars: [Char],
  start: Size,
  units: Lexicon,
  terms: Lexicon,
  sizes: Set<Size>,
) -> Quantity? {
  claim if result is some(quantity) { start + quantity.form.size <= chars.size }

  var form = List<Char>(), whole_size = 0, is_doubtful = false, has_code = false
  while is_at(chars, start + form.size, c => c.is_digit()) {
    before = chars[start..start + form.size]
    is_first = before.is_empty()
    number_end = run_end(chars, start + form.size, c => c.is_digit())
    unit_start = run_end(chars, number_end, is_gap)
    form.extend(chars[start + form.size..number_end])
    if is_at(chars, unit_start, c => c is 'M' | 'm') and sizes.has(unit_start) {
      form.extend(chars[number_end..unit_start + 1])
    } else if unit_at(chars, unit_start, units) is some(unit) {
      // 38 M may be a size, but 2X3 M can only be a length.
      is_attached = unit_start == number_end
      may_be_code = if is_attached {
        may_end_code(unit, before, has_code)
      } else {
        unit == ['g'] and chars[unit_start] == 'G' and may_be_network(chars, number_end)
      }

      has_code = has_code or (is_attached and may_be_code)
      may_be_size = is_first and not is_attached and key_of(unit) is "m" | "m2" | "m3"
      is_doubtful = is_doubtful or may_be_code or may_be_size
      form.extend(chars[number_end..unit_start])
      form.extend(if may_be_code { chars[unit_start..unit_start + unit.size] } else { unit[..] })
    }

    end = start + form.size
    if not is_inside_word(chars, end) or starts_counted_word(chars, end, terms, :as_calmed) {
      whole_size = form.size
    }

    form.append(separator_at(chars, end) else break)
  }

  if whole_size == 0 { return none }
  form.truncate(whole_size)
  Quantity { form, is_doubtful }
}

// Whether a unit that touches its digits may instead end a code, as in 2.4G, 4G/5G and 920M/940M.
// `before` is the part of the quantity that comes before those digits, and `has_code` says whether
// it has such a code. 2X500G, 10-15G and 1,5M can only be measures.
fn may_end_code(unit: [Char], before: [Char], has_code: Bool) -> Bool {
  if before.last_where(c => not is_gap(c)) is some(sign) and is_times_sign(sign) { return false }

  match key_of(unit) {
    "g" => not (before.last() == '-' and is_digit_at(before, before.size - 2))
    "m" => before.is_empty() or has_code
    else => false
  }
}

// Whether the number that ends at `end` may be that of a network, as in 4.5 G.
fn may_be_network(chars: [Char], end: Size) -> Bool {
  start = start_of_number(chars, end)
  network_numbers.has(text_of(chars[start..end]))
    and chars.get(start - 1) != '%'
    and not ends_range(chars, start, end)
    and not follows_times_sign(chars, start)
}

// A dash with spaces may only part a title, as in IPHONE 13 - 5 G, so such a range has to go up.
fn ends_range(chars: [Char], start: Size, end: Size) -> Bool {
  dash = run_start(chars, start, is_gap) - 1
  if not is_at(chars, dash, links_range) { return false }
  if is_digit_at(chars, dash - 1) { return dash + 1 == start }

  low_end = run_start(chars, dash, is_gap)
  low_start = start_of_number(chars, low_end)
  not is_inside_word(chars, low_start)
    and value_of(chars[low_start..low_end]) is some(low)
    and value_of(chars[start..end]) is some(high)
    and low < high
}

fn value_of(number: [Char]) -> F64? { text_of(number).replace(",", ".").to_float() }

// An X or a * is only a times sign after a number, which may have a word, as in 10 ADET X 5 G.
fn follows_times_sign(chars: [Char], start: Size) -> Bool {
  sign = run_start(chars, start, is_gap) - 1
  if not is_at(chars, sign, is_times_sign) { return false }
  if chars[sign] == '×' { return true }
  if sign + 1 < start and is_inside_word(chars, sign) { return false }  // as in 10 MAX 5 G

  end = run_start(chars, sign, is_gap)
  may_be_bullet = chars[sign] == '*' and end < sign
  word_start = if may_be_bullet { end } else { run_start(chars, end, is_letter) }
  is_digit_at(chars, run_start(chars, word_start, is_gap) - 1)
}

// Returns where an S, M or L is a size, as in 38 M BEDEN, BEDEN: 38-40 M and BEDEN: 36 S/38 M.
pub fn find_sizes(chars: [Char], from: Size) -> Set<Size> {
  var sizes = Set<Size>()
  for letter in from..chars.size {
    is_lone = chars[letter] is 'S' | 's' | 'M' | 'm' | 'L' | 'l'
      and not is_at(chars, letter - 1, is_letter)
      and not is_at(chars, letter + 1, c => is_word_char(c) or is_power(c))
    if not is_lone { continue }

    start = start_of_sizes(chars, letter)
    is_by_beden = not is_inside_word(chars, letter)
      and (begins_with_beden(chars[run_end(chars, letter + 1, is_gap)..])
        or ends_with_beden(chars[..start]))
    if is_by_beden or ends_with_size_and_slash(chars[..start], sizes) { sizes.add(letter) }
  }

  sizes
}

fn ends_with_size_and_slash(chars: [Char], sizes: Set<Size>) -> Bool {
  slash = run_start(chars, chars.size, is_gap) - 1
  if chars.get(slash) != '/' { return false }

  end = run_start(chars, slash, is_gap)
  start = run_start(chars, end, is_letter)
  sizes.has(start) or longer_sizes.has(key_of(chars[start..end]))
}

// Returns the start of the number or range before a letter. Sellers write 38 - 40 and 38/40 too.
fn start_of_sizes(chars: [Char], letter: Size) -> Size {
  var start = start_of_number(chars, run_start(chars, letter, is_gap))
  loop {
    link = run_start(chars, start, is_gap) - 1
    if not is_at(chars, link, c => links_range(c) or c == '/') { return start }
    earlier_end = run_start(chars, link, is_gap)
    if not is_digit_at(chars, earlier_end - 1) { return start }
    start = start_of_number(chars, earlier_end)
  }
}

// Whether the last word begins with BEDEN, and is followed by a colon at most.
fn ends_with_beden(chars: [Char]) -> Bool {
  var end = run_start(chars, chars.size, is_gap)
  if chars.get(end - 1) == ':' { end = run_start(chars, end - 1, is_gap) }

  var start = run_start(chars, end, is_letter)
  is_suffix = start < end and is_at(chars, start - 1, is_apostrophe)
  if is_suffix and is_at(chars, start - 2, is_letter) {
    start = run_start(chars, start - 1, is_letter)
  }

  begins_with_beden(chars[start..end])
}

fn begins_with_beden(chars: [Char]) -> Bool { key_of(chars.first_items("beden".size)) == "beden" }

pub fn unit_at(chars: [Char], start: Size, units: Lexicon) -> List<Char>? {
  // In 30CMX40CM, the first unit ends at the X.
  letters_end = run_end(chars, start, is_letter)
  ends_at_times =
    key(chars[letters_end - 1]) == 'x' and is_at(chars, letters_end, c => c.is_digit())
  unit = try units.match_at(if ends_at_times { chars[..letters_end - 1] } else { chars }, start)

  // Case tells bits from bytes, so a seller who took the trouble to type Gb is believed.
  typed = chars[start..start + unit.form.size]
  if typed.any(c => key(c) == 'b') and typed.any(unicode.is_lower) { copy typed } else { unit.form }
}

fn separator_at(chars: [Char], start: Size) -> List<Char>? {
  if is_at(chars, start, c => c is '.' | ',' | '-' | '/' | '*') { return [chars[start]] }

  sign = run_end(chars, start, is_gap)
  if not is_at(chars, sign, is_cross) { return none }

  // A space may follow the sign only if one comes before it, since 2X by itself is a code.
  end = if sign == start { sign + 1 } else { run_end(chars, sign + 1, is_gap) }
  chars[start..end].map(c => c.lower_ascii())
}

// Whether the digit at `at` is in a percentage or a count, such as %99.99 or 100-150 ADET.
pub fn is_percentage_or_count(chars: [Char], at: Size) -> Bool {
  (start, end) = range_around(chars, at)
  chars.get(start - 1) == '%' or chars.get(end) == '%' or next_word(chars, end) == "adet"
}

// Whether the digit at `at` is in a measure or a price, such as 300X250 CM or 1.250,50 TL.
pub fn has_unit(chars: [Char], at: Size, units: Lexicon) -> Bool {
  var end = range_around(chars, at).1
  while separator_at(chars, end) is some(separator)
      and separator.any(is_times_sign)
      and is_digit_at(chars, end + separator.size) {
    end = end_of_number(chars, end + separator.size)
  }

  next = run_end(chars, end, is_gap)
  units.match_at(chars, next) is not none
    or spelled_units.has(next_word(chars, end))
    or is_at(chars, next, is_currency_sign)
}

// Whether it's a unit that has no listed form, such as LİTRE or ₺.
pub fn is_spelled_unit(text: [Char]) -> Bool {
  spelled_units.has(key_of(text)) or text.all(is_currency_sign)
}

// Returns the start and the end of the number or the range that the digit at `at` is in.
fn range_around(chars: [Char], at: Size) -> (Size, Size) {
  start = start_of_number(chars, at)
  end = end_of_number(chars, at)
  if is_at(chars, start - 1, links_range) and is_digit_at(chars, start - 2) {
    return (start_of_number(chars, start - 2), end)
  }

  if not is_at(chars, end, links_range) or not is_digit_at(chars, end + 1) { return (start, end) }

  // A range doesn't lose digits, so EOS 250-2 ADET is a model and then a count.
  range_end = end_of_number(chars, end + 1)
  is_range = digits_in(chars[end..range_end]) >= digits_in(chars[start..end])
  (start, if is_range { range_end } else { end })
}

// Returns the key of the word that follows any gap at `at`.
fn next_word(chars: [Char], at: Size) -> Text {
  start = run_end(chars, at, is_gap)
  key_of(chars[start..run_end(chars, start, is_word_char)])
}

fn start_of_number(chars: [Char], at: Size) -> Size {
  var start = at
  while is_in_number(chars, start - 1) { start -= 1 }
  start
}

fn end_of_number(chars: [Char], at: Size) -> Size {
  var end = at
  while is_in_number(chars, end) { end += 1 }
  end
}

// A number may have a dot or a comma between two of its digits.
fn is_in_number(chars: [Char], at: Int) -> Bool {
  if not is_at(chars, at, c => c is '.' | ',') { return is_digit_at(chars, at) }
  is_digit_at(chars, at - 1) and is_digit_at(chars, at + 1)
}

fn digits_in(chars: [Char]) -> Int { chars.count(c => c.is_digit()) }
fn is_digit_at(chars: [Char], at: Int) -> Bool { is_at(chars, at, c => c.is_digit()) }
fn is_currency_sign(c: Char) -> Bool { unicode.category(c) == :currency_symbol }
