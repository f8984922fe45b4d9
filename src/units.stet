// All that counts as a unit: the listed ones, which have a proper form, those that are spelled out,
// currency signs, and a few that are known by their shape.
import unicode
import ./letters { is_letter, key, key_of, key_set }
import ./lexicon { Lexicon, Match }
import ./numbers { end_of_amount, next_word }
import ./punctuation { is_power }
import ./scanning { is_at, is_digit_at, is_gap, run_end }

// A unit is also listed with a dot if Turkish often writes one in the middle of a sentence.
pub const listed_units = """
  µm, mm, cm, m, mt, mt., km, km/h, km/s, m/s, mm2, cm2, m2, cm3, m3, inç,
  mg, g, gr, gr., kg, oz, ml, cl, cc, L, lt, lt., kcal,
  ms, sn, sn., dk, dk., Hz, kHz, MHz, GHz, rpm, fps,
  V, kV, A, mA, Ah, mAh, W, kW, Wh, kWh, kVA, Ω, kΩ, K, lm, dB, Pa, kPa, bar, psi, BTU,
  KB, MB, GB, TB, MB/s, GB/s, Mbps, Gbps, MP, px, TL,
  """

const unit_lexicon = Lexicon.of(listed_units, :unit)

// These are units even with no number before them, as in BOY (CM).
const bare_units = key_set("mm cm km gr kg ml lt mah hz mhz ghz kw kwh mb gb tb tl")

// These are recased as words are.
const spelled_units = key_set("""
  amper derece gram kilo kilogram lira litre metre mililitre milimetre santim santimetre volt watt
  """)

// Returns the proper form of a listed unit, for where a number comes before it.
pub fn unit_at(chars: [Char], start: Size) -> List<Char>? {
  // In 30CMX40CM, the first unit ends at the X.
  letters_end = run_end(chars, start, is_letter)
  ends_at_times = key(chars[letters_end - 1]) == 'x' and is_digit_at(chars, letters_end)
  unit =
    try unit_lexicon.match_at(if ends_at_times { chars[..letters_end - 1] } else { chars }, start)

  // Case tells bits from bytes, so a seller who took the trouble to type Gb is believed.
  typed = chars[start..start + unit.form.size]
  if typed.any(c => key(c) == 'b') and typed.any(unicode.is_lower) { copy typed } else { unit.form }
}

// Returns the proper form of the word at `start..end`, if it's a unit that needs no number.
pub fn bare_unit_at(chars: [Char], start: Size, end: Size) -> Match? {
  claim if result is some(unit) { start + unit.form.size <= chars.size }

  if not bare_units.has(key_of(chars[start..end])) { return none }
  unit_lexicon.match_at(chars, start)
}

// Returns the proper form of a listed unit, for where a unit and a slash come before it. A single
// letter isn't one there, unless it's the M of M² or M³.
pub fn unit_after_slash(chars: [Char], start: Size) -> List<Char>? {
  claim if result is some(form) { start + form.size <= chars.size }

  var form = try unit_at(chars, start)

  // A dot may end the sentence. It's only the unit's own where it would be with no slash.
  if form.last() == '.' and not bare_units.has(key_of(form[..form.size - 1])) { _ = form.pop() }

  is_one_letter = form.size == 1 and not (form == ['m'] and is_at(chars, start + 1, is_power))
  if is_one_letter { none } else { form }
}

// Whether the text of a quantity ends in a unit, and not in a number.
pub fn ends_in_unit(quantity: [Char]) -> Bool {
  not quantity[quantity.size - 1].is_digit() or key_of(quantity.last_items(2)) is "m2" | "m3"
}

// Whether the digit at `at` is in a measure or a price, such as 300X250 CM or 1.250,50 TL.
pub fn has_unit(chars: [Char], at: Size) -> Bool {
  end = end_of_amount(chars, at)
  next = run_end(chars, end, is_gap)
  unit_lexicon.match_at(chars, next) is not none
    or spelled_units.has(next_word(chars, end))
    or is_at(chars, next, is_currency_sign)
}

// Whether it's a unit that has no listed form, such as LİTRE or ₺.
pub fn is_spelled_unit(text: [Char]) -> Bool {
  spelled_units.has(key_of(text)) or text.all(is_currency_sign)
}

fn is_currency_sign(c: Char) -> Bool { unicode.category(c) == :currency_symbol }

// Whether it's a unit such as GiB, or mixes µ or Ω with Latin letters, as µF and MΩ do. No word
// does.
pub fn looks_like_unit(word: [Char]) -> Bool {
  if word is ['K' | 'M' | 'G' | 'T', 'i', 'B'] { return true }
  word.any(is_unit_sign) and word.all(c => is_unit_sign(c) or c is 'A'..='Z' | 'a'..='z')
}

// Each has two code points.
fn is_unit_sign(c: Char) -> Bool { c is '\u{b5}' | '\u{3bc}' | '\u{3a9}' | '\u{2126}' }
