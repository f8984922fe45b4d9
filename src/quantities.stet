// Reads a number with its unit, or several that are linked, as in 1,5 LT, 10-15CM and 30 X 40 CM.
import ./codes { Reading, looks_turkish }
import ./letters { is_letter, key_of, key_set }
import ./lexicon { Lexicon }
import ./networks { may_be_network, may_end_code }
import ./numbers { separator_at }
import ./scanning { is_at, is_gap, is_inside_word, run_end }
import ./units { unit_at }

// `form` has the proper form of each character that was read.
pub data Quantity { form: List<Char>, is_doubtful: Bool }

// Sellers run these into the number before them, as in 2ADET and 6LI.
const counted_words = key_set("""
  adet ay beden derece gram kat litre metre numara paket pamuk tane volt watt yıl li lu lü lik luk lük
  """)

pub fn starts_counted_word(chars: [Char], at: Size, terms: Lexicon, reading: Reading) -> Bool {
  if not is_inside_word(chars, at) { return false }
  end = run_end(chars, at, is_letter)
  word = chars[at..end]
  not is_inside_word(chars, end)
    and (counted_words.has(key_of(word)) or looks_turkish(word, terms.form_at(chars, at), reading))
}

pub fn quantity_at(chars: [Char], start: Size, terms: Lexicon, sizes: Set<Size>) -> Quantity? {
  claim if result is some(quantity) { start + quantity.form.size <= chars.size }

  var form = List<Char>(), whole_size = 0, is_doubtful = false, has_code = false
  while is_at(chars, start + form.size, c => c.is_digit()) {
    before = chars[start..start + form.size]
    is_first = before.is_empty()
    number_end = run_end(chars, start + form.size, c => c.is_digit())
    unit_start = run_end(chars, number_end, is_gap)
    form.extend(chars[start + form.size..number_end])
    if is_at(chars, unit_start, c => c is 'M' | 'm') and sizes.has(unit_start) {
      form.extend(chars[number_end..unit_start + 1])
    } else if unit_at(chars, unit_start) is some(unit) {
      // 38 M may be a size, but 2X3 M can only be a length.
      is_attached = unit_start == number_end
      may_be_code = if is_attached {
        may_end_code(unit, before, has_code)
      } else {
        unit == ['g'] and chars[unit_start] == 'G' and may_be_network(chars, number_end)
      }

      has_code = has_code or (is_attached and may_be_code)
      may_be_size = is_first and not is_attached and key_of(unit) is "m" | "m2" | "m3"
      is_doubtful = is_doubtful or may_be_code or may_be_size
      form.extend(chars[number_end..unit_start])
      form.extend(if may_be_code { chars[unit_start..unit_start + unit.size] } else { unit[..] })
    }

    end = start + form.size
    if not is_inside_word(chars, end) or starts_counted_word(chars, end, terms, :as_calmed) {
      whole_size = form.size
    }

    form.append(separator_at(chars, end) else break)
  }

  if whole_size == 0 { return none }
  form.truncate(whole_size)
  Quantity { form, is_doubtful }
}
