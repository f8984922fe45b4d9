// Finds the unit after a unit and a slash, as in 10 M/SN and 180 GR/M2.
import ./letters { is_word_char, key_of }
import ./lexicon { Lexicon }
import ./punctuation { is_power, links_unit_to_code }
import ./quantities { has_unit, is_spelled_unit, unit_at }
import ./scanning { is_at, is_inside_word, run_end }
import ./tokens { Token, bare_units }

// Returns the unit of two or more characters that `token` is divided by.
pub fn divisor_after(chars: [Char], token: Token, units: Lexicon) -> Token? {
  claim if result is some(divisor) { divisor.end <= chars.size }

  slash = if is_at(chars, token.end, is_power) { token.end + 1 } else { token.end }
  if chars.get(slash) != '/' or not ends_in_unit(chars, token) { return none }

  start = slash + 1
  var form = try unit_at(chars, start, units)

  // A dot may end the sentence. It's only the unit's own where it would be with no slash.
  if form.last() == '.' and not bare_units.has(key_of(form[..form.size - 1])) { _ = form.pop() }

  end = start + form.size
  is_one_letter = form.size == 1 and not (form == ['m'] and is_at(chars, end, is_power))
  if is_one_letter or runs_into_code(chars, end, units) { return none }

  Token { kind: :listed(:unit, form), start, end }
}

fn ends_in_unit(chars: [Char], token: Token) -> Bool {
  text = token.text(chars)
  match token.kind {
    :listed(role, _) => role == :unit
    :quantity(_) => not text[text.size - 1].is_digit() or key_of(text.last_items(2)) is "m2" | "m3"
    else => is_spelled_unit(text)
  }
}

// The PA of 220V/PA-500 does, but not the SN of 10 M/SN-20 M/SN.
fn runs_into_code(chars: [Char], end: Size, units: Lexicon) -> Bool {
  if not is_at(chars, end, links_unit_to_code) { return is_inside_word(chars, end) }

  next = chars[end + 1..run_end(chars, end + 1, is_word_char)]
  next.any(c => c.is_digit()) and not (next[0].is_digit() and has_unit(chars, end + 1, units))
}
