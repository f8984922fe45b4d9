// Finds the unit after a unit and a slash, as in 10 M/SN and 180 GR/M2.
import ./letters { is_word_char }
import ./punctuation { is_power, links_unit_to_code }
import ./scanning { is_at, is_inside_word, run_end }
import ./tokens { Token }
import ./units { ends_in_unit, has_unit, is_spelled_unit, unit_after_slash }

// Returns the second unit of a rate, if one starts at `start`. `earlier` has the tokens before it.
pub fn divisor_at(chars: [Char], start: Size, earlier: [Token]) -> Token? {
  claim if result is some(unit) { unit.start == start and unit.end <= chars.size }

  slash = start - 1
  if chars.get(slash) != '/' { return none }

  // The ² of 5 M²/SN is a token by itself, between the first unit and the slash.
  dividend =
    try earlier.last_where(token => token.end <= slash and not is_power(chars[token.start]))
  divisor = try divisor_after(chars, dividend)
  if divisor.start == start { divisor } else { none }
}

// Returns the unit of two or more characters that `token` is divided by.
pub fn divisor_after(chars: [Char], token: Token) -> Token? {
  claim if result is some(divisor) { divisor.end <= chars.size }

  slash = if is_at(chars, token.end, is_power) { token.end + 1 } else { token.end }
  if chars.get(slash) != '/' or not can_be_divided(chars, token) { return none }

  start = slash + 1
  form = try unit_after_slash(chars, start)
  end = start + form.size
  if runs_into_code(chars, end) { return none }

  Token { kind: :listed(:unit, form), start, end }
}

fn can_be_divided(chars: [Char], token: Token) -> Bool {
  text = token.text(chars)
  match token.kind {
    :listed(role, _) => role == :unit
    :quantity(_) => ends_in_unit(text)
    else => is_spelled_unit(text)
  }
}

// The PA of 220V/PA-500 does, but not the SN of 10 M/SN-20 M/SN.
fn runs_into_code(chars: [Char], end: Size) -> Bool {
  if not is_at(chars, end, links_unit_to_code) { return is_inside_word(chars, end) }

  next = chars[end + 1..run_end(chars, end + 1, is_word_char)]
  next.any(c => c.is_digit()) and not (next[0].is_digit() and has_unit(chars, end + 1))
}
