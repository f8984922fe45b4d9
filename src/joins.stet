// Finds the dots that may be inside a name, as in SETUP.EXE and TS.EN.ISO.
import ./letters { is_letter }
import ./lexicon { Lexicon }
import ./tokens { Join, Token, are_apart }
import ./voices { is_capital_word, is_ordinary }
import ./words { is_in_capitals }

pub fn join_at_dots(chars: [Char], edit all_tokens: [Token], terms: Lexicon) {
  proved require are_apart(all_tokens, chars.size)
  claim are_apart(all_tokens, chars.size)

  for at in 1..all_tokens.size {
    if chars.get(all_tokens[at].start - 1) == '.' {
      all_tokens[at].join = join_after_dot(chars, all_tokens, at, terms)
    }
  }
}

fn join_after_dot(chars: [Char], all_tokens: [Token], at: Size, terms: Lexicon) -> Join {
  // An abbreviation's token holds its own dot.
  end = if all_tokens[at - 1].is_punctuation() { at - 1 } else { at }
  start = all_tokens[..end].find_last_where(token => token.kind is not :suffix) else return :apart
  is_joined = all_tokens[end - 1].end + 1 >= all_tokens[at].start
    and (all_tokens[start..end].all(token => can_join(chars, token))
      or may_gain_capitals(chars, all_tokens, end - 1, step: -1, terms: terms))
    and (can_join(chars, all_tokens[at])
      or may_gain_capitals(chars, all_tokens, at, step: 1, terms: terms))
  if not is_joined { return :apart }

  left = all_tokens[start]
  has_word = left.join == :to_word or is_capital_word(left, left.text(chars))
  if has_word { :to_word } else { :to_names }
}

fn can_join(chars: [Char], token: Token) -> Bool {
  text = token.text(chars)
  text.size > 1 and is_in_capitals(text) and match token.kind {
    :word | :suffix => true
    :listed(role, _) => role != :unit
    :code => text.all(is_letter)
    else => false
  }
}

// A second fix would join a usb that has become USB, so the first does too. It can't be shouting if
// an ordinary word comes first, going by `step` away from the dot.
fn may_gain_capitals(
  chars: [Char],
  all_tokens: [Token],
  at: Size,
  step: Int,
  terms: Lexicon,
) -> Bool {
  name = all_tokens[at]
  form = terms.form_at(chars, name.start)
  if name.kind is not :listed(_, _) | :code or form.size != name.end - name.start { return false }
  if form.size == 1 or not is_in_capitals(form) { return false }

  var next = at + step
  while all_tokens.get(next) is some(token) {
    text = token.text(chars)
    if token.is_punctuation() or is_capital_word(token, text) { return true }
    if is_ordinary(token, text) { return false }
    next += step
  }

  false
}
