// Gives the shouting stretches their new case.
import unicode
import ./draft { Draft }
import ./glyphs { Glyph }
import ./letters { in_case }
import ./sentences { Place }
import ./tokens { Token }

spec fn covers(token: Token, at: Int) -> Bool { token.start <= at < token.end }
spec fn may_change(token: Token) -> Bool { token.kind is not :address | :code }

spec fn in_sentence_case(glyph: Glyph, starts_sentence: Bool) -> Char {
  in_case(glyph.char, if starts_sentence { :upper } else { :lower }, glyph.language)
}

pub fn recase(edit text: Draft, all_tokens: [Token], places: [Place], is_shouting: [Bool]) {
  require places.size == all_tokens.size, is_shouting.size == all_tokens.size
  claim text.source == old text.source and text.glyphs == old text.glyphs

  // Whatever changes is in a shouting token that's neither an address nor a code.
  claim every at in 0..text.chars.size {
    text.chars[at] == (old text.chars)[at] or any index in 0..all_tokens.size {
      is_shouting[index] and may_change(all_tokens[index]) and covers(all_tokens[index], at)
    }
  }

  for index, token in all_tokens {
    if is_shouting[index] { recase_token(edit text, token, places[index].is_start) }
  }
}

fn recase_token(edit text: Draft, token: Token, starts_sentence: Bool) {
  require token.end <= text.glyphs.size
  claim text.source == old text.source and text.glyphs == old text.glyphs
  claim every at in 0..text.chars.size {
    text.chars[at] == (old text.chars)[at] or (may_change(token) and covers(token, at))
  }

  // Each letter of a word follows its own language, and only a sentence's first is a capital.
  claim if token.kind is :word {
    every at in token.start..token.end {
      text.chars[at] == in_sentence_case(text.glyphs[at], starts_sentence and at == token.start)
    }
  }

  for at in token.start..token.end {
    is_first = starts_sentence and at == token.start
    language = text.glyphs[at].language
    match token.kind {
      :word => text.set_case(at, if is_first { :upper } else { :lower }, language)
      :suffix => text.set_case(at, :lower, language)
      :listed(:abbreviation, _) | :listed(:leading_abbreviation, _) if is_first =>
        text.set_case(at, :upper, language)
      :listed(_, form) | :quantity(form) => match_case(edit text, at, form[at - token.start])
      :code | :address | :symbol | :line_break | :block_break => {}
    }
  }
}

// Brings a letter as near to its proper form as a change of case can. A listed form has its own I,
// whatever mark it's in.
fn match_case(edit text: Draft, at: Size, proper: Char) {
  if text.chars[at] == proper { return }
  text.set_case(
    at,
    if unicode.is_upper(proper) { :upper } else { :lower },
    if proper is 'ı' | 'İ' { :turkish } else { :foreign },
  )
}
