// Gives the shouting stretches their new case.
import unicode
import ./draft { Draft }
import ./glyphs { Glyph }
import ./letters { Case, Language, in_case }
import ./tokens { Token, are_apart }

// `takes_capital` says whether each token starts a sentence, or is a word of a name.
pub fn recase(edit text: Draft, all_tokens: [Token], takes_capital: [Bool], is_shouting: [Bool]) {
  require takes_capital.size == all_tokens.size, is_shouting.size == all_tokens.size
  proved require text.is_untouched() and are_apart(all_tokens, text.glyphs.size)
  claim text.source == old text.source and text.glyphs == old text.glyphs

  // Whatever changes is in a shouting token that's neither an address nor a code.
  claim every at in 0..text.chars.size {
    text.chars[at] == (old text.chars)[at] or any index in 0..all_tokens.size {
      is_shouting[index] and may_change(all_tokens[index]) and covers(all_tokens[index], at)
    }
  }

  // Every character of every shouting token gets its due case.
  claim every index, token in all_tokens {
    if is_shouting[index] {
      every at in token.start..token.end {
        is_due(text.chars[at], text.glyphs[at], token, at, takes_capital[index])
      }
    }
  }

  for index, token in all_tokens {
    invariant every at in 0..text.chars.size {
      if index == 0 or at >= all_tokens[index - 1].end { text.chars[at] == text.glyphs[at].char }
    }

    if is_shouting[index] { recase_token(edit text, token, takes_capital[index]) }
  }
}

fn recase_token(edit text: Draft, token: Token, takes_capital: Bool) {
  require token.end <= text.glyphs.size
  proved require every at in token.start..token.end { text.chars[at] == text.glyphs[at].char }
  claim text.source == old text.source and text.glyphs == old text.glyphs
  claim every at in 0..text.chars.size {
    text.chars[at] == (old text.chars)[at] or (may_change(token) and covers(token, at))
  }

  claim every at in token.start..token.end {
    is_due(text.chars[at], text.glyphs[at], token, at, takes_capital)
  }

  for at in token.start..token.end {
    is_first = takes_capital and at == token.start
    language = text.glyphs[at].language
    match token.kind {
      :word => text.set_case(at, if is_first { :upper } else { :lower }, language)
      :suffix => text.set_case(at, :lower, language)
      :listed(:abbreviation, _) | :listed(:leading_abbreviation, _) if is_first =>
        text.set_case(at, :upper, language)
      :listed(_, form) | :quantity(form) => match_case(edit text, at, form[at - token.start])
      :code | :address | :symbol | :line_break | :block_break => {}
    }
  }
}

// Brings a letter as near to its proper form as a change of case can. A listed form has its own I,
// whatever mark it's in.
fn match_case(edit text: Draft, at: Size, proper: Char) {
  proved require at < text.glyphs.size and text.chars[at] == text.glyphs[at].char
  claim text.source == old text.source and text.glyphs == old text.glyphs
  claim text.chars == (old text.chars).with_item_at(at, text.chars[at])
  claim is_proper(text.chars[at], text.glyphs[at].char, proper)

  if text.chars[at] == proper { return }
  text.set_case(
    at,
    if unicode.is_upper(proper) { :upper } else { :lower },
    if proper is 'ı' | 'İ' { :turkish } else { :foreign },
  )
}

pub spec fn covers(token: Token, at: Int) -> Bool { token.start <= at < token.end }
pub spec fn may_change(token: Token) -> Bool { token.kind is not :address | :code }

// Whether `fixed` is what the glyph at `at` should become, in a token that's shouting.
pub spec fn is_due(fixed: Char, glyph: Glyph, token: Token, at: Int, takes_capital: Bool) -> Bool {
  is_first = takes_capital and at == token.start
  match token.kind {
    // Each letter follows its own language, and only the first may be a capital.
    :word => fixed == in_sentence_case(glyph, is_first)
    :suffix => fixed == in_sentence_case(glyph, false)
    :listed(:abbreviation, _) | :listed(:leading_abbreviation, _) if is_first =>
      fixed == in_sentence_case(glyph, true)
    // A name or a unit has its proper form in any language, and anywhere in a sentence.
    :listed(_, form) | :quantity(form) =>
      form.get(at - token.start) is some(proper) and is_proper(fixed, glyph.char, proper)
    :code | :address | :symbol | :line_break | :block_break => fixed == glyph.char
  }
}

spec fn in_sentence_case(glyph: Glyph, is_first: Bool) -> Char {
  in_case(glyph.char, if is_first { :upper } else { :lower }, glyph.language)
}

// A letter is the proper one if it was typed so, or if putting it in that one's case can make it
// so. Otherwise, as with the I of ISTANBUL, it still takes that case.
spec fn is_proper(fixed: Char, typed: Char, proper: Char) -> Bool {
  case: Case = if unicode.is_upper(proper) { :upper } else { :lower }
  as_turkish = in_case(typed, case, :turkish)
  as_foreign = in_case(typed, case, :foreign)
  if proper == typed or proper == as_turkish or proper == as_foreign { return fixed == proper }
  fixed == as_turkish or fixed == as_foreign
}
