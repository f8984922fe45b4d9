// Why a code with a small letter is read twice, and how the two readings differ.
//
// A Turkish letter shows that a part of a chain is a word, so MİNİ-X200 is a word and then a code.
// A fix makes it Mini-X200, which has no Turkish letter left, and so looks like one code. Two rules
// then apply, since there's no telling whether a seller or a fix wrote it:
// - A code stays as typed. So the first reading takes the letters as they are, and finds the code.
// - A second fix changes nothing, so it has to find the same words and sentences as the first. So
//   the code is read again as if it had been calmed, which gives the pieces Mini, - and X200.
// Those pieces take the code's place, and `keep_as_typed` stops them from being recased.
import unicode
import ./letters { key }
import ./tokens { Kind, Token }
import ./words { has_i, holds_word, is_in_capitals, is_turkish_letter, looks_like_word }

pub type Reading =
  | as_typed
  | as_calmed  // an i or an I may be what a fix left of an İ or an ı

// Whether a token is a code that ends its chain, and that a fix could have made.
pub fn needs_second_reading(chars: [Char], token: Token, chain_end: Size) -> Bool {
  token.kind is :code and token.end == chain_end and token.text(chars).any(unicode.is_lower)
}

// Whether it's a word with a letter that no maker would put in a code. `form` starts with its
// listed form, if it has one. What passes as typed has to pass as calmed, however it's then
// recased.
pub fn looks_turkish(part: [Char], form: [Char], reading: Reading) -> Bool {
  if not looks_like_word(part) { return false }
  if part.any(c => is_turkish_letter(c) and key(c) != 'i') { return true }

  // A name such as IBAN would keep no trace of an ı.
  proper = form.first_items(part.size)
  if not proper.is_empty() and not proper.any(unicode.is_lower) { return false }

  may_be_calmed =
    part.any(unicode.is_lower) and (not is_in_capitals(part) or is_in_capitals(proper))
  part.any(is_turkish_letter) or (reading == :as_calmed and may_be_calmed and has_i(part))
}

// Keeps the pieces of a code that ends at `end` from being recased. The last may run on past it.
pub fn keep_as_typed(chars: [Char], edit pieces: [Token], end: Size) {
  claim pieces.size == old pieces.size and every at in 0..pieces.size {
    pieces[at].start == (old pieces)[at].start and pieces[at].end == (old pieces)[at].end
  }

  // A fix makes one word small in linking a chain. Only with a second may the chain hold a word
  // that made its sentence mixed-case, as Gri-38-beden does.
  is_mixed_case = pieces.count(piece => {
    piece.kind is :word | :listed(_, _) and piece.text(chars).any(unicode.is_lower)
  }) > 1

  for edit piece in pieces {
    text = piece.text(chars)
    piece.kind = kept_kind(piece.kind, text, text.first_items(end - piece.start), is_mixed_case)
    if piece.kind is :code and holds_word(text) { piece.doubt = :code }
  }
}

// `kept` is as much of the text as is in the code.
fn kept_kind(kind: Kind, text: [Char], kept: [Char], is_mixed_case: Bool) -> Kind {
  is_small = text.any(unicode.is_lower) and not is_in_capitals(text)
  match kind {
    :word if not (is_small and is_mixed_case) => :code
    :listed(:name, _) if is_small and not is_mixed_case => :code
    :listed(role, form) => :listed(role, kept + form[kept.size..])
    :quantity(form) => :quantity(kept + form[kept.size..])
    else => kind
  }
}
