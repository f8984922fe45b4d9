// A code such as Mini-X200 can't be told from what a fix made of MİNİ-X200. So it's read in the
// pieces that the fix found, which gives the same sentences again, but it still stays as typed.
import unicode
import ./codes { holds_word }
import ./tokens { Kind, Token }
import ./words { is_in_capitals }

// Keeps the pieces of a code that ends at `end` from being recased. The last may run on past it.
pub fn keep_as_typed(chars: [Char], edit pieces: [Token], end: Size) {
  claim pieces.size == old pieces.size and every at in 0..pieces.size {
    pieces[at].start == (old pieces)[at].start and pieces[at].end == (old pieces)[at].end
  }

  // A fix makes one word small in linking a chain. Only with a second may the chain hold a word
  // that made its sentence mixed-case, as Gri-38-beden does.
  is_mixed_case = pieces.count(piece => {
    piece.kind is :word | :listed(_, _) and piece.text(chars).any(unicode.is_lower)
  }) > 1

  for edit piece in pieces {
    text = piece.text(chars)
    piece.kind = kept_kind(piece.kind, text, text.first_items(end - piece.start), is_mixed_case)
    if piece.kind is :code and holds_word(text) { piece.doubt = :code }
  }
}

// `kept` is as much of the text as is in the code.
fn kept_kind(kind: Kind, text: [Char], kept: [Char], is_mixed_case: Bool) -> Kind {
  is_small = text.any(unicode.is_lower) and not is_in_capitals(text)
  match kind {
    :word if not (is_small and is_mixed_case) => :code
    :listed(:name, _) if is_small and not is_mixed_case => :code
    :listed(role, form) => :listed(role, kept + form[kept.size..])
    :quantity(form) => :quantity(kept + form[kept.size..])
    else => kind
  }
}
