// An ı or an İ keeps a word out of a code. So where a dot or a capital changes one, a second fix
// may read a chain of joined parts differently.
import ./codes
import ./letters { is_word_char }
import ./lexicon { Lexicon }
import ./quantities { starts_counted_word }
import ./scanning { run_end }
import ./tokens { Token }

// Returns the indexes of the tokens in each chain where a second fix of `fixed` could change a
// case.
pub fn find_held(
  fixed: [Char],
  all_tokens: [Token],
  is_shouting: [Bool],
  terms: Lexicon,
) -> Set<Size> {
  var held = Set<Size>(), next = 0
  for first, token in all_tokens {
    if first < next or token.is_punctuation() { continue }

    end = codes.joined_end(fixed, token.start, terms)
    while next < all_tokens.size and all_tokens[next].start < end { next += 1 }
    if not codes.is_code(fixed[token.start..end]) { continue }

    // As a code, beden-kirli-38 would cost its sentence an ordinary word. And a chain that starts
    // with a count isn't a code, so 2li-kirli-KALEM-38 would lose the one that it has.
    loses_word = is_shouting[first..next].has(false)
    loses_code = starts_counted_word(fixed, token.end, terms, :as_typed)
      and all_tokens[first..next].any(part => {
        part.kind is :code and not fixed[part.start..part.end].all(is_word_char)
      })

    if loses_word or loses_code {
      for index in first..next { held.add(index) }
    }
  }

  held
}

// Returns the indexes of the tokens that hyphens or underscores join to a held word, however far.
pub fn find_entangled(
  fixed: [Char],
  all_tokens: [Token],
  is_shouting: [Bool],
  terms: Lexicon,
) -> Set<Size> {
  held = find_held(fixed, all_tokens, is_shouting, terms)
  var entangled = Set<Size>(), next = 0
  for first, token in all_tokens {
    if first < next or token.is_punctuation() { continue }

    end = run_end(fixed, token.end, c => is_word_char(c) or c is '-' | '\u{2011}' | '_')
    var has_held_word = false
    while next < all_tokens.size and all_tokens[next].start < end {
      if next >= first and held.has(next) and all_tokens[next].kind is :word {
        has_held_word = true
      }

      next += 1
    }

    if has_held_word {
      for index in first..next { entangled.add(index) }
    }
  }

  entangled
}
