// Decides which tokens start with a capital: a sentence's first, and the words of a label's value.
import ./chains { find_entangled }
import ./draft { Draft }
import ./labels { find_values }
import ./letters { key, key_of, key_set }
import ./lexicon { Lexicon }
import ./recasing { recase }
import ./scanning { is_inside_word }
import ./sentences { Place }
import ./tokens { Token, are_apart }

// Turkish spelling keeps these small in a name.
const small_words = key_set("ve ile")

// Returns whether each token takes a capital if it's shouting.
pub fn find_capitals(
  text: Draft,
  all_tokens: [Token],
  places: [Place],
  is_shouting: [Bool],
  terms: Lexicon,
) -> List<Bool> {
  require places.size == all_tokens.size, is_shouting.size == all_tokens.size
  proved require text.is_untouched() and are_apart(all_tokens, text.glyphs.size)
  claim result.size == all_tokens.size

  is_in_value = find_values(text.chars, all_tokens, places)
  var takes_capital = places.map(place => place.is_start), at_risk = List<Size>()
  for at, token in all_tokens {
    if takes_capital[at] or not is_in_value[at] or not is_name_word(text.chars, token) { continue }

    takes_capital[at] = true
    first = text.glyphs[token.start]
    if key(first.char) == 'i' and first.language == :turkish { at_risk.push(at) }
  }

  if at_risk.is_empty() { return takes_capital }

  // A second fix would read beden-Irk-38 as a code, and İpek-2lı-Yeni-KALEM-38 as having none.
  var trial = copy text
  recase(edit trial, all_tokens, takes_capital, is_shouting)
  entangled = find_entangled(trial.chars, all_tokens, is_shouting, terms)
  for at in at_risk {
    if entangled.has(at) { takes_capital[at] = false }
  }

  takes_capital
}

// The LI of 6LI is a token, but it doesn't start a word.
fn is_name_word(chars: [Char], token: Token) -> Bool {
  token.kind is :word
    and not is_inside_word(chars, token.start)
    and not small_words.has(key_of(chars[token.start..token.end]))
}
