// Decides which tokens start with a capital: a sentence's first, and the words of a label's value.
import ./chains { find_entangled }
import ./draft { Draft }
import ./letters { key, key_of, key_set }
import ./lexicon { Lexicon }
import ./recasing { recase }
import ./scanning { is_at, is_inside_word }
import ./sentences { Place }
import ./tokens { Token, are_apart }

// Turkish spelling keeps these small in a name.
const small_words = key_set("ve ile")

// Returns whether each token takes a capital if it's shouting.
pub fn find_capitals(
  text: Draft,
  all_tokens: [Token],
  places: [Place],
  is_in_value: [Bool],
  is_shouting: [Bool],
  terms: Lexicon,
) -> List<Bool> {
  require places.size == all_tokens.size, is_shouting.size == all_tokens.size
  require is_in_value.size == all_tokens.size
  proved require text.is_untouched() and are_apart(all_tokens, text.glyphs.size)
  claim are_due_capitals(result, text.chars, all_tokens, places, is_in_value)

  var takes_capital = places.map(place => place.is_start), at_risk = List<Size>()
  for at, token in all_tokens {
    invariant every index in 0..at {
      is_due_capital(
        takes_capital[index],
        text.chars,
        all_tokens[index],
        places[index],
        is_in_value[index],
      )
    }

    invariant every index in at_risk {
      index < at and not places[index].is_start and key(text.chars[all_tokens[index].start]) == 'i'
    }

    if takes_capital[at] or not is_in_value[at] or not is_name_word(text.chars, token) { continue }

    takes_capital[at] = true
    first = text.glyphs[token.start]
    if key(first.char) == 'i' and first.language == :turkish { at_risk.push(at) }
  }

  if at_risk.is_empty() { return takes_capital }

  // A second fix would read beden-Irk-38 as a code, and İpek-2lı-Yeni-KALEM-38 as having none.
  var trial = copy text
  recase(edit trial, all_tokens, takes_capital, is_shouting)
  entangled = find_entangled(trial.chars, all_tokens, is_shouting, terms)
  for at in at_risk {
    if entangled.has(at) { takes_capital[at] = false }
  }

  takes_capital
}

fn is_name_word(chars: [Char], token: Token) -> Bool {
  token.kind is :word
    and not continues_word(chars, token.start)
    and not small_words.has(key_of(chars[token.start..token.end]))
}

// The LI of 6LI and the NIN of LYCRA®'NIN are tokens, but they don't start a word.
fn continues_word(chars: [Char], at: Size) -> Bool {
  is_inside_word(chars, at)
    or (is_at(chars, at - 1, c => key(c) == '\'')
      and is_at(chars, at - 2, c => c is '®' | '™' | '©' | '+' | ')' | '"' | '”' | '»'))
}

pub spec fn are_due_capitals(
  capitals: [Bool],
  chars: [Char],
  all_tokens: [Token],
  places: [Place],
  is_in_value: [Bool],
) -> Bool {
  capitals.size == all_tokens.size
    and places.size == all_tokens.size
    and is_in_value.size == all_tokens.size
    and every at, token in all_tokens {
      token.end <= chars.size
        and is_due_capital(capitals[at], chars, token, places[at], is_in_value[at])
    }
}

// A sentence's first token has a capital, and no other has unless it's a word in a value. Each of
// those has, except ve, ile, letters that continue a word, and perhaps one that starts with an I.
spec fn is_due_capital(
  has_capital: Bool,
  chars: [Char],
  token: Token,
  place: Place,
  is_in_value: Bool,
) -> Bool {
  require token.end <= chars.size

  if place.is_start or not is_in_value or token.kind is not :word {
    return has_capital == place.is_start
  }

  if continues_word(chars, token.start) or small_words.has(key_of(chars[token.start..token.end])) {
    return not has_capital
  }

  has_capital or key(chars[token.start]) == 'i'
}
