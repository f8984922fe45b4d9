// Decides which tokens start with a capital: a sentence's first, and the words of a label's value.
import ./letters { key_of, key_set }
import ./punctuation { is_apostrophe }
import ./scanning { is_at, is_inside_word }
import ./sentences { Place }
import ./tokens { Token, are_apart }

// Turkish spelling keeps these small in a name.
const small_words = key_set("ve ile")

// Returns whether each token takes a capital if it's shouting.
pub fn find_capitals(
  chars: [Char],
  all_tokens: [Token],
  places: [Place],
  is_in_value: [Bool],
) -> List<Bool> {
  require places.size == all_tokens.size, is_in_value.size == all_tokens.size
  proved require are_apart(all_tokens, chars.size)
  claim are_due_capitals(result, chars, all_tokens, places, is_in_value)

  List.filled_by(all_tokens.size, at => {
    places[at].is_start or (is_in_value[at] and is_name_word(chars, all_tokens[at]))
  })
}

fn is_name_word(chars: [Char], token: Token) -> Bool {
  token.kind is :word
    and not continues_word(chars, token.start)
    and not small_words.has(key_of(token.text(chars)))
}

// The LI of 6LI and the NIN of LYCRA®'NIN are tokens, but they don't start a word.
fn continues_word(chars: [Char], at: Size) -> Bool {
  is_inside_word(chars, at)
    or (is_at(chars, at - 1, is_apostrophe)
      and is_at(chars, at - 2, c => c is '®' | '™' | '©' | '+' | ')' | '"' | '”' | '»'))
}

pub spec fn are_due_capitals(
  capitals: [Bool],
  chars: [Char],
  all_tokens: [Token],
  places: [Place],
  is_in_value: [Bool],
) -> Bool {
  capitals.size == all_tokens.size
    and places.size == all_tokens.size
    and is_in_value.size == all_tokens.size
    and every at, token in all_tokens {
      token.end <= chars.size
        and is_due_capital(capitals[at], chars, token, places[at], is_in_value[at])
    }
}

// A sentence's first token has a capital, and no other has unless it's a word in a value. Each of
// those has, except ve, ile and letters that continue a word.
spec fn is_due_capital(
  has_capital: Bool,
  chars: [Char],
  token: Token,
  place: Place,
  is_in_value: Bool,
) -> Bool {
  require token.end <= chars.size

  if place.is_start or not is_in_value or token.kind is not :word {
    return has_capital == place.is_start
  }

  if continues_word(chars, token.start) or small_words.has(key_of(chars[token.start..token.end])) {
    return not has_capital
  }

  has_capital
}
