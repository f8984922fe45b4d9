// Says what the case of a single token tells about its sentence.
import unicode
import ./letters { key_of, key_set }
import ./tokens { Token }
import ./words { has_capital, has_small, is_in_capitals, looks_like_long_word, looks_small }

// Turkish spelling keeps these small even in a heading.
const connectives = key_set("ve ile veya ya da de")

pub type Voice =
  | capital_word(CapitalWord)
  | capital_term   // a name, a unit, a suffix or a doubtful code, in capitals
  | ordinary_word  // a plain word that isn't in capitals, such as güzel or Güzel
  | small_term     // a name, an abbreviation or a connective that isn't in capitals
  | small_acronym  // such a term whose proper form is in capitals, as that of usb is
  | small_suffix   // it makes its sentence mixed-case, but doesn't part a row
  | colon          // it may end a heading
  | silent         // its case tells nothing

pub data CapitalWord {
  is_long: Bool,    // it's too long to be taken for an acronym
  is_joined: Bool,  // a dot joins it to an earlier capital word, as in SETUP.EXE
}

pub fn Voice.is_capital_word(self) -> Bool { self is :capital_word(_) }
pub fn Voice.counts_in_row(self) -> Bool { self is :capital_word(word) and not word.is_joined }

pub fn Voice.has_small_letters(self) -> Bool {
  self is :ordinary_word | :small_term | :small_acronym | :small_suffix
}

pub fn voice_of(token: Token, text: [Char]) -> Voice {
  claim is_voice_of(result, token, text)

  if is_capital_word(token, text) {
    is_long = looks_like_long_word(text)
    return :capital_word(CapitalWord { is_long, is_joined: token.join == :to_word })
  }

  has_small_letters = text.any(unicode.is_lower)
  match token.kind {
    :word if has_small_letters => if is_connective(text) { :small_term } else { :ordinary_word }
    :suffix | :listed(_, _) | :quantity(_) if is_in_capitals(text) => :capital_term
    // These may really be shouted words, and only a shouting token's doubt is listed.
    :code | :address if token.doubt is not none and is_in_capitals(text) => :capital_term
    :listed(:unit, _) => :silent
    :listed(_, form) if has_small_letters => if is_in_capitals(form) {
      :small_acronym
    } else {
      :small_term
    }
    :suffix if has_small_letters => :small_suffix
    :symbol if text == [':'] => :colon
    else => :silent
  }
}

pub fn is_capital_word(token: Token, text: [Char]) -> Bool {
  token.kind is :word and text.size > 1 and is_in_capitals(text)
}

pub fn is_ordinary(token: Token, text: [Char]) -> Bool { voice_of(token, text) == :ordinary_word }

fn is_connective(text: [Char]) -> Bool { connectives.has(key_of(text)) }

// A word with a capital after its first letter counts the same, whether its seller typed İ or i.
pub proof fn either_dotted_i_counts_the_same(token: Token, dotted: [Char], typed_small: [Char]) {
  require has_capital(typed_small[min(1, typed_small.size)..])
  require dotted.size == typed_small.size and every at in 0..dotted.size {
    typed_small[at] == dotted[at] or (dotted[at] == 'İ' and typed_small[at] == 'i')
  }

  claim is_in_capitals(typed_small) == is_in_capitals(dotted)
  claim is_capital_word(token, typed_small) == is_capital_word(token, dotted)
}

pub spec fn is_ordinary_word(token: Token, text: [Char]) -> Bool {
  token.kind is :word and looks_small(text) and not is_connective(text)
}

pub spec fn is_loud_word(token: Token, text: [Char]) -> Bool {
  token.kind is :word and text.size > 1 and has_capital(text) and not looks_small(text)
}

// A word, a suffix, a name or an abbreviation with a small letter.
pub spec fn is_small_word(token: Token, text: [Char]) -> Bool {
  token.kind is :word | :suffix | :listed(_, _)
    and token.kind is not :listed(:unit, _)
    and has_small(text)
}

// A word, a name or an abbreviation that isn't in capitals.
pub spec fn parts_row(token: Token, text: [Char]) -> Bool {
  token.kind is :word | :listed(_, _) and token.kind is not :listed(:unit, _) and looks_small(text)
}

pub spec fn is_voice_of(voice: Voice, token: Token, text: [Char]) -> Bool {
  (voice == :ordinary_word) == is_ordinary_word(token, text)
    and (voice is :ordinary_word | :small_term | :small_acronym) == parts_row(token, text)
    and voice.is_capital_word() == is_loud_word(token, text)
    and voice.counts_in_row() == (is_loud_word(token, text) and token.join != :to_word)
    and (not voice.has_small_letters() or is_small_word(token, text))
    and (voice != :colon or text == [':'])
}
