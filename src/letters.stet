// The case of single letters. Turkish pairs I with ı and İ with i, and other languages pair I with
// i.
import unicode

pub type Language = turkish | foreign
pub type Case = lower | upper

// Whether `b` is `a`, or is the same letter in another case, in some language.
pub spec fn is_same_letter(a: Char, b: Char) -> Bool {
  a == b
    or unicode.lower_char(a) == b
    or unicode.upper_char(a) == b
    or (a == 'I' and b == 'ı')
    or (a == 'i' and b == 'İ')
}

pub fn in_case(c: Char, case: Case, language: Language) -> Char {
  claim is_same_letter(c, result)
  claim if c == 'I' and case == :lower {
    result == if language == :turkish { 'ı' } else { 'i' }
  }

  claim if c == 'i' and case == :upper {
    result == if language == :turkish { 'İ' } else { 'I' }
  }

  claim if c == 'İ' and case == :lower { result == 'i' }
  claim if c == 'ı' and case == :upper { result == 'I' }

  // Every other letter has the case that Unicode gives it, in any language.
  claim if unicode.is_letter(c) and c is not 'I' | 'İ' | 'ı' | 'i' {
    result == if case == :lower { unicode.lower_char(c) } else { unicode.upper_char(c) }
  }

  match (c, case, language) {
    ('I', :lower, :turkish) => 'ı'
    ('i', :upper, :turkish) => 'İ'
    ('İ', :lower, _) => 'i'
    ('ı', :upper, _) => 'I'
    // Some symbols have a case too, such as Ⓜ and Ⅳ.
    _ if not unicode.is_letter(c) => c
    (_, :lower, _) => unicode.lower_char(c)
    (_, :upper, _) => unicode.upper_char(c)
  }
}

// Returns what `c` is matched by. All four forms of I have one key, since sellers type both PHILIPS
// and PHİLİPS, and so do the characters that they type for an apostrophe.
pub fn key(c: Char) -> Char {
  match c {
    'I' | 'İ' | 'ı' => 'i'
    '’' | '´' | '`' => '\''
    else => unicode.fold_char(c)
  }
}

pub fn key_of(chars: [Char]) -> Text { text_of(chars.map(c => key(c))) }

// Returns the keys of some words, which are separated by spaces.
pub fn key_set(words: Str) -> Set<Text> {
  Set.of(words.words().map(word => key_of(word.char_list())))
}

pub fn text_of(chars: [Char]) -> Text {
  var text = ""
  for c in chars { text.push_char(c) }
  text
}

// Unicode counts the emoji ℹ as a letter.
pub fn is_letter(c: Char) -> Bool {
  c != 'ℹ' and (unicode.is_letter(c) or unicode.category(c) == :nonspacing_mark)
}

pub fn is_word_char(c: Char) -> Bool { c.is_digit() or is_letter(c) }
