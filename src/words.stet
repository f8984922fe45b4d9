// Guesses what a run of letters is from its shape, since there's no dictionary to look it up in.
import unicode
import ./letters { Language, is_letter, key, key_of, key_set }

// Words of up to three letters are too short to tell from acronyms by their shape.
const max_short_size = 3

// These are common Turkish words, then suffixes that sellers write apart, then English words.
const short_words = key_set("""
  ad ait al alt ana ant ara art arz aşk ay az bel bez bin bir biz bol boy bu cam cep çap çay çok da
  dar de dış diz dua düz ek el en eni ev gaz göz gri güç gün hem her hız hiç ırk ısı iç iki ile ilk
  ise iş iyi kan kap kat kez ki kış kız kod kol mat mi mor mu mü ne net no on ölç ön ört pil raf saç
  saf ses set siz sol sağ son su şal şık şu tam taş tek tel tip ton top toz tuz uç üç üst var ve ya
  yağ yan yaş yaz yer yıl yok yük yün yüz
  dan den dir li lik lu luk lü lük ta tan te ten
  and at by for in of or the to up
  """)

pub fn is_vowel(c: Char) -> Bool {
  key(c) is 'a' | 'e' | 'i' | 'o' | 'ö' | 'u' | 'ü' | 'â' | 'î' | 'û'
}

// A letter of another alphabet is neither a vowel nor a consonant.
fn is_consonant(c: Char) -> Bool { key(c) is 'a'..='z' | 'ç' | 'ğ' | 'ş' and not is_vowel(c) }

pub fn is_turkish_letter(c: Char) -> Bool {
  c is 'İ' | 'ı' or key(c) is 'ç' | 'ğ' | 'ö' | 'ş' | 'ü'
}

pub fn looks_like_word(part: [Char]) -> Bool {
  if part.size <= max_short_size { return short_words.has(key_of(part)) }
  part.all(is_letter) and not part.all(is_consonant)
}

pub fn looks_like_long_word(part: [Char]) -> Bool {
  part.size > max_short_size and looks_like_word(part)
}

pub fn has_i(word: [Char]) -> Bool { word.any(c => c is 'I' | 'İ' | 'ı' | 'i') }

// Whether it's short and unknown, and so may belong to a code beside it, as in EOS 250 or 9103 YE.
pub fn may_be_code_part(word: [Char]) -> Bool {
  word.size <= max_short_size and not looks_like_word(word)
}

// With one more letter, as in ECAM 350, it's likelier to be a word, but may still name a series.
pub fn may_be_series(word: [Char]) -> Bool {
  word.size == max_short_size + 1 and not word.any(is_turkish_letter)
}

// An acronym has no vowel, or is short and doesn't alternate vowels and consonants as Turkish does.
pub fn looks_like_acronym(word: [Char], language: Language) -> Bool {
  if language == :foreign { return word.all(c => is_consonant(c) and key(c) != 'y') }
  if word.all(is_consonant) { return true }
  may_be_code_part(word)
    and (has_two_in_a_row(word, is_vowel) or has_two_in_a_row(word, is_consonant))
}

fn has_two_in_a_row(word: [Char], passes: fn(Char) -> Bool) -> Bool {
  for at in 1..word.size {
    if passes(word[at - 1]) and passes(word[at]) { return true }
  }

  false
}

// Loanwords whose shape would allow a dotless ı.
const dotted_loanwords = key_set("disk film fit kit klasik link midi mini pink plastik")

// Whether a word has been given a dotless ı that Turkish is unlikely to have there.
pub fn has_unlikely_dotless_i(word: [Char]) -> Bool {
  spelling = key_of(word)
  is_foreign = dotted_loanwords.has(spelling)
    or ["q", "w", "x", "ch", "ck", "gh", "ph", "sh", "th"].any(part => spelling.contains(part))
    or ["b", "c", "d", "g"].any(ending => spelling.ends_with(ending))

  for at, c in word {
    if c == 'ı' and (is_foreign or not suits_dotless_i(word[..at], word[at + 1..])) { return true }
  }

  false
}

// By vowel harmony, ı follows only a or ı. It doesn't touch a vowel, or follow a word's first two
// consonants.
fn suits_dotless_i(before: [Char], after: [Char]) -> Bool {
  if before.last_items(1).any(is_vowel) or after.first_items(1).any(is_vowel) { return false }
  if before.last_where(is_vowel) is some(vowel) { return vowel is 'a' | 'A' | 'â' | 'ı' | 'I' }
  before.count(is_consonant) < 2 and (after.first_where(is_vowel) else 'ı') is 'a' | 'ı' | 'o'
}

// Software that only knows ASCII leaves some letters small, as in GüZEL, and sellers type i for İ.
pub fn is_in_capitals(text: [Char]) -> Bool {
  claim result == (has_capital(text) and not looks_small(text))

  if not text.any(unicode.is_lower) { return text.any(unicode.is_upper) }
  text[1..].any(unicode.is_upper)
    and text.all(c => not unicode.is_lower(c) or c is 'ç' | 'ğ' | 'ı' | 'i' | 'ö' | 'ş' | 'ü' | 'ß')
}

pub spec fn has_capital(text: [Char]) -> Bool {
  any c in text { unicode.is_upper(c) }
}

pub spec fn has_small(text: [Char]) -> Bool {
  any c in text { unicode.is_lower(c) }
}

// Güzel, güzel and McQueen do, and GüZEL and SiYAH don't.
pub spec fn looks_small(text: [Char]) -> Bool {
  (has_small(text) and not has_capital(text[1..])) or any c in text {
    unicode.is_lower(c) and c is not 'ç' | 'ğ' | 'ı' | 'i' | 'ö' | 'ş' | 'ü' | 'ß'
  }
}

// Whether a code may really be a word and a number, as BEDEN-38 is.
pub fn holds_word(code: [Char]) -> Bool {
  code.split_where(c => not is_letter(c)).any(part => looks_like_long_word(part))
}
