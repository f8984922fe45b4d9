// Decides whether a number and a hyphen start an item of a list, as in 1-PAMUKLU and 2-ÜTÜ, or a
// code, as in KOD: 15-PRO.
import ./codes { is_link_at }
import ./letters { is_letter, is_word_char }
import ./lexicon { Lexicon }
import ./numbers { is_small_number, is_whole_percentage }
import ./scanning { run_end }
import ./sentences { find_places }
import ./tokens { Token }
import ./words { has_i, is_in_capitals, is_turkish_letter, looks_like_word }

// What a number starts, as far as the letters after it can tell.
type Opening =
  | no_item
  | item        // a word follows it, as in 1-PAMUKLU, 2.EL and %100-PAMUK
  | maybe_item  // a short name or Turkish word does, so it's an item only where a sentence starts

// `non_items` is what `find_non_items` returned, or is empty if the sentences aren't known yet.
pub fn starts_item(chars: [Char], start: Size, terms: Lexicon, non_items: Set<Size>) -> Bool {
  match opening_at(chars, start, terms) {
    :no_item => false
    :item => true
    :maybe_item => not non_items.has(start)
  }
}

// Returns where a number that may start an item doesn't, since it starts no sentence.
pub fn find_non_items(chars: [Char], tokens: [Token], terms: Lexicon) -> Set<Size> {
  var non_items = Set<Size>()
  has_guess = tokens.any(token => {
    token.kind is :quantity(_) and opening_at(chars, token.start, terms) == :maybe_item
  })

  if not has_guess { return non_items }

  for at, place in find_places(chars, tokens) {
    start = tokens[at].start
    if place != :start and opening_at(chars, start, terms) == :maybe_item { non_items.add(start) }
  }

  non_items
}

fn opening_at(chars: [Char], start: Size, terms: Lexicon) -> Opening {
  end = run_end(chars, start, c => c.is_digit())
  if end == start or not is_link_at(chars, end) { return :no_item }

  is_percentage = is_whole_percentage(chars, start, end)
  may_head_item = is_percentage or is_small_number(chars[start..end])
  if not may_head_item or not is_letter(chars[end + 1]) { return :no_item }

  next = chars[end + 1..run_end(chars, end + 1, is_word_char)]
  if looks_like_word(next) or terms.is_dotted_word(next) { return :item }
  if is_percentage or chars[end] != '-' { return :no_item }

  // A fix makes 2-KİL into 2-Kil.
  is_turkish = next.any(is_turkish_letter) or (has_i(next) and not is_in_capitals(next))
  is_name = terms.match_at(chars, end + 1)?.role == :name
  if is_name or (next.all(is_letter) and is_turkish) { :maybe_item } else { :no_item }
}
