// Finds the letters that are sizes, so that the M of 38 M BEDEN isn't read as metres.
import ./letters { is_letter, is_word_char, key_of, key_set }
import ./numbers { start_of_number }
import ./punctuation { is_apostrophe, is_power, links_range }
import ./scanning { is_at, is_digit_at, is_gap, is_inside_word, run_end, run_start }

// These are sizes even with no BEDEN beside them.
const longer_sizes = key_set("xs xl xxl xxxl")

// Returns where an S, M or L is a size, as in 38 M BEDEN, BEDEN: 38-40 M and BEDEN: 36 S/38 M.
pub fn find_sizes(chars: [Char], from: Size) -> Set<Size> {
  var sizes = Set<Size>()
  for letter in from..chars.size {
    is_lone = chars[letter] is 'S' | 's' | 'M' | 'm' | 'L' | 'l'
      and not is_at(chars, letter - 1, is_letter)
      and not is_at(chars, letter + 1, c => is_word_char(c) or is_power(c))
    if not is_lone { continue }

    start = start_of_sizes(chars, letter)
    is_by_beden = not is_inside_word(chars, letter)
      and (begins_with_beden(chars[run_end(chars, letter + 1, is_gap)..])
        or ends_with_beden(chars[..start]))
    if is_by_beden or ends_with_size_and_slash(chars[..start], sizes) { sizes.add(letter) }
  }

  sizes
}

fn ends_with_size_and_slash(chars: [Char], sizes: Set<Size>) -> Bool {
  slash = run_start(chars, chars.size, is_gap) - 1
  if chars.get(slash) != '/' { return false }

  end = run_start(chars, slash, is_gap)
  start = run_start(chars, end, is_letter)
  sizes.has(start) or longer_sizes.has(key_of(chars[start..end]))
}

// Returns the start of the number or range before a letter. Sellers write 38 - 40 and 38/40 too.
fn start_of_sizes(chars: [Char], letter: Size) -> Size {
  var start = start_of_number(chars, run_start(chars, letter, is_gap))
  loop {
    link = run_start(chars, start, is_gap) - 1
    if not is_at(chars, link, c => links_range(c) or c == '/') { return start }
    earlier_end = run_start(chars, link, is_gap)
    if not is_digit_at(chars, earlier_end - 1) { return start }
    start = start_of_number(chars, earlier_end)
  }
}

// Whether the last word begins with BEDEN, and is followed by a colon at most.
fn ends_with_beden(chars: [Char]) -> Bool {
  var end = run_start(chars, chars.size, is_gap)
  if chars.get(end - 1) == ':' { end = run_start(chars, end - 1, is_gap) }

  var start = run_start(chars, end, is_letter)
  is_suffix = start < end and is_at(chars, start - 1, is_apostrophe)
  if is_suffix and is_at(chars, start - 2, is_letter) {
    start = run_start(chars, start - 1, is_letter)
  }

  begins_with_beden(chars[start..end])
}

fn begins_with_beden(chars: [Char]) -> Bool { key_of(chars.first_items("beden".size)) == "beden" }
