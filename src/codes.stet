// Finds model codes, which have both letters and digits, and may be in several joined parts.
import ./letters { is_letter, is_word_char }
import ./lexicon { Lexicon }
import ./scanning { run_end }
import ./words { looks_like_long_word, looks_like_word, looks_turkish }

// Returns the end of the joined parts that begin at `start`, which `is_code` can then judge.
pub fn joined_end(chars: [Char], start: Size, terms: Lexicon) -> Size {
  var part_start = start, end = run_end(chars, start, is_word_char)
  while chars.get(end) is some(joiner) {
    part = chars[part_start..end]
    next = chars[end + 1..run_end(chars, end + 1, is_word_char)]
    is_list_item = part_start == start
      and (is_small_number(part) or is_whole_percentage(chars, start, end))
      and (looks_like_word(next) or terms.is_dotted_word(next))
    if next.is_empty() or is_list_item or not joins(part, joiner, next) { break }

    part_start = end + 1
    end = part_start + next.size
  }

  end
}

fn joins(left: [Char], joiner: Char, right: [Char]) -> Bool {
  match joiner {
    '-' | '\u{2011}' | '_' => not looks_turkish(left) and not looks_turkish(right)
    '/' => not looks_like_word(left) and not looks_like_word(right)
    '.' => not looks_like_word(left) and right.any(c => c.is_digit())
    else => false
  }
}

// Whether it could be the number of an item in a list.
pub fn is_small_number(part: [Char]) -> Bool { part.size <= 2 and part.all(c => c.is_digit()) }

// Whether `start..end` is the 100 of %100, or the like. Before a dash, it's read as a small
// number is, so that %100-PAMUK comes out as %95-PAMUK does.
pub fn is_whole_percentage(chars: [Char], start: Size, end: Size) -> Bool {
  chars.get(start - 1) == '%' and chars[start..end].all(c => c.is_digit())
}

pub fn is_code(joined: [Char]) -> Bool { joined.any(is_letter) and joined.any(c => c.is_digit()) }

// Whether a code may really be a word and a number, as BEDEN-38 is.
pub fn holds_word(code: [Char]) -> Bool {
  code.split_where(c => not is_letter(c)).any(part => looks_like_long_word(part))
}
