// Small questions about a position in the visible text.
import ./glyphs { block_break, line_break }
import ./letters { is_word_char }

// Whether there's a character at `at`, and it passes the test.
pub fn is_at(chars: [Char], at: Int, passes: fn(Char) -> Bool) -> Bool {
  chars.get(at) is some(c) and passes(c)
}

// Returns where a run of characters that pass the test ends.
pub fn run_end(chars: [Char], start: Size, passes: fn(Char) -> Bool) -> Size {
  var end = start
  while end < chars.size and passes(chars[end]) { end += 1 }
  end
}

// Returns where a run of characters that pass the test starts.
pub fn run_start(chars: [Char], end: Size, passes: fn(Char) -> Bool) -> Size {
  require end <= chars.size
  claim result <= end

  var start = end
  while start > 0 and passes(chars[start - 1]) { start -= 1 }
  start
}

pub fn is_inside_word(chars: [Char], at: Size) -> Bool {
  is_at(chars, at - 1, is_word_char) and is_at(chars, at, is_word_char)
}

// Whether `c` is white space within a line.
pub fn is_gap(c: Char) -> Bool { c.is_space() and c != line_break and c != block_break }

pub fn is_digit_at(chars: [Char], at: Int) -> Bool { is_at(chars, at, c => c.is_digit()) }
