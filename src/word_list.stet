// The user's lists of words and stems, which say whether an I is i or ı.
import unicode
import ./letters { key }
import ./lexicon { listed_on }
import ./trie { Node, Trie }

// `line` counts from 1.
pub data InvalidEntry { line: Int }

// A stem matches all that the same word does, so one entry stands for both.
type Entry { letters: List<Char>, is_stem: Bool = false }

pub type WordList { entries: Trie<Entry> = Trie() }

pub fn WordList.new() -> WordList { WordList {} }
pub fn WordList.is_empty(self) -> Bool { @entries.is_empty() }

// Adds a list that has a word such as `slim`, or a stem such as `kalite-`, on each line.
pub fn WordList.add_entries(edit self, list: Str) {
  for index, line in list.lines() {
    entry = listed_on(line) else continue
    chars = (entry.strip_suffix("-") else entry).char_list()
    if chars.size < 2 or not chars.all(is_small_letter) { fail InvalidEntry { line: index + 1 } }
    @add(chars, is_stem: entry.ends_with("-"))
  }
}

fn is_small_letter(c: Char) -> Bool { unicode.category(c) == :lowercase_letter }

fn WordList.add(edit self, chars: [Char], is_stem: Bool) {
  node = @entries.add_path(chars, key_with_dot)
  edit entry = @entries.get_or_insert(node, Entry { letters: chars })
  if is_stem { entry.is_stem = true }
}

// Returns the letters of the longest entry that matches a word, and of any that tie with it.
pub fn WordList.best_matches(self, word: [Char], has_turkish_keyboard: Bool) -> List<List<Char>> {
  var nodes: List<Node> = [trie.root], best = List<Node>()
  for at, c in word {
    nodes = @follow(nodes, c, has_turkish_keyboard)
    if nodes.is_empty() { break }

    is_whole = at + 1 == word.size
    matched =
      nodes.filter(node => @entries.get(node) is some(entry) and (entry.is_stem or is_whole))
    if not matched.is_empty() { best = matched }
  }

  best.map(node => (@entries.get(node) else panic("an entry ends at this node")).letters)
}

// Returns where a typed letter leads from each of the nodes.
fn WordList.follow(self, nodes: [Node], typed: Char, has_turkish_keyboard: Bool) -> List<Node> {
  other = other_reading(typed, has_turkish_keyboard)
  var reached = List<Node>()
  for node in nodes {
    if @entries.next(node, key_with_dot(typed)) is some(next) { reached.push(next) }
    if other is some(letter) and @entries.next(node, letter) is some(next) { reached.push(next) }
  }

  reached
}

// Unlike a name, an entry tells ı from i.
fn key_with_dot(c: Char) -> Char {
  if c == 'ı' { c } else { key(c) }
}

// Returns the Turkish letter that a typed one may also stand for.
fn other_reading(typed: Char, has_turkish_keyboard: Bool) -> Char? {
  if typed == 'I' { return 'ı' }
  if has_turkish_keyboard { return none }

  match key(typed) {
    'c' => 'ç'
    'g' => 'ğ'
    'o' => 'ö'
    's' => 'ş'
    'u' => 'ü'
    else => none
  }
}
