// Looks up listed terms in the visible text, whatever their case.
import unicode
import ./letters { key, key_of, key_set, text_of }
import ./scanning { is_gap, is_inside_word, run_end }
import ./trie { Node, Trie }
import ./vocabulary { terms_in }

pub type Role = name | abbreviation | leading_abbreviation | unit

type Term { role: Role, without_spaces: List<Char> }

// `form` has the proper form of each character that was matched.
pub data Match { role: Role, form: List<Char> }

pub type Lexicon {
  terms: Trie<Term> = Trie(),       // by their keys
  dotted_words: Set<Text> = Set(),  // the keys of terms that don't match with a dotted i
}

// The built-in names and abbreviations.
pub fn Lexicon.built_in() -> Lexicon {
  var lexicon = Lexicon {}
  for term in terms_in(vocabulary.names) { lexicon.add(term, :name) }
  for term in terms_in(vocabulary.abbreviations) { lexicon.add(term, :abbreviation) }
  for term in terms_in(vocabulary.leading_abbreviations) {
    lexicon.add(term, :leading_abbreviation)
  }

  lexicon.dotted_words = key_set(vocabulary.dotted_words)
  lexicon
}

// The terms are separated by commas.
pub fn Lexicon.of(list: Str, role: Role) -> Lexicon {
  var lexicon = Lexicon {}
  for term in terms_in(list) { lexicon.add(term, role) }
  lexicon
}

// Adds a user's list, which has a name on each line.
pub fn Lexicon.add_names(edit self, list: Str) {
  for line in list.lines() {
    if listed_on(line) is some(name) { @add(name, :name) }
  }
}

// Returns what a line of a user's list holds, unless it's blank or a comment, which starts with #.
pub fn listed_on(line: Str) -> Text? {
  // A description is read without its invisible characters, so a term with one could never match.
  visible = text_of(line.char_list().filter(c => not unicode.is_default_ignorable(c)))
  term = unicode.trim(visible)
  if term.is_empty() or term.starts_with("#") { none } else { unicode.nfc(term) }
}

// A term replaces any earlier one that differs only in case, and is matched with any I.
fn Lexicon.add(edit self, term: Str, role: Role) {
  chars = unicode.words(term).join(" ").char_list()
  node = @terms.add_path(chars, key)
  @terms.put(node, Term { role, without_spaces: chars.filter(c => c != ' ') })
  @dotted_words.swap_remove(key_of(chars))
}

// Whether its dot shows that it's an everyday word and not a name, as that of İP does.
pub fn Lexicon.is_dotted_word(self, word: [Char]) -> Bool {
  word.any(c => c is 'İ' | 'i') and @dotted_words.has(key_of(word))
}

// Returns the proper form of the term that begins at `start`, which is empty if there's none.
pub fn Lexicon.form_at(self, chars: [Char], start: Size) -> List<Char> {
  @match_at(chars, start)?.form else []
}

// Returns the longest term that begins at `start` and doesn't end inside a word. A space in a term
// matches any gap within a line.
pub fn Lexicon.match_at(self, chars: [Char], start: Size) -> Match? {
  claim if result is some(found) { start + found.form.size <= chars.size }

  var node = trie.root, end = start, longest: (Node, Size)? = none
  while chars.get(end) is some(c) {
    node = @terms.next(node, if is_gap(c) { ' ' } else { key(c) }) else break
    end = if is_gap(c) { run_end(chars, end, is_gap) } else { end + 1 }
    ends_term = @terms.get(node) is not none and not is_inside_word(chars, end)
    if ends_term and not @is_dotted_word(chars[start..end]) { longest = (node, end) }
  }

  (last_node, match_end) = try longest
  term = @terms.get(last_node) else panic("a term ends at this node")
  var form = copy chars[start..match_end], next = 0
  for edit c in form {
    if is_gap(c) { continue }
    c = term.without_spaces[next]
    next += 1
  }

  Match { role: term.role, form }
}
