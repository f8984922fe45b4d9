// Tries generated --words lists, against a plain model and the rules that must always hold.
import ./doubts { Doubt }
import ./helpers { fix_with, fixed }
import ./letters { text_of }
import ./review { Uncertain }
import ./scraps { all_scraps, entries_from, jumble, listed_scraps, some_entries }

// Each vowel as it's typed, the letters that it fits, and what it becomes with no list.
table Vowel | typed: Str         | fits: Str | fits_in_ascii: Str | small: Char {
  capital_i | "I"                | "iı"      | "iı"               | 'ı'
  foreign_i | "<b lang=en>I</b>" | "iı"      | "iı"               | 'i'
  o         | "O"                | "o"       | "oö"               | 'o'
  a         | "A"                | "a"       | "a"                | 'a'
  e         | "E"                | "e"       | "e"                | 'e'
  dotted    | "İ"                | "i"       | ""                 | 'i'
  small_i   | "i"                | "i"       | "i"                | 'i'
  dotless   | "ı"                | "ı"       | ""                 | 'ı'
  umlaut    | "Ü"                | "ü"       | ""                 | 'ü'
}

// A word, a suffix or an entry has an L before each vowel, so the model only needs their vowels.
type Word = List<Vowel> where 2 <= it.size <= 4
type Suffix = List<Vowel> where it.size <= 2
data Entry { vowels: List<Char>, is_stem: Bool }

fn shouted(vowels: [Vowel]) -> Text { vowels.map(vowel => "L{vowel.typed}").join("") }
fn spelled(vowels: [Char]) -> Text { vowels.map(vowel => "l{vowel}").join("") }

// Each entry is a reading of the word's first vowels, so that it's likely to match, or nearly.
fn entry_like(word: [Vowel], size: u8, readings: u8, is_stem: Bool) -> Entry {
  var vowels = List<Char>()
  for at, vowel in word.first_items(1 + Int(size) % 4) {
    pair = ["iı", "oö", "uü", "ae"].first_where(both => both.contains("{vowel.small}"))
      else panic("each vowel is in a pair")
    vowels.push(pair.char_list()[(Int(readings) >> at) % 2])
  }

  Entry { vowels, is_stem }
}

fn Entry.matches(self, word: [Vowel], is_ascii: Bool) -> Bool {
  if @vowels.size > word.size or (@vowels.size < word.size and not @is_stem) { return false }
  for at, letter in @vowels {
    fitting = if is_ascii { word[at].fits_in_ascii } else { word[at].fits }
    if not fitting.contains("{letter}") { return false }
  }

  true
}

// Returns the entry's vowels, and then the rest by harmony.
fn Entry.reading_of(self, typed: [Vowel]) -> List<Char> {
  var reading = copy @vowels
  for vowel in typed[@vowels.size..] {
    is_front = "eiöü".contains("{reading[reading.size - 1]}")
    reading.push(if vowel == :capital_i and is_front { 'i' } else { vowel.small })
  }

  reading
}

fn reasons_at(column: Int, uncertain: [Uncertain]) -> List<Doubt> {
  uncertain.filter(word => word.column == column).flat_map(word => word.reasons)
}

fn compare_with_model(lead: Str, word: [Vowel], suffix: [Vowel], entries: [Entry]) {
  typed = word + suffix
  is_ascii = lead != "ŞU " and not typed.any(vowel => vowel is :dotted | :dotless | :umlaut)
  matching = entries.filter(entry => entry.matches(word, is_ascii))
  best = matching.filter(entry => matching.all(other => other.vowels.size <= entry.vowels.size))
  readings = best.map(entry => entry.reading_of(typed))

  apostrophe = if suffix.is_empty() { "" } else { "'" }
  source = "{lead}{shouted(word)}{apostrophe}{shouted(suffix)}"
  var vowels = typed.map(vowel => vowel.small)
  var reasons = reasons_at(4, fix_with(source).uncertain)
  if Set.of(readings.map(reading => text_of(reading).replace("ö", "o"))).size > 1 {
    reasons = [:word_spelling]
  } else if readings.first() is some(reading) {
    for at, vowel in typed {
      if vowel == :capital_i { vowels[at] = reading[at] }
    }

    var is_settled = true
    for at in best[0].vowels.size..word.size {
      if word[at] == :capital_i and vowels[at] == 'ı' { is_settled = false }
    }

    if is_settled { reasons = [] }
  }

  lines = entries.map(entry => spelled(entry.vowels) + if entry.is_stem { "-" } else { "" })
  result = fix_with(source, lines.join(" "))
  expect result.description.replace("<b lang=en>", "").replace("</b>", "")[lead.size..]
    == spelled(vowels[..word.size]) + apostrophe + spelled(vowels[word.size..])
  expect reasons_at(4, result.uncertain) == reasons
  expect fix_with(source, lines.reversed().join(" ")) == result
}

test "a word and its suffix come out as a plain model says" (
  word: Word,
  suffix: Suffix,
  choices: List<(u8, u8, Bool)>,
) {
  entries = choices.map(((size, readings, is_stem)) => entry_like(word, size, readings, is_stem))

  // A long list nearly always has a tie, so its beginnings are tried too.
  for count in [1, 2, 4, entries.size] {
    for lead in ["BU ", "ŞU "] {
      compare_with_model(lead, word, suffix, entries.first_items(count))
    }
  }
}

test "a word list changes only whether an I is i or ı" (choices: List<u16>, entries: List<u16>) {
  source = jumble(all_scraps + listed_scraps, choices)
  for list in [entries_from(entries), some_entries.join(" ")] {
    expect fixed(source, list).replace("ı", "i") == fixed(source).replace("ı", "i")
  }
}

// A foreign mark may have given it its dot, even with no list.
fn with_zip(description: Str) -> Text { description.replace("zıp", "zip").replace("Zıp", "Zip") }

test "words that match no entry are fixed and listed as with no list, even beside one that does" (
  before: List<u16>,
  after: List<u16>,
) {
  source = [before, after].map(choices => jumble(all_scraps + listed_scraps, choices)).join(" ZIP ")
  expected = fix_with(source)
  result = fix_with(source, entries: "zip slimz- sl")
  expect with_zip(result.description) == with_zip(expected.description)
  expect result.uncertain.filter(word => word.typed != "ZIP")
    == expected.uncertain.filter(word => word.typed != "ZIP")
}
