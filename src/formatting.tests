// Checks that a tag in the middle of a word or a sentence makes no difference to its case.
import ./fixer { fix }
import ./helpers { fixed, with_tags, without_tags }
import ./scraps { jumble, listed_scraps, entries_from, names_from, text_scraps }

test "formatting may come in the middle of a word" {
  expect fixed(`<P><B>K</B>ALİ<FONT COLOR="RED">TELİ.</FONT> &Uuml;R&Uuml;N</P>`)
    == `<P><B>K</B>ali<FONT COLOR="RED">teli.</FONT> &Uuml;r&uuml;n</P>`
}

test "a tag around every character makes no difference" (choices: List<u16>) {
  plain = jumble(text_scraps, choices)
  expect without_tags(fixed(with_tags(plain))) == fixed(plain)
}

test "a tag between any two scraps makes no difference" (pieces: List<(u16, Bool)>) {
  var plain = "", formatted = ""
  for (choice, is_bold) in pieces {
    scrap = jumble(text_scraps, [choice])
    plain.add(scrap)
    formatted.add(if is_bold { "<b>{scrap}</b>" } else { scrap })
  }

  expect without_tags(fixed(formatted)) == fixed(plain)
}

test "with any list of names, tags make no difference" (choices: List<u16>, names: List<(u8, u8)>) {
  plain = jumble(text_scraps, choices)
  lexicon = names_from(text_scraps, choices, names)
  expect without_tags(fix(with_tags(plain), lexicon).description) == fix(plain, lexicon).description
}

test "with any word list, tags make no difference" (choices: List<u16>, entries: List<u16>) {
  plain = jumble(text_scraps + listed_scraps.filter(scrap => not scrap.has('&')), choices)
  list = entries_from(entries)
  expect without_tags(fixed(with_tags(plain), list)) == fixed(plain, list)
}
