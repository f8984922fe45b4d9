import ./helpers { with_names }

fn form_of(text: Str, names: Str = "") -> Text? {
  with_names(names).match_at(text.char_list(), 0).map(found => letters.text_of(found.form))
}

test "a name is found whichever I it was typed with" {
  expect form_of(each("PHILIPS", "PHİLİPS ÜTÜ", "phılıps'in")) == "Philips"
}

test "the longest whole term wins" {
  expect form_of("PRO \u{a0}MAX.") == "Pro \u{a0}Max"
  expect form_of(each("PRO MAXI", "PRO\nMAX")) == "Pro"
  expect form_of(each("PROFİL", "PRO5", "", " PRO")) is none
  expect form_of("PROF.ALİ") == "Prof."
}

test "a user's names add to the built-in ones, and override them" {
  names = "\u{feff}adidas\r\n\n# LCW\n  LC   Waikiki \nS\u{327}ok\nL'Oréal"
  expect form_of("ADİDAS", names) == "adidas"
  expect form_of("LC WAIKIKI", names) == "LC Waikiki"
  expect form_of("ŞOK", names) == "Şok"
  expect form_of("L’ORÉAL", names) == "L'Oréal"
  expect form_of("# LCW", names) is none
}

test "no built-in term hides another" {
  lexicon = Lexicon.built_in()
  for list in [vocabulary.names, vocabulary.abbreviations, vocabulary.leading_abbreviations] {
    for term in terms_in(list) {
      expect lexicon.match_at(term.char_list(), 0)?.form == term.char_list()
    }
  }
}
