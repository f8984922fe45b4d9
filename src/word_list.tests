fn matches(word: Str, entries: Str, has_turkish_keyboard: Bool = true) -> Text {
  var list = WordList()
  list.add_entries(entries)
  found = list.best_matches(word.char_list(), has_turkish_keyboard)
  found.map(entry => letters.text_of(entry)).sorted().join(" ")
}

test "a word matches only itself, and a stem whatever begins with it" {
  expect matches("FIT", each("fit", "fit-", "fit\nfit-\nfit")) == "fit"
  expect matches("FITNESS", each("fit-", "fit\nfit-", "fit-\nfit")) == "fit"
  expect matches("FITNESS", "fit") == ""
  expect matches(each("FI", "OUTFIT"), "fit-") == ""
}

test "only a typed I fits both i and ı" {
  expect matches("SINIR", "sinir\nsınır") == "sinir sınır"
  expect matches(each("SİNIR", "SINiR"), "sinir\nsınır") == "sinir"
  expect matches("SINıR", "sinir\nsınır") == "sınır"
  expect matches("SİNıR", "sinir\nsınır") == ""
}

test "a plain letter fits a Turkish one only without a Turkish keyboard" {
  expect matches("CGOSU", "çğöşü\ncgosu", has_turkish_keyboard: false) == "cgosu çğöşü"
  expect matches("CGOSU", "çğöşü\ncgosu") == "cgosu"
  expect matches("ÇĞÖşü", "çğöşü\ncgosu") == "çğöşü"
  expect matches("KAGIT", "kâğıt", has_turkish_keyboard: false) == ""
}

test "the matching entry with the most letters wins" {
  entries = each("kır-\nkir-\nkırmızı\nkirli-", "kirli-\nkırmızı\nkir-\nkır-")
  expect matches("KIRMIZI", entries) == "kırmızı"
  expect matches("KIRLIDIR", entries) == "kirli"
  expect matches("KIRMIZILI", entries) == "kir kır"
  expect matches("KıRLI", entries) == "kır"
}

test "blank lines, comments, spaces, accents and invisible characters are read as for names" {
  entries =
    "\u{feff}# Slim fit\r\n\n \u{200b}\n\tsl\u{ad}im\u{a0}\r\n  # x\nic\u{327}-\u{200e} \ncafé"
  expect matches("SLIM", entries) == "slim"
  expect matches("İÇI", entries) == "iç"
  expect matches("CAFÉ", entries) == "café"
}

test "any other line is refused, with its number" {
  for line in "Slim|slİm|slim fit|a|a-|ş|-|slim--|-slim|t-shirt|slim -|mp3|slim # x|levi's".split(
    '|'
  ) {
    expect matches("", "# words\n\nslim\n{line}\nFit") fails InvalidEntry { line: 4 }
  }

  expect matches("", each("s\u{327}", "i\u{307}ade", "ⓐⓑ", "中文")) fails InvalidEntry { line: 1 }
}
