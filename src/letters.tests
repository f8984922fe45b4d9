fn recased(text: Str, case: Case, language: Language) -> Text {
  text_of(text.char_list().map(c => in_case(c, case, language)))
}

test "the Turkish alphabet goes both ways" {
  capitals = "ABCÇDEFGĞHIİJKLMNOÖPRSŞTUÜVYZÂÎÛ"
  small = "abcçdefgğhıijklmnoöprsştuüvyzâîû"
  expect recased(capitals, :lower, :turkish) == small
  expect recased(small, :upper, :turkish) == capitals
}

test "a foreign I has a dot in lower case, however it was typed" {
  expect recased("SLIM FİT", :lower, :foreign) == "slim fit"
  expect recased("slim fıt", :upper, :foreign) == "SLIM FIT"
}

test "only letters have a case" {
  expect recased("Ⓜⓜ Ⅳ 5%<", each(Case.all), each(Language.all)) == "Ⓜⓜ Ⅳ 5%<"
}

test "no change of case changes a key" {
  for code in 0..0x20000 {
    c = Char.of(u32(code)) else continue
    for case in Case.all {
      expect Language.all.all(language => key(in_case(c, case, language)) == key(c))
    }
  }
}

expect key_of("IİıiŞ’".char_list()) == "iiiiş'"
