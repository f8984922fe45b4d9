fn first_code(text: Str) -> Text? {
  chars = text.char_list()
  joined = chars[..joined_end(chars, 0, Lexicon.built_in())]
  if is_code(joined) { letters.text_of(joined) } else { none }
}

test "a code is found whole" {
  code = each(
    "S21",
    "SM-G991B",
    "WH-1000XM4",
    "MGN63TU/A",
    "NX.A1SEY.001",
    "ÇK_200",
    "12-ABC-3",
    "ECAM-22",
  )
  expect first_code(code + each("", " VE", ".HEMEN", "/BEYAZ", "-SİYAH", "'İN", "-")) == code
}

test "words, numbers and list items aren't codes" {
  expect first_code(each("KIRMIZI-BEYAZ", "S/M/L", "10-15", "1-SU", "2.EL", "GRİ-42")) is none
}

expect holds_word("BEDEN-38".char_list()) and not holds_word("MGN63TU/A".char_list())
