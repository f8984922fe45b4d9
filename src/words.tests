test "acronyms are told from words by their shape" {
  expect looks_like_acronym(each("DSLR", "PLA", "ECC", "ÇK").char_list(), :turkish)
  expect not looks_like_acronym(
    each("SPOR", "GRİ", "ÜST", "KOT", "ODA", "ДОМ").char_list(),
    :turkish,
  )
  expect looks_like_acronym("BBQ".char_list(), :foreign)
  expect not looks_like_acronym(each("DRY", "AIR").char_list(), :foreign)
}

test "an unlikely dotless ı is noticed" {
  for word in "wıreless premıum slım fıt gamıng basıc nıght kalıtelı aır lıte".words() {
    expect has_unlikely_dotless_i(word.char_list())
  }

  for word in "kırmızı Işıklı yıkanabilir kullanışlı kış sıcak şarjlı planı geniş 'nın".words() {
    expect not has_unlikely_dotless_i(word.char_list())
  }
}

expect holds_word("BEDEN-38".char_list()) and not holds_word("MGN63TU/A".char_list())
