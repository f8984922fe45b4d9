test "acronyms are told from words by their shape" {
  expect looks_like_acronym(each("DSLR", "PLA", "ECC", "ÇK").char_list(), :turkish)
  expect not looks_like_acronym(
    each("SPOR", "GRİ", "ÜST", "KOT", "ODA", "ДОМ").char_list(),
    :turkish,
  )
  expect looks_like_acronym("BBQ".char_list(), :foreign)
  expect not looks_like_acronym(each("DRY", "AIR").char_list(), :foreign)
}
