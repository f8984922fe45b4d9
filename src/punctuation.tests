// Shows where the kinds of hyphen differ.
import ./helpers { expect_fixed }

test "each kind of hyphen links a code, a range or a word before a colon, or several of them" {
  expect_fixed(
    "YENİ BEDEN\u{2011}38, BEDEN\u{2010}38, BEDEN–38, BEDEN_38\nMAYA 3–5 G\n"
      + "YAZAR: ALİ KAYA, ALT\u{2010}TÜR: ROMAN\n",
    "Yeni BEDEN\u{2011}38, beden\u{2010}38, beden–38, BEDEN_38\nMaya 3–5 g\n"
      + "Yazar: Ali Kaya, alt\u{2010}tür: roman\n",
  )
}
