import ./helpers { expect_fixed, fixed, in_capitals, outcome }
import ./scraps { listing_words, shouted_names }

test "a list's short item is recased as a long one is" {
  expect fixed("1-PAMUKLU\n2-ÜTÜ İSTEMEZ\n3-ÇİN MALI") == "1-Pamuklu\n2-Ütü istemez\n3-Çin malı"
  expect fixed("15-FA1000NT VEYA SM-A525F/DS İÇİN, BOY-170")
    == "15-FA1000NT veya SM-A525F/DS için, BOY-170"
}

test "after a list's number and its hyphen, a name or a Turkish word comes out as after a space" {
  words = listing_words.words().map(word => in_capitals(word)).filter(word => not word.is_ascii())
  for word in words + shouted_names().filter(name => not name[0].is_digit()) {
    for list in ["1-§", "1) ŞIK\n2-§ ÜRÜN", "ARTILARI: 1-§ 2-§-KAPLI 3-§'Lİ"] {
      expect outcome(list.replace("§", word)).replace("- ", "-")
        == outcome(list.replace("§", " {word}")).replace("- ", "-")
    }
  }
}

test "a number that isn't a list's, or a part that's no word, still makes a code" {
  for code in ["38-XL-MAVI", "15-PRO", "12-ÇK-ABCD", "%100-JÜT", "SM-PRO/14", "PRO/14X"] {
    expect outcome("ÜRÜN KODU {code} STOKTA").starts_with("Ürün kodu {code} stokta")
  }

  for code in ["15-FA", "15-PRO5", "12-ÇK200", "2-ÜTÜ5"] {
    expect outcome("{code} STOKTA").starts_with("{code} stokta")
  }
}

test "one description may have both items and codes" {
  expect_fixed(
    "ÜRÜN KODU: 15-PRO\nARTILARI: 1-ŞIK 2-USB GİRİŞLİ 3-ÇİN MALI\n"
      + "2ADET-MAVI-KALEM-38\nHDMİ-2 GİRİŞİ\n",
    "Ürün kodu: 15-PRO\nArtıları: 1-Şık 2-USB girişli 3-Çin malı\n"
      + "2adet-mavı-KALEM-38\nHDMİ-2 girişi\n",
  )
}
