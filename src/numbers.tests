// Tells a percentage, a count, a measure or a price from a model's or a list's number.
import ./helpers { fix_with, fixed, outcome }
import ./scraps { jumble, text_scraps }

test "a percentage or a count isn't a model's number" {
  expect fixed("%100 BAL. SÜZME BAL 100% DOĞAL") == "%100 bal. Süzme bal 100% doğal"
  expect fixed("KOKULU MUM <b>100</b> ADET") == "Kokulu mum <b>100</b> adet"
  expect fixed("%100 JÜT, %100 PVC, %100 PLA") == "%100 jüt, %100 PVC, %100 PLA"
}

test "a model's number stays one near a percentage or a count" {
  expect fixed("ARÇELİK 9103 YE 100 ADET") == "Arçelik 9103 YE 100 adet"
  expect fixed("YENİ EOS 250 %100 ORİJİNAL") == "Yeni EOS 250 %100 orijinal"
  expect fixed("YENİ EOS 250 - 2 ADET") == "Yeni EOS 250 - 2 adet"
  expect fixed("YENİ EOS 250-2 ADET") == "Yeni EOS 250-2 adet"
  expect fixed("YENİ EOS 250...2 ADET") == "Yeni EOS 250...2 adet"
  expect fixed("YENİ EOS 250, ADET: 2") == "Yeni EOS 250, adet: 2"
  expect fixed("YENİ EOS 250\nADET: 2") == "Yeni EOS 250\nAdet: 2"
}

test "a measure or a price isn't a model's number" {
  expect fixed("TÜL 300X250 CM") == "Tül 300x250 cm"
  expect fixed("SÜZME BAL 850 GRAM") == "Süzme bal 850 gram"
  expect fixed("KOKULU MUM 100-150 GR, MUM 1.250,50 TL") == "Kokulu mum 100-150 gr, mum 1.250,50 TL"
}

test "a percentage of any size may come before a list" {
  expect fixed("%9223372036854775807- ÜRÜN 1) KALEM") == "%9223372036854775807- Ürün 1) kalem"
}

test "a percentage is never an ordinal or a list's number" {
  expect fixed("PAMUK ORANI %95. EL YAPIMI") == "Pamuk oranı %95. El yapımı"
  expect fixed("ELASTAN ORANI %5. KUMAŞ ESNEKTİR") == "Elastan oranı %5. Kumaş esnektir"
  expect fixed("İÇERİK: %1. %95) KUMAŞ") == "İçerik: %1. %95) kumaş"
}

// The ways to write a percentage or a count. N stands for its number.
const amounts = ["%N", "N%", "N ADET", "N adet", "NADET", "N\u{a0} Adet'Lİ"]

// Words that are short, known, of four letters, a unit, a name and an acronym by its shape.
const neighbors = ["BAL", "YE", "BOY", "KUTU", "ML", "PVC", "PLA"]

test "more digits in a percentage or a count change nothing beside it" (digits: u32) {
  number = "{100 + Int(digits)}"
  for amount in amounts {
    for long in [number[..], "1.250.000", "99.99", "0,125", "{number},5", "100-150", "95–100"] {
      for word in neighbors {
        source = "SÜZME {word} {amount} {word} ÇEŞİDİ"
        expected = outcome(source.replace("N", "95")).replace("95", long)
        expect outcome(source.replace("N", long)) == expected
      }
    }
  }
}

test "a word before a measure or a price is a word, however the amount is written" (digits: u16) {
  n = 100 + Int(digits)
  numbers: List<Text> = [
    "{n}",
    "{n},5",
    "{n}.250,50",
    "1.250.000",
    "{n}-{n + 50}",
    "{n}X25",
    "{n} X 25 X 3",
    "{n}*{n}",
  ]
  for number in numbers {
    for unit in [
      " CM", "CM", " gr", " TL", " GRAM", " Metre", " KİLO", " LİTRE", " WATT", "₺", " €",
    ] {
      // Three capital words are shouting even before a unit in small letters.
      expect outcome("DOĞAL SÜZME BAL {number}{unit}").starts_with("Doğal süzme bal ")
    }
  }
}

test "a model's number stays one before a separate measure" {
  for rest in ["", " 2 KG", "-2 KG", " - 200 GR", ", 200 GR", "/18 MM", "X250", " GRAMER"] {
    expect outcome("YENİ NOX 250{rest}").starts_with("Yeni NOX 250")
  }
}

test "a word that a dash joins to a percentage is no code, however many digits that has" {
  source = each("%N-PAMUK", "KUMAŞI %N-YÜN", "%N-KOL", "%N - BAL", "%N – BAL")
  expect outcome(source.replace("%N", "%100"))
    == outcome(source.replace("%N", "%95")).replace("95", "100")
}

test "a percentage's digits change nothing, whatever punctuation follows it" (before: List<u16>) {
  for lead in ["{jumble(text_scraps, before)} "[..], "", "İÇERİK: ", "1- BAL ", "94- BAL "] {
    for symbol in [".", ". ", ") ", "-", " - ", " – ", ", ", ": "] {
      source = "{lead}%§{symbol}EL YAPIMI, %§{symbol}KUMAŞ 96) ÇANTA"
      expected = fix_with(source.replace("§", "795"))
      for digits in ["1", "2", "95"] {
        result = fix_with(source.replace("§", digits))
        expect result.description == expected.description.replace("795", digits)
        expect result.uncertain.map(word => word.reasons)
          == expected.uncertain.map(word => word.reasons)
      }
    }
  }
}

// A word stands between the scraps and the amount, since a number that touches it would be part of
// it.
test "an amount's digits change nothing, whatever is around it" (
  before: List<u16>,
  after: List<u16>,
) {
  for amount in ["%#", "#%", "# ADET"] {
    source = "{jumble(text_scraps, before)} BAL {amount} YE {jumble(text_scraps, after)}"
    expect fixed(source.replace("#", "795"))
      == fixed(source.replace("#", "95")).replace("95", "795")
  }
}
