// Checks that everyday Turkish isn't taken for a name, a code or a unit, however it's formatted.
import ./helpers { fixed, in_capitals, outcome }
import ./letters { text_of }
import ./scraps { listing_words }

test "an everyday word is recased and listed as a word" {
  for word in listing_words.words() {
    shouted = in_capitals(word)
    capitalized = text_of(shouted.char_list()[..1] + word.char_list()[1..])
    expect outcome("SİYAH {shouted} ASKILI") == "Siyah {word} askılı"
    expect outcome("{shouted} ÇEŞİTLERİ") == "{capitalized} çeşitleri"
    expect outcome("Bu {shouted} çok iyi") == "Bu {shouted} çok iyi ({shouted}: [emphasis])"
    for typed in [word, capitalized[..]] {
      expect outcome("ÖRGÜ İÇİN PAMUK {typed}") == "Örgü için pamuk {typed}"
    }
  }
}

test "ip with a dot comes out as another common word does, whatever is beside it" {
  before = each("", "1-", "PAMUK 250 ", "Bu ", "ÇOK İYİ ", "SİLGİ VB. ", "USB-")
  after = each(" ÇEŞİDİ", " 100 METRE ÖRGÜ", "'Lİ ÖRGÜ", ": güzel")
  for (typed, other) in [("İP", "İŞ"), ("İp", "İş"), ("ip", "iş")] {
    expected = outcome(before + other + after).replace("İŞ", "İP").replace("İş", "İp")
    expect outcome(before + typed + after) == expected.replace("iş", "ip")
  }
}

test "ip is a word when it's typed with a dot, and a name when it isn't" {
  expect fixed("SİYAH İP ASKILI ELBİSE") == "Siyah ip askılı elbise"
  expect fixed("ÖRGÜ İÇİN PAMUK ip") == "Örgü için pamuk ip"
  expect fixed("İP ASKILI BLUZ. PAMUK <b>İ</b>P 3 MM") == "İp askılı bluz. Pamuk <b>i</b>p 3 mm"
  expect fixed("DIŞ MEKAN IP KAMERA, İP68, İP-67") == "Dış mekan IP kamera, İP68, İP-67"
  expect fixed("İP KAMERA") == "İp kamera"
}
