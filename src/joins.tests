// Tries the dots that may be inside a name, as in SETUP.EXE.
import ./helpers { fixed, outcome }

test "a dot inside a file's or a standard's name doesn't cut an ordinary sentence" {
  for source in [
    "Kutuda SETUP.EXE, README.TXT ve sürücü var.",
    "Bu ürün TS.EN.ISO 9001 belgelidir.",
    "ÜRÜN GÜZEL.KARGO bizden.",
  ] {
    expect fixed(source) == source
  }
}

test "a dot with no space still starts a sentence in a shouting stretch, or before a small word" {
  expect fixed("ÜRÜN GÜZELDİR.KARGO BEDAVA.İADE KOLAY.\nÜRÜN GÜZEL.Kargo bizden.")
    == "Ürün güzeldir.Kargo bedava.İade kolay.\nÜrün güzel.Kargo bizden."
  expect fixed("YAZAR: ALİ KAYA.KARGO BEDAVA") == "Yazar: Ali Kaya.Kargo bedava"
}

// What a dot may join, as it's shouted and as it comes out after that dot.
table Dotted | shouted: Str | first: Str   | has_word: Bool {
  long       | "KILAVUZ"    | "Kılavuz"    | true
  short      | "EN"         | "En"         | true
  suffixed   | "İZMİR'DE"   | "İzmir'de"   | false
  with_i     | "SiYAH'IN"   | "Siyah'ın"   | true
  tagged     | "<b>EX</b>E" | "<b>Ex</b>e" | true
  brand      | "IPHONE"     | "iPhone"     | false
  acronym    | "TXT"        | "TXT"        | false
}

fn joined(parts: [Dotted]) -> Text { "SETUP" + parts.map(part => ".{part.shouted}").join("") }

test "whatever dots join counts as one word, so two are emphasis and three shout" (
  first: List<Dotted>,
  second: List<Dotted>,
) {
  ordinary = "Kutuda {joined(first)}, {joined(second)} ve sürücü var."
  expect fixed(ordinary) == ordinary

  calm = [first, second].map(parts => "setup" + parts.map(part => ".{part.first}").join(""))
  expect fixed("Kutuda {joined(first)}, {joined(second)} KABLO var.")
    == "Kutuda {calm[0]}, {calm[1]} kablo var."

  // Names and acronyms still don't count by themselves.
  source = "Kutuda ŞARJ KABLOSU USB{second.map(part => ".{part.shouted}").join("")} var."
  expect (fixed(source) == source) == not second.any(part => part.has_word)
}

test "what a dot joins counts as two words in a heading" {
  expect outcome("SETUP.EXE: kurulum dosyası") == "Setup.Exe: kurulum dosyası"
}
