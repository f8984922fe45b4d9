// Tries a unit after a unit and a slash.
import ./fixer { Fixed }
import ./helpers { fix_with, fixed, outcome }
import ./review { Uncertain }
import ./units { listed_units }
import ./vocabulary

test "a unit after a unit and a slash takes its form" {
  expect fixed("HAVA HIZI 10 M/SN, DEBİ 12 LT/DK") == "Hava hızı 10 m/sn, debi 12 lt/dk"
  expect fixed("KUMAŞ 180 GR/M2, ASTAR 90GR/M2, KAĞIT 80 GR/M²")
    == "Kumaş 180 gr/m2, astar 90gr/m2, kağıt 80 gr/m²"
  expect fixed("BEDEN: 38 M/L") == "Beden: 38 M/L"
}

// Each way to end in a unit, as it's shouted and as it should come out.
const measures = [
  ("180 GR", "180 gr"),
  ("90GR", "90gr"),
  ("5 M3", "5 m3"),
  ("5 M²", "5 m²"),
  ("2X3 CM", "2x3 cm"),
  ("12 LT.", "12 lt."),
  ("12 LİTRE", "12 litre"),
  ("250₺", "250₺"),
  ("(KG", "(kg"),
  ("5 MG/KG", "5 mg/kg"),
]

test "every built-in unit takes its form after a unit and a slash, unless it's one letter" {
  for unit in vocabulary.terms_in(listed_units) + ["m²", "m³"] {
    if unit.has('.') or unit is "µm" | "Ω" { continue }

    shouted = unit.upper_ascii().replace("ç", "Ç")
    for (measure, calm) in measures {
      expected = if unit.size == 1 { "/{shouted} ürün" } else { "Değeri {calm}/{unit} ürün" }
      expect outcome("DEĞERİ {measure}/{shouted} ÜRÜN").contains(expected)
    }
  }
}

test "a unit after a slash leaves a sentence's end, a range and a code as they were" {
  expect outcome("DEBİ 12 LT/DK. Kargo bizden.") == "Debi 12 lt/dk. Kargo bizden."
  expect outcome("KUMAŞ 90GR/M2-180GR/M2-PAMUK") == "Kumaş 90gr/m2-180gr/m2-pamuk"
  for code in [
    "SM-500W/ML", "220V/PA-500", "128 GB/MS-7C56", "12V/MAX1", "8 mm/M2.5", "128 GB / M2", "A4/M2",
  ] {
    expect outcome("YENİ {code} ÜRÜNÜ").starts_with("Yeni {code} ürünü")
  }
}

test "a G before a slash is kept and listed, as it is alone" {
  expect fix_with("SETUP.EXE: kurulum dosyası\nKAĞIT 80G/M2") == Fixed {
    description: "Setup.Exe: kurulum dosyası\nKağıt 80G/m2",
    uncertain: [Uncertain { typed: "80G", fixed: "80G", line: 2, column: 7, reasons: [:unit] }],
  }
}

test "the first unit may be spelled out, be a currency sign or have no number" {
  expect fixed("DEBİ 12 LİTRE/DK, FİYAT 250₺/KG, AĞIRLIK (GR/M2)\nYENİ 220V/PA-500 ADAPTÖRÜ")
    == "Debi 12 litre/dk, fiyat 250₺/kg, ağırlık (gr/m2)\nYeni 220V/PA-500 adaptörü"
}
