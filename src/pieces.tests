import ./fixer { Fixed }
import ./helpers { fix_with, fixed, parse }
import ./review { Uncertain }

test "a code that a fix could have made stays as typed, and its one small word isn't ordinary" {
  for code in [
    "Mini-X200", "iPhone-13", "iphone-13", "Mi-11", "13mini", "TSHIRT-siyah-38", "Vision-300MA",
    "Inspiron-i5", "WiFi-6", "hdmi-2.0",
  ] {
    expect fixed("{code} KILIFI") == "{code} kılıfı"
  }

  expect fix_with("TSHIRT-siyah-38 ÇEŞİDİ").uncertain.map(word => word.typed) == ["TSHIRT"]
}

test "only a piece of such a code is listed, and a full stop after its number is doubtful" {
  expect fix_with("Mini-X200 ÇANTASI\nYENİ iPhone-13. HEMEN ALIN") == Fixed {
    description: "Mini-X200 çantası\nYeni iPhone-13. Hemen alın",
    uncertain: [
      Uncertain { typed: "Mini", fixed: "Mini", line: 1, column: 1, reasons: [:code] },
      Uncertain { typed: "iPhone", fixed: "iPhone", line: 2, column: 6, reasons: [:code] },
      Uncertain { typed: "HEMEN", fixed: "Hemen", line: 2, column: 17, reasons: [:sentence_start] },
    ],
  }
}

test "a decimal number before a calmed word ends where it did" {
  for source in ["1,5KİLO", "1,5kilo"] {
    expect parse(source).tokens.map(token => token.end) == [3, 7]
  }
}
