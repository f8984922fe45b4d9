import ./helpers { expect_fixed, fix_with, fixed, parse }
import ./review { Uncertain }

// A case has each shouting stretch in brackets.
fn check(case: Str) {
  source = case.replace("[", "").replace("]", "")
  parsed = parse(source)
  is_shouting = find_shouting(parsed.chars, parsed.tokens, parsed.places)
  var bracketed = copy source
  for at, token in reverse parsed.tokens {
    if not is_shouting[at] { continue }
    if is_shouting.get(at + 1) != true or parsed.places[at + 1].is_start {
      bracketed.insert(parsed.glyphs[token.end - 1].end, "]")
    }

    if is_shouting.get(at - 1) != true or parsed.places[at].is_start {
      bracketed.insert(parsed.glyphs[token.start].start, "[")
    }
  }

  expect bracketed == case
}

test "each sentence is judged by itself" {
  check("[DİKKAT!] Elde yıkayın. [ÜTÜ <b>YAPMAYIN</b>.] Pamuklu Kumaş")
  check("[SAMSUNG GALAXY S21.] [500 ML!] 500 Ml! SM-G991B")
  check("")
}

test "small letters in units, addresses and connectives don't make a sentence ordinary" {
  check("[AĞIRLIK: 500 gr!] [ADRES: example.com!] [SİYAH ve BEYAZ!] [YENİ iPhone KILIFI]")
  check("[UZUNLUK (cm)]")
  check("[GüZEL üRüN.] Üç çığ.")
}

test "a word or two of emphasis isn't shouting" {
  check("Bu ürün ÜCRETSİZ KARGO ile gelir. RENK: Siyah. Marka: PIERRE CARDIN. Galaxy ULTRA")
}

test "a list of names or acronyms isn't shouting" {
  check("Ürün SAMSUNG, APPLE ve XIAOMI ile uyumludur. İçinde PET, POM ve SAN var.")
}

test "a longer stretch or a heading shouts inside a mixed sentence" {
  check("Bu ürün [ÇOK KALİTELİ 2 LED LAMBA] içerir.")
  check("[ÜRÜN ÖZELLİKLERİ]: Pamuklu ve ÇOK hafif")
}

test "a doubtful full stop doesn't cut an ordinary sentence in two" {
  check("Bunu tasarlayan M. ALİ. Boyu 50 cm. CİVARI")
}

test "a small connective, abbreviation or name parts a row, and nothing else does" {
  for term in ["ve", "Veya", "vb.", "Dr.", "Samsung", "iPhone", "usb"] {
    check("Bu OPPO REALME {term} TECNO, ZARA {term} MANGO için")
    check("Bu [ZARA {term} OPPO REALME TECNO {term} MANGO] için")
    check("[OPPO {term} TECNO]")
  }

  for other in [" VB.", " SAMSUNG", " iOS", "'nin", " 5 gr", " (cm)", " x200", " example.com"] {
    check("Bu [OPPO REALME{other} TECNO] için")
  }

  check("Bu PET POM SAN ve NAYLON için")
}

test "a dot parts two sentences unless it touches a word or a name in capitals on both sides" {
  check("[ÜRÜN GÜZEL.] KARGO bizden. [ÜRÜN GÜZEL .]KARGO bizden. [ÜRÜN GÜZEL...]KARGO bizden")
  check("[ÜRÜN GÜZEL.]O bizden. [KILIF SM-A52.]KARGO bizden. [YENİ ÜRÜN Sony.]KARGO bizden")
  check("KALEM.DR.KAYA ÇOK güzel")
}

test "words that a dot joins still count as two, where two are enough" {
  check("[ŞIK.][RAHAT ve iPhone]")
  check("[RENK.][DESEN]: mavi")
}

test "a small name still parts sentences at a dot, where it's among ordinary words" {
  check("[ÜRÜN GÜZEL.]Usb ve 2 kablo hediye. Bu lambada 5 led.[KARGO BEDAVA]")
}

test "ordinary sentences are left alone, even beside shouting" {
  expect fixed("DİKKAT! bu iphone 500 ML ve ÇOK Güzel. HEMEN ALIN")
    == "Dikkat! bu iphone 500 ML ve ÇOK Güzel. Hemen alın"
}

test "brands that a small connective parts aren't in a row" {
  source = "Bu ürün ZARA, MANGO ve KOTON bedenleriyle uyumludur."
  result = fix_with(source)
  expect result.description == source
  expect result.uncertain == [
    Uncertain { typed: "ZARA", fixed: "ZARA", line: 1, column: 9, reasons: [:emphasis] },
    Uncertain { typed: "MANGO", fixed: "MANGO", line: 1, column: 15, reasons: [:emphasis] },
    Uncertain { typed: "KOTON", fixed: "KOTON", line: 1, column: 24, reasons: [:emphasis] },
  ]
}

test "three in a row reach past a connective, and so do two where that's enough" {
  expect fixed("Bu ürün ÇOK KALİTELİ KUMAŞ ve RAHAT KESİM ile gelir.\nŞIK ve RAHAT")
    == "Bu ürün çok kaliteli kumaş ve rahat kesim ile gelir.\nŞık ve rahat"
  expect fixed("ŞIK ve RAHAT: KALEM hediye") == "Şık ve rahat: KALEM hediye"
}

test "a small name takes its form in a shouting heading, and parts capital words elsewhere" {
  expect_fixed(
    "ÜRÜN ÖZELLİKLERİ usb: hızlı şarj\nÜRÜN GÜZEL.Usb ve 2 kablo hediye.\n"
      + "Bu kılıf OPPO, Samsung, REALME, Apple, TECNO için.\n",
    "Ürün özellikleri USB: hızlı şarj\nÜrün güzel.Usb ve 2 kablo hediye.\n"
      + "Bu kılıf OPPO, Samsung, REALME, Apple, TECNO için.\n",
  )
}
