// Checks that everyday Turkish isn't taken for a name, a code or a unit, however it's formatted.
import ./helpers { fixed, in_capitals, outcome }
import ./letters { in_case, text_of }
import ./vocabulary

// Words of listings that are short enough to be spelled like a name or an acronym.
const listing_words = """
  ağ altı arı askı bal bez bit cam çit dik dil diş fiş iç iğne ilk inci ip ipek ipi iri iş iz jel
  jüt kil kir kot lif mum nar ot pil pim pul sap sim sis su süt şık şiş tığ tül un yün zar zil
  """

test "an everyday word is recased and listed as a word" {
  for word in listing_words.words() {
    shouted = in_capitals(word)
    capitalized = text_of(shouted.char_list()[..1] + word.char_list()[1..])
    expect outcome("SİYAH {shouted} ASKILI") == "Siyah {word} askılı"
    expect outcome("{shouted} ÇEŞİTLERİ") == "{capitalized} çeşitleri"
    expect outcome("Bu {shouted} çok iyi") == "Bu {shouted} çok iyi ({shouted}: [emphasis])"
    for typed in [word, capitalized[..]] {
      expect outcome("ÖRGÜ İÇİN PAMUK {typed}") == "Örgü için pamuk {typed}"
    }
  }
}

fn shouted_names() -> List<Text> {
  vocabulary.terms_in(vocabulary.names).map(name => in_capitals(name))
}

test "after a list's number and its hyphen, a name or a Turkish word comes out as after a space" {
  words = listing_words.words().map(word => in_capitals(word)).filter(word => not word.is_ascii())
  for word in words + shouted_names().filter(name => not name[0].is_digit()) {
    for list in ["1-§", "1) ŞIK\n2-§ ÜRÜN", "ARTILARI: 1-§ 2-§-KAPLI 3-§'Lİ"] {
      expect outcome(list.replace("§", word)).replace("- ", "-")
        == outcome(list.replace("§", " {word}")).replace("- ", "-")
    }
  }
}

test "a number that isn't a list's, or a part that's no word, still makes a code" {
  for code in ["38-XL-MAVI", "15-PRO", "12-ÇK-ABCD", "%100-JÜT", "SM-PRO/14", "PRO/14X"] {
    expect outcome("ÜRÜN KODU {code} STOKTA").starts_with("Ürün kodu {code} stokta")
  }

  for code in ["15-FA", "15-PRO5", "12-ÇK200", "2-ÜTÜ5"] {
    expect outcome("{code} STOKTA").starts_with("{code} stokta")
  }
}

test "every name takes its form before a slash and a plain number" {
  for name in shouted_names() {
    proper = fixed("{name} ÜRÜN").trim_suffix(" ürün")
    for lead in ["", "13 ", "13/", "XR/"] {
      expect outcome("YENİ {lead}{name}/14 İÇİN").starts_with("Yeni {lead}{proper}/14 için")
    }
  }
}

test "ip with a dot comes out as another common word does, whatever is beside it" {
  before = each("", "1-", "PAMUK 250 ", "Bu ", "ÇOK İYİ ", "SİLGİ VB. ", "USB-")
  after = each(" ÇEŞİDİ", " 100 METRE ÖRGÜ", "'Lİ ÖRGÜ", ": güzel")
  for (typed, other) in [("İP", "İŞ"), ("İp", "İş"), ("ip", "iş")] {
    expected = outcome(before + other + after).replace("İŞ", "İP").replace("İş", "İp")
    expect outcome(before + typed + after) == expected.replace("iş", "ip")
  }
}

// Each keeps a capital after its first letter, and after its apostrophe, however its İ is typed.
const dotted_words = """
  KALİTELİ İKİ İYİ PİL İP İLE MİNİ GİYSİ İÇİN DİKİŞLİ GüVENLİ TÜRKİYE'DEKİ PHİLİPS'İN 2'Lİ WİFİ
  ÇOK ŞIK VE güzel ve Bu USB iPhone
  """

test "it makes no difference which İ is typed as i" (parts: List<(u8, u8, u8)>) {
  choices = dotted_words.words().list()
  joints = [" ", " ", " ", ", ", ": ", ". ", "\n"]
  var dotted = "", small = ""
  for (word, joint, small_bits) in parts {
    text = choices[Int(word) % choices.size] + joints[Int(joint) % joints.size]
    dotted.add(text)
    for at, c in text.char_list() {
      small.push_char(if c == 'İ' and (small_bits >> (at % 8)) & 1 == 0 { 'i' } else { c })
    }
  }

  // What isn't shouting keeps the i that it was typed with.
  expected = fixed(dotted).char_list()
  printed = fixed(small).char_list()
  typed = small.char_list()
  for at, c in printed {
    expect c == expected[at] or (c == 'i' and typed[at] == 'i' and expected[at] == 'İ')
  }

  expect outcome(small).count("emphasis") == outcome(dotted).count("emphasis")
}

test "an everyday word is calmed with any of its Turkish letters left small" {
  for word in listing_words.words() {
    typed = word.char_list().map(c => c.upper_ascii()).map(c => if c == 'I' { 'i' } else { c })
    if not typed[1..].any(c => c is 'A'..='Z') { continue }

    capitalized = text_of([in_case(typed[0], :upper, :turkish)] + word.char_list()[1..])
    shouted = text_of(typed)
    expect outcome("{shouted} SiYAH {shouted}") == "{capitalized} siyah {word}"
    expect outcome("Bu {shouted} çok iyi") == "Bu {shouted} çok iyi ({shouted}: [emphasis])"
  }
}

// The ways to write a percentage or a count. N stands for its number.
const amounts = ["%N", "N%", "N ADET", "N adet", "NADET", "N\u{a0} Adet'Lİ"]

// Words that are short, known, of four letters, a unit, a name and an acronym by its shape.
const neighbors = ["BAL", "YE", "BOY", "KUTU", "ML", "PVC", "PLA"]

test "more digits in a percentage or a count change nothing beside it" (digits: u32) {
  number = "{100 + Int(digits)}"
  for amount in amounts {
    for long in [number[..], "1.250.000", "99.99", "0,125", "{number},5", "100-150", "95–100"] {
      for word in neighbors {
        source = "SÜZME {word} {amount} {word} ÇEŞİDİ"
        expected = outcome(source.replace("N", "95")).replace("95", long)
        expect outcome(source.replace("N", long)) == expected
      }
    }
  }
}

test "a word before a measure or a price is a word, however the amount is written" (digits: u16) {
  n = 100 + Int(digits)
  numbers: List<Text> = [
    "{n}",
    "{n},5",
    "{n}.250,50",
    "1.250.000",
    "{n}-{n + 50}",
    "{n}X25",
    "{n} X 25 X 3",
    "{n}*{n}",
  ]
  for number in numbers {
    for unit in [
      " CM", "CM", " gr", " TL", " GRAM", " Metre", " KİLO", " LİTRE", " WATT", "₺", " €",
    ] {
      // Three capital words are shouting even before a unit in small letters.
      expect outcome("DOĞAL SÜZME BAL {number}{unit}").starts_with("Doğal süzme bal ")
    }
  }
}

test "a model's number stays one before a separate measure" {
  for rest in ["", " 2 KG", "-2 KG", " - 200 GR", ", 200 GR", "/18 MM", "X250", " GRAMER"] {
    expect outcome("YENİ NOX 250{rest}").starts_with("Yeni NOX 250")
  }
}

test "a word that a dash joins to a percentage is no code, however many digits that has" {
  source = each("%N-PAMUK", "KUMAŞI %N-YÜN", "%N-KOL", "%N - BAL", "%N – BAL")
  expect outcome(source.replace("%N", "%100"))
    == outcome(source.replace("%N", "%95")).replace("95", "100")
}

// Each way to end in a unit, as it's shouted and as it should come out.
const measures = [
  ("180 GR", "180 gr"),
  ("90GR", "90gr"),
  ("5 M3", "5 m3"),
  ("5 M²", "5 m²"),
  ("2X3 CM", "2x3 cm"),
  ("12 LT.", "12 lt."),
  ("12 LİTRE", "12 litre"),
  ("250₺", "250₺"),
  ("(KG", "(kg"),
  ("5 MG/KG", "5 mg/kg"),
]

test "every built-in unit takes its form after a unit and a slash, unless it's one letter" {
  for unit in vocabulary.terms_in(vocabulary.units) + ["m²", "m³"] {
    if unit.has('.') or unit is "µm" | "Ω" { continue }

    shouted = unit.upper_ascii().replace("ç", "Ç")
    for (measure, calm) in measures {
      expected = if unit.size == 1 { "/{shouted} ürün" } else { "Değeri {calm}/{unit} ürün" }
      expect outcome("DEĞERİ {measure}/{shouted} ÜRÜN").contains(expected)
    }
  }
}

test "a unit after a slash leaves a sentence's end, a range and a code as they were" {
  expect outcome("DEBİ 12 LT/DK. Kargo bizden.") == "Debi 12 lt/dk. Kargo bizden."
  expect outcome("KUMAŞ 90GR/M2-180GR/M2-PAMUK") == "Kumaş 90gr/m2-180gr/m2-pamuk"
  for code in [
    "SM-500W/ML", "220V/PA-500", "128 GB/MS-7C56", "12V/MAX1", "8 mm/M2.5", "128 GB / M2", "A4/M2",
  ] {
    expect outcome("YENİ {code} ÜRÜNÜ").starts_with("Yeni {code} ürünü")
  }
}

test "every multiple of an ohm and every micro unit stays, and the words beside it are calmed" {
  var units = List<Text>()
  for ohm in ["\u{3a9}", "\u{2126}"] {
    for prefix in ["", "m", "k", "M", "G", "µ"] { units.push(prefix + ohm) }
  }

  for micro in ["\u{b5}", "\u{3bc}"] {
    for base in ["m", "g", "s", "F", "H", "A", "V", "Ah", "mol"] { units.push(micro + base) }
  }

  for unit in units {
    for amount in ["10 {unit}", "10{unit}", "({unit})"] {
      expect outcome("DEĞERİ {amount} ÜRÜN").starts_with("Değeri {amount} ürün")
    }
  }
}

test "a unit of bytes with a small i isn't a word in capitals" {
  unit = each("KiB", "MiB", "GiB", "TiB", "MiB/s")
  amount = each("8 {unit}", "512 {unit}", "8{unit}", "({unit})")
  expect outcome("BELLEK {amount} GiBi") == "Bellek {amount} gibi"
}

expect outcome("ŞİŞE ΦΩΤΑ") == "Şişe φωτα"
