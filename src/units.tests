import ./helpers { fixed, outcome }
import ./vocabulary { terms_in }

test "a unit with a Greek letter isn't a word" {
  expect fixed("DİRENÇ 1 MΩ") == "Direnç 1 MΩ"
  expect fixed("KONDANSATÖR 10 µF") == "Kondansatör 10 µF"
}

expect outcome("ŞİŞE ΦΩΤΑ") == "Şişe φωτα"

test "every multiple of an ohm and every micro unit stays, and the words beside it are calmed" {
  var units = List<Text>()
  for ohm in ["\u{3a9}", "\u{2126}"] {
    for prefix in ["", "m", "k", "M", "G", "µ"] { units.push(prefix + ohm) }
  }

  for micro in ["\u{b5}", "\u{3bc}"] {
    for base in ["m", "g", "s", "F", "H", "A", "V", "Ah", "mol"] { units.push(micro + base) }
  }

  for unit in units {
    for amount in ["10 {unit}", "10{unit}", "({unit})"] {
      expect outcome("DEĞERİ {amount} ÜRÜN").starts_with("Değeri {amount} ürün")
    }
  }
}

test "a unit of bytes with a small i isn't a word in capitals" {
  unit = each("KiB", "MiB", "GiB", "TiB", "MiB/s")
  amount = each("8 {unit}", "512 {unit}", "8{unit}", "({unit})")
  expect outcome("BELLEK {amount} GiBi") == "Bellek {amount} gibi"
}

test "no listed unit hides another" {
  for term in terms_in(listed_units) {
    expect unit_lexicon.match_at(term.char_list(), 0)?.form == term.char_list()
  }
}
