// Tells a network or a chip, such as 5 G or 920M, from grams or metres.
import ./fixer { Fixed }
import ./helpers { fix_with, fixed, outcome }
import ./review { Uncertain }

test "a network or a chip keeps its letter after a slash or a decimal point" {
  expect fixed("TELEFON 2G/3G/4G/5G UYUMLU") == "Telefon 2G/3G/4G/5G uyumlu"
  expect fixed("2.4G KABLOSUZ FARE, 4,5G MODEM") == "2.4G kablosuz fare, 4,5G modem"
  expect fixed("İŞLEMCİ 5600G/5700G, KART 920M/940M") == "İşlemci 5600G/5700G, kart 920M/940M"
}

test "a network with a space before its G is kept and listed" {
  result = fix_with("TELEFON 4.5 G UYUMLU\n5 G DESTEKLİ MODEM")
  expect result.description == "Telefon 4.5 G uyumlu\n5 G destekli modem"
  expect result.uncertain == [
    Uncertain { typed: "4.5 G", fixed: "4.5 G", line: 1, column: 9, reasons: [:unit] },
    Uncertain { typed: "5 G", fixed: "5 G", line: 2, column: 1, reasons: [:unit] },
  ]
}

test "any other G after a space is grams" {
  expect fix_with("ŞEKER 500 G, MAYA 3-5 G, TUZ 10X5 G, BİBER 0,5 G, KEKİK 15 G") == Fixed {
    description: "Şeker 500 g, maya 3-5 g, tuz 10x5 g, biber 0,5 g, kekik 15 g",
    uncertain: [],
  }
}

// Sellers use all of these between the networks or the chips that a product works with.
const separators = ["/", "-", ",", ", ", " / "]

test "codes that look like grams or metres stay as typed, however they're listed" (
  first: u8,
  rest: List<(u8, u8)>,
) {
  codes = ["2G", "5G", "4.5G", "4,5G", "2.4G", "5600G", "920M"]
  var list: Text = codes[Int(first) % codes.size]
  for (separator, code) in rest {
    list.add(separators[Int(separator) % separators.size] + codes[Int(code) % codes.size])
  }

  expect outcome("ÜRÜN {list} UYUMLU").starts_with("Ürün {list} uyumlu")
}

test "a G that follows another quantity may still be a network" {
  for (typed, proper) in [("128GB", "128GB"), ("2.4GHZ", "2.4GHz")] {
    for separator in separators {
      expect outcome("ÜRÜN {typed}{separator}5G UYUMLU")
        .starts_with("Ürün {proper}{separator}5G uyumlu")
    }
  }
}

const networks = ["2.4", "2,4", "3", "4", "4.5", "4,5", "5"]

test "a G after a space is kept and listed just where its whole number is a network's" {
  for whole in ["0", "1", "2", "3", "4", "5", "6", "05", "12", "14", "15", "50", "500", "1.004"] {
    for fraction in ["", ".0", ".3", ".4", ",4", ".5", ",5", ".45", ",50", ".4.5"] {
      number = whole + fraction
      for gap in [" ", "  ", "\u{a0}"] {
        amount = number + gap
        kept = "Ürün {amount}G uyumlu ({amount}G: [unit])"
        grams = "Ürün {amount}g uyumlu"
        expect outcome("ÜRÜN {amount}G UYUMLU") == if networks.has(number) { kept } else { grams }
        expect outcome("ÜRÜN {amount}g UYUMLU") == grams
        expect outcome("ÜRÜN {amount}GR UYUMLU") == "Ürün {amount}gr uyumlu"
        expect outcome("Ürün {amount}G uyumlu") == "Ürün {amount}G uyumlu"
      }
    }
  }
}

// What may stand before a network's number, and whether it makes the G grams.
table Lead        | text: Str      | is_weight: Bool {
  range           | "1-"           | true
  decimal_range   | "0,25-"        | true
  dashed_range    | "1–"           | true
  spaced_range    | "1,5 - "       | true
  ranged_packs    | "10X1-"        | true
  times           | "10X"          | true
  small_times     | "10x"          | true
  cross           | "10×"          | true
  star            | "10*"          | true
  spaced_times    | "10 X "        | true
  spaced_star     | "10 * "        | true
  unit_times      | "10CMX"        | true
  count_times     | "10 ADET X "   | true
  word_cross      | "PAKET × "     | true
  percentage      | "%"            | true
  model           | "IPHONE 13 "   | false
  model_and_dash  | "IPHONE 13 - " | false
  code_and_dash   | "X1 - "        | false
  word_and_dash   | "MODEM - "     | false
  item            | "\n1- "        | false
  earlier_line    | "10 X\n"       | false
  bullet          | "128 GB * "    | false
  model_letter    | "IPHONE X "    | false
  word_ending     | "10 MAX "      | false
  code_ending     | "10X "         | false
  other_network   | "4 G/"         | false
  dashed_networks | "3 G-"         | false
  other_quantity  | "128GB/"       | false
  comma           | "2, "          | false
}

test "a network's number is a weight where it ends a range or follows a times sign" {
  lead = each(Lead.all)
  for number in networks {
    result = outcome("YENİ ÜRÜN {lead.text}{number} G ÇEŞİDİ")
    expect result.contains("{number} {if lead.is_weight { "g" } else { "G" }} çeşidi")
    expect result.contains("{number} G: [unit]") == not lead.is_weight
  }
}
