// Tells the size M from metres.
import ./fixer { Fixed }
import ./helpers { fix_with, fixed, outcome }

test "M beside BEDEN is a size, and any other is metres" {
  expect fixed("MANKEN 38 M BEDEN GİYİYOR") == "Manken 38 M beden giyiyor"
  expect fixed("BEDEN: 38-40 <b>M</b>") == "Beden: 38-40 <b>M</b>"
  expect fixed("ÜRÜN 40 M BEDENDİR") == "Ürün 40 M bedendir"
  expect fixed("KABLO BOYU 38 M\nBEDEN TABLOSU") == "Kablo boyu 38 m\nBeden tablosu"
}

test "both sizes around a slash are kept, and aren't listed" {
  expect fix_with("BEDEN: 38 M/40 M") == Fixed { description: "Beden: 38 M/40 M", uncertain: [] }
}

// What may stand before a number and its M, and whether it makes the M a size.
table Before   | text: Str       | names_size: Bool {
  other_word   | "MANKEN "       | false
  beden        | "BEDEN "        | true
  colon        | "BEDEN: "       | true
  tight_colon  | "BEDEN:"        | true
  spaced_colon | "BEDEN\u{a0}: " | true
  suffixed     | "BEDENİ "       | true
  apostrophe   | "BEDEN'İ: "     | true
  small        | "beden "        | true
  two_colons   | "BEDEN:: "      | false
  comma        | "BEDEN, "       | false
  dash         | "BEDEN - "      | false
  earlier_line | "BEDEN:\n"      | false
  earlier_word | "BEDEN BOYU "   | false
  word_ending  | "TEKBEDEN "     | false
}

table After  | text: Str    | names_size: Bool {
  other_word | " OLAN"      | false
  beden      | " BEDEN"     | true
  suffixed   | "  BEDENDİR" | true
  small      | " Beden"     | true
  colon      | ": BEDEN"    | false
  bracket    | " (BEDEN)"   | false
  later_line | "\nBEDEN"    | false
  later_word | " TEK BEDEN" | false
  short_word | " BEDE"      | false
}

test "M stays as typed and unlisted just where BEDEN makes it a size" {
  before = each(Before.all)
  after = each(After.all)
  is_size = before.names_size or after.names_size
  for number in ["38", "38-40", "38 – 40", "38/40", "38,5", "104"] {
    for letter in ["M", "m"] {
      // The words on both sides keep it shouting when one BEDEN is in small letters.
      source = "ÇOK GÜZEL ÜRÜN {before.text}{number} {letter}{after.text} ÇOK GÜZEL ÜRÜN"
      result = outcome(source)
      expect result.contains("{number} {if is_size { letter } else { "m" }}")
      if is_size { expect not result.contains("unit") }
      if not is_size and number == "38" and letter == "M" {
        expect result.contains("(38 m: [unit])")
      }
    }
  }
}

test "other units keep their form beside BEDEN" {
  expect outcome("BEDEN: 38 CM, 40 MM BEDEN") == "Beden: 38 cm, 40 mm beden"
  expect outcome("BEDEN 2 M2") == "Beden 2 m2 (2 m2: [unit])"
  expect outcome("BEDEN 2 M²") == "Beden 2 m² (2 m: [unit])"
  expect outcome("BEDEN 2X3 M") == "Beden 2x3 m"
  expect outcome("BEDEN 38M") == "Beden 38M (38M: [unit])"
}

test "a size may be followed by another" {
  expect outcome("BEDEN: 38 M/S VE 2 M/S RÜZGAR") == "Beden: 38 M/S ve 2 m/s rüzgar"
}

test "every size in a list with slashes stays as typed and unlisted" (rest: List<(u8, u8)>) {
  sizes = ["40 M", "42 m", "40-42 M", "40/42 M", "104 M", "40M", "44 L"]
  slashes = ["/", " / ", "/ "]
  var more = ""
  for (slash, size) in rest {
    more.add(slashes[Int(slash) % slashes.size] + sizes[Int(size) % sizes.size])
  }

  for first in ["38 M", "36-38 m", "36 L", "34 XS /36 M", "XL/40 M", "S / 38 M"] {
    expect outcome("BEDEN: {first}{more} VE 2 M KUMAŞ")
      == "Beden: {first}{more} ve 2 m kumaş (2 m: [unit])"
  }
}

test "a slash makes a size only after another size" {
  expect outcome("KABLO 38 M/40 M") == "Kablo 38 m/40 m (38 m/40 m: [unit])"
  expect outcome("BİDON 5 L/2 M HORTUM") == "Bidon 5 L/2 m hortum"
  expect outcome("BEDEN: 38 M/70 CM/2 M") == "Beden: 38 M/70 cm/2 m"
  expect outcome("BEDEN: 38 M/2 M²") == "Beden: 38 M/2 m²"
}

test "a list of sizes ends with its line" {
  expect fixed("BEDEN: XL/40 M / 42 M\nKABLO 38 M/40 M\n")
    == "Beden: XL/40 M / 42 M\nKablo 38 m/40 m\n"
}
