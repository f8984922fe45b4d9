import ./fixer { fix }
import ./lexicon { Lexicon }

fn doubts_in(source: Str) -> Text {
  listed = fix(source, Lexicon.built_in()).uncertain
  listed.map(word => "{word.fixed}: {word.reasons.map(reason => reason.name).join(" ")}").join(", ")
}

test "a plain description has nothing uncertain" {
  expect doubts_in("KIRMIZI IŞIKLI IPHONE KILIFI, 20 GR, SM-A52. Bu USB kablosu dslr için.") == ""
}

test "each kind of guess is listed" {
  expect doubts_in("ŞIK WIRELESS <i lang=en>WIRELESS</i>") == "wıreless: dotless_i"
  expect doubts_in("DSLR BEDEN-38 500G TAZE.NET")
    == "DSLR: acronym, BEDEN-38: code, 500G: unit, TAZE.NET: address"
  expect doubts_in("YENİ 2027 ECAM 22.110.B") == "ecam: acronym"
  expect doubts_in("HDMİ VE ISTANBUL") == "HDMİ: name_spelling, Istanbul: name_spelling"
  expect doubts_in("SİLGİ VB. PREMIUM ÜRÜN") == "premıum: dotless_i sentence_start"
  expect doubts_in("Bu ürün ÇOK güzel") == "ÇOK: emphasis"
  expect doubts_in("BÜYÜK <İNDİRİM> KALEM&NOT") == "İndirim: markup, Not: markup"
}

test "with no Turkish letter in a description, every I is a guess" {
  expect doubts_in("SAGLAM LASTIK") == "lastık: dotless_i"
  expect doubts_in("SAĞLAM YASTIK") == ""
}

test "a word is given without its tags, and located in the source" {
  expect fix("ŞIK\r\nÜRÜN <b>SL</b>IM FIT", Lexicon.built_in()).uncertain == [
    Uncertain { typed: "SLIM", fixed: "slım", line: 2, column: 9, reasons: [:dotless_i] },
    Uncertain { typed: "FIT", fixed: "fıt", line: 2, column: 18, reasons: [:dotless_i] },
  ]
}
