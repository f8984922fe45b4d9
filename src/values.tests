// Tries the capitals that a label's value gets, from end to end.
import ./helpers { doubts_in, expect_fixed, fix_with }
import ./letters { text_of }
import ./review { Uncertain }
import ./scraps { all_scraps, jumble, text_scraps }

test "each word of a name gets a capital, and nothing after its line does" {
  expect_fixed(
    "YAZAR: AHMET HAMDİ TANPINAR\nYAYINEVİ: DERGAH YAYINLARI\nKAPAK: KARTON KAPAK\n",
    "Yazar: Ahmet Hamdi Tanpınar\nYayınevi: Dergah Yayınları\nKapak: karton kapak\n",
  )
}

test "a name ends at the next heading, a full stop or a semicolon" {
  expect_fixed(
    "MARKA : YEŞİL VADİ, RENK: AÇIK MAVİ. ÜRETİCİ: KAYA VE OĞULLARI; HIZLI KARGO. "
      + "BU MARKA ÇOK SEVİLİR\n",
    "Marka : Yeşil Vadi, renk: açık mavi. Üretici: Kaya ve Oğulları; hızlı kargo. "
      + "Bu marka çok sevilir\n",
  )
}

test "a name runs past initials and abbreviations, as far as a bracket" {
  expect_fixed(
    "YAZAR: PROF. DR. SELİM KARA, M. KEMAL YILMAZ (İKİNCİ BASKI). KARGO BİZDEN\n",
    "Yazar: Prof. Dr. Selim Kara, M. Kemal Yılmaz (ikinci baskı). Kargo bizden\n",
  )
}

test "a name may be in the next cell, with tags and marks in it" {
  expect_fixed(
    "<table><tr><td><b>YA</b>ZAR:</td><td><i lang=\"en\">VIRGINIA WOOLF</i></td></tr>"
      + "<tr><td>Çevirmen:</td><td>AYŞE KAYA-ÖZ<b>DEMİR</b></td></tr><tr><td>KONU:</td><td>MODERN ROMAN</td></tr></table>\n",
    "<table><tr><td><b>Ya</b>zar:</td><td><i lang=\"en\">Virginia Woolf</i></td></tr>"
      + "<tr><td>Çevirmen:</td><td>Ayşe Kaya-Öz<b>demir</b></td></tr><tr><td>Konu:</td><td>Modern roman</td></tr></table>\n",
  )
}

test "small words, suffixes, listed names, codes and addresses keep their form" {
  expect_fixed(
    "ÜRETİCİ: LG İLE DEDEM'İN ATÖLYESİ WWW.ORNEK.COM\nMARKA: PARLAK KILIF IPHONE SM-A52\n",
    "Üretici: LG ile Dedem'in Atölyesi WWW.ORNEK.COM\nMarka: Parlak Kılıf iPhone SM-A52\n",
  )
}

test "a capital follows the rules for I, and a label may have no value" {
  expect_fixed(
    "YAZAR: iSMAiL ÇELiK YAYINEVi: IŞIK KiTAP\nMARKA:\nRENK: KOYU YEŞİL\n",
    "Yazar: İsmail Çelik yayınevi: Işık Kitap\nMarka:\nRenk: koyu yeşil\n",
  )
}

test "each part of a name gets a capital, unless it runs on from a number" {
  expect_fixed("MARKA: T-SHIRT, E-KİTAP/AL-VE-SAT O", "Marka: T-Shırt, E-Kitap/Al-ve-Sat O")
  expect_fixed(
    "MARKA: 6LI KUTU 2ADET 5 KG DR.KAYA VB. ÖZ",
    "Marka: 6lı Kutu 2adet 5 kg Dr.Kaya vb. Öz",
  )
  expect_fixed("YAZAR: HONORE de BALZAC VEYA ş. KAYA", "Yazar: Honore De Balzac Veya ş. Kaya")
  expect_fixed("MARKA:\nLG O", "Marka:\nLG O")
}

test "a suffix stays small after a trademark sign or a closing quote, and a quoted name doesn't" {
  expect_fixed(`MARKA: LYCRA®'NIN "KAYA"’SI, ÖZ+'ÜN`, `Marka: Lycra®'nın "Kaya"’sı, Öz+'ün`)
  expect_fixed("MARKA:'KAYA' 'ÖZ'", "Marka:'Kaya' 'Öz'")
}

test "ve and ile get a capital only where a sentence starts" {
  expect_fixed("YAZAR: VE ALİ ILE CAN iLE ECE", "Yazar: ve Ali ıle Can ile Ece")
  expect_fixed("YAZAR:\nVE ALİ ILE CAN", "Yazar:\nVe Ali ile Can", entries: "ile")
}

test "a capital follows its mark, and is written as its letter was" {
  expect_fixed("YAZAR: <i lang=en>iAN IRVING</i> ıŞIK", "Yazar: <i lang=en>Ian Irving</i> Işık")
  expect_fixed("YAZAR: &uuml;MİT &Ouml;Z&Uuml;M", "Yazar: &Uuml;mit &Ouml;z&uuml;m")
}

test "a capital never makes markup" {
  expect_fixed("MARKA: KAYA <ıŞIK> VAR&NOT;", "Marka: Kaya <ışık> Var&NOt;")
  expect doubts_in("MARKA: KAYA <ıŞIK> VAR&NOT;") == "ışık: markup, NOt: markup"
}

test "a value that isn't shouting is left alone" {
  for source in ["Yazar: ahmet hamdi", "Yazar: ORHAN PAMUK", "YAZAR: Ahmet HAMDİ van dyke"] {
    expect_fixed(source, source)
  }

  expect_fixed("Yazar: AHMET HAMDİ TANPINAR ve dostları", "Yazar: Ahmet Hamdi Tanpınar ve dostları")
}

test "a word list dots a name's small letters, and never its capitals" {
  expect_fixed("YAZAR: ALI ILHAN-IPEK'I", "Yazar: Ali Ilhan-Ipek'i", entries: "ali ilhan ipek")
  expect doubts_in("YAZAR: ALI ILHAN IRMAK", entries: "ali ilhan ırmak") == "Ilhan: word_spelling"
}

test "uncertain words are found on the new spelling" {
  expect doubts_in("KONU: ILHAN IRMAK") == "ılhan: dotless_i, ırmak: dotless_i"
  expect doubts_in("YAZAR: ILHAN IRMAK") == ""
  expect doubts_in("YAZAR: M. SELIM DSLR") == "Selım: dotless_i sentence_start, DSLR: acronym"
}

// Each piece as it's shouted, and as it should come out, written by hand.
table Piece | shouted: Str | first: Str   | inside: Str  | as_name: Str {
  dotless   | "IŞIK"       | "Işık"       | "ışık"       | "Işık"
  dotted    | "iNCE"       | "İnce"       | "ince"       | "İnce"
  tagged    | "<b>A</b>Lİ" | "<b>A</b>li" | "<b>a</b>li" | "<b>A</b>li"
  hyphened  | "KAYA-ÖZ'ÜN" | "Kaya-öz'ün" | "kaya-öz'ün" | "Kaya-Öz'ün"
  small     | "İLE"        | "İle"        | "ile"        | "ile"
  titled    | "DR. ECE"    | "Dr. ece"    | "Dr. ece"    | "Dr. Ece"
  initial   | "K. ECE"     | "K. Ece"     | "K. Ece"     | "K. Ece"
  brand     | "IPHONE"     | "iPhone"     | "iPhone"     | "iPhone"
  code      | "SM-A52"     | "SM-A52"     | "SM-A52"     | "SM-A52"
  label     | "YAZAR"      | "Yazar"      | "yazar"      | "Yazar"
}

table Joint | text: Str | has_colon: Bool | ends_sentence: Bool | ends_value: Bool {
  space     | " "       | false           | false               | false
  comma     | ", "      | false           | false               | false
  colon     | " : "     | true            | false               | true
  cell      | ":<hr>"   | true            | true                | true
  stop      | ". "      | false           | true                | true
  line      | "<br>"    | false           | true                | true
  semicolon | "; "      | false           | false               | true
  bracket   | " ("      | false           | false               | true
}

test "values come out as a plain model says" (parts: List<(Piece, Joint)>) {
  var source = "MARKA: ", expected = "Marka: ", is_first = false, is_in_value = true
  for (piece, joint) in parts {
    is_name = is_in_value and not joint.has_colon
    calm = if is_name and not (is_first and piece == :small) {
      piece.as_name
    } else if is_first {
      piece.first
    } else {
      piece.inside
    }

    source.add("{piece.shouted}{joint.text}")
    expected.add("{calm}{joint.text}")
    is_first = joint.ends_sentence
    is_in_value = (piece == :label and joint.has_colon) or (is_in_value and not joint.ends_value)
  }

  expect_fixed(source, expected)
}

// MARPA is read as MARKA is, but isn't a label. The value ends at the semicolon, if not before.
test "a label changes nothing outside its value" (
  before: List<u16>,
  value: List<u16>,
  after: List<u16>,
) {
  head = "{jumble(text_scraps, before)} MARKA:"
  through_value = "{head} {jumble(text_scraps, value)} Z ;"
  source = "{through_value} {jumble(all_scraps, after)}"
  unlabeled = head.trim_suffix("KA:") + "PA:" + source[head.size..]
  for entries in ["", "işik siyah- not-"] {
    expect outside(source, head, through_value, entries)
      == outside(unlabeled, head, through_value, entries)
  }
}

// Returns the description and its uncertain words, without the label and what may be its value.
fn outside(source: Str, head: Str, through_value: Str, entries: Str) -> (Text, List<Uncertain>) {
  result = fix_with(source, entries)
  printed = result.description.char_list()
  label = head.trim_suffix("MARKA:")
  listed = result.uncertain.filter(word => {
    (word.line, word.column) < position_after(label)
      or (word.line, word.column) >= position_after(through_value)
  })

  (text_of(printed[..label.char_count()] + printed[through_value.char_count()..]), listed)
}

fn position_after(text: Str) -> (Int, Int) {
  lines = text.split('\n').list()
  (lines.size, lines[lines.size - 1].char_count() + 1)
}
