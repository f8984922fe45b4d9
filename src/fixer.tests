// Tries the whole job at once. Each narrower rule has its tests in the file that's named for it.
import html
import unicode
import ./helpers { fixed }
import ./scraps { Mark, all_scraps, jumble, names_from }

test "shouting becomes Turkish sentence case" {
  expect fixed("IŞIKLI SİLGİ. İNCE VE ŞIK! 2 ADET PİL DAHİL")
    == "Işıklı silgi. İnce ve şık! 2 adet pil dahil"
  expect fixed("ÖRN. KALEM VB. ÜRÜNLER\n-çOK GüZEL") == "Örn. kalem vb. ürünler\n-Çok güzel"
  expect fixed("") == ""
}

// Each word as it's shouted, and as it should come out, written by hand.
// None has more than one word that counts as capitals.
table Word    | shouted: Str     | first: Str       | turkish: Str     | foreign: Str {
  dotless     | "IŞIKLI"         | "Işıklı"         | "ışıklı"         | "işikli"
  dotted      | "İNCE"           | "İnce"           | "ince"           | "ince"
  loan        | "SLIM"           | "Slım"           | "slım"           | "slim"
  brand       | "IPHONE"         | "iPhone"         | "iPhone"         | "iPhone"
  suffixed    | "PHİLİPS'LI"     | "Philips'lı"     | "Philips'lı"     | "Philips'li"
  code        | "SM-I991B"       | "SM-I991B"       | "SM-I991B"       | "SM-I991B"
  unit        | "5000 MAH'LIK"   | "5000 mAh'lık"   | "5000 mAh'lık"   | "5000 mAh'lik"
  abbreviated | "ÖRN. KALEM"     | "Örn. kalem"     | "örn. kalem"     | "örn. kalem"
  address     | "EXAMPLE.COM/Ii" | "EXAMPLE.COM/Ii" | "EXAMPLE.COM/Ii" | "EXAMPLE.COM/Ii"
  string      | "İP"             | "İp"             | "ip"             | "ip"
  protocol    | "IP"             | "IP"             | "IP"             | "IP"
  percentage  | "BAL %100"       | "Bal %100"       | "bal %100"       | "bal %100"
  count       | "100 ADET"       | "100 adet"       | "100 adet"       | "100 adet"
  size        | "BEDEN: 38 M"    | "Beden: 38 M"    | "beden: 38 M"    | "beden: 38 M"
}

table Joint   | text: Str   | ends_sentence: Bool {
  space       | " "         | false
  comma       | ",&nbsp;"   | false
  stop        | ". "        | true
  exclamation | "<u>!</u> " | true
  newline     | "\r\n- "    | true
  bullet      | " ★"        | true
  line_tag    | "<BR>"      | true
}

test "shouting comes out as it was written by hand" (parts: List<(Word, Mark, Joint)>) {
  var source = "", expected = "", is_first = true
  for (word, mark, joint) in parts {
    source.add("{mark.open}{word.shouted}{mark.close}{joint.text}")
    calm: Text = match (is_first, mark.is_foreign) {
      (true, true) => word.first.replace("ı", "i")
      (true, false) => word.first
      (false, true) => word.foreign
      (false, false) => word.turkish
    }

    expected.add("{mark.open}{calm}{mark.close}{joint.text}")
    is_first = joint.ends_sentence
  }

  expect fixed(source) == expected
}

test "an ordinary sentence is left alone between two that shout" (parts: List<(Word, Word, Mark)>) {
  var ordinary = "bu"
  for (first, second, mark) in parts {
    ordinary.add(" {mark.open}{first.shouted} {second.shouted}{mark.close} Güzel")
  }

  expect fixed("YENİ GELDİ! {ordinary}. HEMEN ALIN") == "Yeni geldi! {ordinary}. Hemen alın"
}

// What a browser reads: the exact markup, and the text apart from its case.
fn apart_from_case(source: Str) -> Text {
  var tokenizer = html.tokenizer(source), start = 0, seen = ""
  while tokenizer.next() is some(token) {
    if token is :text(text) {
      seen.add(unicode.fold_full(text).replace("ı", "i").replace("\u{307}", ""))
    } else {
      seen.add("«{source[start..tokenizer.position]}»")
    }

    start = tokenizer.position
  }

  seen + source[start..]
}

test "only the case of the text changes" (choices: List<u16>, any_text: Text) {
  for source in [jumble(all_scraps, choices), any_text] {
    expect apart_from_case(fixed(source)) == apart_from_case(source)
  }
}

test "with any list of names, only the case changes" (choices: List<u16>, names: List<(u8, u8)>) {
  source = jumble(all_scraps, choices)
  lexicon = names_from(all_scraps, choices, names)
  expect apart_from_case(fix(source, lexicon).description) == apart_from_case(source)
}
