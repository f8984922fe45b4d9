// Tries the rules in NOTES.md on generated descriptions.
import html
import unicode
import ./fixer { fix }
import ./helpers { built_in, fixed, with_tags, without_tags }
import ./lexicon { Lexicon }
import ./scraps { Mark, all_scraps, jumble, text_scraps }

// Each word as it's shouted, and as it should come out, written by hand.
// None has more than one word that counts as capitals.
table Word    | shouted: Str     | first: Str       | turkish: Str     | foreign: Str {
  dotless     | "IŞIKLI"         | "Işıklı"         | "ışıklı"         | "işikli"
  dotted      | "İNCE"           | "İnce"           | "ince"           | "ince"
  loan        | "SLIM"           | "Slım"           | "slım"           | "slim"
  brand       | "IPHONE"         | "iPhone"         | "iPhone"         | "iPhone"
  suffixed    | "PHİLİPS'LI"     | "Philips'lı"     | "Philips'lı"     | "Philips'li"
  code        | "SM-I991B"       | "SM-I991B"       | "SM-I991B"       | "SM-I991B"
  unit        | "5000 MAH'LIK"   | "5000 mAh'lık"   | "5000 mAh'lık"   | "5000 mAh'lik"
  abbreviated | "ÖRN. KALEM"     | "Örn. kalem"     | "örn. kalem"     | "örn. kalem"
  address     | "EXAMPLE.COM/Ii" | "EXAMPLE.COM/Ii" | "EXAMPLE.COM/Ii" | "EXAMPLE.COM/Ii"
  string      | "İP"             | "İp"             | "ip"             | "ip"
  protocol    | "IP"             | "IP"             | "IP"             | "IP"
  percentage  | "BAL %100"       | "Bal %100"       | "bal %100"       | "bal %100"
  count       | "100 ADET"       | "100 adet"       | "100 adet"       | "100 adet"
  size        | "BEDEN: 38 M"    | "Beden: 38 M"    | "beden: 38 M"    | "beden: 38 M"
}

table Joint   | text: Str   | ends_sentence: Bool {
  space       | " "         | false
  comma       | ",&nbsp;"   | false
  stop        | ". "        | true
  exclamation | "<u>!</u> " | true
  newline     | "\r\n- "    | true
  bullet      | " ★"        | true
  line_tag    | "<BR>"      | true
}

test "shouting comes out as it was written by hand" (parts: List<(Word, Mark, Joint)>) {
  var source = "", expected = "", is_first = true
  for (word, mark, joint) in parts {
    source.add("{mark.open}{word.shouted}{mark.close}{joint.text}")
    calm: Text = match (is_first, mark.is_foreign) {
      (true, true) => word.first.replace("ı", "i")
      (true, false) => word.first
      (false, true) => word.foreign
      (false, false) => word.turkish
    }

    expected.add("{mark.open}{calm}{mark.close}{joint.text}")
    is_first = joint.ends_sentence
  }

  expect fixed(source) == expected
}

test "an ordinary sentence is left alone between two that shout" (parts: List<(Word, Word, Mark)>) {
  var ordinary = "bu"
  for (first, second, mark) in parts {
    ordinary.add(" {mark.open}{first.shouted} {second.shouted}{mark.close} Güzel")
  }

  expect fixed("YENİ GELDİ! {ordinary}. HEMEN ALIN") == "Yeni geldi! {ordinary}. Hemen alın"
}

// What a browser reads: the exact markup, and the text apart from its case.
fn apart_from_case(source: Str) -> Text {
  var tokenizer = html.tokenizer(source), start = 0, seen = ""
  while tokenizer.next() is some(token) {
    if token is :text(text) {
      seen.add(unicode.fold_full(text).replace("ı", "i").replace("\u{307}", ""))
    } else {
      seen.add("«{source[start..tokenizer.position]}»")
    }

    start = tokenizer.position
  }

  seen + source[start..]
}

test "only the case of the text changes" (choices: List<u16>, any_text: Text) {
  for source in [jumble(all_scraps, choices), any_text] {
    expect apart_from_case(fixed(source)) == apart_from_case(source)
  }
}

test "a second fix changes nothing" (choices: List<u16>) {
  once = fixed(jumble(all_scraps, choices))
  expect fixed(once) == once
}

test "a tag around every character makes no difference" (choices: List<u16>) {
  plain = jumble(text_scraps, choices)
  expect without_tags(fixed(with_tags(plain))) == fixed(plain)
}

test "a tag between any two scraps makes no difference" (pieces: List<(u16, Bool)>) {
  var plain = "", formatted = ""
  for (choice, is_bold) in pieces {
    scrap = jumble(text_scraps, [choice])
    plain.add(scrap)
    formatted.add(if is_bold { "<b>{scrap}</b>" } else { scrap })
  }

  expect without_tags(fixed(formatted)) == fixed(plain)
}

// Each name is a few of the description's own scraps, so that it's likely to be found there.
fn names_from(scraps: [Text], choices: [u16], names: [(u8, u8)]) -> Lexicon {
  var lexicon = copy built_in
  for (start, size) in names {
    name = jumble(scraps, choices[Int(start) % (choices.size + 1)..].first_items(1 + Int(size) % 3))
    lexicon.add_names(if size % 2 == 0 { name } else { unicode.lower(name) })
  }

  lexicon
}

test "with any list of names, only the case changes, and only once" (
  choices: List<u16>,
  names: List<(u8, u8)>,
) {
  source = jumble(all_scraps, choices)
  lexicon = names_from(all_scraps, choices, names)
  once = fix(source, lexicon).description
  expect apart_from_case(once) == apart_from_case(source)
  expect fix(once, lexicon).description == once
}

test "with any list of names, tags make no difference" (choices: List<u16>, names: List<(u8, u8)>) {
  plain = jumble(text_scraps, choices)
  lexicon = names_from(text_scraps, choices, names)
  expect without_tags(fix(with_tags(plain), lexicon).description) == fix(plain, lexicon).description
}
