// Tries the rules in NOTES.md on generated descriptions.
import html
import unicode
import ./fixer { fix }
import ./lexicon { Lexicon }

const terms = Lexicon.built_in()

fn fixed(source: Str) -> Text { fix(source, terms).description }

// Each word as it's shouted, and as it should come out, written by hand.
table Word    | shouted: Str     | first: Str       | turkish: Str     | foreign: Str {
  dotless     | "IŞIKLI"         | "Işıklı"         | "ışıklı"         | "işikli"
  dotted      | "İNCE"           | "İnce"           | "ince"           | "ince"
  loan        | "SLIM"           | "Slım"           | "slım"           | "slim"
  brand       | "IPHONE"         | "iPhone"         | "iPhone"         | "iPhone"
  suffixed    | "PHİLİPS'LI"     | "Philips'lı"     | "Philips'lı"     | "Philips'li"
  code        | "SM-I991B"       | "SM-I991B"       | "SM-I991B"       | "SM-I991B"
  unit        | "5000 MAH'LIK"   | "5000 mAh'lık"   | "5000 mAh'lık"   | "5000 mAh'lik"
  abbreviated | "ÖRN. KALEM"     | "Örn. kalem"     | "örn. kalem"     | "örn. kalem"
  address     | "EXAMPLE.COM/Ii" | "EXAMPLE.COM/Ii" | "EXAMPLE.COM/Ii" | "EXAMPLE.COM/Ii"
}

table Mark      | open: Str                | close: Str | is_foreign: Bool {
  unmarked      | ""                       | ""         | false
  bold          | "<B>"                    | "</B>"     | false
  english       | "<I LANG=EN>"            | "</I>"     | true
  bold_english  | "<i lang=en><b>"         | "</b></i>" | true
  turkish_again | "<i lang=en><i lang=tr>" | "</i></i>" | false
}

table Joint   | text: Str   | ends_sentence: Bool {
  space       | " "         | false
  comma       | ",&nbsp;"   | false
  stop        | ". "        | true
  exclamation | "<u>!</u> " | true
  newline     | "\r\n- "    | true
  bullet      | " ★"        | true
  line_tag    | "<BR>"      | true
}

test "shouting comes out as it was written by hand" (parts: List<(Word, Mark, Joint)>) {
  var source = "", expected = "", is_first = true
  for (word, mark, joint) in parts {
    source.add("{mark.open}{word.shouted}{mark.close}{joint.text}")
    calm: Text = match (is_first, mark.is_foreign) {
      (true, true) => word.first.replace("ı", "i")
      (true, false) => word.first
      (false, true) => word.foreign
      (false, false) => word.turkish
    }

    expected.add("{mark.open}{calm}{mark.close}{joint.text}")
    is_first = joint.ends_sentence
  }

  expect fixed(source) == expected
}

test "an ordinary sentence is left alone between two that shout" (parts: List<(Word, Word, Mark)>) {
  var ordinary = "bu"
  for (first, second, mark) in parts {
    ordinary.add(" {mark.open}{first.shouted} {second.shouted}{mark.close} Güzel")
  }

  expect fixed("YENİ GELDİ! {ordinary}. HEMEN ALIN") == "Yeni geldi! {ordinary}. Hemen alın"
}

fn scraps_in(list: Str) -> List<Text> { list.split('|').map(scrap => copy scrap) }

// Scraps that make awkward descriptions when they're joined in any order.
const text_scraps = scraps_in(
  " | | |. |\n|IŞIK |ÜRÜN |güzel |İ|I|ı|i|O|A|E|X|ü|VE|NOT|IPHONE|VB|CM|GB"
) + scraps_in("M|WWW|COM|EL|1|2|500|.|,|:|!|-|/|'|)|@|•|;|://")

const all_scraps = text_scraps
  + scraps_in(`<|>|&|"|<b>|</b>|<p>|</p>|<br>|<i lang=en>|</i>|<A HREF=|</>|<!--|-->|<svg>`)
  + scraps_in("&Uuml;|&Ccedil|&#304|&not|İN;|&shy;|\u{307}|<script>|</script>|<![CDATA[")

fn jumble(scraps: [Text], choices: [u16]) -> Text {
  choices.map(choice => scraps[Int(choice) % scraps.size]).join("")
}

// What a browser reads: the exact markup, and the text apart from its case.
fn apart_from_case(source: Str) -> Text {
  var tokenizer = html.tokenizer(source), start = 0, seen = ""
  while tokenizer.next() is some(token) {
    if token is :text(text) {
      seen.add(unicode.fold_full(text).replace("ı", "i").replace("\u{307}", ""))
    } else {
      seen.add("«{source[start..tokenizer.position]}»")
    }

    start = tokenizer.position
  }

  seen + source[start..]
}

test "only the case of the text changes" (choices: List<u16>, any_text: Text) {
  for source in [jumble(all_scraps, choices), any_text] {
    expect apart_from_case(fixed(source)) == apart_from_case(source)
  }
}

test "a second fix changes nothing" (choices: List<u16>) {
  once = fixed(jumble(all_scraps, choices))
  expect fixed(once) == once
}

test "a tag around every character makes no difference" (choices: List<u16>) {
  plain = jumble(text_scraps, choices)
  formatted = plain.char_list().map(c => "<b>{c}</b>").join("")
  expect fixed(formatted).replace("<b>", "").replace("</b>", "") == fixed(plain)
}
