// Checks that fixing a description a second time, with the same lists, changes nothing.
import ./fixer { fix }
import ./helpers { doubts_in, expect_fixed, fixed, list_of, parse, with_names }
import ./scraps {
  all_scraps, entries_from, jumble, listed_scraps, names_from, scraps_in, some_entries,
}
import ./word_list { WordList }

test "a second fix changes nothing" (choices: List<u16>) {
  once = fixed(jumble(all_scraps, choices))
  expect fixed(once) == once
}

test "a second fix changes nothing, with any list of names" (
  choices: List<u16>,
  names: List<(u8, u8)>,
) {
  lexicon = names_from(all_scraps, choices, names)
  once = fix(jumble(all_scraps, choices), lexicon).description
  expect fix(once, lexicon).description == once
}

test "a second fix changes nothing, with any word list" (choices: List<u16>, entries: List<u16>) {
  for list in [entries_from(entries), some_entries.join(" ")] {
    once = fixed(jumble(all_scraps + listed_scraps, choices), list)
    expect fixed(once, list) == once
  }
}

test "a second fix changes nothing in a value" (value: List<u16>) {
  for lead in ["MARKA: ", "Marka: ", "MARKA:\n"] {
    for entries in ["", "işik siyah- not-"] {
      once = fixed(lead + jumble(all_scraps, value), entries)
      expect fixed(once, entries) == once
    }
  }
}

test "a chain of words and a number changes only once" {
  for (source, once) in [
    ("SİYAH-GRİ-YENİ-38-beden KALEM", "Siyah-gri-yeni-38-beden KALEM"),
    ("2ADET-SİYAH-MAVI-KALEM-SETI-38", "2adet-siyah-MAVI-KALEM-SETI-38"),
    ("MARKA: 2ADET-SİYAH-MAVI-KALEM-SETI-38", "Marka: 2adet-Siyah-MAVI-KALEM-SETI-38"),
  ] {
    expect_fixed(source, once)
  }
}

test "a word in a chain gets its dot, and a second fix loses no ordinary word or code" {
  for (source, once) in [
    ("KİRLI-38KİRLI-38KİRLI-38güzel IŞIK ", "Kirli-38kirli-38kirli-38güzel IŞIK "),
    ("ÖZEL FİYAT beden-KİRLI-38: ÇOK KİRLI", "ÖZEL FİYAT beden-kirli-38: çok kirli"),
    ("2LI-KİRLI-KALEM-38, 2LI-KİRLI-X200", "2lı-kirli-KALEM-38, 2lı-kirli-X200"),
    ("mavi: 38ADET-IT-KİRLI_KALEM-38-COM-KALEM-", "mavi: 38adet-ıt-kirli_KALEM-38-COM-KALEM-"),
    ("KİRLI-KALEM-38", "Kirli-KALEM-38"),
    ("ÇOK GÜZEL KİRLI-38 beden-KİRLI ÇOK GÜZEL", "Çok güzel kirli-38 beden-kirli çok güzel"),
  ] {
    expect_fixed(source, once, entries: "kirli")
  }

  expect doubts_in("beden-KİRLI-38 ÇOK GÜZEL", entries: "kirli") == ""
}

test "a word in a chain gets its capital, and a second fix loses no ordinary word or code" {
  expect_fixed("MARKA: beden-GRİ-ıSLAK-38-VE-", "MARKA: beden-Gri-Islak-38-ve-")
  expect_fixed("MARKA:\nKALEM beden-GRİ-IRMAK-YENİ-38", "Marka:\nKALEM beden-Gri-Irmak-Yeni-38")
  expect_fixed("MARKA: 2LI-IRMAK-GRİ-MAVI-KALEM-SETI-38", "Marka: 2lı-Irmak-Gri-MAVI-KALEM-SETI-38")
  expect_fixed(
    "MARKA:\nIP-KİRLI-2ADET-ıRK-ıP-VE-iPEK-38-KALEM",
    "Marka:\nIP-Kirlı-2adet-Irk-ıP-VE-iPEK-38-KALEM",
  )
  expect_fixed("MARKA: İPEK-2LI-YENİ-MAVI-KALEM-SETI-38", "Marka: İpek-2lı-Yeni-MAVI-KALEM-SETI-38")
  expect_fixed("MARKA:\nE-ıRK-İPEK_2LI-beden_LG İPEK-", "Marka:\nE-Irk-İpek_2lı-beden_LG İPEK-")
  expect_fixed("MARKA: İPEK-2LI-KALEM İPEK-38", "Marka: İpek-2lı-Kalem İpek-38")
  expect_fixed("MARKA: GRİ-IRMAK-YENİ-38 2LI-IRMAK-X200", "Marka: Gri-Irmak-Yeni-38 2lı-Irmak-X200")
}

// A long chain is where a change of case is likeliest to change a reading.
const chain_parts = scraps_in("SİYAH|GRİ|İPEK|MAVI|IRMAK|KİRLI|ıRK|SiYAH|KALEM|ÇOK|PİL|İP|İLE|VE|A")
  + scraps_in("beden|mavi|Mini|ve|VB.|1|2|38|500|5 KG|2ADET|2LI|2SİYAH|1,5KİLO|2WİFİ|X200|SM")
  + scraps_in("90GR|LİTRE|M2|SN|ÜTÜ|KİL|ÇİN|XL|38 M")
  + scraps_in("PHİLİPS|FRANSIZ|WİFİ|ıban|usb|PRO|KOZA-MİNİ|koza-colın|PHİLİPS HUE|MARKA:")

const chain_joints = scraps_in("-|-|-|-|-|-|-|_|/|.| | |. |) |: |\n")

const terms = with_names("Koza-MiNi\nKoza-COLIN\nPhilips HUE")

fn chained(pieces: [(u16, u16)]) -> Text {
  pieces
    .map(((part, joint)) => jumble(chain_parts, [part]) + jumble(chain_joints, [joint]))
    .join("")
}

// Returns where each token is, and whether it starts a sentence and how surely.
fn reading_of(source: Str) -> List<(Int, Int, Bool, Bool)> {
  parsed = parse(source, terms)
  var reading = List<(Int, Int, Bool, Bool)>()
  for at, place in parsed.places {
    reading.push((parsed.tokens[at].start, parsed.tokens[at].end, place.is_start, place.is_certain))
  }

  reading
}

// These capitals can't be made small, so a second fix still counts them.
const fancy = "𝐊𝐀𝐁𝐋𝐎"

const neighbors = scraps_in("usb|usb|wifi|a.ş.|USB|iPhone|KALEM|DEFTER|VE|VEYA|ve|güzel|GRİ-38|5")
  + ["{fancy}", "&MU;"]

test "a name that gains capitals brings no words together for a second fix" (
  pieces: List<(u16, u16)>,
) {
  joints = scraps_in(" | | |.|.|: |-|! ")
  middle =
    pieces.map(((word, joint)) => jumble(neighbors, [word]) + jumble(joints, [joint])).join("")
  for source in [
    "ve KALEM.usb VE VEYA usb.DEFTER ve",
    "{fancy} {fancy} usb: HIZLI şarj",
    "Bu ÇOK GÜZEL.usb {fancy} KALEM DEFTER güzel",
    "ÇOK GÜZEL GRİ-38-beden-usb.KALEM",
    "ve KALEM.{middle}DEFTER ve",
    "{fancy} {fancy} {middle}HIZLI şarj",
  ] {
    once = fix(source, terms).description
    expect fix(once, terms).description == once
  }
}

test "a second fix finds the same words and sentences in a chain, and changes nothing" (
  pieces: List<(u16, u16)>,
) {
  list = list_of("kirli mavi irmak")
  for lead in ["", "MARKA: ", "1) ÇOK GÜZEL ÜRÜN ", "<i lang=en>"] {
    source = "{lead}{chained(pieces)}beden KALEM"
    for words in [WordList(), list] {
      once = fix(source, terms, words).description
      expect fix(once, terms, words).description == once
      expect reading_of(once) == reading_of(source)
    }
  }
}
