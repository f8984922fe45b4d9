// Tries long chains of joined parts, where a change of case is likeliest to change a reading.
import ./fixer { fix }
import ./helpers { list_of, parse, with_names }
import ./scraps { jumble, scraps_in }
import ./word_list { WordList }

const chain_parts = scraps_in("SİYAH|GRİ|İPEK|MAVI|IRMAK|KİRLI|ıRK|SiYAH|KALEM|ÇOK|PİL|İP|İLE|VE|A")
  + scraps_in("beden|mavi|Mini|ve|VB.|1|2|38|500|5 KG|2ADET|2LI|2SİYAH|1,5KİLO|2WİFİ|X200|SM")
  + scraps_in("90GR|LİTRE|M2|SN|ÜTÜ|KİL|ÇİN|XL|38 M")
  + scraps_in("PHİLİPS|FRANSIZ|WİFİ|ıban|usb|PRO|KOZA-MİNİ|koza-colın|PHİLİPS HUE|MARKA:")

const chain_joints = scraps_in("-|-|-|-|-|-|-|_|/|.| | |. |) |: |\n")

const terms = with_names("Koza-MiNi\nKoza-COLIN\nPhilips HUE")

fn chained(pieces: [(u16, u16)]) -> Text {
  pieces
    .map(((part, joint)) => jumble(chain_parts, [part]) + jumble(chain_joints, [joint]))
    .join("")
}

// Returns where each token is, and whether it starts a sentence and how surely.
fn reading_of(source: Str) -> List<(Int, Int, Bool, Bool)> {
  parsed = parse(source, terms)
  var reading = List<(Int, Int, Bool, Bool)>()
  for at, place in parsed.places {
    reading.push((parsed.tokens[at].start, parsed.tokens[at].end, place.is_start, place.is_certain))
  }

  reading
}

// These capitals can't be made small, so a second fix still counts them.
const fancy = "𝐊𝐀𝐁𝐋𝐎"

const neighbors = scraps_in("usb|usb|wifi|a.ş.|USB|iPhone|KALEM|DEFTER|VE|VEYA|ve|güzel|GRİ-38|5")
  + ["{fancy}", "&MU;"]

test "a name that gains capitals brings no words together for a second fix" (
  pieces: List<(u16, u16)>,
) {
  joints = scraps_in(" | | |.|.|: |-|! ")
  middle =
    pieces.map(((word, joint)) => jumble(neighbors, [word]) + jumble(joints, [joint])).join("")
  for source in [
    "ve KALEM.usb VE VEYA usb.DEFTER ve",
    "{fancy} {fancy} usb: HIZLI şarj",
    "Bu ÇOK GÜZEL.usb {fancy} KALEM DEFTER güzel",
    "ÇOK GÜZEL GRİ-38-beden-usb.KALEM",
    "ve KALEM.{middle}DEFTER ve",
    "{fancy} {fancy} {middle}HIZLI şarj",
  ] {
    once = fix(source, terms).description
    expect fix(once, terms).description == once
  }
}

test "a second fix finds the same words and sentences in a chain, and changes nothing" (
  pieces: List<(u16, u16)>,
) {
  list = list_of("kirli mavi irmak")
  for lead in ["", "MARKA: ", "1) ÇOK GÜZEL ÜRÜN ", "<i lang=en>"] {
    source = "{lead}{chained(pieces)}beden KALEM"
    for words in [WordList(), list] {
      once = fix(source, terms, words).description
      expect fix(once, terms, words).description == once
      expect reading_of(once) == reading_of(source)
    }
  }
}
