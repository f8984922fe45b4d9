// Tries words in capitals whose seller typed i for İ, or left a Turkish letter small.
import ./fixer { Fixed }
import ./helpers { fix_with, fixed, outcome }
import ./letters { in_case, text_of }
import ./review { Uncertain }
import ./scraps { listing_words }

test "a small i among capitals is shouting too" {
  expect fix_with("KALiTELi SiYAH DERi CÜZDAN")
    == Fixed { description: "Kaliteli siyah deri cüzdan", uncertain: [] }
  expect fixed("iNDiRiMLi MiNi ELBiSE. iKi YIL GARANTiLi, iADE <b>i</b>ÇiN ARAYIN")
    == "İndirimli mini elbise. İki yıl garantili, iade <b>i</b>çin arayın"
  expect fixed("<i lang=en>iNSiDE</i> ETiKETi VAR") == "<i lang=en>Inside</i> etiketi var"
}

test "a word with a small i is emphasis by the usual rules" {
  result = fix_with("Bu elbise YENi sezon. Bu ürün ÇOK KALiTELi DERi ile kaplıdır.")
  expect result.description == "Bu elbise YENi sezon. Bu ürün çok kaliteli deri ile kaplıdır."
  expect result.uncertain
    == [Uncertain { typed: "YENi", fixed: "YENi", line: 1, column: 11, reasons: [:emphasis] }]
}

test "names and suffixes may have a small i, and codes and addresses keep theirs" {
  expect fixed("NiMH PiL, HIFI SES SiSTEMi, WWW.BUTiK.COM\niOS UYUMLU")
    == "NiMH pil, HiFi ses sistemi, WWW.BUTiK.COM\niOS uyumlu"
  expect fixed("BiLGiSAYAR i7-1165G7 iLE TÜRKiYE'DEKi DEPODAN GELiR")
    == "Bilgisayar i7-1165G7 ile Türkiye'deki depodan gelir"
}

test "a small i among capitals doesn't make a code into a word" {
  expect fix_with("SiYAH-38 KALEM") == Fixed {
    description: "SiYAH-38 kalem",
    uncertain: [
      Uncertain { typed: "SiYAH-38", fixed: "SiYAH-38", line: 1, column: 1, reasons: [:code] },
    ],
  }
}

// Each keeps a capital after its first letter, and after its apostrophe, however its İ is typed.
const dotted_words = """
  KALİTELİ İKİ İYİ PİL İP İLE MİNİ GİYSİ İÇİN DİKİŞLİ GüVENLİ TÜRKİYE'DEKİ PHİLİPS'İN 2'Lİ WİFİ
  ÇOK ŞIK VE güzel ve Bu USB iPhone
  """

test "it makes no difference which İ is typed as i" (parts: List<(u8, u8, u8)>) {
  choices = dotted_words.words().list()
  joints = [" ", " ", " ", ", ", ": ", ". ", "\n"]
  var dotted = "", small = ""
  for (word, joint, small_bits) in parts {
    text = choices[Int(word) % choices.size] + joints[Int(joint) % joints.size]
    dotted.add(text)
    for at, c in text.char_list() {
      small.push_char(if c == 'İ' and (small_bits >> (at % 8)) & 1 == 0 { 'i' } else { c })
    }
  }

  // What isn't shouting keeps the i that it was typed with.
  expected = fixed(dotted).char_list()
  printed = fixed(small).char_list()
  typed = small.char_list()
  for at, c in printed {
    expect c == expected[at] or (c == 'i' and typed[at] == 'i' and expected[at] == 'İ')
  }

  expect outcome(small).count("emphasis") == outcome(dotted).count("emphasis")
}

test "an everyday word is calmed with any of its Turkish letters left small" {
  for word in listing_words.words() {
    typed = word.char_list().map(c => c.upper_ascii()).map(c => if c == 'I' { 'i' } else { c })
    if not typed[1..].any(c => c is 'A'..='Z') { continue }

    capitalized = text_of([in_case(typed[0], :upper, :turkish)] + word.char_list()[1..])
    shouted = text_of(typed)
    expect outcome("{shouted} SiYAH {shouted}") == "{capitalized} siyah {word}"
    expect outcome("Bu {shouted} çok iyi") == "Bu {shouted} çok iyi ({shouted}: [emphasis])"
  }
}
