// Checks that everyday Turkish isn't taken for a name, a code or a unit, however it's formatted.
import ./helpers { fixed, in_capitals, outcome }
import ./letters { in_case, text_of }
import ./vocabulary

// Words of listings that are short enough to be spelled like a name or an acronym.
const listing_words = """
  ağ altı arı askı bal bez bit cam çit dik dil diş fiş iç iğne ilk inci ip ipek ipi iri iş iz jel
  jüt kil kir kot lif mum nar ot pil pim pul sap sim sis su süt şık şiş tığ tül un yün zar zil
  """

test "an everyday word is recased and listed as a word" {
  for word in listing_words.words() {
    shouted = in_capitals(word)
    capitalized = text_of(shouted.char_list()[..1] + word.char_list()[1..])
    expect outcome("SİYAH {shouted} ASKILI") == "Siyah {word} askılı"
    expect outcome("{shouted} ÇEŞİTLERİ") == "{capitalized} çeşitleri"
    expect outcome("Bu {shouted} çok iyi") == "Bu {shouted} çok iyi ({shouted}: [emphasis])"
    for typed in [word, capitalized[..]] {
      expect outcome("ÖRGÜ İÇİN PAMUK {typed}") == "Örgü için pamuk {typed}"
    }
  }
}

fn shouted_names() -> List<Text> {
  vocabulary.terms_in(vocabulary.names).map(name => in_capitals(name))
}

test "after a list's number and its hyphen, a name or a Turkish word comes out as after a space" {
  words = listing_words.words().map(word => in_capitals(word)).filter(word => not word.is_ascii())
  for word in words + shouted_names().filter(name => not name[0].is_digit()) {
    for list in ["1-§", "1) ŞIK\n2-§ ÜRÜN", "ARTILARI: 1-§ 2-§-KAPLI 3-§'Lİ"] {
      expect outcome(list.replace("§", word)).replace("- ", "-")
        == outcome(list.replace("§", " {word}")).replace("- ", "-")
    }
  }
}

test "a number that isn't a list's, or a part that's no word, still makes a code" {
  for code in ["38-XL-MAVI", "15-PRO", "12-ÇK-ABCD", "%100-JÜT", "SM-PRO/14", "PRO/14X"] {
    expect outcome("ÜRÜN KODU {code} STOKTA").starts_with("Ürün kodu {code} stokta")
  }

  for code in ["15-FA", "15-PRO5", "12-ÇK200", "2-ÜTÜ5"] {
    expect outcome("{code} STOKTA").starts_with("{code} stokta")
  }
}

test "every name takes its form before a slash and a plain number" {
  for name in shouted_names() {
    proper = fixed("{name} ÜRÜN").trim_suffix(" ürün")
    for lead in ["", "13 ", "13/", "XR/"] {
      expect outcome("YENİ {lead}{name}/14 İÇİN").starts_with("Yeni {lead}{proper}/14 için")
    }
  }
}

test "ip with a dot comes out as another common word does, whatever is beside it" {
  before = each("", "1-", "PAMUK 250 ", "Bu ", "ÇOK İYİ ", "SİLGİ VB. ", "USB-")
  after = each(" ÇEŞİDİ", " 100 METRE ÖRGÜ", "'Lİ ÖRGÜ", ": güzel")
  for (typed, other) in [("İP", "İŞ"), ("İp", "İş"), ("ip", "iş")] {
    expected = outcome(before + other + after).replace("İŞ", "İP").replace("İş", "İp")
    expect outcome(before + typed + after) == expected.replace("iş", "ip")
  }
}

// Each keeps a capital after its first letter, and after its apostrophe, however its İ is typed.
const dotted_words = """
  KALİTELİ İKİ İYİ PİL İP İLE MİNİ GİYSİ İÇİN DİKİŞLİ GüVENLİ TÜRKİYE'DEKİ PHİLİPS'İN 2'Lİ WİFİ
  ÇOK ŞIK VE güzel ve Bu USB iPhone
  """

test "it makes no difference which İ is typed as i" (parts: List<(u8, u8, u8)>) {
  choices = dotted_words.words().list()
  joints = [" ", " ", " ", ", ", ": ", ". ", "\n"]
  var dotted = "", small = ""
  for (word, joint, small_bits) in parts {
    text = choices[Int(word) % choices.size] + joints[Int(joint) % joints.size]
    dotted.add(text)
    for at, c in text.char_list() {
      small.push_char(if c == 'İ' and (small_bits >> (at % 8)) & 1 == 0 { 'i' } else { c })
    }
  }

  // What isn't shouting keeps the i that it was typed with.
  expected = fixed(dotted).char_list()
  printed = fixed(small).char_list()
  typed = small.char_list()
  for at, c in printed {
    expect c == expected[at] or (c == 'i' and typed[at] == 'i' and expected[at] == 'İ')
  }

  expect outcome(small).count("emphasis") == outcome(dotted).count("emphasis")
}

test "an everyday word is calmed with any of its Turkish letters left small" {
  for word in listing_words.words() {
    typed = word.char_list().map(c => c.upper_ascii()).map(c => if c == 'I' { 'i' } else { c })
    if not typed[1..].any(c => c is 'A'..='Z') { continue }

    capitalized = text_of([in_case(typed[0], :upper, :turkish)] + word.char_list()[1..])
    shouted = text_of(typed)
    expect outcome("{shouted} SiYAH {shouted}") == "{capitalized} siyah {word}"
    expect outcome("Bu {shouted} çok iyi") == "Bu {shouted} çok iyi ({shouted}: [emphasis])"
  }
}
