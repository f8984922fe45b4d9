// Tries the word list that's shipped.
import ./fixer { fix }
import ./helpers { built_in, fixed, in_capitals }
import ./lexicon { listed_on }
import ./word_list { WordList }

const starter_bytes: [u8] = embed "../starter-words.txt"
const starter_text: Text = starter_bytes.utf8() else panic("the list is UTF-8")

fn starter() -> WordList {
  var list = WordList()
  list.add_entries(starter_text)
  list
}

test "the starter list has at least 200 entries, and each settles its own word" {
  entries = starter_text.lines().filter_map(line => listed_on(line))
  expect Set.of(entries).size == entries.size and entries.size >= 200

  list = starter()
  for entry in entries {
    word = entry.trim_suffix("-")
    result = fix("ŞU {in_capitals(word).replace("İ", "I")}", built_in, list)
    expect (result.description, result.uncertain.size) == ("Şu {word}", 0)
  }
}

// Each begins as a tempting entry does, or is a compound that breaks harmony.
const everyday_words = """
  alışkanlık altı anıt anıtı bıçak bıkmak bırak bıyık cılız cıva cıvata çıkar çıplak çıta çıtçıt dış
  dışı fıçı fındık fırça fırın fırsat fıstık fıtık fıtrat gıda günışığı hırka hız ıhlamur ılık ırk
  ısı ısıtıcı ısınma ıslak ışıl ışıltı ışın ızgara kalıcı kıl kılavuz kılıç kılık kına kır kırık
  kısım kış kışı kıt kıta kıyafet mıknatıs mısır pırlanta sık sıkı sıla sınıf sınır sır sıra sırt sıvı
  sızdırmaz sızı sızıntı şıklık tık tıp tıpa tır tıraş tırnak yıldız zımba zıpla zırh zıt
  denizkızı denizyıldızı pılı yeniyıl
  """

test "the starter list spoils no everyday word that's typed correctly" {
  list = starter()
  for word in everyday_words.words() {
    expect fix("BU {in_capitals(word)}", built_in, list).description
      == fixed("BU {in_capitals(word)}")
  }
}

test "the starter list is used only when it's given" {
  source = "SLIM FIT KALITELI GOMLEK, YIKANABILIR VE ORIJINALDIR"
  expect fix(source, built_in, starter()).description
    == "Slim fit kaliteli gomlek, yıkanabilir ve orijinaldir"
  expect fixed(source) == "Slım fıt kalıtelı gomlek, yıkanabılır ve orıjınaldır"
}
