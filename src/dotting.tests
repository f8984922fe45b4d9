import ./fixer { Fixed, fix }
import ./lexicon { Lexicon }

const terms = Lexicon.built_in()

// The entries are separated by spaces.
fn fix_with(entries: Str, source: Str) -> Fixed {
  var list = WordList()
  list.add_entries(entries.replace(" ", "\n"))
  fix(source, terms, list)
}

fn fixed(entries: Str, source: Str) -> Text { fix_with(entries, source).description }

test "the longest entry spells a word" {
  expect fixed(
    "iş- kır- kir- kırmızı orijinaldir orijinal-",
    "YÜKSEK ISI, KOLAY IŞLEMI VAR. RENGİ KIRMIZI, KİRLI DEĞİL. ÜRÜN ORIJINALDIR, KUTU ORIJINAL\n",
  ) == "Yüksek ısı, kolay işlemi var. Rengi kırmızı, kirli değil. Ürün orijinaldir, kutu orijinal\n"
}

test "an entry applies in a Turkish mark, and a foreign I is always i" {
  expect fixed(
    "slim kılıf kalite-",
    `<p lang="tr">ŞIK SLIM KILIF, <i lang="en">KILIF</i>, KI<i lang="en">LIF</i>, `
      + "KALI<b>TELI</b></p>\n",
  )
    == `<p lang="tr">Şık slim kılıf, <i lang="en">kilif</i>, kı<i lang="en">lif</i>, `
      + "kali<b>teli</b></p>\n"
}

test "an ending and a suffix follow the nearest vowel" {
  expect fixed("teslim- ürün- göz- kol-", "ŞU TESLIMINI TESLIMATINI ÜRÜNI GÖZI KOLI KOLEKI")
    == "Şu teslimini teslimatını ürüni gözi kolı koleki"
  expect fixed("slim premium", "ŞU SLIM’LIK SLIM'LI'SI PREMIUM'LI SLIM 'LI")
    == "Şu slim’lik slim'li'si premium'lı slim 'lı"
}

test "harmony reads a stem as its entry spells it, and an ending as it comes out" {
  expect fixed("göz- için", "GOZI GOZUNI ICIN") == "Gozi gozunı icin"
  expect fixed("iş-", "IŞI") == "Işi"
  expect fixed("kır-", "K<i lang=en>I</i>RI KIR<i lang=en>I</i>NI")
    == "K<i lang=en>i</i>rı kır<i lang=en>i</i>ni"
}

test "only visible text shows a Turkish keyboard" {
  expect fixed("iş-", "<b title=Ş>KOLAY ISI<i hidden>Ş") == "<b title=Ş>Kolay isi<i hidden>Ş"
  for letter in "Ç Ğ İ Ö Ş Ü ç ğ ı ö ş ü &uuml; s\u{327}".words() {
    expect fixed("iş-", "KOLAY ISI. bu {letter}") == "Kolay ısı. bu {letter}"
  }
}

test "entries that tie settle nothing if they disagree, even by harmony alone" {
  expect fixed("sinir- sınır-", "BU SINIRLERI'NI") == "Bu sınırlerı'nı"
  expect fixed("kol- köl-", "BU KOLI KOL'I KOLEKI") == "Bu kolı kol'ı koleki"
}

test "a list touches only plain words that shout, and their suffixes" {
  for source in [
    "ŞU PHILIPS'I, ISO'NIN, TIC. 5 PSI'LIK, AIR'I, SLIM2'SI, SLIM.COM'I, ISTANBUL",
    "ŞU <i lang=en>SLIM</i>'I",
    "Bu SLIM'I al",
    "Slim'I ÇOK GÜZEL ÜRÜN",
  ] {
    expect fix_with("philips iso tic- psi air slim- istanbul", source) == fix(source, terms)
  }
}

test "a list neither makes markup nor changes a letter's case to prevent it" {
  expect fixed("micro", "USB&MICRO, USB&amp;MICRO") == "USB&mıcro, USB&amp;micro"
}

fn doubts_in(entries: Str, source: Str) -> Text {
  listed = fix_with(entries, source).uncertain
  listed.map(word => "{word.fixed}: {word.reasons.map(reason => reason.name).join(" ")}").join(", ")
}

test "a word whose entries disagree is listed, wherever they do" {
  expect doubts_in("ılık ilik", "ŞU ILIK") == "ılık: word_spelling"
  expect doubts_in("ıs- is-", "ISLAK ŞAL") == "Islak: word_spelling"
  expect doubts_in("kır kir", "ŞU K<i lang=en>I</i>R") == "kir: word_spelling"
  expect doubts_in("kol- köl-", "BU KOLI KOL KOLEKI") == "kolı: word_spelling"
}

test "a word whose Turkish I couldn't gain its dot is listed" {
  expect doubts_in("iade- ışık", "IADELI. IŞIK. İADE. <i lang=en>I</i>ADE")
    == "Iadeli: word_spelling"
  expect doubts_in("micro", "ŞU USB&MICRO") == "mıcro: word_spelling"
}

test "a word with a new ı in its ending is judged by its spelling with no list" {
  expect doubts_in("orijinal- kitap-", "ŞU ORIJINALDIR KITAPLIK") == "orijinaldır: dotless_i"
  expect doubts_in("kitap- kılıf-", "BU KITAPLIK KITAPLAR KILIF") == "kitaplık: dotless_i"
  expect doubts_in("orijinal-", "ŞU ORIJINALDıR") == ""
  expect doubts_in("ıslim-", "ıSLIMAXI ŞAL") == "Islimaxı: dotless_i"
}

test "a suffix is judged by its new spelling" {
  expect doubts_in("slim premium", "BU SLIM'I PREMIUM'LI") == "'lı: dotless_i"
  expect doubts_in("slim", "ŞU SLIM'DEKILARI") == ""
  expect doubts_in("", "ŞU SLİM'DEKILARI") == "'dekıları: dotless_i"
}

test "a matched word keeps its other reasons" {
  expect doubts_in("mini iade notebooki", "ŞU MINI 350 VB. MINI 5 CM. IADE&NOTEBOOKI")
    == "mini: acronym, mini: sentence_start, Iade: word_spelling sentence_start, Notebooki: markup"
}

test "a word in a chain gets its dot, and a second fix loses no ordinary word or code" {
  for (source, once) in [
    ("KİRLI-38KİRLI-38KİRLI-38güzel IŞIK ", "Kirli-38kirli-38kirli-38güzel IŞIK "),
    ("ÖZEL FİYAT beden-KİRLI-38: ÇOK KİRLI", "ÖZEL FİYAT beden-kirli-38: çok kirli"),
    ("2LI-KİRLI-KALEM-38, 2LI-KİRLI-X200", "2lı-kirli-KALEM-38, 2lı-kirli-X200"),
    ("mavi: 38ADET-IT-KİRLI_KALEM-38-COM-KALEM-", "mavi: 38adet-ıt-kirli_KALEM-38-COM-KALEM-"),
    ("KİRLI-KALEM-38", "Kirli-KALEM-38"),
    ("ÇOK GÜZEL KİRLI-38 beden-KİRLI ÇOK GÜZEL", "Çok güzel kirli-38 beden-kirli çok güzel"),
  ] {
    expect fixed("kirli", source) == once
    expect fixed("kirli", once) == once
  }

  expect doubts_in("kirli", "beden-KİRLI-38 ÇOK GÜZEL") == ""
}
