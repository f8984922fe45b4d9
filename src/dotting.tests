import ./helpers { doubts_in, fix_with, fixed }

test "the longest entry spells a word" {
  expect fixed(
    "YÜKSEK ISI, KOLAY IŞLEMI VAR. RENGİ KIRMIZI, KİRLI DEĞİL. ÜRÜN ORIJINALDIR, KUTU ORIJINAL\n",
    entries: "iş- kır- kir- kırmızı orijinaldir orijinal-",
  ) == "Yüksek ısı, kolay işlemi var. Rengi kırmızı, kirli değil. Ürün orijinaldir, kutu orijinal\n"
}

test "an entry applies in a Turkish mark, and a foreign I is always i" {
  expect fixed(
    `<p lang="tr">ŞIK SLIM KILIF, <i lang="en">KILIF</i>, KI<i lang="en">LIF</i>, `
      + "KALI<b>TELI</b></p>\n",
    entries: "slim kılıf kalite-",
  )
    == `<p lang="tr">Şık slim kılıf, <i lang="en">kilif</i>, kı<i lang="en">lif</i>, `
      + "kali<b>teli</b></p>\n"
}

test "an ending and a suffix follow the nearest vowel" {
  expect fixed(
    "ŞU TESLIMINI TESLIMATINI ÜRÜNI GÖZI KOLI KOLEKI",
    entries: "teslim- ürün- göz- kol-",
  ) == "Şu teslimini teslimatını ürüni gözi kolı koleki"
  expect fixed("ŞU SLIM’LIK SLIM'LI'SI PREMIUM'LI SLIM 'LI", entries: "slim premium")
    == "Şu slim’lik slim'li'si premium'lı slim 'lı"
}

test "harmony reads a stem as its entry spells it, and an ending as it comes out" {
  expect fixed("GOZI GOZUNI ICIN", entries: "göz- için") == "Gozi gozunı icin"
  expect fixed("IŞI", entries: "iş-") == "Işi"
  expect fixed("K<i lang=en>I</i>RI KIR<i lang=en>I</i>NI", entries: "kır-")
    == "K<i lang=en>i</i>rı kır<i lang=en>i</i>ni"
}

test "only visible text shows a Turkish keyboard" {
  expect fixed("<b title=Ş>KOLAY ISI<i hidden>Ş", entries: "iş-")
    == "<b title=Ş>Kolay isi<i hidden>Ş"
  for letter in "Ç Ğ İ Ö Ş Ü ç ğ ı ö ş ü &uuml; s\u{327}".words() {
    expect fixed("KOLAY ISI. bu {letter}", entries: "iş-") == "Kolay ısı. bu {letter}"
  }
}

test "entries that tie settle nothing if they disagree, even by harmony alone" {
  expect fixed("BU SINIRLERI'NI", entries: "sinir- sınır-") == "Bu sınırlerı'nı"
  expect fixed("BU KOLI KOL'I KOLEKI", entries: "kol- köl-") == "Bu kolı kol'ı koleki"
}

test "a list touches only plain words that shout, and their suffixes" {
  for source in [
    "ŞU PHILIPS'I, ISO'NIN, TIC. 5 PSI'LIK, AIR'I, SLIM2'SI, SLIM.COM'I, ISTANBUL",
    "ŞU <i lang=en>SLIM</i>'I",
    "Bu SLIM'I al",
    "Slim'I ÇOK GÜZEL ÜRÜN",
  ] {
    expect fix_with(source, entries: "philips iso tic- psi air slim- istanbul") == fix_with(source)
  }
}

test "a list neither makes markup nor changes a letter's case to prevent it" {
  expect fixed("USB&MICRO, USB&amp;MICRO", entries: "micro") == "USB&mıcro, USB&amp;micro"
}

test "a word whose entries disagree is listed, wherever they do" {
  expect doubts_in("ŞU ILIK", entries: "ılık ilik") == "ılık: word_spelling"
  expect doubts_in("ISLAK ŞAL", entries: "ıs- is-") == "Islak: word_spelling"
  expect doubts_in("ŞU K<i lang=en>I</i>R", entries: "kır kir") == "kir: word_spelling"
  expect doubts_in("BU KOLI KOL KOLEKI", entries: "kol- köl-") == "kolı: word_spelling"
}

test "a word whose Turkish I couldn't gain its dot is listed" {
  expect doubts_in("IADELI. IŞIK. İADE. <i lang=en>I</i>ADE", entries: "iade- ışık")
    == "Iadeli: word_spelling"
  expect doubts_in("ŞU USB&MICRO", entries: "micro") == "mıcro: word_spelling"
}

test "a word with a new ı in its ending is judged by its spelling with no list" {
  expect doubts_in("ŞU ORIJINALDIR KITAPLIK", entries: "orijinal- kitap-")
    == "orijinaldır: dotless_i"
  expect doubts_in("BU KITAPLIK KITAPLAR KILIF", entries: "kitap- kılıf-") == "kitaplık: dotless_i"
  expect doubts_in("ŞU ORIJINALDıR", entries: "orijinal-") == ""
  expect doubts_in("ıSLIMAXI ŞAL", entries: "ıslim-") == "Islimaxı: dotless_i"
}

test "a suffix is judged by its new spelling" {
  expect doubts_in("BU SLIM'I PREMIUM'LI", entries: "slim premium") == "'lı: dotless_i"
  expect doubts_in("ŞU SLIM'DEKILARI", entries: "slim") == ""
  expect doubts_in("ŞU SLİM'DEKILARI") == "'dekıları: dotless_i"
}

test "a matched word keeps its other reasons" {
  expect doubts_in("ŞU MINI 350 VB. MINI 5 CM. IADE&NOTEBOOKI", entries: "mini iade notebooki")
    == "mini: acronym, mini: sentence_start, Iade: word_spelling sentence_start, Notebooki: markup"
}
