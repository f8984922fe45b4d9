import ./helpers { expect_fixed, fix_with, fixed }

test "shouting becomes Turkish sentence case" {
  expect fixed("IŞIKLI SİLGİ. İNCE VE ŞIK! 2 ADET PİL DAHİL")
    == "Işıklı silgi. İnce ve şık! 2 adet pil dahil"
  expect fixed("ÖRN. KALEM VB. ÜRÜNLER\n-çOK GüZEL") == "Örn. kalem vb. ürünler\n-Çok güzel"
  expect fixed("") == ""
}

test "formatting may come in the middle of a word" {
  expect fixed(`<P><B>K</B>ALİ<FONT COLOR="RED">TELİ.</FONT> &Uuml;R&Uuml;N</P>`)
    == `<P><B>K</B>ali<FONT COLOR="RED">teli.</FONT> &Uuml;r&uuml;n</P>`
}

test "each letter follows its innermost mark" {
  expect fixed("ŞIK <i lang=en>SLIM <b lang=tr>KIŞLIK</b> FİT</i>'LERI")
    == "Şık <i lang=en>slim <b lang=tr>kışlık</b> fit</i>'lerı"
  expect fixed("<i lang=en>GAMING</i>CILIK") == "<i lang=en>Gaming</i>cılık"
}

test "ordinary sentences are left alone, even beside shouting" {
  expect fixed("DİKKAT! bu iphone 500 ML ve ÇOK Güzel. HEMEN ALIN")
    == "Dikkat! bu iphone 500 ML ve ÇOK Güzel. Hemen alın"
}

test "an address stays exact when a word or another address touches it" {
  expect fixed("BİLGİ+WWW.BUTIK.COM ADRESİNDE") == "Bilgi+WWW.BUTIK.COM adresinde"
  expect fixed("YAZIN: ALI@BUTIK.COM+VELI@TAKI.COM") == "Yazın: ALI@BUTIK.COM+VELI@TAKI.COM"
  expect fixed("BAKIN: BUTIK.COM-HTTPS://TAKI.COM") == "Bakın: BUTIK.COM-HTTPS://TAKI.COM"
  expect fixed("İZLEYİN: @BUTIK-@TAKI") == "İzleyin: @BUTIK-@TAKI"
}

test "a host that's a number, or that ends in .IST, is an address" {
  expect fixed("KURULUM İÇİN 192.168.1.1/ADMIN") == "Kurulum için 192.168.1.1/ADMIN"
  expect fixed("SİPARİŞ İÇİN BUTIK.IST VE AMAZON.IT") == "Sipariş için BUTIK.IST ve AMAZON.IT"
  expect fixed("SİPARİŞ İÇİN BUTIK.COM?_GA=ILAN") == "Sipariş için BUTIK.COM?_GA=ILAN"
}

test "a number at the end of a bracket doesn't start an item" {
  expect fixed("KUTU (ADET: 1) VE KILIF") == "Kutu (adet: 1) ve kılıf"
  expect fixed("Kutu içeriği (adet: 1) SİYAH.") == "Kutu içeriği (adet: 1) SİYAH."
  expect fixed("1- KUMAŞ (ADET 2) YUMUŞAK") == "1- Kumaş (adet 2) yumuşak"
}

test "‼️ and a long arrow start a sentence" {
  expect fixed("DİKKAT‼️ÜRÜN HASSASTIR ⟶ ELDE YIKAYIN") == "Dikkat‼️Ürün hassastır ⟶ Elde yıkayın"
  expect fixed("Çok güzel‼️ HEMEN ALIN") == "Çok güzel‼️ Hemen alın"
}

test "a mark ends with its heading, cell or item, however carelessly that ends" {
  expect fixed("<h2 lang=en>SLIM FIT</h3>IŞIKLI") == "<h2 lang=en>Slim fit</h3>Işıklı"
  expect fixed("<table><tr><td lang=en><center>SLIM<td>IŞIKLI")
    == "<table><tr><td lang=en><center>Slim<td>Işıklı"
  expect fixed("<ul><li lang=en><div>SLIM<li>IŞIKLI") == "<ul><li lang=en><div>Slim<li>Işıklı"
}

test "a video's fallback text isn't part of the description" {
  expect fixed("YENİ ÜRÜN <video src=A>Your browser is old</video> STOKTA")
    == "Yeni ürün <video src=A>Your browser is old</video> stokta"
  expect fixed("<audio>SES AÇILAMADI</audio>") == "<audio>SES AÇILAMADI</audio>"
}

test "an unclosed mark ends with the inline element around it, unless a browser carries it on" {
  expect fixed("<p><b><span lang=en>SLIM</b> IŞIKLI KILIF</p>")
    == "<p><b><span lang=en>Slim</b> ışıklı kılıf</p>"
  expect fixed("<p><b><i lang=en>SLIM</b> FIT</i> IŞIKLI KILIF</p>")
    == "<p><b><i lang=en>Slim</b> fit</i> ışıklı kılıf</p>"
  expect fixed("<p><span lang=en><b><span lang=tr>IŞIK</b> SLIM</span> KILIF</p>")
    == "<p><span lang=en><b><span lang=tr>Işık</b> slim</span> kılıf</p>"
}

test "unclosed hiding ends with the inline element around it" {
  expect fixed("<p>ŞIK <b><span hidden>GİZLİ</b> SAĞLAM KILIF</p>")
    == "<p>Şık <b><span hidden>GİZLİ</b> sağlam kılıf</p>"
}

test "brands that a small connective parts aren't in a row" {
  source = "Bu ürün ZARA, MANGO ve KOTON bedenleriyle uyumludur."
  result = fix_with(source)
  expect result.description == source
  expect result.uncertain == [
    Uncertain { typed: "ZARA", fixed: "ZARA", line: 1, column: 9, reasons: [:emphasis] },
    Uncertain { typed: "MANGO", fixed: "MANGO", line: 1, column: 15, reasons: [:emphasis] },
    Uncertain { typed: "KOTON", fixed: "KOTON", line: 1, column: 24, reasons: [:emphasis] },
  ]
}

test "three in a row reach past a connective, and so do two where that's enough" {
  expect fixed("Bu ürün ÇOK KALİTELİ KUMAŞ ve RAHAT KESİM ile gelir.\nŞIK ve RAHAT")
    == "Bu ürün çok kaliteli kumaş ve rahat kesim ile gelir.\nŞık ve rahat"
  expect fixed("ŞIK ve RAHAT: KALEM hediye") == "Şık ve rahat: KALEM hediye"
}

test "the X-NONE that Word pastes isn't a foreign mark" {
  expect fixed(
    `<p><span lang=X-NONE>KIRMIZI IŞIKLI AYAKKABI</span></p><p lang="und">ILIK SU</p>`
      + `<p lang=en>SLIM <span lang="x-none">FIT</span></p>`
  )
    == `<p><span lang=X-NONE>Kırmızı ışıklı ayakkabı</span></p><p lang="und">Ilık su</p>`
      + `<p lang=en>Slim <span lang="x-none">fit</span></p>`
}

test "an e-mail address with an & stays exact" {
  expect fixed(
    "<p>BİZE YAZIN: AR&GE@FIRMA.COM</p><p>ADRES: AR&amp;GE@FIRMA.COM</p>"
      + "<p>SATIŞ &amp; DESTEK@FIRMA.COM</p>"
  )
    == "<p>Bize yazın: AR&GE@FIRMA.COM</p><p>Adres: AR&amp;GE@FIRMA.COM</p>"
      + "<p>Satış &amp; DESTEK@FIRMA.COM</p>"
}

test "a dot inside a file's or a standard's name doesn't cut an ordinary sentence" {
  for source in [
    "Kutuda SETUP.EXE, README.TXT ve sürücü var.",
    "Bu ürün TS.EN.ISO 9001 belgelidir.",
    "ÜRÜN GÜZEL.KARGO bizden.",
  ] {
    expect fixed(source) == source
  }
}

test "a dot with no space still starts a sentence in a shouting stretch, or before a small word" {
  expect fixed("ÜRÜN GÜZELDİR.KARGO BEDAVA.İADE KOLAY.\nÜRÜN GÜZEL.Kargo bizden.")
    == "Ürün güzeldir.Kargo bedava.İade kolay.\nÜrün güzel.Kargo bizden."
  expect fixed("YAZAR: ALİ KAYA.KARGO BEDAVA") == "Yazar: Ali Kaya.Kargo bedava"
}

test "a chain of words and a number changes only once" {
  for (source, once) in [
    ("SİYAH-GRİ-YENİ-38-beden KALEM", "Siyah-gri-yeni-38-beden KALEM"),
    ("2ADET-SİYAH-MAVI-KALEM-SETI-38", "2adet-siyah-MAVI-KALEM-SETI-38"),
    ("MARKA: 2ADET-SİYAH-MAVI-KALEM-SETI-38", "Marka: 2adet-Siyah-MAVI-KALEM-SETI-38"),
  ] {
    expect_fixed(source, once)
  }
}
