import ./helpers { expect_fixed, fix_with, fixed }

test "shouting becomes Turkish sentence case" {
  expect fixed("IŞIKLI SİLGİ. İNCE VE ŞIK! 2 ADET PİL DAHİL")
    == "Işıklı silgi. İnce ve şık! 2 adet pil dahil"
  expect fixed("ÖRN. KALEM VB. ÜRÜNLER\n-çOK GüZEL") == "Örn. kalem vb. ürünler\n-Çok güzel"
  expect fixed("") == ""
}

test "formatting may come in the middle of a word" {
  expect fixed(`<P><B>K</B>ALİ<FONT COLOR="RED">TELİ.</FONT> &Uuml;R&Uuml;N</P>`)
    == `<P><B>K</B>ali<FONT COLOR="RED">teli.</FONT> &Uuml;r&uuml;n</P>`
}

test "each letter follows its innermost mark" {
  expect fixed("ŞIK <i lang=en>SLIM <b lang=tr>KIŞLIK</b> FİT</i>'LERI")
    == "Şık <i lang=en>slim <b lang=tr>kışlık</b> fit</i>'lerı"
  expect fixed("<i lang=en>GAMING</i>CILIK") == "<i lang=en>Gaming</i>cılık"
}

test "a name takes its listed form, and its suffix is Turkish" {
  expect fixed("IPHONE'LARI VE PHİLİPS'İ TÜRKİYE'YE") == "iPhone'ları ve Philips'i Türkiye'ye"
  expect fixed("<i lang=en>BIG PINAR MILK</i>", names: "Pınar") == "<i lang=en>Big Pınar milk</i>"
  expect fixed("YENİ intel VE izmir ÜRÜNÜ") == "Yeni Intel ve İzmir ürünü"
}

test "a misspelled name isn't respelled" {
  expect fixed("ISTANBUL'DAN İNTEL") == "Istanbul'dan İntel"
}

test "codes and addresses stay, and units take their form" {
  expect fixed("SM-G991B'NİN 4000MAH PİLİ, 128 GB, V YAKA 2XL, 6LI, BOY (CM)")
    == "SM-G991B'nin 4000mAh pili, 128 GB, V yaka 2XL, 6lı, boy (cm)"
  expect fixed("BİLGİ: INFO@EXAMPLE.COM VE WWW.<b>EXAMPLE</b>.COM/Ilan?ID=I ADRESİ")
    == "Bilgi: INFO@EXAMPLE.COM ve WWW.<b>EXAMPLE</b>.COM/Ilan?ID=I adresi"
}

test "ordinary sentences are left alone, even beside shouting" {
  expect fixed("DİKKAT! bu iphone 500 ML ve ÇOK Güzel. HEMEN ALIN")
    == "Dikkat! bu iphone 500 ML ve ÇOK Güzel. Hemen alın"
}

test "a code may have spaces in it, or no digits" {
  expect fixed("ARÇELİK 9103 YE İLE EOS 250D VE AF-S LENS")
    == "Arçelik 9103 YE ile EOS 250D ve AF-S lens"
  expect fixed("100 LÜ PAKET, SON 100 ADET KOT-KETEN") == "100 lü paket, son 100 adet kot-keten"
}

test "ip is a word when it's typed with a dot, and a name when it isn't" {
  expect fixed("SİYAH İP ASKILI ELBİSE") == "Siyah ip askılı elbise"
  expect fixed("ÖRGÜ İÇİN PAMUK ip") == "Örgü için pamuk ip"
  expect fixed("İP ASKILI BLUZ. PAMUK <b>İ</b>P 3 MM") == "İp askılı bluz. Pamuk <b>i</b>p 3 mm"
  expect fixed("DIŞ MEKAN IP KAMERA, İP68, İP-67") == "Dış mekan IP kamera, İP68, İP-67"
  expect fixed("İP KAMERA") == "İp kamera"
}

test "a user who lists IP gets the name with any I" {
  expect fixed("YENİ İP KAMERA", names: "IP") == "Yeni İP kamera"
  expect fixed("YENİ ip KAMERA", names: "IP") == "Yeni IP kamera"
  expect fixed("4-İP KAMERA", names: "IP") == "4-İP kamera"
}

test "an address stays exact when a word or another address touches it" {
  expect fixed("BİLGİ+WWW.BUTIK.COM ADRESİNDE") == "Bilgi+WWW.BUTIK.COM adresinde"
  expect fixed("YAZIN: ALI@BUTIK.COM+VELI@TAKI.COM") == "Yazın: ALI@BUTIK.COM+VELI@TAKI.COM"
  expect fixed("BAKIN: BUTIK.COM-HTTPS://TAKI.COM") == "Bakın: BUTIK.COM-HTTPS://TAKI.COM"
  expect fixed("İZLEYİN: @BUTIK-@TAKI") == "İzleyin: @BUTIK-@TAKI"
}

test "a host that's a number, or that ends in .IST, is an address" {
  expect fixed("KURULUM İÇİN 192.168.1.1/ADMIN") == "Kurulum için 192.168.1.1/ADMIN"
  expect fixed("SİPARİŞ İÇİN BUTIK.IST VE AMAZON.IT") == "Sipariş için BUTIK.IST ve AMAZON.IT"
  expect fixed("SİPARİŞ İÇİN BUTIK.COM?_GA=ILAN") == "Sipariş için BUTIK.COM?_GA=ILAN"
}

test "a number at the end of a bracket doesn't start an item" {
  expect fixed("KUTU (ADET: 1) VE KILIF") == "Kutu (adet: 1) ve kılıf"
  expect fixed("Kutu içeriği (adet: 1) SİYAH.") == "Kutu içeriği (adet: 1) SİYAH."
  expect fixed("1- KUMAŞ (ADET 2) YUMUŞAK") == "1- Kumaş (adet 2) yumuşak"
}

test "‼️ and a long arrow start a sentence" {
  expect fixed("DİKKAT‼️ÜRÜN HASSASTIR ⟶ ELDE YIKAYIN") == "Dikkat‼️Ürün hassastır ⟶ Elde yıkayın"
  expect fixed("Çok güzel‼️ HEMEN ALIN") == "Çok güzel‼️ Hemen alın"
}

test "a mark ends with its heading, cell or item, however carelessly that ends" {
  expect fixed("<h2 lang=en>SLIM FIT</h3>IŞIKLI") == "<h2 lang=en>Slim fit</h3>Işıklı"
  expect fixed("<table><tr><td lang=en><center>SLIM<td>IŞIKLI")
    == "<table><tr><td lang=en><center>Slim<td>Işıklı"
  expect fixed("<ul><li lang=en><div>SLIM<li>IŞIKLI") == "<ul><li lang=en><div>Slim<li>Işıklı"
}

test "a video's fallback text isn't part of the description" {
  expect fixed("YENİ ÜRÜN <video src=A>Your browser is old</video> STOKTA")
    == "Yeni ürün <video src=A>Your browser is old</video> stokta"
  expect fixed("<audio>SES AÇILAMADI</audio>") == "<audio>SES AÇILAMADI</audio>"
}

test "a small i among capitals is shouting too" {
  expect fix_with("KALiTELi SiYAH DERi CÜZDAN")
    == Fixed { description: "Kaliteli siyah deri cüzdan", uncertain: [] }
  expect fixed("iNDiRiMLi MiNi ELBiSE. iKi YIL GARANTiLi, iADE <b>i</b>ÇiN ARAYIN")
    == "İndirimli mini elbise. İki yıl garantili, iade <b>i</b>çin arayın"
  expect fixed("<i lang=en>iNSiDE</i> ETiKETi VAR") == "<i lang=en>Inside</i> etiketi var"
}

test "a word with a small i is emphasis by the usual rules" {
  result = fix_with("Bu elbise YENi sezon. Bu ürün ÇOK KALiTELi DERi ile kaplıdır.")
  expect result.description == "Bu elbise YENi sezon. Bu ürün çok kaliteli deri ile kaplıdır."
  expect result.uncertain
    == [Uncertain { typed: "YENi", fixed: "YENi", line: 1, column: 11, reasons: [:emphasis] }]
}

test "names and suffixes may have a small i, and codes and addresses keep theirs" {
  expect fixed("NiMH PiL, HIFI SES SiSTEMi, WWW.BUTiK.COM\niOS UYUMLU")
    == "NiMH pil, HiFi ses sistemi, WWW.BUTiK.COM\niOS uyumlu"
  expect fixed("BiLGiSAYAR i7-1165G7 iLE TÜRKiYE'DEKi DEPODAN GELiR")
    == "Bilgisayar i7-1165G7 ile Türkiye'deki depodan gelir"
}

test "an unclosed mark ends with the inline element around it, unless a browser carries it on" {
  expect fixed("<p><b><span lang=en>SLIM</b> IŞIKLI KILIF</p>")
    == "<p><b><span lang=en>Slim</b> ışıklı kılıf</p>"
  expect fixed("<p><b><i lang=en>SLIM</b> FIT</i> IŞIKLI KILIF</p>")
    == "<p><b><i lang=en>Slim</b> fit</i> ışıklı kılıf</p>"
  expect fixed("<p><span lang=en><b><span lang=tr>IŞIK</b> SLIM</span> KILIF</p>")
    == "<p><span lang=en><b><span lang=tr>Işık</b> slim</span> kılıf</p>"
}

test "unclosed hiding ends with the inline element around it" {
  expect fixed("<p>ŞIK <b><span hidden>GİZLİ</b> SAĞLAM KILIF</p>")
    == "<p>Şık <b><span hidden>GİZLİ</b> sağlam kılıf</p>"
}

test "brands that a small connective parts aren't in a row" {
  source = "Bu ürün ZARA, MANGO ve KOTON bedenleriyle uyumludur."
  result = fix_with(source)
  expect result.description == source
  expect result.uncertain == [
    Uncertain { typed: "ZARA", fixed: "ZARA", line: 1, column: 9, reasons: [:emphasis] },
    Uncertain { typed: "MANGO", fixed: "MANGO", line: 1, column: 15, reasons: [:emphasis] },
    Uncertain { typed: "KOTON", fixed: "KOTON", line: 1, column: 24, reasons: [:emphasis] },
  ]
}

test "three in a row reach past a connective, and so do two where that's enough" {
  expect fixed("Bu ürün ÇOK KALİTELİ KUMAŞ ve RAHAT KESİM ile gelir.\nŞIK ve RAHAT")
    == "Bu ürün çok kaliteli kumaş ve rahat kesim ile gelir.\nŞık ve rahat"
  expect fixed("ŞIK ve RAHAT: KALEM hediye") == "Şık ve rahat: KALEM hediye"
}

test "the X-NONE that Word pastes isn't a foreign mark" {
  expect fixed(
    `<p><span lang=X-NONE>KIRMIZI IŞIKLI AYAKKABI</span></p><p lang="und">ILIK SU</p>`
      + `<p lang=en>SLIM <span lang="x-none">FIT</span></p>`
  )
    == `<p><span lang=X-NONE>Kırmızı ışıklı ayakkabı</span></p><p lang="und">Ilık su</p>`
      + `<p lang=en>Slim <span lang="x-none">fit</span></p>`
}

test "an e-mail address with an & stays exact" {
  expect fixed(
    "<p>BİZE YAZIN: AR&GE@FIRMA.COM</p><p>ADRES: AR&amp;GE@FIRMA.COM</p>"
      + "<p>SATIŞ &amp; DESTEK@FIRMA.COM</p>"
  )
    == "<p>Bize yazın: AR&GE@FIRMA.COM</p><p>Adres: AR&amp;GE@FIRMA.COM</p>"
      + "<p>Satış &amp; DESTEK@FIRMA.COM</p>"
}

test "a dot inside a file's or a standard's name doesn't cut an ordinary sentence" {
  for source in [
    "Kutuda SETUP.EXE, README.TXT ve sürücü var.",
    "Bu ürün TS.EN.ISO 9001 belgelidir.",
    "ÜRÜN GÜZEL.KARGO bizden.",
  ] {
    expect fixed(source) == source
  }
}

test "a dot with no space still starts a sentence in a shouting stretch, or before a small word" {
  expect fixed("ÜRÜN GÜZELDİR.KARGO BEDAVA.İADE KOLAY.\nÜRÜN GÜZEL.Kargo bizden.")
    == "Ürün güzeldir.Kargo bedava.İade kolay.\nÜrün güzel.Kargo bizden."
  expect fixed("YAZAR: ALİ KAYA.KARGO BEDAVA") == "Yazar: Ali Kaya.Kargo bedava"
}

test "a chain of words and a number changes only once" {
  for (source, once) in [
    ("SİYAH-GRİ-YENİ-38-beden KALEM", "Siyah-gri-yeni-38-beden KALEM"),
    ("2ADET-SİYAH-MAVI-KALEM-SETI-38", "2adet-siyah-MAVI-KALEM-SETI-38"),
    ("MARKA: 2ADET-SİYAH-MAVI-KALEM-SETI-38", "Marka: 2adet-Siyah-MAVI-KALEM-SETI-38"),
  ] {
    expect_fixed(source, once)
  }
}

test "a small i among capitals doesn't make a code into a word" {
  expect fix_with("SiYAH-38 KALEM") == Fixed {
    description: "SiYAH-38 kalem",
    uncertain: [
      Uncertain { typed: "SiYAH-38", fixed: "SiYAH-38", line: 1, column: 1, reasons: [:code] },
    ],
  }
}

test "a code that a fix could have made stays as typed, and its one small word isn't ordinary" {
  for code in [
    "Mini-X200", "iPhone-13", "iphone-13", "Mi-11", "13mini", "TSHIRT-siyah-38", "Vision-300MA",
    "Inspiron-i5", "WiFi-6", "hdmi-2.0",
  ] {
    expect fixed("{code} KILIFI") == "{code} kılıfı"
  }

  expect fix_with("TSHIRT-siyah-38 ÇEŞİDİ").uncertain.map(word => word.typed) == ["TSHIRT"]
}

test "a code may follow a word with an I in a chain that starts with a count" {
  expect fixed("2ADET-MAVI-KALEM-38, 2ADET-KALEM-38") == "2adet-mavı-KALEM-38, 2adet-kalem-38"
}

test "a name before a slash and a number takes its form, and so does a list's short item" {
  expect fixed("KILIF IPHONE 13 PRO/14 PRO İÇİN") == "Kılıf iPhone 13 Pro/14 Pro için"
  expect fixed("1-PAMUKLU\n2-ÜTÜ İSTEMEZ\n3-ÇİN MALI") == "1-Pamuklu\n2-Ütü istemez\n3-Çin malı"
  expect fixed("15-FA1000NT VEYA SM-A525F/DS İÇİN, BOY-170")
    == "15-FA1000NT veya SM-A525F/DS için, BOY-170"
}
