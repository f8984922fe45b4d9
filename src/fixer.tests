import ./helpers { expect_fixed, fixed }

test "shouting becomes Turkish sentence case" {
  expect fixed("IŞIKLI SİLGİ. İNCE VE ŞIK! 2 ADET PİL DAHİL")
    == "Işıklı silgi. İnce ve şık! 2 adet pil dahil"
  expect fixed("ÖRN. KALEM VB. ÜRÜNLER\n-çOK GüZEL") == "Örn. kalem vb. ürünler\n-Çok güzel"
  expect fixed("") == ""
}

test "formatting may come in the middle of a word" {
  expect fixed(`<P><B>K</B>ALİ<FONT COLOR="RED">TELİ.</FONT> &Uuml;R&Uuml;N</P>`)
    == `<P><B>K</B>ali<FONT COLOR="RED">teli.</FONT> &Uuml;r&uuml;n</P>`
}

test "a chain of words and a number changes only once" {
  for (source, once) in [
    ("SİYAH-GRİ-YENİ-38-beden KALEM", "Siyah-gri-yeni-38-beden KALEM"),
    ("2ADET-SİYAH-MAVI-KALEM-SETI-38", "2adet-siyah-MAVI-KALEM-SETI-38"),
    ("MARKA: 2ADET-SİYAH-MAVI-KALEM-SETI-38", "Marka: 2adet-Siyah-MAVI-KALEM-SETI-38"),
  ] {
    expect_fixed(source, once)
  }
}
