// Tries `lang` marks and hidden text from end to end. elements.tests has how far each one reaches.
import ./helpers { fixed }
import ./scraps { Mark, jumble, text_scraps }

test "each letter follows its innermost mark" {
  expect fixed("ŞIK <i lang=en>SLIM <b lang=tr>KIŞLIK</b> FİT</i>'LERI")
    == "Şık <i lang=en>slim <b lang=tr>kışlık</b> fit</i>'lerı"
  expect fixed("<i lang=en>GAMING</i>CILIK") == "<i lang=en>Gaming</i>cılık"
}

test "a mark ends with its heading, cell or item, however carelessly that ends" {
  expect fixed("<h2 lang=en>SLIM FIT</h3>IŞIKLI") == "<h2 lang=en>Slim fit</h3>Işıklı"
  expect fixed("<table><tr><td lang=en><center>SLIM<td>IŞIKLI")
    == "<table><tr><td lang=en><center>Slim<td>Işıklı"
  expect fixed("<ul><li lang=en><div>SLIM<li>IŞIKLI") == "<ul><li lang=en><div>Slim<li>Işıklı"
}

test "an unclosed mark ends with the inline element around it, unless a browser carries it on" {
  expect fixed("<p><b><span lang=en>SLIM</b> IŞIKLI KILIF</p>")
    == "<p><b><span lang=en>Slim</b> ışıklı kılıf</p>"
  expect fixed("<p><b><i lang=en>SLIM</b> FIT</i> IŞIKLI KILIF</p>")
    == "<p><b><i lang=en>Slim</b> fit</i> ışıklı kılıf</p>"
  expect fixed("<p><span lang=en><b><span lang=tr>IŞIK</b> SLIM</span> KILIF</p>")
    == "<p><span lang=en><b><span lang=tr>Işık</b> slim</span> kılıf</p>"
}

test "the X-NONE that Word pastes isn't a foreign mark" {
  expect fixed(
    `<p><span lang=X-NONE>KIRMIZI IŞIKLI AYAKKABI</span></p><p lang="und">ILIK SU</p>`
      + `<p lang=en>SLIM <span lang="x-none">FIT</span></p>`
  )
    == `<p><span lang=X-NONE>Kırmızı ışıklı ayakkabı</span></p><p lang="und">Ilık su</p>`
      + `<p lang=en>Slim <span lang="x-none">fit</span></p>`
}

test "a lang that names no language changes nothing, whatever marks are around it" (
  outer: Mark,
  inner: Mark,
  choices: List<u16>,
) {
  text = "IŞIK {jumble(text_scraps, choices)} {inner.open}KIŞ{inner.close}! ILIK SU"
  for other in ["", " xml:lang=en", " xml:lang=tr"] {
    expected = fixed("{outer.open}<span{other}>{text}")
    for code in ["x-none", "X-None", "und", "UND", "zxx", "Mul", "und-Latn", `" zxx "`, `""`] {
      mark = " lang={code}"
      expect fixed("{outer.open}<span{mark}{other}>{text}").replace(mark, "") == expected
    }
  }
}

test "a video's fallback text isn't part of the description" {
  expect fixed("YENİ ÜRÜN <video src=A>Your browser is old</video> STOKTA")
    == "Yeni ürün <video src=A>Your browser is old</video> stokta"
  expect fixed("<audio>SES AÇILAMADI</audio>") == "<audio>SES AÇILAMADI</audio>"
}

test "unclosed hiding ends with the inline element around it" {
  expect fixed("<p>ŞIK <b><span hidden>GİZLİ</b> SAĞLAM KILIF</p>")
    == "<p>Şık <b><span hidden>GİZLİ</b> sağlam kılıf</p>"
}
