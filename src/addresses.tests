import ./helpers { fixed }
import ./scraps { jumble, text_scraps }

// Lists the addresses, with a ? before each doubtful one.
fn found(text: Str) -> Text {
  chars = text.char_list()
  find_addresses(chars)
    .map(address => {
      (if address.is_certain { "" } else { "?" })
        + letters.text_of(chars[address.start..address.end])
    })
    .join(" ")
}

test "an address with a scheme runs to the next space" {
  expect found("BKZ.HTTPS://A.EXAMPLE/Ürün?ID=5&X=I#ÜST, (FTP://B.EXAMPLE/I).")
    == "HTTPS://A.EXAMPLE/Ürün?ID=5&X=I#ÜST FTP://B.EXAMPLE/I"
}

test "a bare host is known by its www or its ending" {
  expect found("WEB:WWW.MAGAZA.EXAMPLE. EXAMPLE.COM.TR'DEN ALIN...EXAMPLE.ORG:80/YOL!")
    == "WWW.MAGAZA.EXAMPLE EXAMPLE.COM.TR EXAMPLE.ORG:80/YOL"
  expect found("EXAMPLE.COM? EXAMPLE.NET?Q=I") == "EXAMPLE.COM EXAMPLE.NET?Q=I"
}

test "e-mail addresses and handles" {
  expect found("-SATIS.EKIBI+1@MAGAZA.EXAMPLE'A, O'NEIL@EXAMPLE.COM VE @_BUTIK.IZMIR.")
    == "SATIS.EKIBI+1@MAGAZA.EXAMPLE O'NEIL@EXAMPLE.COM @_BUTIK.IZMIR"
}

test "what may be two sentences is doubtful" {
  expect found("TAZEDİR.NET 500 GR, KISA.LY/3XK") == "?TAZEDİR.NET ?KISA.LY/3XK"
  expect found("KARGODA.TR GARANTİLİ") == "?KARGODA.TR"
}

test "ordinary dots and slashes aren't addresses" {
  expect found("GELDİ.SİYAH/BEYAZ 1.EL/2.EL 1.5 LT. COM A.Ş. 5 @ 10 NET.ALIN") == ""
  expect found("1.250.000.000/ADET 12.05.2027/SALI 1.2.3.4") == ""
}

table Piece | text: Str {
  word      | "A"
  www       | "WWW"
  ending    | "COM"
  dot       | "."
  sign      | "@"
  scheme    | "://"
  slash     | "/"
  dash      | "-"
  space     | " "
}

test "addresses are in order, and hold no space" (pieces: List<Piece>) {
  chars = pieces.map(piece => piece.text).join("").char_list()
  var done = 0
  for address in find_addresses(chars) {
    expect done <= address.start < address.end
    expect not chars[address.start..address.end].has(' ')
    done = address.end
  }
}

test "an address stays exact when a word or another address touches it" {
  expect fixed("BİLGİ+WWW.BUTIK.COM ADRESİNDE") == "Bilgi+WWW.BUTIK.COM adresinde"
  expect fixed("YAZIN: ALI@BUTIK.COM+VELI@TAKI.COM") == "Yazın: ALI@BUTIK.COM+VELI@TAKI.COM"
  expect fixed("BAKIN: BUTIK.COM-HTTPS://TAKI.COM") == "Bakın: BUTIK.COM-HTTPS://TAKI.COM"
  expect fixed("İZLEYİN: @BUTIK-@TAKI") == "İzleyin: @BUTIK-@TAKI"
}

test "a host that's a number, or that ends in .IST, is an address" {
  expect fixed("KURULUM İÇİN 192.168.1.1/ADMIN") == "Kurulum için 192.168.1.1/ADMIN"
  expect fixed("SİPARİŞ İÇİN BUTIK.IST VE AMAZON.IT") == "Sipariş için BUTIK.IST ve AMAZON.IT"
  expect fixed("SİPARİŞ İÇİN BUTIK.COM?_GA=ILAN") == "Sipariş için BUTIK.COM?_GA=ILAN"
}

test "an e-mail address with an & stays exact" {
  expect fixed(
    "<p>BİZE YAZIN: AR&GE@FIRMA.COM</p><p>ADRES: AR&amp;GE@FIRMA.COM</p>"
      + "<p>SATIŞ &amp; DESTEK@FIRMA.COM</p>"
  )
    == "<p>Bize yazın: AR&GE@FIRMA.COM</p><p>Adres: AR&amp;GE@FIRMA.COM</p>"
      + "<p>Satış &amp; DESTEK@FIRMA.COM</p>"
}

table Sample | address: Str {
  host       | "BUTIK.COM"
  www        | "WWW.BUTIK.EXAMPLE"
  path       | "BUTIK.COM.TR/ILAN"
  scheme     | "HTTPS://BUTIK/ILAN"
  mailbox    | "ALI@BUTIK.COM"
  handle     | "@BUTIK"
}

test "an address stays exact, whatever punctuation joins it to its neighbors" (
  before: List<u16>,
  samples: List<(Sample, u8)>,
  after: List<u16>,
) {
  joints = `-+_%'@.,;:/|&*()"!?#=`.char_list()
  var source = jumble(text_scraps, before), spans = List<(Int, Str)>()
  for (sample, choice) in samples {
    source.push_char(joints[Int(choice) % joints.size])
    spans.push((source.char_count(), sample.address))
    source.add(sample.address)
  }

  printed = fixed("{source}+{jumble(text_scraps, after)} ÇOK GÜZEL ÜRÜN").char_list()
  for (start, address) in spans { expect printed[start..].starts_with(address.char_list()) }
}

test "an e-mail address stays exact, whatever joins the parts before its @" (
  before: List<u16>,
  parts: List<(u8, u8)>,
) {
  names = ["SATIS", "GE", "İLETİŞİM", "7", "IPHONE", "<b>EKIP</b>"]
  joints = [".", "-", "_", "+", "%", "'", "&", "&amp;", "&#38;"]
  var address = "AR"
  for (joint, name) in parts {
    address.add(joints[Int(joint) % joints.size] + names[Int(name) % names.size])
  }

  expect fixed("{jumble(text_scraps, before)}\n\nBİZE YAZIN: {address}@FIRMA.COM&HEMEN ALIN")
    .ends_with("Bize yazın: {address}@FIRMA.COM&hemen alın")
}

test "each kind of bare host stays exact, with each kind of path" (number: (u8, u8, u8, u8)) {
  endings = "COM COM.TR NET ORG IST AE BG CA CH CN CY DE ES FR GE IR IT KZ NL PL RO RU UA UK US"
  hosts = endings.words().map(ending => "BUTIK.{ending}")
  for host in hosts + ["{number.0}.{number.1}.{number.2}.{number.3}"] {
    for path in ["", "/ILAN", ":8080/ILAN", "?ID=ILAN", "?_ID=ILAN", "#ILAN"] {
      expect fixed("SİPARİŞ İÇİN {host}{path} ADRESİ") == "Sipariş için {host}{path} adresi"
    }
  }
}
