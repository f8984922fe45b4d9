// Lists the addresses, with a ? before each doubtful one.
fn found(text: Str) -> Text {
  chars = text.char_list()
  find_addresses(chars)
    .map(address => {
      (if address.is_certain { "" } else { "?" })
        + letters.text_of(chars[address.start..address.end])
    })
    .join(" ")
}

test "an address with a scheme runs to the next space" {
  expect found("BKZ.HTTPS://A.EXAMPLE/Ürün?ID=5&X=I#ÜST, (FTP://B.EXAMPLE/I).")
    == "HTTPS://A.EXAMPLE/Ürün?ID=5&X=I#ÜST FTP://B.EXAMPLE/I"
}

test "a bare host is known by its www or its ending" {
  expect found("WEB:WWW.MAGAZA.EXAMPLE. EXAMPLE.COM.TR'DEN ALIN...EXAMPLE.ORG:80/YOL!")
    == "WWW.MAGAZA.EXAMPLE EXAMPLE.COM.TR EXAMPLE.ORG:80/YOL"
  expect found("EXAMPLE.COM? EXAMPLE.NET?Q=I") == "EXAMPLE.COM EXAMPLE.NET?Q=I"
}

test "e-mail addresses and handles" {
  expect found("-SATIS.EKIBI+1@MAGAZA.EXAMPLE'A, O'NEIL@EXAMPLE.COM VE @_BUTIK.IZMIR.")
    == "SATIS.EKIBI+1@MAGAZA.EXAMPLE O'NEIL@EXAMPLE.COM @_BUTIK.IZMIR"
}

test "what may be two sentences is doubtful" {
  expect found("TAZEDİR.NET 500 GR, KISA.LY/3XK") == "?TAZEDİR.NET ?KISA.LY/3XK"
  expect found("KARGODA.TR GARANTİLİ") == "?KARGODA.TR"
}

test "ordinary dots and slashes aren't addresses" {
  expect found("GELDİ.SİYAH/BEYAZ 1.EL/2.EL 1.5 LT. COM A.Ş. 5 @ 10 NET.ALIN") == ""
  expect found("1.250.000.000/ADET 12.05.2027/SALI 1.2.3.4") == ""
}

table Piece | text: Str {
  word      | "A"
  www       | "WWW"
  ending    | "COM"
  dot       | "."
  sign      | "@"
  scheme    | "://"
  slash     | "/"
  dash      | "-"
  space     | " "
}

test "addresses are in order, and hold no space" (pieces: List<Piece>) {
  chars = pieces.map(piece => piece.text).join("").char_list()
  var done = 0
  for address in find_addresses(chars) {
    expect done <= address.start < address.end
    expect not chars[address.start..address.end].has(' ')
    done = address.end
  }
}
