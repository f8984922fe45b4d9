import ./helpers { built_in, fixed }
import ./items { starts_item }
import ./scraps { jumble, text_scraps }

fn first_code(text: Str) -> Text? {
  chars = text.char_list()
  if starts_item(chars, 0, built_in, non_items: Set()) { return none }

  chain = chars[..end_of_chain(chars, 0, built_in)]
  if is_code(chain) { letters.text_of(chain) } else { none }
}

test "a code is found whole" {
  code = each(
    "S21",
    "SM-G991B",
    "WH-1000XM4",
    "MGN63TU/A",
    "NX.A1SEY.001",
    "ÇK_200",
    "12-ABC-3",
    "ECAM-22",
  )
  expect first_code(code + each("", " VE", ".HEMEN", "/BEYAZ", "-SİYAH", "'İN", "-")) == code
}

test "words, numbers and list items aren't codes" {
  expect first_code(each("KIRMIZI-BEYAZ", "S/M/L", "10-15", "1-SU", "2.EL", "GRİ-42")) is none
}

test "codes and addresses stay, and units take their form" {
  expect fixed("SM-G991B'NİN 4000MAH PİLİ, 128 GB, V YAKA 2XL, 6LI, BOY (CM)")
    == "SM-G991B'nin 4000mAh pili, 128 GB, V yaka 2XL, 6lı, boy (cm)"
  expect fixed("BİLGİ: INFO@EXAMPLE.COM VE WWW.<b>EXAMPLE</b>.COM/Ilan?ID=I ADRESİ")
    == "Bilgi: INFO@EXAMPLE.COM ve WWW.<b>EXAMPLE</b>.COM/Ilan?ID=I adresi"
}

test "a code may have spaces in it, or no digits" {
  expect fixed("ARÇELİK 9103 YE İLE EOS 250D VE AF-S LENS")
    == "Arçelik 9103 YE ile EOS 250D ve AF-S lens"
  expect fixed("100 LÜ PAKET, SON 100 ADET KOT-KETEN") == "100 lü paket, son 100 adet kot-keten"
}

test "a code may follow a word with an I in a chain that starts with a count" {
  expect fixed("2ADET-MAVI-KALEM-38, 2ADET-KALEM-38") == "2adet-mavı-KALEM-38, 2adet-kalem-38"
}

test "codes and addresses stay exact, whatever is around them" (
  before: List<u16>,
  after: List<u16>,
) {
  for kept in ["SM-I991B", "İP-68", "EXAMPLE.COM/ILAN", "ALI@EXAMPLE.COM", "@MAGAZAIZMIR"] {
    source = "{jumble(text_scraps, before)} {kept} {jumble(text_scraps, after)}"
    expect fixed(source).contains(" {kept} ")
  }
}
