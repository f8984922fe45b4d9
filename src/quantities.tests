// Returns the proper form of the quantity that the text starts with, and a ? if it's doubtful.
fn proper(text: Str) -> Text? {
  quantity = try quantity_at(text.char_list(), 0, Lexicon.built_in(), Set())
  letters.text_of(quantity.form) + if quantity.is_doubtful { "?" } else { "" }
}

test "a unit takes its proper form" {
  expect proper("5000MAH PİL") == "5000mAh"
  expect proper("2,4 GHZ") == "2,4 GHz"
  expect proper("500 Gr. PAKET") == "500 gr."
  expect proper("50 CM. RENK") == "50 cm"
  expect proper("90 KM/H") == "90 km/h"
}

test "ranges and dimensions are one quantity" {
  expect proper("10-15CM") == "10-15cm"
  expect proper("220V/50HZ") == "220V/50Hz"
  expect proper("30 X 40X5 CM") == "30 x 40x5 cm"
  expect proper("30CMX40CM") == "30cmx40cm"
  expect proper("2 X KALEM") == "2"
}

test "bits aren't turned into bytes" {
  expect proper("6 Gb/s") == "6 Gb/s"
  expect proper("6 GB/S") == "6 GB/s"
}

test "a unit that may be a code or a size is doubtful" {
  expect proper("5600G") == "5600G?"
  expect proper("38 M") == "38 m?"
  expect proper("1,5M") == "1,5m"
  expect proper("500 G") == "500 g"
  expect proper("2.4G") == "2.4G?"
  expect proper("10-15G") == "10-15g"
  expect proper("2 X 500G") == "2 x 500g"
  expect proper("50CM/2M") == "50cm/2m"
}

test "a number ends inside a word only before a counted word" {
  expect proper(each("2ADET", "2Lİ", "2KİŞİLİK", "2 MAVİ", "2.")) == "2"
  expect proper(each("2XL", "2X 5", "1000XM4", "1234ABCD", "CM")) is none
}
