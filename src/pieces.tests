// Tries the codes that are read a second time.
import ./helpers { fix_with, fixed }

test "a code that a fix could have made stays as typed, and its one small word isn't ordinary" {
  for code in [
    "Mini-X200", "iPhone-13", "iphone-13", "Mi-11", "13mini", "TSHIRT-siyah-38", "Vision-300MA",
    "Inspiron-i5", "WiFi-6", "hdmi-2.0",
  ] {
    expect fixed("{code} KILIFI") == "{code} kılıfı"
  }

  expect fix_with("TSHIRT-siyah-38 ÇEŞİDİ").uncertain.map(word => word.typed) == ["TSHIRT"]
}
