import ./helpers { fixed, parse }

table sign_of(place: Place) -> Str {
  :start         => "^"
  :joined_start  => "^"
  :likely_start  => "^¿"
  :after_initial => "^¿"
  :likely_inside => "¿"
  :inside        => ""
}

// A case has ^ before each word that starts a sentence, and ¿ before each whose place is a guess.
fn check(case: Str) {
  source = case.replace("^", "").replace("¿", "")
  parsed = parse(source)
  var signed = copy source
  for at, token in reverse parsed.tokens {
    signed.insert(parsed.glyphs[token.start].start, sign_of(parsed.places[at]))
  }

  expect signed == case
}

test "punctuation ends a sentence, with or without a space" {
  check(`^YENİ ÜRÜN.^HEMEN ALIN! "^NEDEN Mİ?"  ^¿UCUZ... (^ÇOK UCUZ)`)
  check("^RENK: SİYAH; 1.250,50 TL, EXAMPLE.COM. %^100 PAMUK")
}

test "starts are found through tags" {
  check("<b><i>^B</i>İR.</b> <u>^İKİ</u> ÜÇ<br>^DÖRT<ul><li>^BEŞ\nALTI<li>^YEDİ</ul>^SEKİZ")
}

test "a line starts a sentence, unless the one before ends with a comma" {
  check("^BİR\n^İKİ,\n¿ÜÇ,\n- ^DÖRT,\n\n^BEŞ")
}

test "an abbreviation's dot doesn't end a sentence" {
  check("^ÖRN. KALEM VB. ¿ÜRÜNLER VS., SİLGİ V<b>B</b>.\n^T.C. ¿VATANDAŞI")
  check("^500 GR. ¿PAKET, BOY 50 CM. ^¿RENK")
  check("^BOY 50 CM.DİR. ^5 KG. LIK C. ^¿KUTU")
}

test "an ordinal's dot doesn't end a sentence" {
  check("^1. SINIF KUMAŞ, 12.NESİL, 3. ¿RAFTA, BEDEN 38. ^¿STOK 500. ^ALIN")
}

test "bullets start an item" {
  check("✔️^HAFİF • ^SAĞLAM * ^UCUZ -> ^YENİ | ^ŞIK <img> ^İNCE ① ^DAR 2️⃣ ^BOL")
  check("-^HAFİF -^SİYAH-BEYAZ\n^RENK - ¿MAVİ\n^ARTILARI: + ^ŞIK + ^UCUZ")
  check("^LYCRA® KUMAŞ 40° SUDA, KILIF + CAM")
}

test "a list's number or letter starts an item" {
  check("^1-^SU GEÇİRMEZ\n^2. ^HAFİF\n^A) ^ŞIK\n^B- ^UCUZ\n^V-YAKA")
  check("^ARTILARI: ^1) ^ŞIK ^2) ^UCUZ (BOY 5) VE İNCE")
  check("^1. ^PAMUKLU\n^2. ^¿EL YAPIMI")
}

test "no remark in brackets starts an item, whatever it ends with and whatever list came before" {
  list = each("", "^1- ", "^1) ^ŞIK ^2) ", "^A) ", "^1. ^ŞIK\n")
  remark = each("ADET ", "ADET: ", "BOY (EN) ", "(ADET) NO: ")
  for last in ["1", "2", "3", "99", "A", "B"] { check("{list}^KUTU ({remark}{last}) VE KILIF") }
}

test "a list's number may have both brackets, or follow a remark" {
  check("(^1) ^ŞIK (^2) ^UCUZ\n^1) ^İNCE (DAR) ^2) ^BOL :(\n^3) ^YENİ")
}

test "every emoji and every arrow starts an item" {
  emoji = unicode.property_ranges("Emoji") else panic("Unicode has this property")
  arrows = [0x2190, 0x21ff, 0x27f0, 0x27ff, 0x2900, 0x297f, 0x2b00, 0x2b4f]
  for range in (emoji + arrows).chunks(2) {
    for code in range[0]..=range[1] {
      c = Char.of(u32(code)) else panic("it's a character")

      // Digits are emoji only in a keycap, and a trademark sign belongs to its name.
      if code >= 0x80 and c is not '©' | '®' | '™' { check("^ŞIK{c}\u{fe0f} ^UCUZ") }
    }
  }
}

test "a number at the end of a bracket doesn't start an item" {
  expect fixed("KUTU (ADET: 1) VE KILIF") == "Kutu (adet: 1) ve kılıf"
  expect fixed("Kutu içeriği (adet: 1) SİYAH.") == "Kutu içeriği (adet: 1) SİYAH."
  expect fixed("1- KUMAŞ (ADET 2) YUMUŞAK") == "1- Kumaş (adet 2) yumuşak"
}

test "‼️ and a long arrow start a sentence" {
  expect fixed("DİKKAT‼️ÜRÜN HASSASTIR ⟶ ELDE YIKAYIN") == "Dikkat‼️Ürün hassastır ⟶ Elde yıkayın"
  expect fixed("Çok güzel‼️ HEMEN ALIN") == "Çok güzel‼️ Hemen alın"
}
