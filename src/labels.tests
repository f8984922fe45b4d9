import ./helpers { parse, with_names }

// A case has ‹ before each value's first word, and › after its last.
fn check(case: Str, names: Str = "") {
  source = case.replace("‹", "").replace("›", "")
  parsed = parse(source, with_names(names))
  is_in_value = find_values(parsed.chars, parsed.tokens, parsed.places)
  var signed = copy source, is_open = false
  for at, token in reverse parsed.tokens {
    if is_in_value[at] and not is_open and not token.is_punctuation() {
      signed.insert(parsed.glyphs[token.end - 1].end, "›")
      is_open = true
    }

    if is_open and is_in_value.get(at - 1) != true {
      signed.insert(parsed.glyphs[token.start].start, "‹")
      is_open = false
    }
  }

  expect signed == case
}

test "a label may be in any case, with any I, or without Turkish letters" {
  label =
    each("MARKA", "yazar", "Çevirmen", "CEVIRMEN", "YAYINEVi", "yayınevı", "ÜRETICI", "URETİCİ")
  for gap in ["", " ", "&nbsp;\t", "</b> <i>"] { check("{label}{gap}: ‹ALİ KAYA›") }
}

test "nothing else is a label" {
  for lead in [
    "MARKA",
    "MARKASI:",
    "SÜPERMARKA:",
    "2MARKA:",
    "MARKA'SI:",
    "ALİ'MARKA:",
    "MARKA ADI:",
    "MARKA.:",
    "MARKA\n:",
    "<td>MARKA<td>:",
    "MARKA;",
    "@MARKA:",
    "ORNEK.COM/MARKA:",
    "<i hidden>MARKA:</i>",
    ":",
  ] {
    check("{lead} ALİ KAYA")
  }
}

test "a label may end a longer word, a code or a name" {
  check("ÇİZER-YAZAR: ‹ALİ›\nX200-MARKA: ‹KAYA›\nBU MARKA: ‹KAYA›")
  check("YAZAR: ‹ALİ›\nSÜPER MARKA: ‹KAYA›", names: "Yazar\nSüper Marka")
}

test "a value starts at the next word, past any punctuation" {
  for gap in ["", "\n\n", "</td><td>", "<br>- ", " ★ ", `: "`, " (", "; "] {
    check("YAZAR:{gap}‹ALİ KAYA›<br>HIZLI KARGO")
  }

  for first in ["LG", "3M", "361", "ORNEK.COM"] { check("MARKA: ‹{first}›\nHIZLI KARGO") }
  check("YAZAR: ‹1›) ALİ KAYA")
  check("YAZAR:")
}

test "a value runs to the end of its sentence" {
  for end in [". ", ".", "! ", `?" `, "... ", "\n", "<br>", "</p>", " ★ ", " | "] {
    check("YAZAR: ‹ALİ KAYA›{end}HIZLI KARGO")
  }

  check("YAZAR: ‹ALİ KAYA,\nAYŞE ÖZ - CAN/ECE) ÇOK SEVİLİR›")
  check("MARKA: ‹KAYA 50 CM›. HIZLI KARGO\nMARKA: ‹KAYA 38›. HIZLI KARGO")
}

test "the full stop of an initial or an abbreviation doesn't end a value" {
  check("YAZAR: ‹PROF. DR. M. KEMAL, J.R.R. TOLKIEN, J.-P. SARTRE, A.KADİR, O. HENRY VD. ALİ›. SON")
  check("ÜRETİCİ:\n‹M. KAYA SAN. TİC. LTD. ŞTİ. VE ÖZ A.Ş. ORTAKLIĞI›")
  for end in [".\n", "... ", `.!" `, ". • "] { check("YAZAR: ‹ALİ K›{end}HIZLI KARGO") }
}

test "a value ends at a semicolon or an opening bracket" {
  for end in ["; ", " (", "[", " \{"] { check("YAZAR: ‹ALİ KAYA›{end}İKİNCİ) BASKI") }
  check("YAZAR: ‹ALİ› (ÇEVİRMEN: ‹AYŞE›; SON) BASKI")
}

test "a value ends just before a word that has a colon next" {
  for heading in [
    "RENK", "RENK ", "ISBN", "TEL.", "E-POSTA", "KİTAP'IN", "ALT-TÜR'Ü-ADI", "2ADET",
  ] {
    check("YAZAR: ‹ALİ KAYA› {heading}: KOYU MAVİ")
    check("YAZAR:\n{heading}: KOYU MAVİ")
  }

  check("YAZAR: ‹ALİ KAYA›--RENK: MAVİ\nYAZAR: ‹ALİ KAYA›-MARKA: ‹ÖZ›\nYAZAR: MARKA: ‹ÖZ›")
  check("YAZAR: \"‹ALİ\": KAYA›\n: SON")
}
