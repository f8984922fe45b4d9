import ./letters

// Shows each token that isn't a plain word or a symbol as kind(text), with a ? if it's doubtful.
fn shown(source: Str) -> Text {
  visible = glyphs.read_glyphs(source)
  var parts = List<Text>()
  for token in tokenize(visible, Lexicon.built_in()) {
    text = letters.text_of(visible[token.start..token.end].map(glyph => glyph.char))
    part = match token.kind {
      :word | :symbol => text
      :suffix => "suffix({text})"
      :listed(role, form) => "{role.name}({letters.text_of(form)})"
      :quantity(form) => "quantity({letters.text_of(form)})"
      :code => "code({text})"
      :address => "address({text})"
      :line_break | :block_break => "break"
    }

    parts.push(if token.doubt is none { part } else { "{part}?" })
  }

  parts.join(" ")
}

test "a suffix is apart from what it follows" {
  expect shown("IP<b>HONE</b>’UN 3'LÜ S21'İ EXAMPLE.COM'DA 'YENİ'")
    == "name(iPhone) suffix(’UN) quantity(3) suffix('LÜ) code(S21) suffix('İ) "
      + "address(EXAMPLE.COM) suffix('DA) ' YENİ '"
}

test "the longest reading wins" {
  expect shown("PRO-500X 500ML 500ML-X2 5G")
    == "code(PRO-500X) quantity(500ml) code(500ML-X2) name(5G)"
  expect shown("3-6AY VB.\nSAMSUNG.COM")
    == "quantity(3-6) AY abbreviation(vb.) break address(SAMSUNG.COM)"
}

test "a short word beside a model's number may be part of its code" {
  expect shown("KOT 180 CM NOX 180 BOY 180 YE")
    == "KOT quantity(180 cm) code(NOX)? quantity(180) BOY quantity(180) code(YE)?"
  expect shown("ML 2160 (ML)") == "code(ML)? quantity(2160) ( unit(ml) )"
}

test "a letter by itself is a code, unless it's a word" {
  expect shown("V YAKA T.C. O E-POSTA") == "code(V) YAKA code(T.C.) O E - POSTA"
  expect shown("<i lang=en>I AM A</i> A") == "code(I) AM A? code(A)"
}

test "the tokens cover everything but the gaps, in order" (source: Text) {
  visible = glyphs.read_glyphs(source)
  var done = 0
  for token in tokenize(visible, Lexicon.built_in()) {
    expect visible[done..token.start].all(glyph => is_gap(glyph.char))
    done = token.end
  }

  expect visible[done..].all(glyph => is_gap(glyph.char))
}
