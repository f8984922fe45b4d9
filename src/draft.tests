fn all_in(case: Case, source: Str) -> Text {
  var draft = Draft(source)
  for at in 0..draft.glyphs.size { draft.set_case(at, case, draft.glyphs[at].language) }
  _ = draft.undo_new_markup()
  draft.write()
}

test "tags, comments and hidden text stay exact" {
  expect all_in(:lower, "<P Class='A'>KI<B>Ş</B>\r\n<!-- X --><I hidden>Y</I><BR/>&AMP;<A")
    == "<P Class='A'>kı<B>ş</B>\r\n<!-- X --><I hidden>Y</I><BR/>&AMP;<A"
}

test "each letter of a word follows its own mark" {
  expect all_in(:lower, "I<i lang=en>I<b lang=tr>I</b>I</i>I")
    == "ı<i lang=en>i<b lang=tr>ı</b>i</i>ı"
}

test "a letter keeps the way it's spelled" {
  expect all_in(:lower, "&Uuml;&Ccedil &#350;&#x11E;&Idot;&#73")
    == "&uuml;&ccedil &#351;&#x11f;&#105;&#305;"
  expect all_in(:upper, "&uuml;&scedil;&nbsp;&szlig;") == "&Uuml;&Scedil;&nbsp;&szlig;"
  expect all_in(:lower, "I\u{307}S\u{327}I\u{302}") == "is\u{327}i\u{302}"
}

test "text never turns into a tag or a reference" {
  expect all_in(:lower, "<İMG SRC=X>") == "<İmg src=x>"
  expect all_in(:upper, "<ımg>") == "<ıMG>"
  expect all_in(:lower, "KART&PARA KALEM&NOT; &NBSP; &notİN;")
    == "kart&Para kalem&NOt; &Nbsp; &notİn;"
  expect all_in(:lower, "AL&SAT <ÇOK> &lt;İYİ &<b>NOT") == "al&sat <çok> &lt;iyi &<b>not"
}

fn dotted(source: Str) -> Text {
  var draft = Draft(source)
  for at in 1..draft.glyphs.size { draft.set_case(at, :lower, :turkish) }
  _ = draft.undo_new_markup()
  for at in 0..draft.glyphs.size { draft.add_dot(at) }
  draft.write()
}

test "only a typed I that was made small gains a dot" {
  expect dotted("I<B>I</B>ıİiL&#73;") == "I<B>i</B>ıiil&#105;"
}

test "a dot never turns text into a reference, or changes another letter" {
  expect dotted("&MICRO &DIVIDE &TIMESI &SIM; &NOTIN;") == "&mıcro &divıde &tımesi &sım; &Notin;"
  expect dotted("& MICRO &amp;MICRO &<b>MICRO &SIM") == "& micro &amp;micro &<b>micro &sim"
}

test "every letter that has a case is read back as it was written, however it's spelled" {
  for code in 0..0x20000 {
    c = Char.of(u32(code)) else continue
    if not unicode.is_upper(c) and not unicode.is_lower(c) { continue }

    var spellings: List<Text> = ["{c}", "&#{code};", "&#{code}", "&#X{code.hex(1)};"]
    if first_char(unicode.nfd("{c}")) == (c, unicode.nfd("{c}").size) {
      spellings.push(unicode.nfd("{c}"))
    }

    for spelling in spellings {
      for case in Case.all {
        written = all_in(case, spelling)
        expect first_char(written) == (in_case(c, case, :turkish), written.size)
      }
    }
  }
}
