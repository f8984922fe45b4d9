fn visible(source: Str) -> Text {
  letters.text_of(read_glyphs(source).map(glyph => glyph.char))
}

test "inline tags and comments leave a word whole" {
  expect visible(`KA<b>Lİ</b><a title="A>B">T</a><!-- X -->E</>Lİ`) == "KALİTELİ"
  expect visible("\u{feff}KA&shy;Lİ\u{200b}TE") == "KALİTE"
}

test "blocks, line breaks and pictures part the text" {
  expect visible("<p>A<br>B<img src=X>C</p>") == "\u{2029}A\nB\u{fffc}C\u{2029}"
}

test "a newline is a break, unless it only wraps a block's source" {
  expect visible("A\r\nB\rC\n") == "A\nB\nC\n"
  expect visible("<p>A\nB") == "\u{2029}A B"
  expect visible("<pre>A\nB") == "\u{2029}A\nB"
}

test "a reference or a decomposed letter is one glyph" {
  expect visible("&Uuml;&#350;&#x130; I\u{307}S\u{327} A&B &NBSP; 1 < 2")
    == "ÜŞİ İŞ A&B &NBSP; 1 < 2"
  expect read_glyphs("<i lang=en>&Uuml;</i>I\u{307}") == [
    Glyph { char: 'Ü', language: :foreign, start: 11, end: 17 },
    Glyph { char: 'İ', language: :turkish, start: 21, end: 24 },
  ]
}

test "a reference to two characters is one glyph, which has no case" {
  expect visible("A&fjlig;B") == "A\u{fffd}B"
}

test "what a browser doesn't show isn't read" {
  expect visible("A<script>B</script><i hidden>C<br></i>D<b class=\"E") == "AD"
  expect visible("<nav><svg></nav><![CDATA[A]]>") == "\u{2029}\u{2029}"
}

test "glyphs are in order, and don't overlap" (source: Text) {
  var done = 0
  for glyph in read_glyphs(source) {
    expect done <= glyph.start < glyph.end <= source.size
    done = glyph.end
  }
}
