// Returns a letter for each run of text: t for Turkish, f for foreign, or - if it isn't prose.
fn contexts(source: Str) -> Text {
  var open = OpenElements(), found = ""
  for token in html.tokens(source) {
    match token {
      :start(tag) => open.start(tag)
      :end(name) => open.end(name)
      :text(_) => found.add(if open.is_prose() { open.language().name.first_chars(1) } else { "-" })
      :comment(_) => {}
    }
  }

  found
}

test "the innermost mark decides" {
  expect contexts(`.<i lang=en>.<b>.<i LANG="TR-tr">.</i>.</b>.</i>.`) == "tfftfft"
  expect contexts(`<p xml:lang=de>.<i lang=az>.</i><i lang="">.</i><i lang=tr_TR>.`) == "ftft"
}

test "a mark lasts until its end tag or the end of its block" {
  expect contexts("<b><i lang=en>.</b>.</i>.") == "fft"
  expect contexts("<i lang=en><b lang=tr>.</i>.</b>.") == "ttt"
  expect contexts("<p><span lang=en>.</p>.</span>.") == "ftt"
  expect contexts("<span lang=en><p>.</p>.</u>.</span>.") == "ffft"
  expect contexts("<img lang=en>.<br lang=en>.") == "tt"
}

test "end tags that HTML lets one leave out are implied" {
  expect contexts("<p lang=en>.<p>.") == "ft"
  expect contexts("<ul><li lang=en>.<ul><li>.</ul><p>.<li>.</ul>") == "ffft"
  expect contexts("<table><tr lang=en><td lang=tr>.<td>.<tr><td>.</table>") == "tft"
}

test "every kind of block ends an unclosed mark" {
  for name in "h1 h2 h3 h4 h5 h6 header footer figure summary form legend section dd".words() {
    expect contexts("<{name}><i lang=en>.</{name}>.") == "ft"
  }

  expect contexts("<dl><dt lang=en>.<dd>.<dd lang=en>.<dt>.</dl>") == "ftft"
  expect contexts("<table><thead lang=en><tr><td>.<tbody>.</table>") == "ft"
}

// The ways that a browser ends a block, without that block's own end tag.
table Ending   | start: Str        | end: Str {
  next_cell    | "<table><tr><td"  | "<td>"
  next_header  | "<table><tr><th"  | "<th>"
  next_row     | "<table><tr"      | "<tr><td>"
  next_section | "<table><thead"   | "<tbody><tr><td>"
  next_body    | "<table><tbody"   | "<tbody><tr><td>"
  caption      | "<table><caption" | "<tr><td>"
  next_item    | "<ul><li"         | "<li>"
  definition   | "<dl><dt"         | "<dd>"
}

test "a cell or an item ends at the next one, whatever is left open in it" (choices: List<u8>) {
  for ending in Ending.all {
    is_table = ending.start.starts_with("<table>")
    cell = if ending is :next_row | :next_section | :next_body { "<td>" } else { "" }
    tags = ["<div>", "<b>", "<span>", "<p>", "<div></div>", "<ul><li></ul>", "<center>", "<ul><li>"]
    left_open = choices.map(n => tags[Int(n) % if is_table { 8 } else { 6 }]).join("")
    expect contexts("{ending.start} lang=en>{cell}{left_open}.{ending.end}.") == "ft"
    expect contexts("{ending.start} hidden>{cell}{left_open}.{ending.end}.") == "-t"
  }
}

test "a cell or an item doesn't end one of an outer table or list" {
  expect contexts("<table><tr><td lang=en><div><table><tr><td>.<tr><td>.</table>.<td>.") == "ffft"
  expect contexts("<ul><li lang=en><div><ol><li>.<li>.</ol>.<li>.") == "ffft"
}

test "a heading ends at the end tag of any heading, or where another starts" {
  for first in 1..=6 {
    for second in 1..=6 {
      expect contexts("<h{first} lang=en><b>.</h{second}>.") == "ft"
      expect contexts("<h{first} lang=en><b>.</b><h{second}>.</h{second}>.") == "ftt"
      expect contexts("<h{first} lang=en><b><h{second}>.</h{second}>.</h{first}>.") == "fft"
    }
  }
}

test "nothing that holds code or a field's value is prose" {
  for name in "title template noscript textarea iframe noembed noframes xmp svg math".words() {
    expect contexts("<{name}>.</{name}>.") == "-t"
  }

  expect contexts(".<plaintext>.") == "t-"
}

test "nothing that the HTML standard leaves unrendered is prose" {
  hidden_by_default = "datalist noembed noframes script style template title"
  fallbacks = "audio canvas iframe meter noscript progress video"
  for name in "{hidden_by_default} {fallbacks}".words() {
    expect contexts("<p lang=en>.<{name}>.</{name}>.") == "f-f"
  }
}

test "scripts, hidden text and postal addresses aren't prose" {
  expect contexts("<style>.</style>.<script/>.</script>.<address><b>.</address>.") == "-t-t-t"
  expect contexts(`<p hidden>.<p>.<i style="DISPLAY: none">.</i>.<svg/>.`) == "-t-tt"
}

type Name = b | i | div
type Step = start(Name, Language?) | end(Name)

test "matches a plain list of the open elements" (steps: List<Step>) {
  var source = "", expected = "", open = List<(Name, Language?)>()
  for step in steps {
    match step {
      :start(name, mark) => {
        attribute = match mark {
          none => ""
          some(:turkish) => "lang=tr"
          some(:foreign) => "lang=en"
        }

        source.add("<{name.name} {attribute}>.")
        open.push((name, mark))
      }
      :end(name) => {
        source.add("</{name.name}>.")
        if open.find_last_where(element => element.0 == name) is some(at) {
          if name == :div { open.truncate(at) } else { _ = open.remove(at) }
        }
      }
    }

    expected.add(if open.filter_map(element => element.1).last() == :foreign { "f" } else { "t" })
  }

  expect contexts(source) == expected
}
