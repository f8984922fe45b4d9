// Returns a letter for each run of text: t for Turkish, f for foreign, or - if it isn't prose.
fn contexts(source: Str) -> Text {
  var open = OpenElements(), found = ""
  for token in html.tokens(source) {
    match token {
      :start(tag) => open.start(tag)
      :end(name) => open.end(name)
      :text(_) => found.add(if open.is_prose() { open.language().name.first_chars(1) } else { "-" })
      :comment(_) => {}
    }
  }

  found
}

test "the innermost mark decides" {
  expect contexts(`.<i lang=en>.<b>.<i LANG="TR-tr">.</i>.</b>.</i>.`) == "tfftfft"
  expect contexts(`<p xml:lang=de>.<i lang=az>.</i><i lang="">.</i><i lang=tr_TR>.`) == "ftft"
}

test "a mark lasts until its end tag or the end of its block" {
  expect contexts("<b><i lang=en>.</b>.</i>.") == "fft"
  expect contexts("<i lang=en><b lang=tr>.</i>.</b>.") == "ttt"
  expect contexts("<p><span lang=en>.</p>.</span>.") == "ftt"
  expect contexts("<span lang=en><p>.</p>.</u>.</span>.") == "ffft"
  expect contexts("<img lang=en>.<br lang=en>.") == "tt"
}

test "end tags that HTML lets one leave out are implied" {
  expect contexts("<p lang=en>.<p>.") == "ft"
  expect contexts("<ul><li lang=en>.<ul><li>.</ul><p>.<li>.</ul>") == "ffft"
  expect contexts("<table><tr lang=en><td lang=tr>.<td>.<tr><td>.</table>") == "tft"
}

test "every kind of block ends an unclosed mark" {
  for name in "h1 h2 h3 h4 h5 h6 header footer figure summary form legend section dd".words() {
    expect contexts("<{name}><i lang=en>.</{name}>.") == "ft"
  }

  expect contexts("<dl><dt lang=en>.<dd>.<dd lang=en>.<dt>.</dl>") == "ftft"
  expect contexts("<table><thead lang=en><tr><td>.<tbody>.</table>") == "ft"
}

// The ways that a browser ends a block, without that block's own end tag.
table Ending   | start: Str        | end: Str {
  next_cell    | "<table><tr><td"  | "<td>"
  next_header  | "<table><tr><th"  | "<th>"
  next_row     | "<table><tr"      | "<tr><td>"
  next_section | "<table><thead"   | "<tbody><tr><td>"
  next_body    | "<table><tbody"   | "<tbody><tr><td>"
  caption      | "<table><caption" | "<tr><td>"
  next_item    | "<ul><li"         | "<li>"
  definition   | "<dl><dt"         | "<dd>"
}

test "a cell or an item ends at the next one, whatever is left open in it" (choices: List<u8>) {
  for ending in Ending.all {
    is_table = ending.start.starts_with("<table>")
    cell = if ending is :next_row | :next_section | :next_body { "<td>" } else { "" }
    tags = ["<div>", "<b>", "<span>", "<p>", "<div></div>", "<ul><li></ul>", "<center>", "<ul><li>"]
    left_open = choices.map(n => tags[Int(n) % if is_table { 8 } else { 6 }]).join("")
    expect contexts("{ending.start} lang=en>{cell}{left_open}.{ending.end}.") == "ft"
    expect contexts("{ending.start} hidden>{cell}{left_open}.{ending.end}.") == "-t"
  }
}

test "a cell or an item doesn't end one of an outer table or list" {
  expect contexts("<table><tr><td lang=en><div><table><tr><td>.<tr><td>.</table>.<td>.") == "ffft"
  expect contexts("<ul><li lang=en><div><ol><li>.<li>.</ol>.<li>.") == "ffft"
}

test "a heading ends at the end tag of any heading, or where another starts" {
  for first in 1..=6 {
    for second in 1..=6 {
      expect contexts("<h{first} lang=en><b>.</h{second}>.") == "ft"
      expect contexts("<h{first} lang=en><b>.</b><h{second}>.</h{second}>.") == "ftt"
      expect contexts("<h{first} lang=en><b><h{second}>.</h{second}>.</h{first}>.") == "fft"
    }
  }
}

test "nothing that holds code or a field's value is prose" {
  for name in "title template noscript textarea iframe noembed noframes xmp svg math".words() {
    expect contexts("<{name}>.</{name}>.") == "-t"
  }

  expect contexts(".<plaintext>.") == "t-"
}

test "nothing that the HTML standard leaves unrendered is prose" {
  hidden_by_default = "datalist noembed noframes script style template title"
  fallbacks = "audio canvas iframe meter noscript progress video"
  for name in "{hidden_by_default} {fallbacks}".words() {
    expect contexts("<p lang=en>.<{name}>.</{name}>.") == "f-f"
  }
}

test "scripts, hidden text and postal addresses aren't prose" {
  expect contexts("<style>.</style>.<script/>.</script>.<address><b>.</address>.") == "-t-t-t"
  expect contexts(`<p hidden>.<p>.<i style="DISPLAY: none">.</i>.<svg/>.`) == "-t-tt"
}

const carried_on = "a b big code em font i nobr s small strike strong tt u"
const other_inlines = "span abbr bdi cite del ins kbd label mark q sub sup var o:p x-tag"

test "an inline element ends those left open in it, except the ones that a browser carries on" {
  for outer in "{carried_on} {other_inlines}".words() {
    for inner in "{carried_on} {other_inlines}".words() {
      if inner == outer { continue }

      lasts = carried_on.words().has(inner)
      rest = ".</{outer}>.</{inner}>."
      expect contexts("<{outer}><{inner} lang=en>{rest}") == if lasts { "fft" } else { "ftt" }
      expect contexts("<{outer}><{inner} hidden>{rest}") == if lasts { "--t" } else { "-tt" }
    }
  }
}

test "an inline element ends nothing else while a block is open in it" {
  expect contexts("<b><span lang=en><div>.</b>.</div>.</span>.") == "ffft"
  expect contexts("<b><div><span lang=en>.</b>.</div>.") == "fft"
  expect contexts("<b><span lang=en><div>.</div>.</b>.") == "fft"
}

test "an inline element ends a picture or a video, but not a template" {
  expect contexts("<b><{each("svg", "math", "video", "canvas")}>.</b>.") == "-t"
  for name in ["template", "noscript"] { expect contexts("<b><{name}>.</b>.</{name}>.") == "--t" }
}

type Name = b | i | span | sup | div
type Step = start(Opened) | end(Name)
data Opened { name: Name, mark: Language?, hiding: u8 }

// Few are hidden, so that most of the marks can still be seen.
fn Opened.is_hidden(self) -> Bool { @hiding % 8 == 1 }

test "matches a plain list of the open elements" (steps: List<Step>) {
  var source = "", expected = "", open = List<Opened>()
  for step in steps {
    match step {
      :start(element) => {
        attribute = match element.mark {
          none => ""
          some(:turkish) => "lang=tr"
          some(:foreign) => "lang=en"
        }

        hiding = if element.is_hidden() { "hidden" } else { "" }
        source.add("<{element.name.name} {attribute} {hiding}>.")
        open.push(element)
      }
      :end(name) => {
        source.add("</{name.name}>.")
        if open.find_last_where(element => element.name == name) is some(at) {
          var inside = open.split_off(at + 1)
          open.truncate(at)
          if name == :div { inside.clear() }
          if not inside.any(element => element.name == :div) {
            inside.retain(element => element.name is :b | :i)
          }

          open.append(inside)
        }
      }
    }

    language = open.filter_map(element => element.mark).last() else :turkish
    is_prose = not open.any(element => element.is_hidden())
    expected.add(if is_prose { language.name.first_chars(1) } else { "-" })
  }

  expect contexts(source) == expected
}
