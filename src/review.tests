import ./fixer { Fixed }
import ./glyphs { read_glyphs }
import ./helpers { doubts_in, fix_with, fixed }
import ./scraps { all_scraps, jumble, scraps_in }

test "a plain description has nothing uncertain" {
  expect doubts_in("KIRMIZI IŞIKLI IPHONE KILIFI, 20 GR, SM-A52. Bu USB kablosu dslr için.") == ""
}

test "each kind of guess is listed" {
  expect doubts_in("ŞIK WIRELESS <i lang=en>WIRELESS</i>") == "wıreless: dotless_i"
  expect doubts_in("DSLR BEDEN-38 500G TAZE.NET")
    == "DSLR: acronym, BEDEN-38: code, 500G: unit, TAZE.NET: address"
  expect doubts_in("YENİ 2027 ECAM 22.110.B") == "ecam: acronym"
  expect doubts_in("HDMİ VE ISTANBUL") == "HDMİ: name_spelling, Istanbul: name_spelling"
  expect doubts_in("SİLGİ VB. PREMIUM ÜRÜN") == "premıum: dotless_i sentence_start"
  expect doubts_in("Bu ürün ÇOK güzel") == "ÇOK: emphasis"
  expect doubts_in("BÜYÜK <İNDİRİM> KALEM&NOT") == "İndirim: markup, Not: markup"
}

test "with no Turkish letter in a description, every I is a guess" {
  expect doubts_in("SAGLAM LASTIK") == "lastık: dotless_i"
  expect doubts_in("SAĞLAM YASTIK") == ""
}

test "a word is given without its tags, and located in the source" {
  expect fix_with("ŞIK\r\nÜRÜN <b>SL</b>IM FIT").uncertain == [
    Uncertain { typed: "SLIM", fixed: "slım", line: 2, column: 9, reasons: [:dotless_i] },
    Uncertain { typed: "FIT", fixed: "fıt", line: 2, column: 18, reasons: [:dotless_i] },
  ]
}

// Returns how many bytes come before a line and a column.
fn offset_of(source: Str, line: Int, column: Int) -> Int {
  lines = source.split('\n').list()
  lines[..line - 1].sum(text => text.size + 1)
    + text_of(lines[line - 1].char_list()[..column - 1]).size
}

fn visible(source: Str) -> List<Char> { read_glyphs(source).map(glyph => glyph.char) }

fn is_accent(c: Char) -> Bool { unicode.category(c) == :nonspacing_mark }

// Returns what follows the first `count` characters. Accents aren't counted, since a stray one may
// join a recased letter: ı and a dot become I and a dot, which is İ.
fn after(count: Int, chars: [Char]) -> Text {
  var skipped = 0
  for at, c in chars {
    if is_accent(c) { continue }
    if skipped == count { return unicode.nfd(text_of(chars[at..])) }
    skipped += 1
  }

  ""
}

// There's one for each reason, and some that take more bytes than columns.
const doubtful_scraps = all_scraps
  + scraps_in("SLIM |W<b>I</b>RE |DSLR |BEDEN-38 |500G |TAZE.NET |ISTANBUL |VB. |<İMG |KALEM&NOT ")
  + scraps_in("\r\n|\t|😀|S\u{327}IK |&#87;IRE ")

test "each uncertain word is where it's said to be, and is printed as it's listed" (
  choices: List<u16>,
) {
  source = jumble(doubtful_scraps, choices)
  result = fix_with(source)
  typed = visible(source)
  printed = visible(result.description)
  var done = 0
  for word in result.uncertain {
    offset = offset_of(source, word.line, word.column)
    start = read_glyphs(source).find_where(glyph => glyph.start == offset)
      else panic("no letter starts there")
    expect start >= done
    done = start + word.typed.char_count()
    expect text_of(typed[start..done]) == word.typed
    expect word.fixed.char_count() == word.typed.char_count()
    expect after(typed[..start].count(c => not is_accent(c)), printed)
      .starts_with(after(0, word.fixed.char_list()))
    expect not word.reasons.is_empty() and Set.of(word.reasons).size == word.reasons.size
  }
}

table Guess     | typed: Str | fixed: Str | reason: Doubt? {
  certain       | "KALEM"    | "kalem"    | none
  dotless_i     | "WIRE"     | "wıre"     | :dotless_i
  acronym       | "DSLR"     | "DSLR"     | :acronym
  code          | "BEDEN-38" | "BEDEN-38" | :code
  unit          | "38 M"     | "38 m"     | :unit
  address       | "TAZE.NET" | "TAZE.NET" | :address
  name_spelling | "ISTANBUL" | "Istanbul" | :name_spelling
}

// What comes before a word: how many lines it ends, and how many columns follow the last of them.
table Lead  | text: Str         | lines: Int | columns: Int {
  comma     | ", ÇOK "          | 0          | 6
  tag       | `, <b title="Ş">` | 0          | 15
  reference | ",&nbsp;"         | 0          | 7
  accent    | ", C\u{327}OK "   | 0          | 7
  emoji     | " 😀ÇOK "         | 0          | 6
  newline   | "\r\n\nÇOK\t"     | 2          | 4
  comment   | ", <!--\n-->"     | 1          | 3
}

test "every guess is listed, at the line and column that were counted by hand" (
  parts: List<(Lead, Guess)>,
) {
  var source = "ŞIK", line = 1, column = 4, expected = List<Uncertain>()
  for (lead, guess) in parts {
    source.add(lead.text + guess.typed)
    line += lead.lines
    column = (if lead.lines > 0 { 1 } else { column }) + lead.columns
    if guess.reason is some(reason) {
      expected.push(Uncertain {
        typed: guess.typed,
        fixed: guess.fixed,
        line,
        column,
        reasons: [reason],
      })
    }

    column += guess.typed.char_count()
  }

  expect fix_with(source).uncertain == expected
}

test "a guess is listed even if it's all that its line has" {
  expect doubts_in("ÜRÜN\nRENK-KIRMIZI-38\nKOT 501\nTAZEDİR.NET")
    == "RENK-KIRMIZI-38: code, KOT: acronym, TAZEDİR.NET: address"
}

test "a guess has the same reason alone as it has in a sentence" (guesses: List<Guess>) {
  for parting in ["\n", "! ", " • ", "<br>", "</p><p>"] {
    listed = fix_with(guesses.map(guess => guess.typed).join(parting)).uncertain
    expect listed.map(word => word.reasons[0]) == guesses.filter_map(guess => guess.reason)
  }
}

test "a letter that's kept from becoming markup is listed, and a reference isn't" {
  expect fix_with("BÜYÜK <İNDİRİM> KALEM&NOT, &Uuml;R&Uuml;N") == Fixed {
    description: "Büyük <İndirim> kalem&Not, &uuml;r&uuml;n",
    uncertain: [
      Uncertain { typed: "İNDİRİM", fixed: "İndirim", line: 1, column: 8, reasons: [:markup] },
      Uncertain { typed: "NOT", fixed: "Not", line: 1, column: 23, reasons: [:markup] },
    ],
  }
}
