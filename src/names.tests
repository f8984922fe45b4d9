// Tries the built-in names, and generated --names lists.
import unicode
import ./fixer { fix }
import ./helpers { built_in, fixed, outcome, with_names }
import ./scraps { all_scraps, jumble, shouted_names }

// What a name is made of, with each part as a seller shouts it, written by hand. Parts that are
// shouted alike make names that override each other.
table Part      | listed: Str | shouted: Str {
  capital       | "Ko"        | "KO"
  small         | "ko"        | "KO"
  inner_capital | "zA"        | "ZA"
  turkish       | "Işı"       | "IŞI"
  dotted        | "İzi"       | "İZİ"
  foreign       | "Wik"       | "WIK"
  accented      | "e\u{301}"  | "É"
  digit         | "q7"        | "Q7"
}

table Link    | listed: Str | shouted: Str {
  attached    | ""          | ""
  space       | " "         | " "
  spaces      | " \t "      | " "
  hyphen      | "-"         | "-"
  soft_hyphen | "\u{ad}"    | ""
  ampersand   | " & "       | " & "
  apostrophe  | "'"         | "'"
}

table Opening | text: Str {
  bare        | ""
  dot         | "."
  ampersand   | "& "
  apostrophe  | "'"
  exclamation | "!"
}

type Links = List<(Link, Part)> where it.size <= 2
data Name { opening: Opening, first: Part, rest: Links }

fn Name.listed(self) -> Text {
  @opening.text + @first.listed + @rest.map(((link, part)) => link.listed + part.listed).join("")
}

fn Name.shouted(self) -> Text {
  @opening.text + @first.shouted + @rest.map(((link, part)) => link.shouted + part.shouted).join("")
}

fn Name.proper(self) -> Text {
  unicode.nfc(@listed().replace("\u{ad}", "").words().list().join(" "))
}

table Mark      | open: Str                | close: Str | suffix: Str {
  unmarked      | ""                       | ""         | "'lı"
  english       | "<i lang=en>"            | "</i>"     | "'li"
  turkish_again | "<i lang=en><i lang=tr>" | "</i></i>" | "'lı"
}

table Ending | text: Str {
  lf         | "\n"
  crlf       | "\r\n"
  pasted     | "\u{200e}\n"
  blank_line | "  \n\n "
  comment    | "\n# KO\n"
}

type Lines = List<(Name, Ending, Mark)> where it.size <= 6

test "each listed name has the form that was listed last, in any mark" (lines: Lines) {
  terms = with_names(lines.map(((name, ending, _)) => name.listed() + ending.text).join(""))
  for (name, _, mark) in lines {
    (last, _, _) = lines.last_where(((other, _, _)) => other.shouted() == name.shouted())
      else panic("it's listed")
    typed = mark.open + name.shouted()
    proper = mark.open + last.proper()
    expect fix("{typed}{mark.close} ÜRÜNÜ, {typed}'LI{mark.close} KILIF", terms).description
      == "{proper}{mark.close} ürünü, {proper}{mark.suffix}{mark.close} kılıf"

    ordinary = "Bu {typed}{mark.close} çok iyi"
    expect fix(ordinary, terms).description == ordinary
  }
}

test "names that a description doesn't have make no difference" (
  names: List<Name>,
  choices: List<u16>,
) {
  source = jumble(all_scraps, choices)
  list = names.map(name => name.listed() + "x").join("\n")
  expect fix(source, with_names(list)) == fix(source, built_in)
}

test "a name may start with punctuation" {
  terms = with_names("& Other Stories\n.NET\n!Solid")
  expect fix("YENİ & OTHER STORIES ÜRÜNÜ .NET İLE", terms).description
    == "Yeni & Other Stories ürünü .NET ile"

  // Right after a word, the punctuation belongs to the sentence.
  expect fix("HARİKA!SOLID, !SOLID", terms).description == "Harika!Solıd, !Solid"
}

test "a line of nothing but punctuation isn't a name" {
  expect fix("ŞIK . YENİ * UCUZ --- İNCE", with_names(".\n*\n---")).description
    == "Şık . Yeni * Ucuz --- ince"
}

test "invisible characters in a list are passed over, as they are in a description" {
  terms = with_names("\u{feff}Ko\u{ad}ton\u{200b}\n\u{feff}# Kazak\n\u{200e} Mavi\n\u{200b}")
  expect fix("YENİ KOTON VE MA&shy;Vİ KAZAK", terms).description == "Yeni Koton ve Ma&shy;vi kazak"
}

test "a name that can't take its form without becoming markup is listed" {
  result = fix("YENİ KALEM&NOT ÜRÜNÜ", with_names("Kalem&not"))
  expect result.description == "Yeni Kalem&Not ürünü"
  expect result.uncertain.map(word => (word.fixed, word.reasons)) == [("Kalem&Not", [:markup])]
}

// The claim about a name's letters applies where a change of case can give the listed one.
test "each letter of the alphabet takes its listed case, in either mark" {
  capitals = "ABCÇDEFGĞHIIİJKLMNOÖPQRSŞTUÜVWXYZÂÎÛ".char_list()
  small = "abcçdefgğhıiijklmnoöpqrsştuüvwxyzâîû".char_list()
  mark = each("", "<i lang=en>")
  for at, capital in capitals {
    for (typed, listed) in [(capital, small[at]), (small[at], capital)] {
      expect fix("{mark}YENİ GÜZEL Z{typed}Z", with_names("Z{listed}z")).description
        == "{mark}Yeni güzel Z{listed}z"
    }
  }
}

test "a name takes its listed form, and its suffix is Turkish" {
  expect fixed("IPHONE'LARI VE PHİLİPS'İ TÜRKİYE'YE") == "iPhone'ları ve Philips'i Türkiye'ye"
  expect fixed("<i lang=en>BIG PINAR MILK</i>", names: "Pınar") == "<i lang=en>Big Pınar milk</i>"
  expect fixed("YENİ intel VE izmir ÜRÜNÜ") == "Yeni Intel ve İzmir ürünü"
}

test "a misspelled name isn't respelled" {
  expect fixed("ISTANBUL'DAN İNTEL") == "Istanbul'dan İntel"
}

test "a user who lists IP gets the name with any I" {
  expect fixed("YENİ İP KAMERA", names: "IP") == "Yeni İP kamera"
  expect fixed("YENİ ip KAMERA", names: "IP") == "Yeni IP kamera"
  expect fixed("4-İP KAMERA", names: "IP") == "4-İP kamera"
}

test "a name before a slash and a number takes its form" {
  expect fixed("KILIF IPHONE 13 PRO/14 PRO İÇİN") == "Kılıf iPhone 13 Pro/14 Pro için"
}

test "every name takes its form before a slash and a plain number" {
  for name in shouted_names() {
    proper = fixed("{name} ÜRÜN").trim_suffix(" ürün")
    for lead in ["", "13 ", "13/", "XR/"] {
      expect outcome("YENİ {lead}{name}/14 İÇİN").starts_with("Yeni {lead}{proper}/14 için")
    }
  }
}
