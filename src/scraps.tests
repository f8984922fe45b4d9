// Scraps that make awkward descriptions when they're put in any order, and lists to go with them.
import unicode
import ./helpers { built_in, in_capitals }
import ./lexicon { Lexicon }
import ./vocabulary

pub fn scraps_in(list: Str) -> List<Text> { list.split('|').map(scrap => copy scrap) }

// Some are whole phrases, since chance would seldom line up BEDEN, a number and an M.
pub const text_scraps = scraps_in(
  " | | |. |\n|IŞIK |ÜRÜN |güzel |İ|I|ı|i|O|A|E|X|ü|VE|NOT|IPHONE|VB|CM|GB"
)
  + scraps_in("M|WWW|COM|EL|1|2|500|.|,|:|!|-|/|'|)|@|•|;|://")
  + scraps_in("%|%100 |100% |ADET|100 ADET |100-150 adet|YE |BAL ")
  + scraps_in("BEDEN|BEDEN: 38 |38 M| 38-40 m |M BEDEN|İP|İP |ip|IP")
  + scraps_in("5 G| G|4,5 G |3-| X |*")
  + scraps_in("SiYAH |iKi |PiL|iP|iLE |iOS |wifi |'Li")
  + scraps_in("MARKA: |Yazar:\n|URETICI|DR. |M. |(")

pub const all_scraps = text_scraps
  + scraps_in(`<|>|&|"|<b>|</b>|<p>|</p>|<br>|<i lang=en>|</i>|<A HREF=|</>|<!--|-->|<svg>`)
  + scraps_in("<span lang=en>|<span hidden>|</span>")
  + scraps_in("&Uuml;|&Ccedil|&#304|&not|İN;|&shy;|\u{307}|<script>|</script>|<![CDATA[")

pub fn jumble(scraps: [Text], choices: [u16]) -> Text {
  choices.map(choice => scraps[Int(choice) % scraps.size]).join("")
}

// Words of listings that are short enough to be spelled like a name or an acronym.
pub const listing_words = """
  ağ altı arı askı bal bez bit cam çit dik dil diş fiş iç iğne ilk inci ip ipek ipi iri iş iz jel
  jüt kil kir kot lif mum nar ot pil pim pul sap sim sis su süt şık şiş tığ tül un yün zar zil
  """

pub fn shouted_names() -> List<Text> {
  vocabulary.terms_in(vocabulary.names).map(name => in_capitals(name))
}

pub table Mark  | open: Str                | close: Str | is_foreign: Bool {
  unmarked      | ""                       | ""         | false
  bold          | "<B>"                    | "</B>"     | false
  english       | "<I LANG=EN>"            | "</I>"     | true
  bold_english  | "<i lang=en><b>"         | "</b></i>" | true
  turkish_again | "<i lang=en><i lang=tr>" | "</i></i>" | false
}

// Each name is a few of the description's own scraps, so that it's likely to be found there.
pub fn names_from(scraps: [Text], choices: [u16], names: [(u8, u8)]) -> Lexicon {
  var lexicon = copy built_in
  for (start, size) in names {
    name = jumble(scraps, choices[Int(start) % (choices.size + 1)..].first_items(1 + Int(size) % 3))
    lexicon.add_names(if size % 2 == 0 { name } else { unicode.lower(name) })
  }

  lexicon
}

// These are likely to match `some_entries` of a word list.
pub const listed_scraps = scraps_in(
  "SLIM|SLIM |IADE |KIRLI|KİRLI-38|mavi-|ICIN |SINIR |'I|'LI|LERI|MICRO|&MICRO|&SIM;|&NOTIN;"
)

pub const some_entries = scraps_in(
  "slim|slim-|iade|kir-|kır-|için|sinir|sınır-|micro-|sim|notin|işik"
) + scraps_in("ip-|ıp|iphone|ii-|ıi-|not-|el-|siyah-|li")

pub fn entries_from(choices: [u16]) -> Text {
  choices.map(choice => jumble(some_entries, [choice])).join(" ")
}
