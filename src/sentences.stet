// Finds where sentences start. That never depends on case, since shouting has none to go by.
import unicode
import ./letters { is_letter, key_of, key_set, text_of }
import ./numbers { is_small_number, is_whole_percentage }
import ./tokens { Token }

// Where a token is in its sentence.
pub table Place | is_start: Bool | is_certain: Bool {
  start         | true           | true
  joined_start  | true           | true  // its dot may instead be inside a name
  likely_start  | true           | false
  after_initial | true           | false
  likely_inside | false          | false
  inside        | false          | true
}

// Turkish writes an ordinal with a dot. These are the words that usually follow one, as in 2. EL.
const ranked_words =
  key_set("ay baskı cilt derece el gün hamur kalite kat kademe nesil sezon sınıf yıl yüzyıl")

// Sellers put these suffixes after a unit's dot, as in 50 CM.DİR.
const unit_suffixes = key_set("dir dur dür tir lik luk lük li lu lü dan den da de ya ye")

// Pictures, arrows, shapes, circled numbers and keycaps start an item wherever they are. Word's own
// bullets are private characters.
fn is_bullet(c: Char) -> Bool {
  if c is '®' | '™' | '©' | '°' | '℃' | '℉' | '№' | '⌀' | '\u{fffd}' { return false }
  unicode.category(c) is :other_symbol | :private_use
    or c is '•' | '·' | '‣' | '⁃' | '∙' | '|' | '①'..='⑳' | '■'..='◿' | '❶'..='➓'
    or c is '←'..='⇿' | '⟰'..='⟿' | '⤀'..='⥿' | '⬀'..='⭏'
    or is_other_emoji(c)
}

// Unicode doesn't class these as symbols. The last are a keycap and the skin tones.
fn is_other_emoji(c: Char) -> Bool {
  c is '‼' | '⁉' | 'ℹ' | '〰' | '〽' | '\u{20e3}' | '\u{1f3fb}'..='\u{1f3ff}'
}

// These have other uses too, so it depends on where they stand.
fn may_be_bullet(c: Char) -> Bool { c is '-' | '–' | '—' | '*' | '+' | '>' | '=' | '~' | '#' }

// Returns the place of each token. Punctuation is always inside.
pub fn find_places(chars: [Char], all_tokens: [Token]) -> List<Place> {
  claim result.size == all_tokens.size

  var reader = Reader { chars, tokens: all_tokens }, places = List<Place>()
  for at in 0..all_tokens.size { places.push(reader.read(at)) }
  places
}

// A list's number has at most two digits.
type ItemNumber = Int where 0 <= it <= 99

type Reader {
  chars: [Char],
  tokens: [Token],
  next_place: Place = :start,       // that of the next word
  may_open_list: Bool = true,       // no word has come since a break or a colon
  bullet: Char? = none,             // the symbol that opened a list on this line
  item_number: ItemNumber? = none,  // that of the latest numbered item
  open_brackets: Int = 0,           // how many are open on this line
}

fn Reader.read(edit self, at: Size) -> Place {
  match @tokens[at].kind {
    :symbol => @read_symbol(at)
    :line_break => @start_line(if @symbol(at - 1) == ',' { :likely_inside } else { :start })
    :block_break => @start_line(:start)
    else => return @read_word(at)
  }

  :inside
}

fn Reader.start_line(edit self, place: Place) {
  @next_place = place
  @may_open_list = true
  @bullet = none
  @open_brackets = 0
}

fn Reader.read_word(edit self, at: Size) -> Place {
  is_enumerator = @is_enumerator(at)
  @may_open_list = false
  if is_enumerator {
    @item_number = @as_item_number(at) else @item_number
    @next_place = :start
    return :start
  }

  if not @next_place.is_certain and unit_suffixes.has(key_of(@text(at))) { @next_place = :inside }
  if @next_place == :start and @tokens[at].join != :apart { @next_place = :joined_start }

  may_end = @text(at).last() == '.' and @tokens[at].kind is not :listed(:leading_abbreviation, _)
  replace(edit @next_place, if may_end { :likely_inside } else { :inside })
}

// Whether the token numbers an item of a list, as the 1 of "1-" and the A of "A)" do.
fn Reader.is_enumerator(self, at: Size) -> Bool {
  text = @text(at)
  closer = @symbol(at + 1) else return false
  ends_remark = closer == ')' and @open_brackets > 0 and @symbol(at - 1) != '('
  if ends_remark { return false }

  if @is_lone_letter(at) {
    return @next_place == :start and (closer == ')' or (closer == '-' and not @is_attached(at + 2)))
  }

  // A percentage may head an item, as in %100 - PAMUK, but it doesn't number one.
  if @is_percentage(at) { return @next_place == :start and closer is '-' | '–' }

  if not is_small_number(text) or closer is not ')' | '.' | '-' | '–' { return false }
  if closer == '.' and @is_ranked_word(at + 2) { return false }
  @next_place == :start or (@may_open_list and text == ['1']) or @is_next_item(at)
}

fn Reader.is_next_item(self, at: Size) -> Bool {
  @item_number is some(latest) and @as_item_number(at) is some(number) and number == latest + 1
}

fn Reader.as_item_number(self, at: Size) -> ItemNumber? {
  if @is_percentage(at) { return none }
  ItemNumber.of(try text_of(@text(at)).to_int())
}

fn Reader.is_percentage(self, at: Size) -> Bool {
  is_whole_percentage(@chars, @tokens[at].start, @tokens[at].end)
}

fn Reader.read_symbol(edit self, at: Size) {
  symbol = @text(at)[0]
  if is_bullet(symbol) {
    @next_place = :start
  } else if symbol is '!' | '?' | '…' {
    @next_place = if @closes_quote(at + 1) { :likely_start } else { :start }
  } else if symbol == '.' and @next_place != :start {
    @next_place = @place_after_dot(at)
  } else if symbol is ',' | ';' | ':' {
    if not @next_place.is_certain { @next_place = :inside }
    @may_open_list = symbol == ':'
  } else if symbol == '(' {
    @open_brackets += 1
  } else if symbol == ')' {
    if @open_brackets > 0 { @open_brackets -= 1 }
  } else if may_be_bullet(symbol) {
    @read_possible_bullet(at, symbol)
  }
}

fn Reader.closes_quote(self, at: Size) -> Bool {
  @is_attached(at) and @symbol(at) is some(symbol) and symbol is '"' | '”' | '»' | ')'
}

fn Reader.place_after_dot(self, dot: Size) -> Place {
  if not @is_attached(dot) { return :start }
  if @is_lone_letter(dot - 1) { return :after_initial }
  if @tokens[dot - 1].kind is not :quantity(_) { return :start }

  quantity = @text(dot - 1)
  if quantity.last() is some(last) and is_letter(last) { return :likely_start }  // as in 50 CM.
  if not is_small_number(quantity) or @is_percentage(dot - 1) { return :start }
  if not @is_ranked_word(dot + 1) {
    return if quantity.size == 1 { :likely_inside } else { :likely_start }
  }

  // In a numbered list, 2. EL may be "second hand", or a second item that starts with "hand".
  if @is_next_item(dot - 1) { :likely_start } else { :inside }
}

fn Reader.read_possible_bullet(edit self, at: Size, symbol: Char) {
  if @may_open_list { @bullet = @bullet else symbol }

  stands_alone = not @is_attached(at) and not @is_attached(at + 1)
  is_repeated = @bullet == symbol and not @is_attached(at)
  is_arrow =
    symbol == '>' and @is_attached(at) and @symbol(at - 1) is some('-') | some('=') | some('>')
  if @may_open_list or is_repeated or is_arrow or (symbol == '*' and stands_alone) {
    @next_place = :start
  } else if symbol is '-' | '–' | '—' | '*' and not @is_attached(at) and @next_place == :inside {
    @next_place = :likely_inside
  }
}

fn Reader.text(self, at: Size) -> [Char] { @tokens[at].text(@chars) }

fn Reader.symbol(self, at: Int) -> Char? {
  token = try @tokens.get(at)
  if token.kind is :symbol { @chars[token.start] } else { none }
}

// Whether there's a token at `at` that touches the one before it.
fn Reader.is_attached(self, at: Size) -> Bool {
  0 < at < @tokens.size and @tokens[at - 1].end == @tokens[at].start
}

fn Reader.is_lone_letter(self, at: Size) -> Bool { @text(at) is [only] and is_letter(only) }

fn Reader.is_ranked_word(self, at: Size) -> Bool {
  at < @tokens.size and ranked_words.has(key_of(@text(at)))
}
