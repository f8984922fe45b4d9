// Tracks which HTML elements are open, to say what language the text at each point is in, and
// whether it may be changed. Sellers' tags are often unclosed or badly nested, so an element lasts
// until its own end tag or the end of the block that it's in. Most inline ones also end with an
// inline element around them.
import html
import html/appearance
import ./letters { Language }

// A block's text is on lines of its own.
pub table is_block(name: Str) -> Bool {
  "p" or "div" or "center" or "blockquote" or "pre" or "address" or "hr" => true
  "h1" or "h2" or "h3" or "h4" or "h5" or "h6" => true
  "ul" or "ol" or "menu" or "li" or "dl" or "dt" or "dd" or "option" => true
  "table" or "caption" or "thead" or "tbody" or "tfoot" or "tr" or "td" or "th" => true
  "html" or "body" or "main" or "section" or "article" or "aside" or "nav" => true
  "header" or "footer" or "figure" or "figcaption" or "details" or "summary" => true
  "form" or "fieldset" or "legend"             => true
  else                                         => false
}

// Whether a browser carries an unclosed element on past the end of an inline one around it. It
// heeds no such end tag in the last two, so their text stays out of sight.
table is_carried_on(name: Str) -> Bool {
  "a" or "b" or "big" or "code" or "em" or "font" or "i" or "nobr" => true
  "s" or "small" or "strike" or "strong" or "tt" or "u" => true
  "template" or "noscript" => true
  else                     => false
}

// Whether a block's start tag ends an open block, whose end tag HTML lets one leave out.
table ends_open_block(starting: Str, open: Str) -> Bool {
  _                             | "p" or "option"                   => true
  "li"                          | "li"                              => true
  "dt" or "dd"                  | "dt" or "dd"                      => true
  "td" or "th"                  | "td" or "th" or "caption"         => true
  "tr"                          | "td" or "th" or "caption" or "tr" => true
  "thead" or "tbody" or "tfoot" | "td" or "th" or "caption" or "tr" => true
  "thead" or "tbody" or "tfoot" | "thead" or "tbody" or "tfoot"     => true
  _                             | _                                 => false
}

const table_parts = ["table", "caption", "thead", "tbody", "tfoot", "tr", "td", "th"]

// A browser lets any heading's end tag end any heading, so they all go by one name.
table family(name: Str) -> Str {
  "h1" or "h2" or "h3" or "h4" or "h5" or "h6" => "h1"
  else                                         => name
}

// Whether an element holds something other than prose that a buyer reads.
table is_never_prose(name: Str) -> Bool {
  "script" or "style" or "title" or "template" or "noscript" or "textarea" => true
  "iframe" or "noembed" or "noframes" or "xmp" or "plaintext" => true
  "video" or "audio" or "canvas" or "meter" or "progress" or "datalist" => true
  "svg" or "math" or "address" => true
  else                         => false
}

fn is_hidden(tag: html.Tag) -> Bool {
  style = appearance.read_style(tag.get("style") else "", tag.get("hidden"))
  style.is_displayed == false or style.is_invisible
}

fn marked_language(tag: html.Tag) -> Language? {
  language_named(tag.get("lang") else "") else language_named(tag.get("xml:lang") else "")
}

// Some codes name no language, as Word's x-none doesn't. Azerbaijani has the same two pairs of I as
// Turkish.
fn language_named(value: Str) -> Language? {
  code = value.trim().lower_ascii()
  if code == "x-none" { return none }

  match code.cut_in(subtag_separators).0 {
    "" | "und" | "zxx" | "mul" => none
    "tr" | "tur" | "az" | "aze" => :turkish
    else => :foreign
  }
}

const subtag_separators = ascii_set("-_")

type Element { name: Text, is_open: Bool }

// An inline element that ends out of order stays in `stack`, closed, until those inside it end. The
// other fields hold positions in `stack`, innermost last, so that no tag needs a search. The last
// position in each list is always that of an open element.
pub type OpenElements {
  stack: List<Element> = [],
  by_name: Map<Text, List<Size>> = Map(),
  blocks: List<Size> = [],
  frames: List<Size> = [],    // the blocks that a new item can't reach past to end the one before
  enclosed: List<Size> = [],  // the inline elements that end with an inline one around them
  marks: List<(Size, Language)> = [],
  non_prose: List<Size> = [],
}

pub fn OpenElements.new() -> OpenElements { OpenElements {} }

// The language of the innermost mark. Text outside any mark is Turkish.
pub fn OpenElements.language(self) -> Language {
  (_, language) = @marks.last() else return :turkish
  language
}

pub fn OpenElements.is_prose(self) -> Bool { @non_prose.is_empty() }

// Inside a paragraph or the like, a newline only wraps the source. Elsewhere the seller meant it.
pub fn OpenElements.keeps_newlines(self) -> Bool {
  block = @blocks.last() else return true
  @stack[block].name == "pre"
}

pub fn OpenElements.start(edit self, tag: html.Tag) {
  name = family(tag.name)
  while @block_ended_by(name) is some(block) { @close_from(block) }

  can_close_itself = tag.foreign or tag.name == "svg" or tag.name == "math"
  if html.is_void(tag.name) or (can_close_itself and tag.is_self_closing) { return }

  position = @stack.size
  @stack.push(Element { name, is_open: true })
  @by_name.get_or_insert(name, []).push(position)
  if is_block(name) { @blocks.push(position) }
  if is_block(name) and name is not "div" | "address" | "p" { @frames.push(position) }
  if not is_block(name) and not is_carried_on(name) { @enclosed.push(position) }
  if marked_language(tag) is some(language) { @marks.push((position, language)) }
  if is_never_prose(tag.name) or is_hidden(tag) { @non_prose.push(position) }
}

// Returns the open block that a start tag ends. A cell or an item ends even with a block left open
// inside it.
fn OpenElements.block_ended_by(self, name: Str) -> Size? {
  if not is_block(name) { return none }

  innermost = try @blocks.last()
  if ends_open_block(name, @stack[innermost].name) { return innermost }
  if name == "h1" and @stack.last()?.name == "h1" { return innermost }

  outer = try if table_parts.has(name) {
    table_parts.filter_map(part => @by_name.get(part)?.last()).max()
  } else {
    @frames.last()
  }

  if ends_open_block(name, @stack[outer].name) { outer } else { none }
}

// An end tag that matches nothing is ignored.
pub fn OpenElements.end(edit self, name: Str) {
  position = @by_name.get(family(name))?.last() else return
  if is_block(name) { return @close_from(position) }

  has_open_block = @blocks.last() is some(block) and block > position
  if not has_open_block {
    while @enclosed.last() is some(inner) and inner > position { @close(inner) }
  }

  @close(position)
}

// Closes the element at `position`, and everything that was opened inside it.
fn OpenElements.close_from(edit self, position: Size) {
  while @stack.size > position { @close(@stack.size - 1) }
}

// The element has to be the innermost open one of its name.
fn OpenElements.close(edit self, position: Size) {
  @stack[position].is_open = false
  edit namesakes = @by_name.get(@stack[position].name) else panic("an open element is listed")
  _ = namesakes.pop()
  while @blocks.last() is some(at) and not @stack[at].is_open { _ = @blocks.pop() }
  while @frames.last() is some(at) and not @stack[at].is_open { _ = @frames.pop() }
  while @enclosed.last() is some(at) and not @stack[at].is_open { _ = @enclosed.pop() }
  while @marks.last() is some((at, _)) and not @stack[at].is_open { _ = @marks.pop() }
  while @non_prose.last() is some(at) and not @stack[at].is_open { _ = @non_prose.pop() }
  while @stack.last() is some(last) and not last.is_open { _ = @stack.pop() }
}
