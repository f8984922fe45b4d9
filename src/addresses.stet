// Finds web addresses, e-mail addresses and @handles in the visible text.
import ./glyphs { picture }
import ./letters { is_letter, is_word_char, key_of, key_set }
import ./scanning { is_at, is_inside_word, run_end, run_start }

pub data Address { start: Size, end: Size, is_certain: Bool = true } where start < end

const domain_endings = key_set("com org edu gov info io co xyz")

// These may instead begin a sentence that has no space before it, as in TAZEDİR.NET 500 GR.
const doubtful_domain_endings = key_set("""
  net biz me tv app shop store site online ist
  tr ae bg ca ch cn cy de es eu fr ge ir it jp kz nl pl ro ru ua uk us
  """)

// These may link a word to a host's ending, as in MAGAZA.COM-HEMEN.
const ending_links = ascii_set("-_")

pub fn find_addresses(chars: [Char]) -> List<Address> {
  // The addresses are in order, and don't overlap.
  claim every address in result { address.end <= chars.size }
  claim every at in 1..result.size { result[at - 1].end <= result[at].start }

  // A candidate may hold several addresses. Remembering its end and its next @ saves reading it
  // again for each of them.
  var found = List<Address>(), at: Size = 0, limit: Size = 0, sign: Size = 0
  while at < chars.size {
    invariant every address in found { address.end <= at and address.end <= chars.size }

    if not (is_word_char(chars[at]) or chars[at] == '@') {
      at += 1
      continue
    }

    if at >= limit { limit = candidate_end(chars, at) }
    if at >= sign { sign = next_sign(chars[..limit], at) }
    if address_at(chars, at, sign, limit) is some(address) {
      found.push(address)
      at = address.end
    } else {
      at = max(at + 1, host_end(chars[..limit], at))
    }
  }

  found
}

// Returns the end of what could be hosts and e-mail addresses. An ellipsis or a scheme ends it.
fn candidate_end(chars: [Char], start: Size) -> Size {
  for at in start + 1..chars.size {
    if (chars[at] == '.' and chars.get(at + 1) == '.') or starts_scheme(chars, at) { return at }
    if not (is_segment_char(chars[at]) or chars[at] is '.' | '+' | '%' | '&' | '@' | '\'') {
      return at
    }
  }

  chars.size
}

fn starts_scheme(chars: [Char], at: Size) -> Bool {
  is_at(chars, at, is_word_char)
    and not is_inside_word(chars, at)
    and chars[run_end(chars, at, is_word_char)..].starts_with([':', '/', '/'])
}

// Returns the next @ that has a host or a handle after it, or else the end.
fn next_sign(chars: [Char], start: Size) -> Size {
  for at in start..chars.size {
    if chars[at] == '@' and is_at(chars, at + 1, is_segment_char) { return at }
  }

  chars.size
}

// Returns the address that begins at `start`. Only its path may run on past `limit`.
fn address_at(chars: [Char], start: Size, sign: Size, limit: Size) -> Address? {
  claim if result is some(address) { start <= address.start and address.end <= chars.size }

  if starts_scheme(chars, start) { return Address { start, end: path_end(chars, start) } }
  if sign == limit {
    return web_address(chars, start, host_end(chars[..limit], start))
  }

  // What follows the @ may have a path, as in @MAGAZA.COM/ILAN.
  end = host_end(chars[..limit], sign + 1)
  Address { start, end: web_address(chars, sign + 1, end)?.end else end }
}

fn is_segment_char(c: Char) -> Bool { is_word_char(c) or c is '-' | '_' }

// A host ends before a full stop, and before a Turkish suffix, as in MAGAZA.COM'DAN.
fn host_end(chars: [Char], start: Size) -> Size {
  end = run_end(chars, start, c => is_segment_char(c) or c == '.')
  max(start, run_start(chars, end, c => c == '.'))
}

// A path runs to the next space, less any punctuation that belongs to the sentence.
fn path_end(chars: [Char], start: Size) -> Size {
  end = run_end(chars, start, c => not (c.is_space() or c == picture or c is '"' | '<' | '>'))
  run_start(chars, end, c => c is '.' | ',' | ';' | ':' | '!' | '?' | ')')
}

fn starts_path(chars: [Char], at: Size) -> Bool {
  match chars.get(at) {
    some('/') => true
    some('?') | some('#') => is_at(chars, at + 1, c => is_word_char(c) or c == '_')
    some(':') => is_at(chars, at + 1, c => c.is_digit())
    else => false
  }
}

// Without a scheme, an address is known by its www, by how its host ends, or by a number and a
// path.
fn web_address(chars: [Char], start: Size, end: Size) -> Address? {
  host = chars[start..end]
  last_dot = try host.find_last_where(c => c == '.')
  has_path = starts_path(chars, end)
  segments = key_of(host).split('.').map(segment => copy segment.cut_in(ending_links).0)
  ending = host[last_dot + 1..]
  may_end_domain = segments[1..].any(segment => doubtful_domain_endings.has(segment))

  is_certain = key_of(host).contains("www.")
    or segments[1..].any(segment => domain_endings.has(segment))
    or ((may_end_domain or is_ip_address(host)) and has_path)

  // Short links use all sorts of countries' endings, as in BIT.LY/3XK.
  may_be_short_link = has_path and ending.size == 2 and ending.all(is_letter) and is_letter(host[0])
  if not (is_certain or may_end_domain or may_be_short_link) { return none }

  Address { start, end: if has_path { path_end(chars, end) } else { end }, is_certain }
}

// An amount such as 1.250.000.000 isn't one, since a part of an address has no leading zero.
fn is_ip_address(host: [Char]) -> Bool {
  parts = key_of(host).split('.').map(part => copy part)
  parts.size == 4
    and parts.all(part => part.to_int() is some(n) and 0 <= n <= 255 and part == "{n}")
}
