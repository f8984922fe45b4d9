// Finds web addresses, e-mail addresses and @handles in the visible text.
import ./glyphs { picture }
import ./letters { is_letter, is_word_char, key_of, key_set }
import ./scanning { is_at, run_end, run_start }

pub data Address { start: Size, end: Size, is_certain: Bool = true }

const domain_endings = key_set("com org edu gov info io co xyz")

// These may instead begin a sentence that has no space before it, as in TAZEDİR.NET 500 GR.
const doubtful_domain_endings =
  key_set("net biz tr uk eu de fr nl ru cn jp me tv app shop store site online")

pub fn find_addresses(chars: [Char]) -> List<Address> {
  // The addresses are in order, and don't overlap.
  claim every address in result { address.end <= chars.size }
  claim every at in 1..result.size { result[at - 1].end <= result[at].start }

  var found = List<Address>(), at: Size = 0
  while at < chars.size {
    invariant every address in found { address.end <= at and address.end <= chars.size }

    if not (is_word_char(chars[at]) or chars[at] == '@') {
      at += 1
      continue
    }

    end = candidate_end(chars, at)
    if address_in(chars, at, end) is some(address) {
      found.push(address)
      at = max(end, address.end)
    } else {
      at = end
    }
  }

  found
}

// Returns the end of what could be a scheme, a host or an e-mail address. An ellipsis ends it.
fn candidate_end(chars: [Char], start: Size) -> Size {
  for at in start..chars.size {
    if chars[at] == '.' and chars.get(at + 1) == '.' { return at }
    if not (is_word_char(chars[at]) or chars[at] is '.' | '-' | '_' | '+' | '%' | '@' | '\'') {
      return at
    }
  }

  chars.size
}

// Returns the address that begins in the candidate `start..end`. Its path may run on past `end`.
fn address_in(chars: [Char], start: Size, end: Size) -> Address? {
  claim if result is some(address) { start <= address.start and address.end <= chars.size }

  candidate = chars[start..end]
  if chars[end..].first_items(3) == [':', '/', '/'] {
    scheme_start = start + run_start(candidate, candidate.size, is_word_char)
    return Address { start: scheme_start, end: path_end(chars, end) }
  }

  if candidate.find('@') is some(sign) and is_at(candidate, sign + 1, is_label_char) {
    return Address { start, end: start + host_end(candidate, sign + 1) }
  }

  web_address(chars, start, start + host_end(candidate, 0))
}

fn is_label_char(c: Char) -> Bool { is_word_char(c) or c is '-' | '_' }

// A host ends before a full stop, and before a Turkish suffix, as in MAGAZA.COM'DAN.
fn host_end(chars: [Char], start: Size) -> Size {
  run_start(chars, run_end(chars, start, c => is_label_char(c) or c == '.'), c => c == '.')
}

// A path runs to the next space, less any punctuation that belongs to the sentence.
fn path_end(chars: [Char], start: Size) -> Size {
  end = run_end(chars, start, c => not (c.is_space() or c == picture or c is '"' | '<' | '>'))
  run_start(chars, end, c => c is '.' | ',' | ';' | ':' | '!' | '?' | ')')
}

fn starts_path(chars: [Char], at: Size) -> Bool {
  match chars.get(at) {
    some('/') => true
    some('?') | some('#') => is_at(chars, at + 1, is_word_char)
    some(':') => is_at(chars, at + 1, c => c.is_digit())
    else => false
  }
}

// Without a scheme, an address is known by its www, or by how its host ends.
fn web_address(chars: [Char], start: Size, end: Size) -> Address? {
  host = chars[start..end]
  last_dot = try host.find_last_where(c => c == '.')
  has_path = starts_path(chars, end)
  labels = key_of(host).split('.').map(label => copy label.cut('-').0)
  ending = host[last_dot + 1..]
  may_end_domain = labels[1..].any(label => doubtful_domain_endings.has(label))

  is_certain = key_of(host).contains("www.")
    or labels[1..].any(label => domain_endings.has(label))
    or (may_end_domain and has_path)

  // Short links use all sorts of countries' endings, as in BIT.LY/3XK.
  may_be_short_link = has_path and ending.size == 2 and ending.all(is_letter) and is_letter(host[0])
  if not (is_certain or may_end_domain or may_be_short_link) { return none }

  Address { start, end: if has_path { path_end(chars, end) } else { end }, is_certain }
}
