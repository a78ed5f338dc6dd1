// Turns links, as pages write them, into web addresses that have one spelling each.

import url

// An absolute http or https address, with no fragment.
pub type Address {
  pub readonly text: Text,
  // The host without a leading "www.", and the port if it isn't the scheme's usual one.
  pub readonly site: Text,
}

// A link that doesn't lead to a web address is kept as it was written.
pub type Link = web(Address) | not_web(Text) | malformed(Text)

pub fn Link.text(self) -> Str {
  match self {
    :web(address) => address.text
    :not_web(written) | :malformed(written) => written
  }
}

// Reads a link that was found at the address `base`.
pub fn resolve(base: Str, link: Str) -> Link {
  reference = reference_of(as_browsers_read(link), base.cut(':').0) else return :not_web(link)
  repaired = url.repair(reference) else return :malformed(link)
  absolute = url.resolve(base, repaired) else return :malformed(link)
  :web(normalize(absolute) else return :malformed(link))
}

// Writes a link so that RFC 3986 reads it as a browser would, on a page whose scheme is `own`.
// Returns none if it isn't of the web.
fn reference_of(link: Str, own: Str) -> Text? {
  written = scheme_of(link)
  rest = if written is some(name) { link[name.size + 1..] } else { link }
  scheme = written else own
  if usual_port(scheme) is none { return none }
  if scheme != own or rest.starts_with("//") { return "{scheme}://{rest[rest.skip(0, "/")..]}" }

  // A browser reads "12:30.html" as a file's name, but RFC 3986 needs "./" before it.
  if rest.get(0) is none | some('/' | '?') { rest } else { "./{rest}" }
}

// Reads an address that has to be whole, such as a seed.
pub fn parse(text: Str) -> Address? { normalize(try url.repair(as_browsers_read(text))) }

// Drops the fragment and any line breaks, and reads a backslash before the query as a slash.
fn as_browsers_read(link: Str) -> Text {
  (target, _) = link.trim().cut('#')
  joined = target.replace("\t", "").replace("\r", "").replace("\n", "")
  (start, query) = joined.cut('?')
  slashed = start.replace("\\", "/")
  if query is some(rest) { "{slashed}?{rest}" } else { slashed }
}

fn scheme_of(link: Str) -> Text? {
  (scheme, rest) = link.cut(':')
  is_scheme = rest is not none
    and scheme.get(0) is some(first)
    and first.is_letter()
    and scheme.bytes.all(b => b.is_letter() or b.is_digit() or b is '+' | '-' | '.')

  if is_scheme { scheme.lower_ascii() } else { none }
}

table usual_port(scheme: Str) -> u16? {
  "http"  => 80
  "https" => 443
  else    => none
}

fn normalize(absolute: Str) -> Address? {
  parts = try url.parse(absolute)
  scheme = try parts.normalized_scheme()
  usual = try usual_port(scheme)
  host = try parts.normalized_host()
  user = if parts.userinfo is some(name) { "{name}@" } else { "" }
  port_suffix = if parts.port is some(number) and number != usual { ":{number}" } else { "" }
  path = if parts.path == "" { "/" } else { url.remove_dot_segments(normalize_escapes(parts.path)) }

  // A query stays as it was written, since only its server knows how to read it.
  query = parts.query else ""
  mark = if query == "" { "" } else { "?" }
  Address {
    text: "{scheme}://{user}{host}{port_suffix}{path}{mark}{query}",
    site: "{host.trim_prefix("www.")}{port_suffix}",
  }
}

// Decodes the escapes that RFC 3986 calls needless, and puts the rest in upper case.
fn normalize_escapes(path: Str) -> Text {
  var normal = "", is_first = true
  for piece in path.split('%') {
    if is_first {
      normal.add(piece)
      is_first = false
      continue
    }

    digits = piece.first_bytes(2)
    code = digits.parse_digits(16) else panic("url.parse only accepts whole escapes in a path")
    byte = u8(code)
    if byte.is_letter() or byte.is_digit() or byte is '-' | '.' | '_' | '~' {
      normal.push_char(Char(byte))
    } else {
      normal.add("%{digits.upper_ascii()}")
    }

    normal.add(piece[digits.size..])
  }

  normal
}
