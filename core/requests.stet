// Takes an address apart into its path and its parameters, and tells how two of them differ.

import xxh
import ./names { Name, Parameter, has_digit }

// What an address asks its site for.
pub data Request {
  // The path, without the parameters that are written in it.
  path: Text,
  // Those of its folders, as in "/(S(1F))/shop", then those at its end, as in
  // "/shop;jsessionid=1F", and then those of the query.
  parameters: List<Parameter> = [],
}

// Takes apart the text of an Address.
pub fn request_of(text: Str) -> Request {
  require is_whole(text)

  (path, in_path, query) = parts_of(text)
  var request = lift_folders(path)
  add_parameters(edit request.parameters, in_path)
  word = first_word_of(query, request.path)
  if word != "" {
    request.parameters.push(Parameter { name: :first_word, value: word })
  }

  add_parameters(edit request.parameters, query[word.size..])
  request
}

// Returns the word that begins a query, if it has a digit and no "=", or else "". A page that's
// named by its number needs no such word, so the one in "/topic/6?x17" is left to be a token.
fn first_word_of(query: Str, path: Str) -> Str {
  word = query[..query.find_in(separators) else query.size]
  if word.has('=') or not has_digit(word) { return "" }

  name = path.trim_suffix("/").cut_last('/').1 else ""
  if name.get(0) is some(first) and first.is_digit() { "" } else { word }
}

// Returns the first value that a parameter has in the text of an Address. It copies nothing, and
// only finds a name that's written there.
pub fn value_in(text: Str, name: Name) -> Str? {
  require is_whole(text)

  if name is :in_folder(letter) {
    for folder in parts_of(text).0.cut_last('/').0.split('/') {
      for (own, value) in pairs_in_folder(folder) else [] {
        if own == letter { return value }
      }
    }
  }

  written = try name.written()
  if not text.contains(written) { return none }

  (_, in_path, query) = parts_of(text)
  for part in [in_path, query] {
    for pair in part.split_in(separators) {
      (own, value) = pair.cut('=')
      if own == written and pair != "" { return value else "" }
    }
  }

  none
}

// Returns the path in the text of an Address, up to any ";" in its last part.
pub fn path_in(text: Str) -> Str { parts_of(text).0 }

fn is_whole(text: Str) -> Bool { after_scheme(text) is some(rest) and rest.has('/') }

// A scheme ends at the first colon, which is quicker to find than "://".
fn after_scheme(text: Str) -> Str? { (try text.cut(':').1).strip_prefix("//") }

// Returns an address's path, the parameters at the end of that, and its query.
fn parts_of(text: Str) -> (Str, Str, Str) {
  rest = after_scheme(text) else panic("an address has a scheme")
  (path, query) = rest[rest.find_or_end('/')..].cut('?')
  name_start = (path.find_last('/') else panic("an address has a path")) + 1
  (name, in_path) = path[name_start..].cut(';')
  (path[..name_start + name.size], in_path else "", query else "")
}

const separators = ascii_set("&;")

fn add_parameters(edit parameters: List<Parameter>, text: Str) {
  for pair in text.split_in(separators) {
    (name, value) = pair.cut('=')
    if pair != "" {
      parameters.push(Parameter { name: Name.of(name), value: value else "" })
    }
  }
}

// Takes the folders that stand for parameters out of a path or a whole address. The result has
// just those parameters, and all the rest as its path.
fn lift_folders(text: Str) -> Request {
  if not text.has('(') { return Request { path: text } }

  folders = text.cut('?').0.cut_last('/').0
  var kept = List<Str>(), parameters = List<Parameter>()
  for folder in folders.split('/') {
    if pairs_in_folder(folder) is some(pairs) {
      for (letter, value) in pairs {
        parameters.push(Parameter { name: :in_folder(letter), value })
      }
    } else {
      kept.push(folder)
    }
  }

  Request { path: "{kept.join("/")}{text[folders.size..]}", parameters }
}

// Returns the letters and values in a folder such as "(X(1)S(x1))", or none if it's any other kind.
fn pairs_in_folder(folder: Str) -> List<(Str, Str)>? {
  inner = try (try folder.strip_prefix("(")).strip_suffix("))")
  var pairs = List<(Str, Str)>()
  for part in inner.split(')') {
    (letter, some(value)) = part.cut('(') else return none
    if letter.size != 1 or letter[0] is not 'A'..='Z' or value.has('(') { return none }
    pairs.push((letter, value))
  }

  pairs
}

// Returns a hash that's the same for requests that differ only in the `ignored` parameters.
pub fn Request.key(self, ignored: Set<Name>) -> u64 {
  var key = "{@path}?"
  for parameter in @parameters {
    if parameter.name.is_among(ignored) { continue }

    parameter.write(edit key)
    key.push('&')
  }

  xxh.xxh64(key)
}

// The same, whatever order the parameters are in.
pub fn Request.unordered_key(self, ignored: Set<Name>) -> u64 {
  var key = xxh.xxh64(@path)
  for parameter in @parameters {
    if not parameter.name.is_among(ignored) { key +%= xxh.xxh64(parameter.text()) }
  }

  key
}

// Returns every name that may be why two requests got different pages. Those are the parameters
// that have a value in only one of them, and their stand-in if they have one.
pub fn Request.blamed_if_different(self, other: Request) -> List<Name> {
  in_own: Set<Parameter> = Set.of(@parameters)
  in_other: Set<Parameter> = Set.of(other.parameters)
  var blamed = Set<Name>()
  for parameter in @parameters + other.parameters {
    if in_own.has(parameter) != in_other.has(parameter) { blamed.add(parameter.name) }
  }

  if blamed.any(name => name is :numbered(_)) { blamed.add(:token) }
  blamed.into_list()
}

// Returns the names that are shown to make no difference if two requests got the same page. This
// counts each difference once. So it only has :token if each request has a numbered name that the
// other lacks, and then in place of those names. That way "s1" is still learned by itself.
pub fn Request.cleared_if_same(self, other: Request) -> List<Name> {
  claim every name in result { @blamed_if_different(other).has(name) }

  blamed = @blamed_if_different(other)
  if not blamed.has(:token) { return blamed }

  (own, theirs) = (@tokens_beyond(other), other.tokens_beyond(self))
  if own.is_empty() or theirs.is_empty() { return blamed.filter(name => name != :token) }
  blamed.filter(name => not own.has(name) and not theirs.has(name))
}

// Returns a request's first numbered name, as the value of the parameter that stands in for it.
pub fn Request.token(self) -> Parameter? {
  first = try @parameters.first_where(parameter => parameter.name is :numbered(_))
  Parameter { name: :token, value: try first.name.written() }
}

// Returns the names that may be tokens, and that another request lacks.
pub fn Request.tokens_beyond(self, other: Request) -> Set<Name> {
  own = Set.of(@parameters.map(parameter => parameter.name).filter(name => name is :numbered(_)))
  own.difference(Set.of(other.parameters.map(parameter => parameter.name)))
}

const text_separators = ascii_set("?&;")

// Returns a hash of a page's links, without the parameters that its own request has. A session's id
// is one of those.
//
// This runs on every link of every page, so it cuts up their text in place, where `request_of`
// would copy each name and value. It also has to keep their hosts, which a Request lacks. So only a
// name that's written as the page's own is left out, and a first word or a new token stays in.
pub fn links_digest(links: [Str], request: Request) -> u64 {
  own = Set.of(request.parameters.map(parameter => parameter.name))
  written = Set.of(request.parameters.filter_map(parameter => parameter.name.written()))
  var hash = xxh.Xxh64.new()
  for link in links {
    lifted = lift_folders(link)
    for piece in lifted.path.split_in(text_separators) {
      if not written.has(piece.cut('=').0) { hash.add(piece) }
    }

    for parameter in lifted.parameters {
      if not own.has(parameter.name) { hash.add(parameter.text()) }
    }

    hash.add("\n")
  }

  hash.digest()
}
