// The kinds of name that a parameter can have, and the rules that depend on the kind.

pub type Name =
  // As it's written in the query, or after a ";". It has no digit.
  | plain(Text)
  // The same, with a digit. A site may make up such a name on each visit, as in "?x17=1".
  | numbered(Text)
  // The letter of one that's written in a folder, as in "/(S(1F))/shop". The query may use that
  // letter for something else.
  | in_folder(Text)
  // A forum may say which page is meant straight after the "?", as in "/showthread.php?17-Title".
  // That word is the value of a parameter with this name.
  | first_word
  // No address has this one. It stands in for all the numbered names, so that those that a site
  // makes up can be learned as one parameter.
  | token

// Reads a name that's written in the query, or after a ";".
pub fn Name.of(written: Str) -> Name {
  if has_digit(written) { :numbered(written) } else { :plain(written) }
}

pub fn has_digit(word: Str) -> Bool {
  word.bytes.any(b => b.is_digit()) and decoded(word).any(b => b.is_digit())
}

// The digits in an escape such as %C3%A9 aren't a number. A query may have a "%" that isn't one.
pub fn decoded(word: Str) -> List<u8> { word.bytes.percent_decode() else copy word.bytes }

// Returns how a name is written in the query or after a ";", if it's of a kind that is.
pub fn Name.written(self) -> Str? {
  match self {
    :plain(written) | :numbered(written) => written
    :in_folder(_) | :first_word | :token => none
  }
}

// Returns the other name that this one may be learned under.
pub fn Name.stand_in(self) -> Name? {
  if self is :numbered(_) { :token } else { none }
}

// Returns whether some names have this one, or its stand-in.
pub fn Name.is_among(self, names: Set<Name>) -> Bool {
  names.has(self) or (@stand_in() is some(other) and names.has(other))
}

// Returns whether a name is taken to mean the same all over its site. A first word that's a token
// to one program may be a thread's number to the next.
pub fn Name.is_site_wide(self) -> Bool { self is not :first_word }

// Returns what the summary calls one of a scope's `ignored` parameters. A first word that makes no
// difference was a token, and is called one unless that label is taken.
pub fn Name.label(self, ignored: Set<Name>, is_in_scope: fn(Name) -> Bool) -> Text {
  match self {
    :plain(written) | :numbered(written) => written
    :in_folder(letter) if is_in_scope(:plain(letter)) => "({letter})"
    :in_folder(letter) => letter
    :first_word if ignored.has(:token) => `{first}`
    :first_word | :token => `{token}`
  }
}

pub data Parameter { name: Name, value: Text }

// Returns the word that a parameter gives to its address's shape.
pub fn Parameter.shape_word(self) -> Str {
  match @name {
    :plain(word) | :numbered(word) | :in_folder(word) => word
    :first_word | :token => @value
  }
}

// Adds a parameter to a text that's to be hashed. No address has a "#" or a brace, so one kind of
// name can't be taken for another.
pub fn Parameter.write(self, edit text: Text) {
  match @name {
    :plain(written) | :numbered(written) => text.add("{written}={@value}")
    :in_folder(letter) => text.add("#{letter}={@value}")
    :first_word => text.add("\{first}={@value}")
    :token => text.add("\{token}={@value}")
  }
}

pub fn Parameter.text(self) -> Text {
  var text = ""
  @write(edit text)
  text
}
