// Tells whether an address has one of some endings, such as ".mp4".

import ./address

pub type Endings { lowered: Set<Text> }

pub fn is_ending(text: Str) -> Bool {
  text.strip_prefix(".") is some(rest)
    and 1 <= rest.size <= 8
    and rest.bytes.all(b => b.is_letter() or b.is_digit())
}

pub fn Endings.new(given: [Text]) -> Endings {
  Endings { lowered: Set.of(given.map(ending => ending.lower_ascii())) }
}

// Returns whether the text of an Address has one of the endings.
pub fn Endings.covers(self, text: Str) -> Bool {
  if @lowered.is_empty() { return false }

  // An ending has no slash and no other dot, so only the path's last dot can begin one.
  path = address.path_in(text)
  path.find_last('.') is some(dot) and @lowered.has(path[dot..].lower_ascii())
}
