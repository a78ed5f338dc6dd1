// Tells whether an address has one of some endings, such as ".mp4".

import ./requests

pub type Endings { pub readonly given: ProofOnly<List<Text>>, lowered: Set<Text> }
  claim every own in @lowered { @given.any(ending => ending.lower_ascii() == own) }

pub fn is_ending(text: Str) -> Bool {
  claim result
    == (2 <= text.size <= 9
      and text[0] == '.'
      and every at in 1..text.size { text[at] is 'a'..='z' | 'A'..='Z' | '0'..='9' })

  text.strip_prefix(".") is some(rest)
    and 1 <= rest.size <= 8
    and rest.bytes.all(b => b.is_letter() or b.is_digit())
}

// Whether the path in the text of an Address ends in one of some ways, in capitals or not.
pub spec fn has_ending(text: Str, endings: [Text]) -> Bool {
  opaque
  requests.path_in(text) returns _
    and endings.any(ending => ends_in(requests.path_in(text), ending))
}

spec fn ends_in(path: [u8], ending: [u8]) -> Bool {
  ending.size <= path.size and every at in 0..ending.size {
    path[path.size - ending.size + at].lower_ascii() == ending[at].lower_ascii()
  }
}

pub fn Endings.new(given: [Text]) -> Endings {
  claim result.given == given

  Endings { given: proof_only(given), lowered: Set.of(given.map(ending => ending.lower_ascii())) }
}

// Returns whether the text of an Address has one of the endings.
pub fn Endings.covers(self, text: Str) -> Bool {
  claim if result { has_ending(text, @given) }

  if @lowered.is_empty() { return false }

  // An ending has no slash and no other dot, so only the path's last dot can begin one.
  path = requests.path_in(text)
  path.find_last('.') is some(dot) and @lowered.has(path[dot..].lower_ascii())
}
