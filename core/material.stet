// Remembers the content that a site has already given, to tell how much of a page is new.

import xxh

// A piece of content, such as a paragraph or a whole picture, and its size in bytes.
pub data Block { hash: u64, size: u64 }

pub type Material { seen: Set<u64> = Set() }

pub fn Material.new() -> Material { Material {} }

// Remembers the blocks, and returns the size of those that hadn't been seen, if there are any.
pub fn Material.absorb(edit self, fingerprint: [Block]) -> i128? {
  var new_bytes: i128? = none
  for block in fingerprint {
    if @seen.add(block.hash) { new_bytes = (new_bytes else 0) + block.size }
  }

  new_bytes
}

// Returns a hash of the addresses of some embedded files, as they're written. Whatever follows a
// ";" is left out, since that's where sites put a session's id.
pub fn files_digest(embedded: [Text]) -> u64 {
  var hash = xxh.Xxh64.new()
  for link in embedded { hash.add("{link.cut(';').0}\n") }
  hash.digest()
}

test "a block is only new once, even within a page" {
  var material = Material.new()
  menu = Block { hash: 1, size: 500 }
  expect material.absorb([menu, menu, Block { hash: 2, size: 30 }]) == 530
  expect material.absorb([menu, Block { hash: 3, size: 7 }]) == 7
  expect material.absorb([]) is none and material.absorb([menu]) is none
}
