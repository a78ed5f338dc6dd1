// Remembers the content that a site has already given, to tell how much of a page is new.

// A piece of content, such as a paragraph or a whole picture, and its size in bytes.
pub data Block { hash: u64, size: u64 }

pub type Novelty { seen: Set<u64> = Set() }

pub fn Novelty.new() -> Novelty { Novelty {} }

// Remembers the blocks, and returns the size of those that hadn't been seen, if there are any.
pub fn Novelty.absorb(edit self, fingerprint: [Block]) -> i128? {
  var new_bytes: i128? = none
  for block in fingerprint {
    if @seen.add(block.hash) { new_bytes = (new_bytes else 0) + block.size }
  }

  new_bytes
}

test "a block is only new once, even within a page" {
  var novelty = Novelty.new()
  menu = Block { hash: 1, size: 500 }
  expect novelty.absorb([menu, menu, Block { hash: 2, size: 30 }]) == 530
  expect novelty.absorb([menu, Block { hash: 3, size: 7 }]) == 7
  expect novelty.absorb([]) is none and novelty.absorb([menu]) is none
}
