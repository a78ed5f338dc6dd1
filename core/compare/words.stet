// Compares two pages' words. They may have a difference that's too small to be new material, such
// as a line that gives the time.

import xxh
import ../novelty { Block }

// What's kept of a fingerprint.
pub type Words {
  // A hash of all of its blocks.
  pub readonly digest: u64,
  // A hash of what can't differ at all: each block that would be new by itself.
  pub readonly outline: u64,
  // The other blocks, once each, in the order of their hashes.
  pub readonly small_blocks: List<Block>,
  min_new_bytes: Size,
}

pub fn Words.new(fingerprint: [Block], min_new_bytes: Size) -> Words {
  var digest = xxh.Xxh64.new(), outline = xxh.Xxh64.new()
  for block in fingerprint { digest.add(block.hash.le_bytes()) }

  var blocks = fingerprint.sorted_by(block => block.hash)
  blocks.dedup_by(block => block.hash)
  for block in blocks {
    if block.size >= min_new_bytes { outline.add(block.hash.le_bytes()) }
  }

  Words {
    digest: digest.digest(),
    outline: outline.digest(),
    small_blocks: blocks.filter(block => block.size < min_new_bytes),
    min_new_bytes,
  }
}

// Returns whether neither of two pages would be new beside the other.
pub fn Words.matches(self, other: Words) -> Bool {
  claim if result { @is_within(other) and other.is_within(self) }

  @outline == other.outline and not @adds_to(other) and not other.adds_to(self)
}

// Whether `other` has the same large blocks, and lacks too few of the small ones to be new.
pub spec fn Words.is_within(self, other: Words) -> Bool {
  @outline == other.outline and other.lacks(@small_blocks) < max(@min_new_bytes, 1)
}

spec fn Words.lacks(self, blocks: [Block]) -> Int {
  blocks.sum(block => if @small_blocks.any(own => own.hash == block.hash) {
    0
  } else {
    Int(block.size)
  })
}

fn Words.adds_to(self, other: Words) -> Bool {
  claim result or other.lacks(@small_blocks) < max(@min_new_bytes, 1)

  var added: i128 = 0
  for done, block in @small_blocks {
    invariant other.lacks(@small_blocks[..done]) <= added < max(@min_new_bytes, 1)

    at = other.small_blocks.partition_point(known => known.hash < block.hash)
    if other.small_blocks.get(at)?.hash == block.hash { continue }

    added += block.size
    if added >= @min_new_bytes { return true }
  }

  false
}
