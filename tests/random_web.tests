// A web that answers at random.

import frontier { Block, Content }
import random { Rng }
import xxh
import ./web { block, value_of }

pub data Web {
  // The numbers in addresses are below this. If it's small, addresses often come up again.
  range: Int,
  // How often a page or a file has something new.
  novelty: F64,
  // How often a file embeds further ones, and how often those are at addresses that it makes up.
  branching: F64,
  invention: F64,
  // How often a topic or an item is just as it was under another session id.
  steadiness: F64,
}

pub fn Web.drawn(edit rng: Rng) -> Web {
  Web {
    range: [12, 12, 60, 1_000_000][rng.below(4)],
    novelty: [0.05, 0.15, 0.5, 1.0][rng.below(4)],
    branching: [0.1, 0.4, 1.0][rng.below(3)],
    invention: [0.0, 0.5, 1.0][rng.below(3)],
    steadiness: [0.0, 0.9, 1.0][rng.below(3)],
  }
}

pub fn Web.address(self, edit rng: Rng) -> Text {
  host = ["a.test", "a.test", "a.test", "b.test", "elsewhere.test"][rng.below(5)]
  n = rng.below(@range)
  match rng.below(10) {
    0 => "http://{host}/month/{n}"
    1 => "http://{host}/{n}.png"
    2 => "http://{host}/{["a", "b", "c"][n % 3]}/{["x", "y"][n % 2]}/{n}"
    3 => if rng.chance(0.5) { "mailto:{n}@{host}" } else { "http://[{n}" }
    4 => "http://{host}/item?id={n % 3}"
    5 | 6 => "http://{host}/topic/{n % 4}?session={rng.below(40 * @range)}"
    else => "http://{host}/item?id={n % 3}&session={rng.below(40)}"
  }
}

pub fn Web.content(self, address: Str, is_file: Bool, edit rng: Rng) -> Content {
  var page = if address.has('?') and rng.chance(@steadiness) {
    var own = random.new(xxh.xxh64(subject_of(address)))
    @any_content(address, is_file, edit own)
  } else {
    @any_content(address, is_file, edit rng)
  }

  if address.contains("/topic/") {
    session = rng.next()
    page.links = List.filled_by(4, n => "http://a.test/topic/{n}?session={session}")
  }

  page
}

fn subject_of(address: Str) -> Text { "{address.cut('?').0} {value_of(address, "id") else 0}" }

fn Web.any_content(self, address: Str, is_file: Bool, edit rng: Rng) -> Content {
  links = List.filled_by(rng.below(9), _ => @address(edit rng))
  has_files = rng.chance(if is_file { @branching } else { 0.4 })
  embedded = List.filled_by(if has_files { 1 + rng.below(3) } else { 0 }, _ => {
    if rng.chance(@invention) { "http://a.test/{rng.next()}.css" } else { @address(edit rng) }
  })

  Content { links, embedded, fingerprint: @fingerprint(address, edit rng) }
}

// Copies of a topic or an item mostly have the same words, so that parameters are learned.
fn Web.fingerprint(self, address: Str, edit rng: Rng) -> List<Block> {
  if rng.chance(0.05) { return [] }

  var blocks: List<Block> = [block("menu", 500)]
  if address.has('?') and rng.chance(0.9) { blocks.push(block(subject_of(address), 500)) }

  if rng.chance(@novelty) { blocks.push(block("{rng.next()}", 500)) }
  for _ in 0..rng.below(3) { blocks.push(block("line {rng.below(6)}", 60)) }
  blocks
}
