// Crawls a web that answers at random, with fetches that overlap and end in any order. An auditor
// that only sees the library's calls holds the crawl to the rules in NOTES.md.

import frontier { Block, Content, Crawl, Fetch, Settings }
import random { Rng }
import ./web { records_of }

type Auditor {
  settings: Settings,
  discovered: Set<Text>,
  handed_out: Set<Text> = Set(),
  in_flight: List<Fetch> = [],
  fetched: Set<Text> = Set(),
  failed: Set<Text> = Set(),
  // Files of accepted pages that haven't been handed out.
  owed: Set<Text> = Set(),
  // How many of each group's pages have been fetched.
  sample_sizes: Map<Text, Int> = Map(),
}

// There are few enough addresses and blocks that they often come up again.
fn any_address(edit rng: Rng) -> Text {
  host = ["a.test", "a.test", "a.test", "b.test", "elsewhere.test"][rng.below(5)]
  n = rng.below(12)
  match rng.below(8) {
    0 => "http://{host}/month/{n}"
    1 => "http://{host}/{n}.png"
    2 => "http://{host}/{["a", "b", "c"][n % 3]}/{["x", "y"][n % 2]}/{n}"
    3 => "mailto:{n}@{host}"
    4 => "http://{host}/item?id={n % 3}"
    else => "http://{host}/item?id={n % 3}&session={rng.below(40)}"
  }
}

fn any_content(edit rng: Rng) -> Content {
  hash = if rng.chance(0.15) { rng.next() } else { 0 }
  Content {
    links: List.filled_by(rng.below(9), _ => any_address(edit rng)),
    embedded: List.filled_by(rng.below(5) / 3, _ => any_address(edit rng)),
    fingerprint: [Block { hash, size: 500 }],
  }
}

// Returns whether there was a fetch.
fn Auditor.ask(edit self, edit crawl: Crawl) -> Bool {
  fetch = crawl.next() else {
    // Only a copy of a page that's in flight may be kept waiting.
    is_item_in_flight = @in_flight.any(other => other.address.contains("/item?"))
    expect crawl.summary().pending == 0
      or (is_item_in_flight and records_of(crawl).all(record => {
        record.status != :pending or record.address.contains("/item?")
      }))

    return false
  }

  expect fetch.purpose == :file or @owed.is_empty()
  expect @discovered.has(fetch.address) and not @handed_out.has(fetch.address)
  @handed_out.add(fetch.address)
  @owed.swap_remove(fetch.address)
  expect @handed_out.size <= @settings.allowance
  @in_flight.push(fetch)
  true
}

fn Auditor.answer(edit self, edit crawl: Crawl, edit rng: Rng) {
  fetch = @in_flight.swap_remove(rng.below(@in_flight.size))
  if rng.chance(0.1) {
    crawl.give_up(fetch.id, "500")
    @failed.add(fetch.address)
    return
  }

  @fetched.add(fetch.address)
  if crawl.look_up(fetch.address)?.group is some(group) { @sample_sizes.increment(group) }
  if rng.chance(0.1) {
    target = any_address(edit rng)
    crawl.redirect(fetch.id, target)
    @discovered.add(target)
    return
  }

  content = any_content(edit rng)
  crawl.accept(fetch.id, content)
  @discovered.extend(content.links + content.embedded)
  if fetch.purpose != :file {
    @owed.extend(
      content.embedded.filter(file => file.starts_with("http") and not @handed_out.has(file))
    )
  }
}

fn Auditor.check_records(self, crawl: Crawl) {
  expect crawl.discovered() == @discovered.size
  for index in 0..@discovered.size {
    record = crawl.record(index) else panic("there's a record for each address")
    address = record.address
    expect @discovered.has(address)
    expect (record.status == :fetched) == @fetched.has(address)
    expect (record.status == :in_flight) == @in_flight.any(fetch => fetch.address == address)
    expect (record.status == :skipped) == (record.reason is not none)
    expect (record.reason == :fetch_failed) == @failed.has(address)
    expect (record.reason == :not_web) == address.starts_with("mailto:")
    if record.reason == :other_site { expect address.contains("elsewhere") }
    if record.reason == :allowance_spent { expect @handed_out.size == @settings.allowance }
    if record.reason == :set_aside or record.reason == :repeat {
      expect record.group is some(group) and @sample_sizes[group] >= @settings.min_sample
    }
  }
}

test "the rules hold whatever the web answers, and in whatever order" (seed: u32) {
  set_time_limit(120s)
  var rng = random.new(seed)
  settings = Settings {
    allowance: rng.below(200),
    min_sample: 1 + rng.below(4),
    min_agreements: 1 + rng.below(2),
    sample_every: 1 + rng.below(8),
    closing_samples: rng.below(3),
    max_shapes: 1 + rng.below(40),
    max_nesting: rng.below(3),
  }

  workers = 1 + rng.below(6)
  seeds: List<Text> = ["http://a.test/", "http://b.test/item?id=0", "http://a.test/month/0"]
  var crawl = Crawl.new(seeds, settings), auditor = Auditor { settings, discovered: Set.of(seeds) }
  loop {
    may_ask = auditor.in_flight.is_empty() or (auditor.in_flight.size < workers and rng.chance(0.7))
    if may_ask and auditor.ask(edit crawl) { continue }

    if auditor.in_flight.is_empty() { break }
    auditor.answer(edit crawl, edit rng)
    if rng.chance(0.2) { auditor.check_records(crawl) }
  }

  auditor.check_records(crawl)
}
