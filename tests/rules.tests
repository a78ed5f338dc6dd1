// Crawls a web that answers at random, with fetches that overlap and end in any order. An auditor
// that only sees the library's calls holds the crawl to the rules in NOTES.md.

import frontier { Content, Crawl, Fetch, Quota, QuotaCount, Reason, Record, Settings, Summary }
import random { Rng }
import ./random_web { Web }
import ./web { block, number_after, quota_of, records_of }

// Among the random pages is a run of numbered stories. Each is new, and only the one before links
// it.
const story = "http://a.test/story/"
const story_count = 8

type Auditor {
  settings: Settings,
  seeds: Set<Text>,
  discovered: Set<Text>,
  handed_out: Set<Text> = Set(),
  in_flight: List<Fetch> = [],
  fetched: Set<Text> = Set(),
  failed: Set<Text> = Set(),
  redirects: Map<Text, Text> = Map(),
  // What each accepted page embeds.
  pages: Map<Text, List<Text>> = Map(),
  // What pages link or redirect to, and what files link on the crawl's sites.
  linked: Set<Text> = Set(),
  // The files of accepted pages and what those redirect to, each with its fewest steps from a page.
  needed: Map<Text, Int> = Map(),
  // Those that haven't been handed out.
  owed: Set<Text> = Set(),
  // The most steps by which each file has been reached from a page.
  depths: Map<Text, Int> = Map(),
  // How many files that other files led to have been fetched, and how many deep ones led further.
  inner_files: Int = 0,
  deep_sources: Int = 0,
  // How many of each group's pages have been fetched.
  sample_sizes: Map<Text, Int> = Map(),
  stories: Int = 0,
  // The quotas by section, and how many of each group's pages have been handed out.
  quotas: List<(Text, Quota)> = [],
  pages_out: Map<Text, Int> = Map(),
  // Whether a seed has made elsewhere.test one of the crawl's sites.
  has_elsewhere: Bool = false,
  // What the audit has come across.
  reasons: Set<Reason> = Set(),
  has_seen_hold: Bool = false,
}

fn is_web(address: Str) -> Bool { address.starts_with("http://") and not address.has('[') }

fn page_of(address: Str) -> Str { address.cut('?').0 }

// Returns whether there was a fetch.
fn Auditor.ask(edit self, edit crawl: Crawl) -> Bool {
  fetch = crawl.next() else {
    if crawl.summary().pending > 0 { @check_holds(crawl) }
    return false
  }

  expect fetch.purpose == :file or @owed.is_empty()
  expect @discovered.has(fetch.address) and not @handed_out.has(fetch.address)
  @handed_out.add(fetch.address)
  @owed.swap_remove(fetch.address)
  expect @handed_out.size <= @settings.allowance
  expect not @has_ending(fetch.address) or @seeds.has(fetch.address) or @is_own(fetch.address)
  @in_flight.push(fetch)
  if crawl.look_up(fetch.address)?.group is some(group) {
    expect (fetch.purpose == :seed) == @seeds.has(fetch.address)
    expect fetch.purpose == :seed or not @is_at_ceiling(group)
    expect fetch.purpose != :sample
      or not @is_under_floor(group)
      or @redirects.values().has(fetch.address)
    @pages_out.increment(group)
  }

  true
}

// Returns whether a page embeds an address, or one that redirects to it.
fn Auditor.is_own(self, address: Str) -> Bool {
  @pages.any((_, files) => files.any(file => @way_from(file).has(address)))
}

// Returns an address, and those that its redirects lead through.
fn Auditor.way_from(self, address: Str) -> Set<Text> {
  var at = address, passed = Set<Text>()
  while passed.add(at) and @redirects.get(at) is some(target) { at = target }
  passed
}

fn Auditor.count_in(self, section: Str) -> Int {
  @pages_out.map((group, count) => if group.starts_with(section) { count } else { 0 }).sum()
}

fn Auditor.is_under_floor(self, group: Str) -> Bool {
  @quotas.any(((section, quota)) => {
    group.starts_with(section) and quota.floor is some(least) and @count_in(section) < least.count
  })
}

fn Auditor.is_at_ceiling(self, group: Str) -> Bool {
  @quotas.any(((section, quota)) => {
    group.starts_with(section) and quota.ceiling is some(most) and @count_in(section) >= most.count
  })
}

// Does one of the things that a curator can.
fn Auditor.steer(edit self, edit crawl: Crawl, web: Web, edit rng: Rng) {
  if rng.chance(0.2) {
    @settings.allowance = @handed_out.size + rng.below(if rng.chance(0.3) { 3 } else { 150 })
    crawl.set_allowance(@settings.allowance)
  } else if rng.chance(0.3) {
    @add_any_seed(edit crawl, web, edit rng)
  } else {
    @set_any_quota(edit crawl, edit rng)
  }

  if rng.chance(0.3) { @check_records(crawl) }
}

// The seed is often an address that's known already.
fn Auditor.add_any_seed(edit self, edit crawl: Crawl, web: Web, edit rng: Rng) {
  known = @discovered.key_at(rng.below(@discovered.size))
  seed = if rng.chance(0.7) { copy known } else { web.address(edit rng) }
  if not is_web(seed) {
    expect crawl.add_seed(seed) fails :bad_seed(_)
    return
  }

  before = crawl.look_up(seed)
  is_file =
    before is some(record) and record.group is none and record.reason is none | :allowance_spent
  crawl.add_seed(seed)
  @discovered.add(seed)
  @linked.add(seed)
  @has_elsewhere = @has_elsewhere or seed.contains("elsewhere")
  if is_file or @handed_out.has(seed) {
    expect crawl.look_up(seed) == before
  } else {
    @seeds.add(seed)
  }
}

const section_starts: List<Text> = [
  "/",
  "/month/",
  "/a/",
  "/item",
  "/item?id",
  `/item?{re`,
  "/topic/",
  `/topic/{n}?session`,
  `/topic/{n}?{`,
]

// Its numbers are near the section's count, so that they're soon reached.
fn Auditor.set_any_quota(edit self, edit crawl: Crawl, edit rng: Rng) {
  site = if rng.chance(0.7) { "a.test" } else { "b.test" }
  section = "{site}{section_starts[rng.below(section_starts.size)]}"
  least = max(0, @count_in(section) - 2 + rng.below(12))
  most = least + rng.below(3)
  quota = quota_of(
    floor: if rng.chance(0.5) { least } else { none },
    ceiling: if rng.chance(0.4) { most } else { none },
  )

  crawl.set_quota(section, quota)

  at = @quotas.find_where(((other, _)) => other == section)
  if at is some(own) { @quotas[own].1 = quota } else { @quotas.push((section, quota)) }
  @quotas.retain(((_, kept)) => kept != Quota {})
}

// An address may only be kept waiting while the same page is in flight with other parameters, or a
// file of that one is.
fn Auditor.check_holds(edit self, crawl: Crawl) {
  var under_way = Set<Text>()
  for fetch in @in_flight {
    if fetch.purpose != :file { under_way.add(page_of(fetch.address)) }
  }

  for page, files in @pages {
    if files.any(file => @ends_in_flight(file)) { under_way.add(page_of(page)) }
  }

  for record in records_of(crawl).filter(record => record.status == :pending) {
    expect record.address.has('?') and under_way.has(page_of(record.address))
  }

  @has_seen_hold = true
}

fn Auditor.ends_in_flight(self, file: Str) -> Bool {
  var at = file, passed = Set<Text>()
  while @redirects.get(at) is some(target) and passed.add(at) { at = target }
  @in_flight.any(fetch => fetch.address == at)
}

fn Auditor.answer(edit self, edit crawl: Crawl, web: Web, edit rng: Rng) {
  fetch = @in_flight.swap_remove(rng.below(@in_flight.size))
  if number_after(fetch.address, story) is some(n) {
    var page = web.content(fetch.address, false, edit rng)
    page.fingerprint.push(block(fetch.address, 500))
    if n + 1 < story_count {
      page.links.insert(rng.below(page.links.size + 1), "{story}{n + 1}")
    }

    @accept(edit crawl, fetch, page)
    @stories += 1
  } else if rng.chance(0.1) {
    crawl.give_up(fetch.id, "500")
    @failed.add(fetch.address)
  } else if rng.chance(0.1) {
    @redirect(edit crawl, fetch, web.address(edit rng))
  } else {
    @accept(edit crawl, fetch, web.content(fetch.address, fetch.purpose == :file, edit rng))
  }
}

fn Auditor.redirect(edit self, edit crawl: Crawl, fetch: Fetch, target: Str) {
  @count(crawl, fetch)
  crawl.redirect(fetch.id, target)
  @discovered.add(target)
  @redirects[fetch.address] = target
  if fetch.purpose != :file { @linked.add(target) }
  if @depths.get(fetch.address) is some(depth) { @reach(target, depth + 1) }
  if @needed.get(fetch.address) is some(steps) { @need(target, steps + 1) }
}

fn Auditor.accept(edit self, edit crawl: Crawl, fetch: Fetch, content: Content) {
  @count(crawl, fetch)
  crawl.accept(fetch.id, content)
  @discovered.extend(content.links + content.embedded)
  depth = if fetch.purpose == :file { @depths[fetch.address] } else { 0 }
  for file in content.embedded { @reach(file, depth + 1) }
  if depth >= 3 and not content.embedded.is_empty() { @deep_sources += 1 }
  if fetch.purpose == :file {
    @linked.extend(content.links.filter(link => @has_elsewhere or not link.contains("elsewhere")))
    return
  }

  @pages[fetch.address] = content.embedded
  @linked.extend(content.links)
  for file in content.embedded { @need(file, 1) }
}

fn Auditor.count(edit self, crawl: Crawl, fetch: Fetch) {
  @fetched.add(fetch.address)
  group = crawl.look_up(fetch.address)?.group
  expect (group is none) == (fetch.purpose == :file)
  if group is some(name) {
    @sample_sizes.increment(name)
  } else if @depths[fetch.address] > 1 {
    @inner_files += 1
  }
}

fn Auditor.reach(edit self, file: Str, depth: Int) {
  @depths[file] = max(depth, @depths.get(file) else 0)
}

fn Auditor.need(edit self, file: Str, steps: Int) {
  is_known = @needed.get(file) is some(fewest) and fewest <= steps
  if is_known or not is_web(file) or steps > 1 + @settings.max_nesting { return }

  @needed[file] = steps
  @reach(file, steps)
  if not @handed_out.has(file) { @owed.add(file) }
  if @redirects.get(file) is some(target) { @need(copy target, steps + 1) }
}

fn Auditor.check_records(edit self, crawl: Crawl) {
  summary = crawl.summary()
  for group in summary.groups {
    expect group.fetched == (@sample_sizes.get(group.name) else 0)
    expect group.is_set_aside
      == (group.dull_streak >= @settings.min_sample and not @is_under_floor(group.name))
  }

  expect summary.allowance == @settings.allowance
  expect summary.quotas
    == @quotas.map(((section, quota)) => QuotaCount { section, quota, count: @count_in(section) })

  expect crawl.discovered() == @discovered.size
  records = records_of(crawl)
  for record in records {
    address = record.address
    expect @discovered.has(address)
    expect (record.status == :fetched) == @fetched.has(address)
    expect (record.status == :in_flight) == @in_flight.any(fetch => fetch.address == address)
    expect (record.status == :skipped) == (record.reason is not none)
    expect (record.reason == :fetch_failed) == @failed.has(address)
    expect (record.reason == :not_web) == address.starts_with("mailto:")
    expect (record.reason == :malformed) == address.has('[')

    expect not @has_ending(address)
      or @seeds.has(address)
      or @is_own(address)
      or (record.reason is :unwanted | :other_site and record.group is none)

    is_bound = not @handed_out.has(address) and not @seeds.has(address)
    expect (record.reason == :over_quota)
      == (is_bound and record.group is some(group) and @is_at_ceiling(group))
  }

  expect records.filter(record => not @is_borne_out(record, summary)) == []
  @reasons.extend(records.filter_map(record => record.reason))
  check_omissions(summary, records.filter(record => record.status == :skipped))
}

// Each skipped address is in just one omission, which has its own reason and group.
fn check_omissions(summary: Summary, skipped: [Record]) {
  var counts = Map<(Reason?, Text?), Int>()
  for record in skipped { counts.increment((record.reason, record.group)) }
  expect summary.skipped == skipped.size and summary.omissions.size == counts.size
  for omission in summary.omissions {
    example = skipped.first_where(record => record.address == omission.example)
      else panic("an example is a skipped address")
    expect example.reason == omission.reason and example.group == omission.group
    expect counts.swap_remove((example.reason, example.group)) == omission.count
  }
}

// Returns whether what was reported could be why an address is skipped.
fn Auditor.is_borne_out(self, record: Record, summary: Summary) -> Bool {
  reason = record.reason else return true
  address = record.address
  depth = @depths.get(address) else 0
  is_inner_file = depth > 1 and not @needed.has(address) and not @linked.has(address)
  if address.starts_with(story) and reason is not :allowance_spent | :over_quota { return false }
  if @seeds.has(address) and reason is not :allowance_spent | :fetch_failed { return false }

  match reason {
    :fetch_failed | :not_web | :malformed => true
    :allowance_spent => @handed_out.size == @settings.allowance
    :other_site => address.contains("elsewhere") and not @has_elsewhere and not @needed.has(address)
    :set_aside => @has_had_sample(record, summary)
    :repeat => @has_had_sample(record, summary) and @is_repeat(address, summary)
    :nested_too_deeply => is_inner_file and depth > 1 + @settings.max_nesting
    :dull_files => is_inner_file and @inner_files >= @settings.min_sample
    :endless_files => is_inner_file and @deep_sources > 100
    :over_quota => not @needed.has(address)
    :unwanted => @has_ending(address) and not @needed.has(address)
  }
}

// None of the web's addresses has an ending in capitals, or anything after one.
fn Auditor.has_ending(self, address: Str) -> Bool {
  @settings.unwanted.any(ending => address.ends_with(ending))
}

fn Auditor.has_had_sample(self, record: Record, summary: Summary) -> Bool {
  not @needed.has(record.address)
    and record.group is some(name)
    and @sample_sizes[name] >= @settings.min_sample
    and summary.groups.any(group => group.name == name and group.is_set_aside)
}

fn Auditor.is_repeat(self, address: Str, summary: Summary) -> Bool {
  ignored = Set.of(summary.ignored.map(found => found.name))
  @pages.any(
    (page, _) => page_of(page) == page_of(address) and kept(page, ignored) == kept(address, ignored)
  )
}

// Returns the parameters of an address that aren't ignored.
fn kept(address: Str, ignored: Set<Text>) -> List<Str> {
  (address.cut('?').1 else "").split('&')
    .filter(pair => pair != "" and not ignored.has(pair.cut('=').0))
}

fn drawn_settings(allowance: Size, edit rng: Rng) -> Settings {
  Settings {
    allowance,
    min_sample: 1 + rng.below(4),
    min_agreements: 1 + rng.below(2),
    sample_every: 1 + rng.below(8),
    closing_samples: rng.below(3),
    max_shapes: 1 + rng.below(40),
    max_nesting: [0, 1, 2, 3, 8, 30][rng.below(6)],
  }
}

// Crawls to the end, or until it has all the stories if `stops_early`.
fn audit(
  settings: Settings,
  web: Web,
  edit rng: Rng,
  stops_early: Bool = false,
  is_steered: Bool = false,
) -> Auditor {
  workers = 1 + rng.below(12)
  seeds: List<Text> = [
    "{story}0",
    "http://a.test/",
    "http://b.test/item?id=0",
    "http://a.test/month/0",
  ]
  var crawl = Crawl.new(seeds, settings)
  var auditor = Auditor { settings, seeds: Set.of(seeds), discovered: Set.of(seeds) }
  while not (stops_early and auditor.stories == story_count) {
    if is_steered and rng.chance(0.05) { auditor.steer(edit crawl, web, edit rng) }

    may_ask = auditor.in_flight.is_empty() or (auditor.in_flight.size < workers and rng.chance(0.7))
    if may_ask and auditor.ask(edit crawl) { continue }

    if auditor.in_flight.is_empty() {
      if not is_steered or rng.chance(0.2) { break }

      // The crawl has ended, and this may set it going again.
      auditor.steer(edit crawl, web, edit rng)
      continue
    }

    auditor.answer(edit crawl, web, edit rng)

    // A check reads every record, so a large crawl gets one less often.
    if rng.below(5 + auditor.discovered.size / 20) == 0 { auditor.check_records(crawl) }
  }

  auditor.check_records(crawl)
  auditor
}

fn audit_any_crawl(seed: u32, is_steered: Bool = false, unwanted: List<Text> = []) -> Auditor {
  var rng = random.new(seed)
  settings = drawn_settings(rng.below(if rng.chance(0.2) { 800 } else { 200 }), edit rng)
  web = Web.drawn(edit rng)
  audit(Settings { ..settings, unwanted }, web, edit rng, is_steered: is_steered)
}

test "the rules hold whatever the web answers, and in whatever order" (seed: u32) {
  set_time_limit(120s)
  _ = audit_any_crawl(seed)
}

test "the rules hold however a curator steers" (seed: u32) {
  set_time_limit(120s)
  _ = audit_any_crawl(seed, is_steered: true)
}

test "the rules hold when some endings aren't wanted" (seed: u32, is_steered: Bool) {
  set_time_limit(120s)
  _ = audit_any_crawl(seed, is_steered, each([".png"], [".png", ".css"]))
}

test "the audit comes across every reason, and copies that are held" {
  set_time_limit(120s)
  auditors = List.filled_by(100, seed => audit_any_crawl(u32(seed)))
    + List.filled_by(10, seed => audit_any_crawl(u32(seed), is_steered: true))
    + List.filled_by(10, seed => audit_any_crawl(u32(seed), unwanted: [".png"]))
  expect Reason.all.filter(reason => not auditors.any(auditor => auditor.reasons.has(reason))) == []
  expect auditors.any(auditor => auditor.has_seen_hold)
}

test "an endless web, of pages or of files, doesn't keep the stories from being fetched" (
  seed: u32,
) {
  set_time_limit(120s)
  var rng = random.new(seed)
  settings = drawn_settings(6000, edit rng)
  web = Web { ..Web.drawn(edit rng), range: 1_000_000 }
  expect audit(settings, web, edit rng, stops_early: true).stories == story_count
}
