// Helps tests to make up sites, and to crawl them.

import frontier { Block, Content, Crawl, Fetch, Pages, Quota, Reason, Record, Settings }
import random
import xxh

pub const front = "https://a.test/"

// Settings under which a group is set aside after five dull pages, and isn't sampled.
pub fn quick(allowance: Size = 1000) -> Settings {
  Settings { allowance, min_sample: 5, sample_every: 1_000_000, closing_samples: 0 }
}

// Starts a crawl of a.test from its front page, with the default settings.
pub fn start(allowance: Int = 20_000, unwanted: List<Text> = []) -> Crawl {
  Crawl.new([front], Settings { allowance, unwanted })
}

// Takes the next fetch, which has to be of the `expected` address if one is given.
pub fn take_next(edit crawl: Crawl, expected: Str? = none) -> Fetch {
  fetch = crawl.next() else panic("nothing was handed out")
  expect expected is none or expected == fetch.address
  fetch
}

pub fn quota_of(floor: Int? = none, ceiling: Int? = none) -> Quota {
  Quota {
    floor: floor.map(count => Pages { count }),
    ceiling: ceiling.map(count => Pages { count }),
  }
}

pub fn block(text: Str, size: u64) -> Block { Block { hash: xxh.xxh64(text), size } }

// A page with the menu and 2,000 bytes of its own.
pub fn good(subject: Str, links: [Text] = []) -> Content {
  Content { links: copy links, fingerprint: [block("menu", 900), block(subject, 2000)] }
}

// A page with nothing of its own but its heading.
pub fn hollow(heading: Str, links: [Text] = []) -> Content {
  Content { links: copy links, fingerprint: [block("menu", 900), block("heading {heading}", 20)] }
}

// Adds one of three quotations, which take turns, so that a page differs from one visit to the
// next.
pub fn with_quotation(take page: Content, served: Int) -> Content {
  Content { ..page, fingerprint: page.fingerprint + [block("quotation {served % 3}", 300)] }
}

// A picture, a style or a download, whose bytes are all about `subject`.
pub fn file(subject: Str, embedded: [Text] = [], size: u64 = 9000) -> Content {
  Content { embedded: copy embedded, fingerprint: [block(subject, size)] }
}

// Returns addresses such as "/news/0" and "/news/1".
pub fn numbered(start: Str, count: Size) -> List<Text> { List.filled_by(count, n => "{start}{n}") }

// Spells a number in letters, so that an address with it has no digits.
pub fn word(n: Int) -> Text {
  "{n}".bytes.map(digit => "{Char(digit - '0' + 'a')}").join("")
}

// Returns the number that follows `start` in a path, if the path begins that way.
pub fn number_after(path: Str, start: Str) -> Int? { (try path.strip_prefix(start)).to_int() }

// How many fetches may be in flight.
pub type Width = Int where 1 <= it <= 32

// Which of the fetches in flight is reported next.
pub type Order = oldest | newest | shuffled(u8)

pub type Answer = page(Content) | moved(Text) | failed

// Crawls a site that has no redirects. A fetch is given up if `serve` returns none.
pub fn run(
  edit crawl: Crawl,
  width: Int = 1,
  order: Order = :oldest,
  serve: fn(Str) -> Content?,
) -> List<Fetch> {
  run_answering(edit crawl, width, order, path => :page(serve(path) else return :failed))
}

// Asks until it has `width` fetches or gets none, reports one, and asks again. Returns the fetches
// that were accepted.
//
// `serve` gets the path and query of an address that begins as `front` does, and any other whole.
pub fn run_answering(
  edit crawl: Crawl,
  width: Int = 1,
  order: Order = :oldest,
  serve: fn(Str) -> Answer,
) -> List<Fetch> {
  var in_flight = List<Fetch>(), accepted = List<Fetch>(), owed = Set<Text>()
  var rng = random.new(if order is :shuffled(seed) { seed } else { 0 })
  loop {
    while in_flight.size < width and crawl.next() is some(fetch) {
      expect fetch.purpose == :file or owed.is_empty()
      owed.swap_remove(fetch.address)
      in_flight.push(fetch)
    }

    if in_flight.is_empty() { break }

    fetch = in_flight.remove(match order {
      :oldest => 0
      :newest => in_flight.size - 1
      :shuffled(_) => rng.below(in_flight.size)
    })

    is_local = fetch.address.starts_with(front)
    match serve(if is_local { path_of(fetch.address) } else { fetch.address }) {
      :failed => crawl.give_up(fetch.id, "503")
      :moved(target) => crawl.redirect(fetch.id, target)
      :page(content) => {
        crawl.accept(fetch.id, content)
        if fetch.purpose != :file { owed.extend(pending_files(crawl, content)) }
        accepted.push(fetch)
      }
    }
  }

  // A test may be keeping a fetch of its own in flight, whose copies are held.
  summary = crawl.summary()
  expect summary.pending == 0 or summary.in_flight > 0
  accepted
}

fn pending_files(crawl: Crawl, content: Content) -> List<Text> {
  content.embedded.map(whole).filter(address => crawl.look_up(address)?.status == :pending)
}

pub fn productive_in(crawl: Crawl, name: Str) -> Int? {
  crawl.summary().groups.first_where(group => group.name == name)?.productive
}

pub fn ignored_names(crawl: Crawl) -> List<Text> {
  crawl.summary().ignored.map(found => found.name)
}

// Returns the number that a parameter has in an address, if there is one.
pub fn value_of(address: Str, name: Str) -> Int? {
  (try address.cut('?').1).split('&').filter_map(pair => number_after(pair, "{name}=")).first()
}

// Returns the topics that one of a forum's topics links, or else its front page.
pub fn forum_links(topic: Int?, size: Int) -> List<Int> {
  n = topic else return List.filled_by(10, at => at + 1)
  [1, 2, 3] + List.filled_by(7, step => n - 3 + step).filter(t => 1 <= t <= size)
}

// Returns the pages that page `n` links, of those from 1 to `size`.
pub fn neighbors(n: Int, size: Int = 500) -> List<Int> {
  [1, n - 2, n - 1, n + 1].filter(other => 1 <= other <= size)
}

// Serves the front page or a topic of a forum, whose links have `served` for their session id.
pub fn forum_page(path: Str, served: Int, size: Int = 500) -> Content {
  topic = value_of(path, "t")
  linked = forum_links(topic, size)
  var page = good("topic {topic else 0}", linked.map(t => "/topic.php?t={t}&sid={served}"))
  page.fingerprint.push(block("time {served}", 40))
  page
}

// Returns the topic of an address such as "/topic.php?t=6" or "/topic/6?x17".
pub fn topic_of(address: Str) -> Int? {
  value_of(address, "t") else number_after(path_of(address).cut('?').0, "/topic/")
}

// Returns how many of a forum's topics are among the fetches.
pub fn topics_in(fetches: [Fetch]) -> Int {
  Set.of(fetches.filter_map(fetch => topic_of(fetch.address))).size
}

pub fn count_of(fetches: [Fetch], part: Str) -> Int {
  fetches.count(fetch => fetch.address.contains(part))
}

// Serves "/news/1" to "/news/500", each of which links the next.
pub fn news(path: Str) -> Content? {
  n = try number_after(path, "/news/")
  good(path, if n < 500 { ["/news/{n + 1}"] } else { [] })
}

// Serves ten years of days, with minutes on one in 30.
pub fn minutes(path: Str) -> Content {
  n = number_after(path, "/day/") else return good(path, numbered("/day/", 3651)[1..])
  if n % 30 == 0 { good(path) } else { hollow(path) }
}

// Returns the path and query of an address, whether or not it's whole.
pub fn path_of(address: Str) -> Str {
  if address.starts_with("/") { return address }

  rest = address.cut_text("://").1 else panic("an address begins with a slash or a scheme")
  rest[rest.find_or_end('/')..]
}

// Returns the whole address of a path on a.test, or of one that's whole already.
pub fn whole(path: Str) -> Text {
  if path.starts_with("/") { "https://a.test{path}" } else { path }
}

pub fn records_of(crawl: Crawl) -> List<Record> {
  List.filled_by(crawl.discovered(), index => crawl.record(index) else panic("it was discovered"))
}

// Returns why each of a.test's `paths` was skipped, or else its status.
pub fn standings_of(crawl: Crawl, paths: [Text]) -> List<Text> {
  paths.map(path => {
    record = crawl.look_up(whole(path)) else panic("it wasn't discovered")
    "{record.reason?.name else record.status.name}"
  })
}

// Returns how many addresses were skipped for a reason, on which the records and the summary have
// to agree.
pub fn skipped_as(crawl: Crawl, reason: Reason) -> Int {
  count = records_of(crawl).count(record => record.reason == reason)
  omissions = crawl.summary().omissions.filter(omission => omission.reason == reason)
  expect omissions.sum(omission => omission.count) == count
  count
}
