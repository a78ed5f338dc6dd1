// Helps tests to make up sites, and to crawl them.

import frontier { Block, Content, Crawl, Fetch, Record, Settings }
import xxh

pub const home = "http://a.test/"

// Settings under which a group is set aside after five dull pages, and isn't sampled.
pub fn quick(allowance: Size = 1000) -> Settings {
  Settings { allowance, min_sample: 5, sample_every: 1_000_000, closing_samples: 0 }
}

pub fn block(text: Str, size: u64) -> Block { Block { hash: xxh.xxh64(text), size } }

// A page with a menu, a heading and a few hundred words about `subject`.
pub fn article(subject: Str, links: [Text] = []) -> Content {
  Content {
    links: copy links,
    fingerprint: [block("menu", 900), block("heading {subject}", 20), block(subject, 2000)],
  }
}

// A page with nothing of its own but its heading.
pub fn hollow(heading: Str, links: [Text] = []) -> Content {
  Content { links: copy links, fingerprint: [block("menu", 900), block("heading {heading}", 20)] }
}

pub fn picture(subject: Str) -> Content { Content { fingerprint: [block(subject, 40_000)] } }

// Returns addresses such as "/news/0" and "/news/1".
pub fn numbered(start: Str, count: Size) -> List<Text> { List.filled_by(count, n => "{start}{n}") }

// Returns the number that follows `start` in a path, if the path begins that way.
pub fn number_after(path: Str, start: Str) -> Int? { (try path.strip_prefix(start)).to_int() }

// Crawls to the end, one fetch at a time, and returns the fetches. `serve` gets a path and query.
pub fn run(edit crawl: Crawl, serve: fn(Str) -> Content) -> List<Fetch> {
  var fetches = List<Fetch>()
  while crawl.next() is some(fetch) {
    crawl.accept(
      fetch.id,
      serve(fetch.address.trim_prefix("http://a.test").trim_prefix("https://a.test")),
    )
    fetches.push(fetch)
  }

  fetches
}

pub fn count_of(fetches: [Fetch], part: Str) -> Int {
  fetches.count(fetch => fetch.address.contains(part))
}

pub const front = "https://a.test/"

// A page with the menu and 2,000 bytes of its own.
pub fn good(subject: Str, links: [Text] = []) -> Content {
  Content { links: copy links, fingerprint: [block("menu", 900), block(subject, 2000)] }
}

// Serves "/news/1" to "/news/500", each of which links the next.
pub fn news(path: Str) -> Content? {
  n = try number_after(path, "/news/")
  good(path, if n < 500 { ["/news/{n + 1}"] } else { [] })
}

// Returns the path and query of a whole address.
pub fn path_of(address: Str) -> Str {
  rest = address.cut_text("://").1 else panic("the address isn't whole")
  rest[rest.find_or_end('/')..]
}

pub fn records_of(crawl: Crawl) -> List<Record> {
  List.filled_by(crawl.discovered(), index => crawl.record(index) else panic("it was discovered"))
}
