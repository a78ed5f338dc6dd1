// Crawls sites that have many addresses for each page, with several fetches in flight.

import frontier { Content, Crawl, Fetch, Settings }
import random
import ./web {
  Width, file, forum_page, front, good, ignored_names, number_after, numbered, path_of, run, start,
  take_next, topics_in, value_of,
}

test "a forum's topics aren't fetched over and over while they're in flight" {
  width = each(8, 32)
  var crawl = start(), served = 0
  accepted = run(edit crawl, width: width, path => {
    served += 1
    forum_page(path, served)
  })

  expect topics_in(accepted) == 500 and crawl.summary().spent <= 800
  expect ignored_names(crawl) == ["sid"]
}

test "a topic whose first fetch fails is fetched under another session id" {
  var crawl = start(allowance: 2000), served = 0, failed = Set<Int>()
  accepted = run(edit crawl, width: 8, path => {
    if value_of(path, "t") is some(topic) and topic % 50 == 0 and failed.add(topic) { return none }

    served += 1
    forum_page(path, served)
  })

  expect failed.size == 10 and topics_in(accepted) == 500 and crawl.summary().spent <= 800
}

test "a page isn't fetched for each of the pages that tag their links to it" {
  var crawl = start()
  accepted = run(edit crawl, width: 8, path => {
    n = number_after(path.cut('?').0, "/news/") else return good(path, ["/news/1"])
    good("news {n}", List.filled_by(min(5, 500 - n), step => "/news/{n + 1 + step}?from={n}"))
  })

  pages = Set.of(accepted.filter_map(fetch => {
    number_after(path_of(fetch.address).cut('?').0, "/news/")
  }))

  expect pages.size == 500 and crawl.summary().spent <= 800
}

// Returns a crawl that has learned that `sid` makes no difference to "/topic/N", and is left with
// a fetch in flight, whose id it also returns.
fn knowing_sid(settings: Settings) -> (Crawl, Int) {
  var crawl = Crawl.new(["{front}late", front], settings)
  late = take_next(edit crawl)
  _ = run(edit crawl, path => good(path.cut('?').0, numbered("/topic/99?sid=", 6)))
  expect ignored_names(crawl) == ["sid"]
  (crawl, late.id)
}

fn page_of(address: Str) -> Str { path_of(address).cut('?').0 }

test "a copy waits while its page is in flight, and no longer, however the fetches end" (
  seed: u32,
) {
  set_time_limit(120s)
  var rng = random.new(seed)

  // Nothing is set aside, so each address has to be handed out unless it has a reason to wait.
  (started, late) = knowing_sid(Settings { allowance: 10_000, min_sample: 10_000 })
  var crawl = started, in_flight = List<Fetch>(), accepted = Set<Text>()
  var waiting = Set.of(List.filled_by(40, sid => {
    "{front}topic/{rng.below(6)}{if rng.chance(0.1) { "" } else { "?sid={sid}" }}"
  }))

  crawl.accept(late, good("late", waiting.keys()))
  width = 1 + rng.below(8)
  loop {
    // A page's own address never waits.
    may_wait = waiting.filter(address => {
      address.has('?') and in_flight.any(fetch => page_of(fetch.address) == page_of(address))
    })

    // Once a page is accepted, its copies are fetched for their group's sample.
    must_wait = may_wait.filter(address => not accepted.has(page_of(address)))
    if in_flight.size < width {
      if crawl.next() is some(fetch) {
        expect waiting.has(fetch.address) and not must_wait.has(fetch.address)
        waiting.swap_remove(fetch.address)
        in_flight.push(fetch)
        continue
      }

      expect may_wait.size == waiting.size and crawl.summary().pending == waiting.size
    }

    if in_flight.is_empty() { break }

    fetch = in_flight.swap_remove(rng.below(in_flight.size))
    match rng.below(6) {
      0 | 1 => crawl.give_up(fetch.id, "503")
      2 => crawl.redirect(fetch.id, "/")
      3 => crawl.accept(fetch.id, Content {})
      else => {
        crawl.accept(fetch.id, good(page_of(fetch.address)))
        accepted.add(page_of(fetch.address))
      }
    }
  }
}

test "a topic isn't fetched over and over because its session id can't be settled" {
  var crawl = start(allowance: 2000), served = 0
  accepted = run(edit crawl, width: each(8, 32, 200), path => {
    if path.starts_with("/counter") { return none }

    served += 1
    Content { ..forum_page(path, served, size: 200), embedded: ["/counter?sid={served}"] }
  })

  expect topics_in(accepted) == 200 and accepted.size <= 700 and ignored_names(crawl) == []
}

// Each of 500 chapters links the next, and that one's printable copy.
fn chapter_page(path: Str) -> Content {
  n = value_of(path, "ch") else return good(path, ["/read?ch=1"])
  good("chapter {n}", if n < 500 { ["/read?ch={n + 1}", "/read?ch={n + 1}&print=1"] } else { [] })
}

fn chapters_in(fetches: [Fetch]) -> Int {
  Set.of(fetches.filter_map(fetch => value_of(fetch.address, "ch"))).size
}

test "a chapter's printable copy isn't fetched because the chapter is still in flight" {
  var crawl = start(allowance: 600)
  accepted = run(edit crawl, width: each(1, 2, 8), path => chapter_page(path))
  expect chapters_in(accepted) == 500 and crawl.summary().spent <= 540
  expect ignored_names(crawl) == ["print"]
}

test "a chapter whose first fetch fails is fetched as its printable copy" {
  var crawl = start(), failed = Set<Int>()
  accepted = run(edit crawl, width: each(1, 2, 8), path => {
    if value_of(path, "ch") is some(n) and n % 50 == 0 and failed.add(n) { return none }
    chapter_page(path)
  })

  expect failed.size == 10 and chapters_in(accepted) == 500 and crawl.summary().pending == 0
}

// What says which chapter an address is of.
type Naming = by_query | by_folder | by_path

// How a link to a copy differs: by a fixed value, or by the chapter that it's on.
type Tag = print | from

data Book {
  naming: Naming,
  tags: List<Tag> where 1 <= it.size <= 2,
  is_copy_first: Bool,
  // How many later chapters each one links, and whether it links the one before.
  ahead: Int where 1 <= it <= 4,
  links_back: Bool,
  has_pictures: Bool,
  has_failures: Bool,
}

const book_size = 60

fn Book.address(self, n: Int) -> Text {
  match @naming {
    :by_query => "/read?ch={n}"
    :by_folder => "/(C({n}))/read"
    :by_path => "/read/{n}"
  }
}

fn Book.chapter(self, n: Int) -> Content {
  var links = List<Text>()
  for other in max(0, n - if @links_back { 1 } else { -1 })..min(n + 1 + @ahead, book_size) {
    own = @address(other)
    mark = if own.has('?') { "&" } else { "?" }
    copies = @tags.map(tag => "{own}{mark}{tag.name}={if tag == :print { 1 } else { n }}")
    links.append(if @is_copy_first { copies + [own] } else { [own] + copies })
  }

  Content { ..good("chapter {n}", links), embedded: if @has_pictures { ["/{n}.png"] } else { [] } }
}

const digits = ascii_set("0123456789")

// Returns the first number in an address.
fn chapter_of(address: Str) -> Int? {
  start = try address.find_in(digits)
  address[start..address.skip(start, digits)].to_int()
}

fn without(address: Str, names: [Text]) -> Text {
  (path, query) = address.cut('?')
  kept = (query else "").split('&').filter(pair => pair != "" and not names.has(pair.cut('=').0))
  if kept.is_empty() { path } else { "{path}?{kept.join("&")}" }
}

test "no copy goes out beside its page, once they're known to differ in nothing that matters" (
  book: Book,
  width: Width,
  seed: u32,
) {
  set_time_limit(120s)
  var crawl = start(allowance: 5000), rng = random.new(seed)
  var in_flight = List<Fetch>(), accepted = List<Fetch>(), failed = Set<Int>()
  loop {
    while in_flight.size < width and crawl.next() is some(fetch) {
      ignored = ignored_names(crawl)
      own = without(fetch.address, ignored)
      is_plain = not (fetch.address.has('?') or fetch.address.has('('))

      // Once a page is accepted, its copies are fetched for their group's sample.
      expect is_plain
        or accepted.any(other => without(other.address, ignored) == own)
        or not in_flight.any(other => without(other.address, ignored) == own)

      in_flight.push(fetch)
    }

    if in_flight.is_empty() { break }

    fetch = in_flight.remove(rng.below(in_flight.size))
    n = chapter_of(fetch.address) else -1
    if fetch.purpose == :file {
      crawl.accept(fetch.id, file(fetch.address))
    } else if book.has_failures and n % 7 == 6 and failed.add(n) {
      crawl.give_up(fetch.id, "503")
    } else {
      crawl.accept(fetch.id, book.chapter(n))
      accepted.push(fetch)
    }
  }

  expect Set.of(accepted.filter_map(fetch => chapter_of(fetch.address))).size == book_size
  expect crawl.summary().pending == 0
}

test "chapters don't wait for each other, though their number is taken for a stamp" {
  var crawl = Crawl.new(["{front}contents", front], Settings { allowance: 20_000 })
  contents = take_next(edit crawl)
  _ = run(edit crawl, path => chapter_page(path))
  links = List.filled_by(8, at => "/read?ch={501 + at}")
  crawl.accept(contents.id, good("contents", links + links.map(link => "{link}&print=1")))

  var in_flight = List<Fetch>()
  while crawl.next() is some(fetch) { in_flight.push(fetch) }
  expect in_flight.size == 8 and chapters_in(in_flight) == 8
}
