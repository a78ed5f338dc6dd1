// Adds seeds to crawls that have begun.

import frontier { Content, Crawl, Fetch }
import ./web {
  Answer, file, front, good, hollow, ignored_names, minutes, news, number_after, numbered, path_of,
  productive_in, quota_of, run, run_answering, standings_of, start, take_next, value_of,
}

fn run_moved_site(edit crawl: Crawl) -> List<Fetch> {
  run_answering(edit crawl, address => {
    if address == "/" { return :moved("https://new.test/") }
    :page(news(path_of(address)) else good(address, ["/news/1"]))
  })
}

test "a site that has moved is kept once its new address is a seed" {
  var crawl = start()
  _ = run_moved_site(edit crawl)
  expect crawl.summary().spent == 1

  crawl.add_seed("https://new.test/")
  first = run_moved_site(edit crawl)[0]
  expect first.address == "https://new.test/" and first.purpose == :seed
  expect crawl.summary().spent == 502 and productive_in(crawl, "a.test/") == 1

  before = crawl.summary()
  crawl.add_seed(front)
  expect crawl.next() is none and crawl.summary() == before
}

test "a new site's skipped addresses wait in order, and count for the page that found them" {
  var crawl = start()
  stories = numbered("https://b.test/news/", 4)[1..]
  _ = run(edit crawl, path => {
    if path != "/" { return Content {} }
    Content { links: stories + ["https://c.test/"], embedded: ["https://b.test/logo.png"] }
  })

  expect crawl.summary().spent == 2 and productive_in(crawl, "a.test/") == 0

  crawl.add_seed("https://www.b.test/")
  expect crawl.summary().pending == 4
  expect stories.all(story => crawl.look_up(story)?.found_on == front)

  fetches = run(edit crawl, address => good(address))
  expect fetches.map(fetch => fetch.address) == ["https://www.b.test/"] + stories
  expect fetches.map(fetch => fetch.purpose) == [:seed, :page, :page, :page]
  expect crawl.summary().spent == 6 and productive_in(crawl, "a.test/") == 1
  expect crawl.look_up("https://c.test/")?.reason == :other_site
}

// An endless chain of redirects, which moves to b.test after five.
fn chain_to_new_site(address: Str) -> Answer {
  if address == "/" { return :page(good(address, ["/r/1"])) }
  n = number_after(path_of(address), "/r/") else return :page(good(address))
  :moved(if n == 5 { "https://b.test/r/6" } else { "/r/{n + 1}" })
}

test "redirects are still counted after a site is added" {
  var crawl = start()
  _ = run_answering(edit crawl, chain_to_new_site)
  expect crawl.summary().spent == 6 and crawl.look_up("https://b.test/r/6")?.reason == :other_site

  crawl.add_seed("https://b.test/")
  var fetches = List<Fetch>()
  while crawl.next() is some(fetch) {
    match chain_to_new_site(fetch.address) {
      :moved(target) => crawl.redirect(fetch.id, target)
      else => crawl.accept(fetch.id, good(fetch.address))
    }

    fetches.push(fetch)
  }

  last = fetches.last_items(3)
  expect crawl.summary().spent == 33 and last.all(fetch => fetch.purpose == :sample)
  expect last.map(fetch => fetch.address) == [29, 30, 31].map(n => "https://b.test/r/{n}")
  expect crawl.look_up("https://b.test/r/32")?.reason == :set_aside
}

test "a skipped page that's made a seed goes next, and once, whatever its ceiling" {
  var crawl = start()
  expect run(edit crawl, minutes).size == 24

  crawl.set_quota("a.test/day/", quota_of(ceiling: 0))
  for _ in 0..2 { crawl.add_seed("https://a.test/day/3000") }
  expect standings_of(crawl, ["/day/3000"]) == ["pending"]
  expect crawl.look_up("https://a.test/day/3000")?.found_on is none

  [seed] = run(edit crawl, minutes) else panic("just the seed goes out")
  expect seed.address == "https://a.test/day/3000" and seed.purpose == :seed
  expect crawl.summary().quotas[0].count == 24
}

test "a linked page that's made a seed still counts for the page that found it" {
  var crawl = start()
  crawl.accept(take_next(edit crawl).id, Content { links: ["/a/1", "/a/2"] })
  crawl.add_seed("https://a.test/a/2")
  seed = take_next(edit crawl)
  crawl.accept(seed.id, good("2"))
  expect seed.address == "https://a.test/a/2" and productive_in(crawl, "a.test/") == 1
}

test "a seed that has failed or is in flight stays as it is, but its site is added" {
  var crawl = start()
  page = Content { links: ["//b.test/about"], embedded: ["//b.test/logo.png"] }
  crawl.accept(take_next(edit crawl).id, page)
  logo = take_next(edit crawl)
  if each(false, true) { crawl.give_up(logo.id, "404") }

  before = crawl.look_up(logo.address)
  crawl.add_seed(logo.address)
  expect crawl.look_up(logo.address) == before
  expect take_next(edit crawl).address == "https://b.test/about" and crawl.next() is none
}

// Returns a crawl whose style has embedded 30 files, which will all be dull.
fn with_dull_family() -> Crawl {
  var crawl = start()
  crawl.accept(take_next(edit crawl).id, Content { embedded: ["/a.css"] })
  crawl.accept(take_next(edit crawl).id, Content { embedded: numbered("/font/", 30) })
  crawl
}

test "a seed that's in line as a file goes out as one, even if its family is then set aside" {
  var crawl = with_dull_family()
  before = crawl.look_up("{front}font/29")
  crawl.add_seed("{front}font/29")
  expect crawl.look_up("{front}font/29") == before
  expect run(edit crawl, _ => Content {}).all(fetch => fetch.purpose == :file)
  expect standings_of(crawl, ["/font/28", "/font/29"]) == ["dull_files", "fetched"]
}

test "an address that was left out as a file can be a seed" {
  var crawl = with_dull_family()
  _ = run(edit crawl, _ => Content {})
  crawl.add_seed("{front}font/29")
  expect run(edit crawl, path => file(path)).map(fetch => fetch.purpose) == [:seed]
  expect crawl.look_up("{front}font/29")?.group == `a.test/font/{n}`
}

test "a seed that isn't whole is refused, and a section is taken once its site has a seed" {
  var crawl = start()
  before = crawl.summary()
  expect crawl.add_seed("b.test") fails :bad_seed("b.test")
  expect crawl.set_quota("b.test/", quota_of(ceiling: 5)) fails :bad_section("b.test/")
  expect crawl.summary() == before

  crawl.add_seed("https://b.test/")
  crawl.set_quota("b.test/", quota_of(ceiling: 5))
  expect run(edit crawl, address => hollow(address)).size == 2
}

test "a parameter counts again once its pages' links to a new site have yielded" {
  var crawl = start()
  _ = run(edit crawl, path => {
    n = value_of(path, "page") else return good(path, numbered("/list?page=", 12))
    good("list", ["https://b.test/item/{n}"])
  })

  expect ignored_names(crawl) == ["page"]

  crawl.add_seed("https://b.test/")
  expect run(edit crawl, address => good(address)).size == 13 and ignored_names(crawl) == []
}

// A topic links the next two under a new session id, and a page on b.test.
fn forum(address: Str, served: Int) -> Content {
  if address.contains("b.test") { return good(address) }

  n = value_of(address, "t") else 0
  links = [0, n + 1, n + 2].filter(t => t <= 100).map(t => "/topic.php?t={t}&sid={served}")
  good("topic {n}", links + ["https://b.test/about/{n}"])
}

test "a page isn't told from its earlier copy by the links that both have to a new site" {
  var crawl = start(allowance: 60), served = 0
  for _ in 0..2 {
    _ = run(edit crawl, address => {
      served += 1
      forum(address, served)
    })

    expect ignored_names(crawl) == ["sid"]
    crawl.add_seed("https://b.test/")
    crawl.set_quota("a.test/", quota_of(floor: 300))
    crawl.set_allowance(20_000)
  }
}
