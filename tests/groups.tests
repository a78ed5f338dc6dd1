import frontier { Content, Crawl, Settings }
import ./web {
  count_of, file, front, good, hollow, number_after, numbered, quick, run, start, take_next,
}

test "an endless calendar is set aside after its sample, and the news is all fetched" {
  var crawl = Crawl.new([front], quick())
  fetches = run(edit crawl, path => {
    if number_after(path, "/month/") is some(n) { return hollow(path, ["/month/{n + 1}"]) }
    good(path, ["/month/0"] + numbered("/news/", 40))
  })

  expect count_of(fetches, "/news/") == 40 and count_of(fetches, "/month/") == 5
  expect crawl.look_up("{front}month/5") is some(record)
    and record.reason == :set_aside
    and record.group == `a.test/month/{n}`
}

test "a page that's an exact copy isn't new, even if any amount is enough" {
  var crawl = Crawl.new(["{front}month/0"], Settings { ..quick(), min_new_bytes: 0 })
  fetches = run(edit crawl, path => {
    n = number_after(path, "/month/") else panic("there are only months")
    hollow("no events", ["/month/{n + 1}"])
  })

  expect fetches.size == 1 + 5
}

test "a calendar is followed for as long as it has events" {
  var crawl = Crawl.new(["{front}month/0"], quick())
  fetches = run(edit crawl, path => {
    n = number_after(path, "/month/") else panic("there are only months")
    links: List<Text> = ["/month/{n + 1}"]
    if n <= 50 and n % 5 == 0 { good(path, links) } else { hollow(path, links) }
  })

  expect fetches.size == 51 + 5
}

test "a gallery with no words is kept going by its pictures, but not by one that repeats" {
  are_different = each(true, false)
  var crawl = Crawl.new(["{front}photo/0"], quick())
  fetches = run(edit crawl, path => {
    n = number_after(path, "/photo/") else return file(if are_different { path } else { "dot" })
    Content { ..hollow(path, ["/photo/{(n + 1) % 30}"]), embedded: ["/img/{n}.jpg"] }
  })

  expect count_of(fetches, "/photo/") == if are_different { 30 } else { 1 + 5 }
  expect count_of(fetches, "/img/") == count_of(fetches, "/photo/")
}

test "an index with no words is kept going by the pages that it leads to" {
  var crawl = Crawl.new(["{front}index/0"], quick())
  fetches = run(edit crawl, path => {
    n = number_after(path, "/index/") else return good(path)
    hollow(path, ["/index/{(n + 1) % 30}"] + numbered("/story/{n}/", 10))
  })

  expect count_of(fetches, "/story/") == 300
}

test "a trap isn't kept going by a menu that leads to the rest of the site" {
  var crawl = Crawl.new(["{front}month/0"], quick())
  fetches = run(edit crawl, path => {
    n = number_after(path, "/month/") else return good(path)
    hollow(path, ["/month/{n + 1}"] + numbered("/news/", 100))
  })

  expect count_of(fetches, "/news/") == 100 and count_of(fetches, "/month/") == 1 + 5
}

test "most of a small allowance goes to the group that yields most" {
  var crawl = Crawl.new([front], quick(allowance: 101))
  fetches = run(edit crawl, path => {
    if number_after(path, "/tag/") is some(n) and n % 5 != 0 { return hollow(path) }
    good(path, numbered("/tag/", 200) + numbered("/news/", 200))
  })

  expect 70 <= count_of(fetches, "/news/") <= 80
}

test "a trap whose pages all look new only gets its share, of its site and of the crawl" {
  var crawl = Crawl.new([front, "http://b.test/"], quick(allowance: 102))
  fetches = run(edit crawl, path => {
    if path == "/" { return good(path, ["/babble/0"] + numbered("/news/", 100)) }

    if path == "http://b.test/" { return good(path, numbered("/story/", 100)) }
    if path.starts_with("/babble/") { good(path, numbered(path, 10)) } else { good(path) }
  })

  expect count_of(fetches, "/story/") == 50 and count_of(fetches, "/news/") == 25
}

test "fetches that fail are no part of a group's sample" {
  var crawl = Crawl.new([front], quick())
  while crawl.next() is some(fetch) {
    if fetch.address == front {
      crawl.accept(fetch.id, good("front", numbered("/news/", 30)))
    } else {
      crawl.give_up(fetch.id, "503")
    }
  }

  expect crawl.look_up("{front}news/29")?.reason == :fetch_failed
}

test "a run of dead links doesn't let a trap take the rest of the allowance" {
  var crawl = start()
  accepted = run(edit crawl, path => {
    if path == "/" { return good(path, ["/babble/0"] + numbered("/news/", 550)) }

    if number_after(path, "/babble/") is some(n) { return good(path, ["/babble/{n + 1}"]) }
    if (try number_after(path, "/news/")) < 250 { none } else { good(path) }
  })

  expect count_of(accepted, "/news/") == 300
}

test "every seed is fetched, however dull its group is" {
  var crawl = Crawl.new(numbered("{front}page/", 12), quick())
  for _ in 0..8 {
    fetch = take_next(edit crawl)
    crawl.accept(fetch.id, hollow("same"))
  }

  expect crawl.look_up("{front}page/11")?.status == :pending
  expect run(edit crawl, path => hollow(path)).size == 4
}
