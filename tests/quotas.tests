// Crawls sites whose sections have quotas.

import frontier { BadSetting, Content, Crawl, Fetch, Pages, Quota }
import ./web {
  block, count_of, file, forum_page, front, good, hollow, minutes, news, number_after, numbered,
  productive_in, quota_of, run, run_answering, skipped_as, standings_of, start, take_next,
}

fn counts_of(crawl: Crawl) -> List<Int> { crawl.summary().quotas.map(quota => quota.count) }

// The news, and an endless calendar whose months each have just enough to look new.
fn dated_calendar(path: Str) -> Content {
  n = number_after(path, "/cal/") else return (news(path) else good(path, ["/news/1", "/cal/1"]))
  Content { links: ["/cal/{n + 1}"], fingerprint: [block("menu", 900), block(path, 120)] }
}

test "a ceiling stops a calendar that always looks new, without setting it aside" {
  var crawl = start()
  crawl.set_quota("a.test/cal/", quota_of(ceiling: 100))
  expect run(edit crawl, dated_calendar).size == 601
  expect standings_of(crawl, ["/cal/101"]) == ["over_quota"]
  expect crawl.explain() == """
    Spent 601 of 20,000 fetches.
    Addresses: 601 fetched, 0 in flight, 0 pending, 1 skipped.

    Quotas:
        100  a.test/cal/: at most 100

    Pages fetched:
        500  a.test/news/\{n}: 500 yielded new material
        100  a.test/cal/\{n}: 100 yielded new material
          1  a.test/: 1 yielded new material

    Left out:
          1  a.test/cal/\{n}: its section has had its quota
               such as https://a.test/cal/101

    """

  crawl.set_quota("a.test/cal/", quota_of(floor: 20, ceiling: 150))
  expect standings_of(crawl, ["/cal/101"]) == ["pending"]
  _ = run(edit crawl, dated_calendar)
  expect crawl.summary().spent == 651
  expect crawl.explain().contains("\nQuotas:\n    150  a.test/cal/: at least 20, at most 150\n\n")
}

test "a section's files don't count, and aren't held back" {
  var crawl = start()
  crawl.set_quota("a.test/cal/", quota_of(ceiling: 100))
  fetches = run(edit crawl, path => {
    if path.ends_with(".png") { return file(path) }
    page = dated_calendar(path)
    if path.starts_with("/cal/") { Content { ..page, embedded: ["{path}.png"] } } else { page }
  })

  expect fetches.size == 701 and count_of(fetches, ".png") == 100 and counts_of(crawl) == [100]
}

test "a floor brings back a group that was set aside" {
  var crawl = start()
  expect run(edit crawl, minutes).size == 24

  crawl.set_quota("a.test/day/", quota_of(floor: 5000))
  expect crawl.summary().pending == 3627
  expect run(edit crawl, minutes).all(fetch => fetch.purpose == :page)
  expect crawl.summary().spent == 3651 and productive_in(crawl, `a.test/day/{n}`) == 121
  expect crawl.explain().contains("\n  3,650  a.test/day/: at least 5,000\n")
}

test "at its floor, a group is judged by its whole run" {
  (floor, last) = each((1000, 1010), (1015, 1015))
  var crawl = start()
  crawl.set_quota("a.test/day/", quota_of(floor: floor))
  days = run(edit crawl, minutes)[1..]
  expect days[..last].map(fetch => fetch.address) == numbered("{front}day/", last + 1)[1..]
  expect days[..last].all(fetch => fetch.purpose == :page) and days[last].purpose == :sample
}

test "a floor does nothing for the groups outside its section" {
  var crawl = start()
  crawl.set_quota("a.test/days/", quota_of(floor: 5000))
  expect run(edit crawl, minutes).size == 24 and counts_of(crawl) == [0]
}

test "a group has its closing samples again if a floor got it a page, and not otherwise" {
  var crawl = start()
  _ = run(edit crawl, minutes)
  crawl.set_quota("a.test/day/", quota_of(floor: 5000))
  crawl.set_quota("a.test/day/", Quota {})
  expect crawl.next() is none and skipped_as(crawl, :set_aside) == 3627

  crawl.set_quota("a.test/day/", quota_of(floor: 24))
  purposes = run(edit crawl, path => hollow(path)).map(fetch => fetch.purpose)
  expect purposes == [:page, :sample, :sample, :sample]
}

test "a floor on an endless calendar only gets it a dull group's share of the turns" {
  var crawl = start(allowance: 600)
  crawl.set_quota("a.test/cal/", quota_of(floor: 1_000_000))
  fetches = run(edit crawl, path => {
    n = number_after(path, "/cal/") else return dated_calendar(path)
    hollow(path, ["/cal/{n + 1}"])
  })

  last = fetches.find_where(fetch => fetch.address == "{front}news/500") else panic("it's fetched")
  expect count_of(fetches, "/news/") == 500 and 33 <= count_of(fetches[..last], "/cal/") <= 37
  expect count_of(fetches, "/cal/") == 99
  expect standings_of(crawl, ["/cal/100"]) == ["allowance_spent"]
}

test "a floor covers a section's copies" {
  var crawl = start()
  crawl.set_quota("a.test/about", quota_of(floor: 60))
  fetches = run(edit crawl, path => good(path.cut('?').0, numbered("/about?from=", 100)))
  expect fetches.count(fetch => fetch.purpose == :page) == 60 and counts_of(crawl) == [63]
  expect skipped_as(crawl, :repeat) == 37
}

fn docs(path: Str) -> Content {
  if path != "/" { return good(path) }
  good(path, numbered("/docs/a/", 101)[1..] + numbered("/docs/b/", 101)[1..])
}

test "where sections overlap, every quota applies, and a ceiling beats a floor" {
  (width, b_fails) = (each(1, 32), each(false, true))
  var crawl = start()
  crawl.set_quota("a.test/docs/", quota_of(ceiling: 50))
  crawl.set_quota("a.test/docs/a/", quota_of(floor: 80))
  crawl.set_quota("a.test/docs/b/", quota_of(ceiling: 10))
  _ = run(edit crawl, width: width, path => {
    if b_fails and path.starts_with("/docs/b/") { none } else { docs(path) }
  })

  [both, a, b] = counts_of(crawl) else panic("there are three quotas")
  expect crawl.summary().spent == 51 and skipped_as(crawl, :over_quota) == 150
  expect both == 50 and a + b == 50 and (b == 10 or (b_fails and b < 10))

  for counted in crawl.summary().quotas { crawl.set_quota(counted.section, Quota {}) }
  _ = run(edit crawl, docs)
  expect crawl.summary().spent == 201 and not crawl.explain().contains("Quotas:")
}

test "a seed counts, and goes out whatever the ceiling" {
  var crawl = start()
  crawl.set_quota("a.test/", quota_of(ceiling: 0))
  expect run(edit crawl, docs).size == 1
  expect counts_of(crawl) == [1] and skipped_as(crawl, :over_quota) == 200
}

test "a new quota takes the old one's place, and counts from the start of the crawl" {
  var crawl = start(allowance: 21)
  crawl.set_quota("a.test/docs/b/", quota_of(ceiling: 100))
  _ = run(edit crawl, docs)
  crawl.set_quota("a.test/docs/a", quota_of(ceiling: 3))
  crawl.set_quota("a.test/", quota_of(ceiling: 50))
  expect standings_of(crawl, ["/docs/a/11", "/docs/b/11"]) == ["over_quota", "allowance_spent"]

  crawl.set_quota("a.test/docs/b/", quota_of(ceiling: 10))
  expect counts_of(crawl) == [10, 10, 21] and skipped_as(crawl, :over_quota) == 180

  crawl.set_quota("a.test/docs/b/", Quota {})
  crawl.set_quota("a.test/nothing/", Quota {})
  expect crawl.summary().quotas.map(quota => quota.section) == ["a.test/docs/a", "a.test/"]
  expect skipped_as(crawl, :over_quota) == 90
}

fn run_shop(edit crawl: Crawl) -> List<Fetch> {
  run_answering(edit crawl, path => {
    if path == "/" { return :page(good(path, numbered("/go/", 101)[1..])) }
    n = number_after(path, "/go/") else return :page(good(path))
    if n <= 20 { :page(hollow(path)) } else { :moved("/shop/{n}") }
  })
}

test "a sample's redirect isn't followed past a ceiling" {
  var free = start(), crawl = start()
  _ = run_shop(edit free)
  expect free.summary().spent == 181

  crawl.set_quota("a.test/shop/", quota_of(ceiling: 0))
  _ = run_shop(edit crawl)
  expect crawl.summary().spent == 24
  expect skipped_as(crawl, :over_quota) == 3 and skipped_as(crawl, :set_aside) == 77
}

test "a sample's redirect to a full section is dull" {
  var crawl = start()
  crawl.set_quota("a.test/shop/", quota_of(ceiling: 0))
  _ = run_shop(edit crawl)
  expect crawl.explain()
    .lines()
    .map(line => line.trim())
    .has(`23  a.test/go/{n}: 0 yielded new material; set aside, as the last 23 didn't`)
}

test "a ceiling that's set just after a sample has redirected still stops its target" {
  var crawl = start(allowance: 21)
  _ = run_shop(edit crawl)
  crawl.set_allowance(20_000)
  sample = take_next(edit crawl)
  crawl.redirect(sample.id, "/shop/1")
  crawl.set_quota("a.test/shop/", quota_of(ceiling: 0))
  expect run_shop(edit crawl) == [] and standings_of(crawl, ["/shop/1"]) == ["over_quota"]
}

test "a ceiling stops the samples of a group that's set aside, until it's removed" {
  var crawl = start()
  crawl.set_quota("a.test/go/", quota_of(ceiling: 20))
  expect run_shop(edit crawl).size == 21 and skipped_as(crawl, :over_quota) == 80

  crawl.set_quota("a.test/go/", Quota {})
  expect skipped_as(crawl, :set_aside) == 80
  _ = run_shop(edit crawl)
  expect crawl.summary().spent == 181
}

test "a forum's copies count toward its ceiling, and none that was held gets past it" {
  var crawl = start(), served = 0
  ceiling = each(30, 31, 32, 200)
  crawl.set_quota("a.test/topic.php", quota_of(ceiling: ceiling))
  _ = run(edit crawl, width: each(1, 8, 32), path => {
    served += 1
    if served % 7 == 0 { none } else { forum_page(path, served) }
  })

  expect crawl.summary().spent == 1 + ceiling and counts_of(crawl) == [ceiling]
}

test "a section has to begin with one of the crawl's sites and a slash" {
  var crawl = start()
  before = crawl.summary()
  section = each("a.test", "www.a.test/", "https://a.test/cal/", "b.test/", "A.test/", "/", "")
  expect crawl.set_quota(section, quota_of(ceiling: each(5, none))) fails :bad_section(_)
  expect crawl.summary() == before
}

test "a quota that's refused leaves the old one as it was" {
  var crawl = start()
  crawl.set_quota("a.test/", quota_of(floor: 1 << 56, ceiling: 1 << 56))
  before = crawl.summary()
  expect crawl.set_quota("a.test/", quota_of(ceiling: each(-1, (1 << 56) + 1))) fails :bad_setting(
    BadSetting { name: "Ceiling", .. }
  )

  expect crawl.set_quota("a.test/", quota_of(floor: each(-1, (1 << 56) + 1))) fails :bad_setting(
    BadSetting { name: "Floor", .. }
  )
  expect crawl.set_quota("a.test/", quota_of(floor: 10, ceiling: 5)) fails :floor_above_ceiling
  expect crawl.summary() == before
}
