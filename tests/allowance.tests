// Changes a crawl's allowance along the way.

import frontier { BadSetting, Content, Crawl, Settings }
import ./web { front, good, news, picture, run, standings_of }

fn illustrated(path: Str) -> Content {
  if path == "/" { return good(path, ["/news/1"]) }
  if path != "/news/1" { return picture(path) }
  Content { ..good(path, ["/news/2"]), embedded: ["/a.png", "/b.png"] }
}

test "a larger allowance sets a crawl going again, and files still go first" {
  var crawl = Crawl.new([front], Settings { allowance: 3 })
  _ = run(edit crawl, illustrated)
  expect standings_of(crawl, ["/b.png", "/news/2"]) == ["allowance_spent", "allowance_spent"]

  before = crawl.summary()
  expect crawl.set_allowance(2) fails :bad_setting(BadSetting { name: "Allowance", least: 3, .. })
  crawl.set_allowance(3)
  expect crawl.next() is none and crawl.summary() == before

  crawl.set_allowance(4)
  expect standings_of(crawl, ["/b.png", "/news/2"]) == ["pending", "pending"]
  expect run(edit crawl, illustrated).map(fetch => fetch.address) == ["{front}b.png"]
  expect standings_of(crawl, ["/news/2"]) == ["allowance_spent"]
  expect crawl.explain().starts_with("Spent 4 of 4 fetches.\n")
}

test "an allowance can be cut to what's been spent, which counts the fetches in flight" {
  var crawl = Crawl.new([front], Settings { allowance: 20_000 })
  seed = crawl.next() else panic("it's a seed")
  expect crawl.set_allowance(0) fails :bad_setting(_)
  crawl.set_allowance(1)
  crawl.accept(seed.id, good("/", ["/news/1"]))
  expect crawl.next() is none and standings_of(crawl, ["/news/1"]) == ["allowance_spent"]

  expect crawl.set_allowance(each(-1, (1 << 56) + 1)) fails :bad_setting(_)
  crawl.set_allowance(1 << 56)
  expect run(edit crawl, path => news(path) else good(path)).size == 500
}
