// Changes a crawl's allowance along the way.

import frontier { BadSetting, Content }
import ./web {
  Answer, count_of, file, front, good, hollow, news, number_after, numbered, quota_of, run,
  run_answering, skipped_as, standings_of, start, take_next,
}

fn illustrated(path: Str) -> Content {
  if path == "/" { return good(path, ["/news/1"]) }
  if path != "/news/1" { return file(path) }
  Content { ..good(path, ["/news/2"]), embedded: ["/a.png", "/b.png"] }
}

test "a larger allowance sets a crawl going again, and files still go first" {
  var crawl = start(allowance: 3)
  _ = run(edit crawl, illustrated)
  expect standings_of(crawl, ["/b.png", "/news/2"]) == ["allowance_spent", "allowance_spent"]

  before = crawl.summary()
  expect crawl.set_allowance(2) fails :bad_setting(BadSetting { name: "Allowance", least: 3, .. })
  crawl.set_allowance(3)
  expect crawl.next() is none and crawl.summary() == before

  crawl.set_allowance(4)
  expect standings_of(crawl, ["/b.png", "/news/2"]) == ["pending", "pending"]
  expect run(edit crawl, illustrated).map(fetch => fetch.address) == ["{front}b.png"]
  expect standings_of(crawl, ["/news/2"]) == ["allowance_spent"]
  expect crawl.explain().starts_with("Spent 4 of 4 fetches.\n")
}

test "an allowance can be cut to what's been spent, which counts the fetches in flight" {
  var crawl = start()
  seed = take_next(edit crawl)
  expect crawl.set_allowance(0) fails :bad_setting(_)
  crawl.set_allowance(1)
  crawl.accept(seed.id, good("/", ["/news/1"]))
  expect crawl.next() is none and standings_of(crawl, ["/news/1"]) == ["allowance_spent"]

  expect crawl.set_allowance(each(-1, (1 << 56) + 1)) fails :bad_setting(_)
  crawl.set_allowance(1 << 56)
  expect run(edit crawl, path => news(path) else good(path)).size == 500
}

fn short_links(path: Str) -> Answer {
  if number_after(path, "/go/") is some(n) { return :moved("/story/{n}") }
  :page(good(path, if path == "/" { numbered("/go/", 101)[1..] } else { [] }))
}

test "a redirect isn't dull because the allowance ran out while it was in flight" {
  var crawl = start(allowance: 33)
  _ = run_answering(edit crawl, width: 32, short_links)
  expect skipped_as(crawl, :allowance_spent) == 100
  expect not crawl.summary().groups.any(group => group.is_set_aside)

  crawl.set_allowance(1000)
  expect count_of(run_answering(edit crawl, width: 32, short_links), "/story/") == 100
}

test "it's still dull if something else would keep its target out too" {
  var crawl = start(allowance: 33)
  crawl.set_quota("a.test/story/", quota_of(ceiling: 0))
  _ = run_answering(edit crawl, width: 32, short_links)
  expect skipped_as(crawl, :over_quota) == 32 and skipped_as(crawl, :set_aside) == 68
}

fn framed_photographs(path: Str) -> Answer {
  if number_after(path, "/img/") is some(n) { return :moved("/photo/{n}.jpg") }
  :page(match path {
    "/" => Content { ..good(path), embedded: ["/frame"] }
    "/frame" => Content { ..hollow(path), embedded: copy numbered("/img/", 101)[1..] }
    else => file(path)
  })
}

test "nor is a file's redirect, so a larger allowance gets the rest of its family" {
  var crawl = start(allowance: 34)
  _ = run_answering(edit crawl, width: 32, framed_photographs)
  expect skipped_as(crawl, :allowance_spent) == 100

  crawl.set_allowance(1000)
  expect count_of(run_answering(edit crawl, width: 32, framed_photographs), "/photo/") == 100
  expect crawl.summary().spent == 202
}
