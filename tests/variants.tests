// Crawls sites with a session id, and a parameter that only sometimes makes a difference.

import frontier { Content, Crawl, Fetch, Settings }
import ./web { front, good, ignored_names, neighbors, run_overlapping, value_of }

fn is_translated(n: Int) -> Bool { n >= 15 and n % 5 == 0 }

// `sid` ends each link.
fn story(path: Str, sid: Str, has_translations: Bool = true) -> Content {
  n = value_of(path, "id") else return good(path, ["/news?id=1{sid}"])
  links = neighbors(n).map(other => "/news?id={other}{sid}") + ["/news?id={n}&lang=cy{sid}"]
  is_welsh = has_translations and is_translated(n) and path.contains("lang=cy")
  good("{if is_welsh { "stori" } else { "story" }} {n}", links)
}

// Returns the values of a parameter in those of the fetches that have `part`.
fn values_in(fetches: [Fetch], name: Str, part: Str = "") -> List<Int> {
  chosen = fetches.filter(fetch => fetch.address.contains(part))
  Set.of(chosen.filter_map(fetch => value_of(fetch.address, name))).keys()
}

test "a session id costs a site none of its translations" {
  (has_sid, width) = (each(true, false), each(1, 8))
  var crawl = Crawl.new([front], Settings { allowance: 20_000 }), served = 0
  accepted = run_overlapping(edit crawl, width, :oldest, path => {
    served += 1
    story(path, if has_sid { "&sid=x{served}" } else { "" })
  })

  expect values_in(accepted, "id").size == 500 and crawl.summary().spent <= 1500
  expect values_in(accepted, "id", "lang=cy").count(is_translated) == 98
  expect ignored_names(crawl) == if has_sid { ["sid"] } else { [] }
}

test "a language that no story is translated into is learned along with the session id" {
  var crawl = Crawl.new([front], Settings { allowance: 20_000 }), served = 0
  accepted = run_overlapping(edit crawl, each(1, 8), :oldest, path => {
    served += 1
    story(path, "&sid=x{served}", has_translations: false)
  })

  expect values_in(accepted, "id").size == 500 and crawl.summary().spent <= 700
  expect ignored_names(crawl).sorted() == ["lang", "sid"]
}

fn topic(path: Str, sid: Str) -> Content {
  n = value_of(path, "t") else return good(path, ["/topic?t=1{sid}"])
  var links = neighbors(n).map(other => "/topic?t={other}{sid}") + ["/topic?t={n}&page=1{sid}"]
  if n >= 12 and n % 3 == 0 { links.push("/topic?t={n}&page=2{sid}") }
  good("topic {n} page {value_of(path, "page") else 1}", links)
}

test "a session id costs a forum none of its topics' second pages" {
  (has_sid, width) = (each(true, false), each(1, 8))
  var crawl = Crawl.new([front], Settings { allowance: 20_000 }), served = 0
  accepted = run_overlapping(edit crawl, width, :oldest, path => {
    served += 1
    topic(path, if has_sid { "&sid=x{served}" } else { "" })
  })

  expect values_in(accepted, "t").size == 500 and crawl.summary().spent <= 1500
  expect values_in(accepted, "t", "page=2").size == 163
  expect ignored_names(crawl) == if has_sid { ["sid"] } else { [] }
}
