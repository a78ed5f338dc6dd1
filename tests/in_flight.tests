// Crawls sites that have many addresses for each page, with several fetches in flight.

import frontier { Crawl, Settings }
import ./web {
  forum_page, front, good, ignored_names, number_after, path_of, run_overlapping, topics_in,
  value_of,
}

test "a forum's topics aren't fetched over and over while they're in flight" {
  width = each(8, 32)
  var crawl = Crawl.new([front], Settings { allowance: 20_000 }), served = 0
  accepted = run_overlapping(edit crawl, width, :oldest, path => {
    served += 1
    forum_page(path, served)
  })

  expect topics_in(accepted) == 500 and crawl.summary().spent <= 800
  expect ignored_names(crawl) == ["sid"]
}

test "a topic whose first fetch fails is fetched under another session id" {
  var crawl = Crawl.new([front], Settings { allowance: 2000 }), served = 0, failed = Set<Int>()
  accepted = run_overlapping(edit crawl, 8, :oldest, path => {
    if value_of(path, "t") is some(topic) and topic % 50 == 0 and failed.add(topic) { return none }

    served += 1
    forum_page(path, served)
  })

  expect failed.size == 10 and topics_in(accepted) == 500 and crawl.summary().spent <= 800
}

test "a page isn't fetched for each of the pages that tag their links to it" {
  var crawl = Crawl.new([front], Settings { allowance: 20_000 })
  accepted = run_overlapping(edit crawl, 8, :oldest, path => {
    n = number_after(path.cut('?').0, "/news/") else return good(path, ["/news/1"])
    good("news {n}", List.filled_by(min(5, 500 - n), step => "/news/{n + 1 + step}?from={n}"))
  })

  pages = Set.of(accepted.filter_map(fetch => {
    number_after(path_of(fetch.address).cut('?').0, "/news/")
  }))

  expect pages.size == 500 and crawl.summary().spent <= 800
}
