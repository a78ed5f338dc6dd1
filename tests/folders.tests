// Crawls sites that write parameters as a folder, as in "/(S(x1))/topic.aspx".

import frontier { Content, Crawl, Settings }
import xxh
import ./web {
  block, count_of, forum_links, front, good, ignored_names, path_of, run, run_overlapping,
  topics_in, value_of,
}

// Returns 24 letters and digits.
fn session_id(served: Int) -> Text { "{xxh.xxh64("{served}").hex(16)}{served.zero_pad(8)}" }

// Serves the front page or a topic of a forum, whose links are all in `folder`.
fn page_in(folder: Str, path: Str) -> Content {
  topic = value_of(path, "t")
  good("topic {topic else 0}", forum_links(topic, 500).map(t => "{folder}/topic.aspx?t={t}"))
}

test "a forum loses no topic because its session id is in a folder" {
  (start, width) = (each("/(", "/forum/(X(1)"), each(1, 8))
  var crawl = Crawl.new([front], Settings { allowance: 20_000 }), served = 0
  var given = Set.of([copy "/"])
  accepted = run_overlapping(edit crawl, width, :oldest, path => {
    served += 1
    page = page_in("{start}S({session_id(served)}))", path)
    given.extend(page.links)
    page
  })

  expect topics_in(accepted) == 500 and crawl.summary().spent <= 800
  expect accepted.all(fetch => given.has(path_of(fetch.address)))
  expect ignored_names(crawl) == ["S"]
}

test "a style in a session's folder is fetched for each page, and costs the forum no topic" {
  var crawl = Crawl.new([front], Settings { allowance: 20_000 }), served = 0

  // This also expects each page's files to go out before any further page.
  accepted = run_overlapping(edit crawl, each(1, 8), :oldest, path => {
    if path.ends_with("/site.css") { return Content { fingerprint: [block("style", 5000)] } }

    served += 1
    folder = "/(S({session_id(served)}))"
    Content { ..page_in(folder, path), embedded: ["{folder}/site.css"] }
  })

  expect topics_in(accepted) == 500 and crawl.summary().spent <= 1500
  expect count_of(accepted, "/site.css") == served
}

test "a parameter in a folder counts if it selects the page" {
  var crawl = Crawl.new([front], Settings { allowance: 20_000 })
  fetches = run(edit crawl, path => {
    good(path, List.filled_by(if path == "/" { 300 } else { 0 }, n => "/(S({n + 1}))/report.aspx"))
  })

  expect count_of(fetches, "/report.aspx") == 300 and fetches.size == 301
  expect ignored_names(crawl) == []
}
