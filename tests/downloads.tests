// Crawls catalogs whose pages all look the same, and each lead to a document of their own.

import frontier { Content, Crawl, Settings }
import ./web {
  block, count_of, front, good, hollow, ignored_names, neighbors, numbered, run_overlapping,
  value_of,
}

fn document(subject: Str) -> Content { Content { fingerprint: [block(subject, 9000)] } }

// Serves 500 items. With a session id they link their neighbors, and else the front page links all.
fn item_page(path: Str, sid: Int?) -> Content {
  if path.starts_with("/doc/") { return document(path) }

  n = value_of(path, "id") else return good(
    path,
    if sid is some(v) { ["/view?id=1&sid=x{v}"] } else { numbered("/view?id=", 501)[1..] },
  )

  if not path.starts_with("/view") { return hollow("download", ["/doc/{n}.pdf"]) }

  var page = hollow("item")
  if sid is some(v) {
    page.links = neighbors(n).map(other => "/view?id={other}&sid=x{v}")
  }

  page.links.push("/dl?id={n}")
  page
}

test "a session id costs no document that's behind a download page" {
  var crawl = Crawl.new([front], Settings { allowance: 20_000 }), served = 0
  accepted = run_overlapping(edit crawl, each(1, 8), :oldest, path => {
    served += 1
    item_page(path, served)
  })

  expect count_of(accepted, ".pdf") == 500 and crawl.summary().spent <= 1700
  expect ignored_names(crawl) == ["sid"]
}

test "an id isn't listed if each of its pages leads to a document" {
  var crawl = Crawl.new([front], Settings { allowance: 20_000 })
  _ = run_overlapping(edit crawl, each(1, 8), :oldest, path => item_page(path, none))
  expect crawl.summary().spent == 1501 and ignored_names(crawl) == []
}
