// Crawls lists whose pages share their words, and lead to different items.

import frontier { Content, Crawl, Settings }
import ./web {
  block, count_of, front, good, hollow, ignored_names, numbered, run, run_overlapping, value_of,
}

// Page `n` of a list, with its ten items and the numbers of the pages that it links.
fn list_page(list: Int, n: Int, size: Int, address_of: fn(Int) -> Text) -> Content {
  items = List.filled_by(10, at => "/item/{1000 * list + 10 * n + at}")
  others = [1, n - 1, n + 1].filter(other => 1 <= other <= size).map(address_of)
  var page = hollow("{list} {n}", items + others)
  page.fingerprint.push(block("introduction {list}", 300))
  page
}

test "a list's page number counts, though its pages share an introduction" {
  var crawl = Crawl.new([front], Settings { allowance: 20_000 }), served = 0
  fetches = run(edit crawl, path => {
    served += 1
    if path == "/" { return good(path, ["/list"]) }
    if path.starts_with("/item/") { return good(path) }
    list_page(0, value_of(path, "page") else 1, 100, n => "/list?page={n}&sid={served}")
  })

  expect count_of(fetches, "/item/") == 1000 and fetches.size <= 1300
  expect ignored_names(crawl) == ["sid"]
}

fn category_address(list: Int, n: Int, sid: Int?) -> Text {
  "/list.php?cat={list}&page={n}{if sid is some(id) { "&sid={id}" } else { "" }}"
}

test "the page number of ten categories counts, though each has its own introduction" {
  (has_sid, width) = (each(true, false), each(1, 8))
  var crawl = Crawl.new([front], Settings { allowance: 20_000 }), served = 0
  accepted = run_overlapping(edit crawl, width, :oldest, path => {
    served += 1
    sid = if has_sid { served } else { none }
    if path == "/" {
      return good(path, List.filled_by(10, at => category_address(at + 1, 1, sid)))
    }

    list = value_of(path, "cat") else return good(path)
    list_page(list, value_of(path, "page") else 1, 20, n => category_address(list, n, sid))
  })

  expect count_of(accepted, "/item/") == 2000 and accepted.size <= 2500
  expect ignored_names(crawl) == if has_sid { ["sid"] } else { [] }
}
