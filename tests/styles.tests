// Crawls pages whose files' addresses have parameters.

import frontier { Content, Crawl, Settings }
import ./web {
  block, count_of, forum_page, front, good, hollow, ignored_names, run, run_overlapping, topics_in,
  value_of,
}

fn file(subject: Str, size: u64) -> Content { Content { fingerprint: [block(subject, size)] } }

test "a forum's session id is learned though its style's address has it" {
  var crawl = Crawl.new([front], Settings { allowance: 20_000 }), served = 0
  accepted = run_overlapping(edit crawl, 1, :oldest, path => {
    if path.starts_with("/style.php") { return file("style", 5000) }

    served += 1
    Content { ..forum_page(path, served), embedded: ["/style.php?sid={served}"] }
  })

  expect topics_in(accepted) == 500 and accepted.size <= 1500
  expect count_of(accepted, "/style.php") == served and ignored_names(crawl) == ["sid"]
}

test "a gallery's id counts if it selects the picture" {
  var crawl = Crawl.new([front], Settings { allowance: 20_000 })
  fetches = run(edit crawl, path => {
    if path.starts_with("/img") { return file(path, 9000) }

    n = value_of(path, "id") else return good(path, ["/photo?id=1"])
    links: List<Text> = if n < 300 { ["/photo?id={n + 1}"] } else { [] }
    Content { ..hollow(path, links), embedded: ["/img?id={n}"] }
  })

  expect count_of(fetches, "/img") == 300 and fetches.size == 601 and ignored_names(crawl) == []
}
