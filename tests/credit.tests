// Crawls sites whose new material lies behind pages that have no words of their own.

import frontier { Content, Crawl, Settings }
import ./web { count_of, front, good, hollow, number_after, numbered, picture, run }

test "a list with no words is kept going by items that only have a picture" {
  var crawl = Crawl.new([front], Settings { allowance: 20_000 })
  fetches = run(edit crawl, path => {
    if path == "/" { return good(path, ["/list/1"]) }
    if path.starts_with("/img/") { return picture(path) }
    n = number_after(path, "/list/")
      else return Content { ..hollow(path), embedded: ["/img{path}"] }
    hollow(path, numbered("/photo/{n}/", 5) + ["/list/{min(n + 1, 100)}"])
  })

  expect count_of(fetches, "/img/") == 500
}

test "a journal's issues are kept going by articles that are two links away" {
  var crawl = Crawl.new([front], Settings { allowance: 20_000 })
  fetches = run(edit crawl, path => {
    if path == "/" { return good(path, numbered("/issue/", 100)) }
    if number_after(path, "/issue/") is some(n) { return hollow(path, ["/contents/{n}"]) }
    n = number_after(path, "/contents/") else return good(path)
    hollow(path, numbered("/article/{n}/", 3))
  })

  expect count_of(fetches, "/article/") == 300
}
