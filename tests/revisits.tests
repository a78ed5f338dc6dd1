// Crawls sites that have several addresses for a page, where comparing pages can't show that. The
// copies mustn't crowd out the pages that are yet to be fetched.

import frontier { Crawl, Settings }
import ./web { count_of, front, good, news, numbered, path_of, run_answering }

test "the news isn't cut short by a story that links older ones as http://www" {
  (is_redirected, width) = (each(false, true), each(1, 8))
  var crawl = Crawl.new([front], Settings { allowance: 20_000 })
  accepted = run_answering(edit crawl, width, :oldest, address => {
    path = path_of(address)
    if is_redirected and not address.starts_with(front) { return :moved("https://a.test{path}") }

    var page = news(path) else good(path, ["/news/0"])
    if path == "/news/100" {
      page.links = numbered("http://www.a.test/news/", 60) + page.links
    }

    :page(page)
  })

  expect count_of(accepted, "{front}news/") == 501
}
