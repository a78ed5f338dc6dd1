import frontier { Crawl }
import ./web { article, hollow, home, number_after, numbered, quick }

// Crawls to the end, and returns how many articles it got. The home page has `links`, and
// `target_of` says where an address redirects to, if it does.
fn articles_fetched(edit crawl: Crawl, links: [Text], target_of: fn(Str) -> Text?) -> Int {
  var articles = 0
  while crawl.next() is some(fetch) {
    if fetch.address == home {
      crawl.accept(fetch.id, article("home", links))
    } else if target_of(fetch.address) is some(target) {
      crawl.redirect(fetch.id, target)
    } else if fetch.address.contains("/login") {
      crawl.accept(fetch.id, hollow("login"))
    } else {
      crawl.accept(fetch.id, article(fetch.address))
      articles += 1
    }
  }

  articles
}

test "a site that redirects every link to https, and then to www, loses no pages" {
  var crawl = Crawl.new([home], quick())
  articles = articles_fetched(edit crawl, numbered("/news/", 100), address => {
    if address.strip_prefix("http://") is some(rest) { return "https://{rest}" }
    "https://www.a.test{try address.strip_prefix("https://a.test")}"
  })

  expect articles == 100
}

test "an endless chain of redirects is set aside" {
  var crawl = Crawl.new([home], quick())
  _ = articles_fetched(edit crawl, ["/go/0"], address => {
    "/go/{(try number_after(address, "{home}go/")) + 1}"
  })

  expect crawl.summary().spent == 1 + 8 + 5
}

test "redirects that lead to nothing new are set aside" {
  target = each("/", "//b.test/", "/login?return=")
  var crawl = Crawl.new([home], quick())
  _ = articles_fetched(edit crawl, numbered("/go/", 100), address => {
    n = try number_after(address, "{home}go/")
    if target == "/" { "/" } else { "{target}{n}" }
  })

  expect crawl.look_up("{home}go/99")?.reason == :set_aside
}
