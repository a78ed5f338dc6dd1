import frontier { Content, Crawl, Settings }
import ./web {
  count_of, front, good, hollow, news, number_after, numbered, path_of, productive_in, quick,
  run_answering, start, take_next, whole,
}

// Crawls to the end, and returns how many articles it got. The front page has `links`, and
// `target_of` says where a whole address redirects to, if it does.
fn articles_fetched(edit crawl: Crawl, links: [Text], target_of: fn(Str) -> Text?) -> Int {
  var articles = 0
  _ = run_answering(edit crawl, path => {
    if path_of(path) == "/" { return :page(good("front", links)) }
    if target_of(whole(path)) is some(target) { return :moved(target) }
    if path.contains("/login") { return :page(hollow("login")) }

    articles += 1
    :page(good(path))
  })

  articles
}

test "a site that redirects every link to https, and then to www, loses no pages" {
  var crawl = Crawl.new(["http://a.test/"], quick())
  articles = articles_fetched(edit crawl, numbered("/news/", 100), address => {
    if address.strip_prefix("http://") is some(rest) { return "https://{rest}" }
    "https://www.a.test{try address.strip_prefix("https://a.test")}"
  })

  expect articles == 100
}

test "an endless chain of redirects is set aside" {
  var crawl = Crawl.new([front], quick())
  _ = articles_fetched(edit crawl, ["/go/0"], address => {
    "/go/{(try number_after(address, "{front}go/")) + 1}"
  })

  expect crawl.summary().spent == 1 + 8 + 5
}

test "redirects that lead to nothing new are set aside" {
  target = each("/", "//b.test/", "/login?return=")
  var crawl = Crawl.new([front], quick())
  _ = articles_fetched(edit crawl, numbered("/go/", 100), address => {
    n = try number_after(address, "{front}go/")
    if target == "/" { "/" } else { "{target}{n}" }
  })

  expect crawl.look_up("{front}go/99")?.reason == :set_aside
}

test "a list is kept going by items that it reaches through redirects" {
  has_two = each(false, true)
  var crawl = start()
  accepted = run_answering(edit crawl, path => {
    if path == "/" { return :page(good(path, ["/list/1"])) }
    if number_after(path, "/list/") is some(n) {
      items = numbered("/item/{n}", 10)
      return :page(hollow(path, if n < 100 { items + ["/list/{n + 1}"] } else { items }))
    }

    if path.ends_with("/") { return :page(good(path)) }
    if has_two and path.starts_with("/item/") { return :moved("/moved{path}") }
    :moved("{path.trim_prefix("/moved")}/")
  })

  expect count_of(accepted, "/list/") == 100 and count_of(accepted, "/item/") == 1000
  expect productive_in(crawl, `a.test/list/{n}`) == 100
}

test "an endless calendar isn't kept going by its redirects" {
  var crawl = start()
  accepted = run_answering(edit crawl, path => {
    if path == "/" { return :page(good(path, ["/news/1", "/cal/1"])) }
    n = number_after(path.trim_suffix("/"), "/cal/")
      else return :page(news(path) else panic("there's only news and a calendar"))

    if path.ends_with("/") { :page(hollow(path, ["/cal/{n + 1}"])) } else { :moved("{path}/") }
  })

  expect count_of(accepted, "/news/") == 500 and crawl.summary().spent <= 650
}

// How many redirects stand before an item.
type Hops = Int where 0 <= it <= 4

data Item { hops: Hops, is_good: Bool }

// Each of a list's pages links some items.
type Listing = List<List<Item>> where it.size <= 12

test "a page yields new material exactly when one of its items is good, however it's reached" (
  listing: Listing,
  are_items_linked: Bool,
) {
  // Nothing is set aside, so that every item is fetched.
  var crawl = Crawl.new([front], Settings { allowance: 100_000, min_sample: 100_000 })
  _ = run_answering(edit crawl, path => {
    if path == "/" { return :page(good(path, numbered("/list/", listing.size))) }
    if number_after(path, "/list/") is some(n) {
      return :page(hollow(path, List.filled_by(listing[n].size, at => "/hop/{n}/{at}/0")))
    }

    numbers = path.split('/').filter_map(piece => piece.to_int())
    (n, at) = (numbers[0], numbers[1])
    item = listing[n][at]
    if numbers[2] < item.hops { return :moved("/hop/{n}/{at}/{numbers[2] + 1}") }

    // An item may find the next one's own address before the list's link has got there.
    var links = List<Text>()
    if are_items_linked and listing[n].get(at + 1) is some(next) {
      links.push("/hop/{n}/{at + 1}/{next.hops}")
    }

    :page(if item.is_good { good(path, links) } else { hollow(path, links) })
  })

  expect (productive_in(crawl, `a.test/list/{n}`) else 0)
    == listing.count(items => items.any(item => item.is_good))
}

test "a loop of redirects ends" {
  size = each(1, 2, 3)
  var crawl = Crawl.new([front], quick())
  accepted = run_answering(edit crawl, path => {
    if path == "/" { return :page(good(path, numbered("/go/", size) + ["/in"])) }
    if path == "/in" { return :moved("/go/0") }
    :moved("/go/{((number_after(path, "/go/") else 0) + 1) % size}")
  })

  expect accepted.size == 1 and crawl.summary().spent == 2 + size
}

// Why a picture was asked for before a page embedded it.
type Earlier = linked | in_a_style

test "a page gets the picture that its file redirects to, though that had gone out for another reason" {
  (earlier, is_reported_first) = (each(Earlier.all), each(true, false))
  var crawl = Crawl.new([front], Settings { allowance: 100, min_sample: 1 })
  crawl.accept(take_next(edit crawl).id, match earlier {
    :linked => good("front", ["/photo", "/story"])
    :in_a_style => Content { ..good("front", ["/story"]), embedded: ["/a.css"] }
  })

  if earlier == :in_a_style {
    crawl.accept(take_next(edit crawl).id, Content { embedded: ["/photo", "/dull"] })
  }

  photo = take_next(edit crawl).id
  if earlier == :in_a_style { crawl.accept(take_next(edit crawl).id, Content {}) }
  story = take_next(edit crawl).id

  if is_reported_first { crawl.redirect(photo, "//cdn.test/photo") }
  crawl.accept(story, Content { ..good("story", ["/later"]), embedded: ["/photo"] })
  if not is_reported_first { crawl.redirect(photo, "//cdn.test/photo") }

  expect crawl.next() is some(fetch)
    and fetch.address == "https://cdn.test/photo"
    and fetch.purpose == :file
}
