import frontier { Content, Crawl, Settings }
import ./web {
  Order, Width, count_of, front, good, hollow, news, number_after, numbered, path_of, quick, run,
  run_answering, start,
}

// Two endless calendars, beside `stories` pages of news.
fn with_calendars(path: Str, stories: Size) -> Content {
  if number_after(path, "/month/") is some(n) { return hollow(path, ["/month/{n + 1}"]) }
  if number_after(path, "/week/") is some(n) { return hollow(path, ["/week/{n + 1}"]) }
  if path != "/" { return good(path) }
  good(path, numbered("/news/", stories) + ["/month/0", "/week/0"])
}

test "set-aside groups take turns at one fetch for every ten others" {
  var crawl = Crawl.new([front], Settings { ..quick(), sample_every: 10 })
  fetches = run(edit crawl, path => with_calendars(path, 220))
  last = fetches.last_items(111)[..110]
  samples = last.filter(fetch => fetch.purpose == :sample)

  expect count_of(samples, "/month/") == 5 and count_of(samples, "/week/") == 5
  expect count_of(fetches, "/news/") == 220
}

test "a crawl with nothing else to do takes a few last samples, and ends with allowance to spare" {
  var crawl = Crawl.new([front], Settings { ..quick(), closing_samples: 3 })
  fetches = run(edit crawl, path => with_calendars(path, 0))
  expect count_of(fetches, "/month/") == 5 + 3 and count_of(fetches, "/week/") == 5 + 3
  expect fetches.count(fetch => fetch.purpose == :sample) == 6
}

test "a sample that finds something brings its group back" {
  var crawl = Crawl.new([front], Settings { ..quick(), closing_samples: 3 })
  fetches = run(edit crawl, path => {
    n = number_after(path, "/item/") else return good(path, numbered("/item/", 200))
    if n < 8 { hollow("withdrawn") } else { good(path) }
  })

  expect fetches[6].purpose == :sample
  expect count_of(fetches, "/item/") == 200
}

test "a set-aside page is fetched if another page embeds it, and isn't sampled again" {
  var crawl = Crawl.new([front], Settings { ..quick(), closing_samples: 3 })
  fetches = run(edit crawl, path => {
    if path == "/" {
      return good(path, numbered("/map/", 6) + numbered("/news/", 40))
    }

    if path == "/news/39" { return Content { ..good(path), embedded: ["/map/5"] } }
    if path.starts_with("/map/") { hollow("map") } else { good(path) }
  })

  expect fetches.last()?.address == "{front}map/5" and fetches.last()?.purpose == :file
  expect count_of(fetches, "/map/5") == 1
}

test "a sample brings its group back though the site redirects every link to https" {
  var crawl = start()
  stories = numbered("http://a.test/news/", 500)
  accepted = run_answering(edit crawl, path => {
    if path.starts_with("http:") { return :moved("https://a.test{path_of(path)}") }
    if number_after(path, "/news/") is some(n) {
      return :page(if n < 30 { hollow("withdrawn") } else { good(path) })
    }

    // The good stories are only found once the withdrawn ones have got their group set aside.
    n = number_after(path, "/list/") else return :page(good(path, stories[..30] + ["/list/0"]))
    :page(good(path, if n < 100 { ["/list/{n + 1}"] } else { copy stories[30..] }))
  })

  expect count_of(accepted, "/news/") == 500
}

// The folders that a link to a month passes through. A month itself is in "month".
table Hop | folder: Str {
  own     | "month"
  go      | "go"
  out     | "out"
}

type Hops = List<Hop> where it.size <= 8
type Samples = Int where 0 <= it <= 5

test "samples reach as far into a calendar with redirects as without" (
  hops: Hops,
  closing_samples: Samples,
) {
  // The events only start with the last month that a sample is owed.
  first_event = 5 + closing_samples - 1
  folders = hops.map(hop => hop.folder) + ["month"]
  var crawl = Crawl.new([front], Settings { ..quick(), closing_samples })
  accepted = run_answering(edit crawl, path => {
    numbers = path.split('/').filter_map(piece => piece.to_int())
    [n, hop] = numbers else return :page(good(path, ["/{folders[0]}/0/0"]))
    if hop < hops.size { return :moved("/{folders[hop + 1]}/{n}/{hop + 1}") }

    links: List<Text> = ["/{folders[0]}/{min(n + 1, 29)}/0"]
    :page(if n < first_event { hollow(path, links) } else { good(path, links) })
  })

  expect count_of(accepted, "/month") == 30
}

test "a sample isn't followed down an endless chain of redirects" {
  var crawl = start()
  accepted = run_answering(edit crawl, path => {
    n = number_after(path, "/cal/")
      else return :page(news(path) else good(path, ["/news/1", "/cal/1"]))
    if n <= 20 { :page(hollow(path, ["/cal/{n + 1}"])) } else { :moved("/cal/{n + 1}") }
  })

  expect count_of(accepted, "/news/") == 500 and crawl.summary().spent <= 600
}

// A calendar whose months, after the first few, each redirect to the next for ever.
data Chain {
  dull_months: Int where 0 <= it <= 12,
  // The months take turns at being in these.
  folders: List<Hop> where 1 <= it.size <= 3,
  has_parameter: Bool,
}

fn Chain.address(self, n: Int) -> Text {
  "/{@folders[n % @folders.size].folder}{if @has_parameter { "?n=" } else { "/" }}{n}"
}

type Nesting = Int where 0 <= it <= 12

test "each sample of an endless chain costs at most MaxNesting further fetches" (
  chain: Chain,
  max_nesting: Nesting,
  width: Width,
  order: Order,
) {
  set_time_limit(120s)
  settings = Settings {
    ..quick(allowance: 2000),
    sample_every: 20,
    closing_samples: 3,
    max_nesting,
  }

  var crawl = Crawl.new([front], settings), months = 0
  accepted = run_answering(edit crawl, width, order, path => {
    if path == "/" {
      return :page(good(path, numbered("/news/", 100) + [chain.address(0)]))
    }

    if path.starts_with("/news/") { return :page(good(path)) }

    months += 1
    next = chain.address(months)
    if months <= chain.dull_months { :page(hollow(path, [next])) } else { :moved(next) }
  })

  // Each group has its minimum sample and its closing ones, and they share one for every 20 pages.
  // Months that look the same may have a group of repeats, beside those of their folders.
  groups = crawl.summary().groups.count(group => not ["a.test/", `a.test/news/{n}`].has(group.name))
  samples = 3 * groups + (100 + months) / 20
  expect count_of(accepted, "/news/") == 100 and crawl.summary().spent < 2000
  expect months <= max_nesting + 5 * groups + samples * (1 + max_nesting)
}
