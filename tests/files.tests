// Crawls sites whose files embed further files.

import frontier { Content, Crawl, Fetch, Settings }
import ./web {
  count_of, file, front, good, hollow, news, numbered, path_of, records_of, run, start, take_next,
}

test "a missing picture whose error page embeds further files doesn't swallow the crawl" {
  var crawl = Crawl.new([front, "https://b.test/"], Settings { allowance: 2000 })
  fetches = run(edit crawl, path => {
    if path == "/" {
      return Content { ..good(path, ["/news/1"]), embedded: ["/img/gone.png"] }
    }

    if path == "https://b.test/" { return good(path, ["/news/1"]) }
    news(path.trim_prefix("https://b.test")) else Content {
      ..hollow("not found"),
      embedded: ["css/site.css", "js/site.js", "img/logo.png"],
    }
  })

  expect count_of(fetches, "/news/") == 1000 and count_of(fetches, "/img/") <= 200
  expect fetches[1].address == "{front}img/gone.png"

  left_out = records_of(crawl).filter(record => record.status != :fetched)
  expect not left_out.is_empty()
  for record in left_out {
    expect path_of(record.address).starts_with("/img/") and record.status == :skipped
    expect record.reason is some(reason) and reason != :allowance_spent
  }
}

test "the fonts of an imported style go ahead of further pages" {
  var crawl = start()
  fetches = run(edit crawl, path => match path {
    "/" => Content { ..good(path, ["/news/1"]), embedded: ["/a.css"] }
    "/a.css" => file(path, ["b.css"])
    "/b.css" => file(path, numbered("f", 200).map(name => "{name}.woff"))
    "/news/1" => good(path)
    else => file(path)
  })

  expect fetches.size == 1 + 202 + 1 and fetches[203].address == "{front}news/1"
}

// What each file of an endless chain shows.
type Look = same | own_heading | new_beside_menu | all_new

// Files under /img/ that embed `width` further ones, for ever.
data Chain {
  look: Look,
  width: Int where 1 <= it <= 6,
  // Otherwise each file makes up addresses of its own.
  is_relative: Bool,
  // Otherwise only the front page leads into it.
  is_on_every_page: Bool,
}

fn Chain.serve(self, path: Str) -> Content {
  content = match @look {
    :same => hollow("not found")
    :own_heading => hollow(path)
    :new_beside_menu => good(path)
    :all_new => file(path)
  }

  starts = numbered(if @is_relative { "" } else { "{path}-" }, @width)
  Content { ..content, embedded: starts.map(start => "{start}/x.css") }
}

test "no endless chain of files costs the crawl a page or a real font" (
  chain: Chain,
  is_style_tiny: Bool,
  styled: u8,
) {
  set_time_limit(120s)
  styled_page = "/story/{styled % 30}"

  // Files that look new and have nothing in common have to be followed a step from each page, as an
  // imported style's fonts are.
  are_unrelated =
    chain.is_on_every_page and not chain.is_relative and chain.look is :new_beside_menu | :all_new

  allowance = 600 + if are_unrelated { 31 * chain.width } else { 0 }
  var crawl = Crawl.new([front, "https://b.test/"], Settings { allowance })
  fetches = run(edit crawl, path => {
    if path.starts_with("/img/") { return chain.serve(path) }
    if path == "/a.css" {
      return file(path, ["b.css"], if is_style_tiny { 20 } else { 500 })
    }

    if path == "/b.css" { return file(path, numbered("/font/", 40)) }
    if path.starts_with("/font/") { return file(path) }

    var page = good(path, numbered("/story/", 30))
    if path == "/" or (chain.is_on_every_page and path.starts_with("/")) {
      page.embedded.push("/img{path}/gone.png")
    }

    if path == styled_page { page.embedded.push("/a.css") }
    page
  })

  expect count_of(fetches.filter(fetch => fetch.purpose == :page), "/story/") == 60
  expect fetches.size < allowance and crawl.summary().pending == 0

  at = fetches.find_where(fetch => path_of(fetch.address) == "/a.css") else panic("it's embedded")
  next_page = fetches[at..].find_where(fetch => fetch.purpose != :file) else fetches.size - at
  expect count_of(fetches[at..at + next_page], "/font/") == 40

  // The same error page is only owed one sample, however many pictures are missing.
  if chain.is_relative and chain.look is :same | :own_heading {
    expect count_of(fetches, "/x.css") <= 20
  }
}

// Crawls a front page that embeds "/a.css" and links "/last", and returns the fetches.
fn with_style(edit crawl: Crawl, serve: fn(Str) -> Content) -> List<Fetch> {
  run(edit crawl, path => match path {
    "/" => Content { ..good(path, ["/last"]), embedded: ["/a.css"] }
    else => serve(path)
  })
}

test "a chain whose files all look new is cut off, however wide it is" {
  width = each(3, 60)
  var crawl = start()
  fetches = with_style(edit crawl, path => {
    if path == "/last" { good(path) } else { file(path, numbered("", width).map(n => "{n}/a.css")) }
  })

  expect count_of(fetches, "a.css") == 1 + width + 100 + 1
  expect crawl.summary().omissions.map(omission => omission.reason) == [:endless_files]
  expect crawl.explain().contains("in a chain that seems endless")
}

test "a style's fonts are fetched after a run of missing pictures, unless it's very long" {
  (missing, fonts) = each((199, 1000), (200, 0), (1000, 0))
  var crawl = start()
  fetches = with_style(edit crawl, path => {
    if path == "/a.css" {
      return file(path, numbered("/gone/", missing) + numbered("/font/", 1000))
    }

    if path.starts_with("/gone/") { hollow("not found") } else { file(path) }
  })

  expect count_of(fetches, "/font/") == fonts and count_of(fetches, "/gone/") == min(missing, 200)
  expect fetches.last()?.address == "{front}last"
  expect crawl.explain().contains("those like it yielded nothing new") == (fonts == 0)
}

test "a file that was left out is fetched once a page or a style wants it" {
  wanted = "/gone/99"
  last = each(
    good("last", [wanted]),
    Content { ..good("last"), embedded: [wanted] },
    Content { ..good("last"), embedded: ["/b.css"] },
  )

  var crawl = start()
  fetches = with_style(edit crawl, path => match path {
    "/a.css" => file(path, numbered("/gone/", 100), size: 20)
    "/b.css" => file(path, [wanted])
    "/last" => last
    else => hollow("not found")
  })

  expect count_of(fetches, "/gone/") == 20 + 1 and count_of(fetches, wanted) == 1
  expect crawl.look_up("{front}gone/98")?.reason == :dull_files
}

test "a waiting file isn't set aside with its family if a page or a style wants it" {
  wanted = "/gone/99"
  (links, embedded) =
    each<(List<Text>, List<Text>)>(([wanted], []), ([], [wanted]), ([], ["/b.css"]))
  var crawl = start()
  fetches = run(edit crawl, path => match path {
    "/" => Content { ..good(path, links), embedded: ["/a.css"] + embedded }
    "/a.css" => file(path, numbered("/gone/", 100), size: 20)
    "/b.css" => file(path, [wanted])
    else => hollow("not found")
  })

  expect count_of(fetches, "/gone/") == 20 + 1 and count_of(fetches, wanted) == 1
}

test "a file that was in flight brings its family back" {
  var crawl = start()
  crawl.accept(take_next(edit crawl).id, Content { ..good("front"), embedded: ["/a.css"] })
  crawl.accept(take_next(edit crawl).id, file("a", numbered("/pictures/", 100), size: 20))
  slow = take_next(edit crawl).id
  expect run(edit crawl, _ => hollow("not found")).size == 20

  crawl.accept(slow, file("a picture"))
  expect run(edit crawl, path => file(path)).size == 79
}

test "redirects count against a family, but never against a page's own files" {
  var crawl = start(), own = 0, inner = 0
  crawl.accept(take_next(edit crawl).id, Content { embedded: ["/a.css"] + numbered("/own/", 100) })
  crawl.accept(take_next(edit crawl).id, file("a", numbered("/inner/", 100), size: 20))
  while crawl.next() is some(fetch) {
    path = path_of(fetch.address)
    if path.starts_with("/own/") {
      crawl.redirect(fetch.id, "/cdn{path}")
    } else if path.starts_with("/inner/") {
      crawl.redirect(fetch.id, "/")
      inner += 1
    } else {
      crawl.accept(fetch.id, file("the same picture"))
      own += 1
    }
  }

  expect own == 100 and inner == 20
}

test "a page isn't lost because a chain of files named it too far down" {
  var crawl = Crawl.new([front], Settings { allowance: 100, max_nesting: 0 })
  _ = run(edit crawl, path => match path {
    "/" => Content { ..good(path, ["/next"]), embedded: ["/frame"] }
    "/frame" => file(path, ["/about", "//b.test/about"])
    "/next" => good(path, ["/about", "//b.test/about"])
    "/about" => good(path, ["/history"])
    else => good(path)
  })

  expect crawl.look_up("{front}about")?.status == :fetched
  expect crawl.look_up("{front}history")?.status == :fetched
  expect crawl.look_up("https://b.test/about")?.status == :fetched
}

test "a file on another host isn't set aside with its family if a page linked it first" {
  wanted = "https://cdn.test/map.png"
  var crawl = start()
  _ = run(edit crawl, path => match path {
    "/" => Content { ..good(path, [wanted]), embedded: ["/a.css"] }
    "/a.css" => file(path, numbered("/gone/", 100) + [wanted], size: 20)
    else => hollow("not found")
  })

  expect crawl.look_up(wanted)?.status == :fetched
}

test "a serial isn't cut short because each part also shows the next in a frame" {
  var crawl = start()
  fetches = run(edit crawl, path => {
    part = news(path) else good(path, ["/news/1"])
    Content { ..part, embedded: part.links }
  })

  expect count_of(fetches, "/news/") == 500
}
