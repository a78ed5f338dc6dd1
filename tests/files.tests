// Crawls sites whose files embed further files.

import frontier { Content, Crawl, Settings }
import ./web { block, count_of, front, good, hollow, news, numbered, path_of, records_of, run }

fn file(subject: Str, embedded: [Text] = [], size: u64 = 500) -> Content {
  Content { embedded: copy embedded, fingerprint: [block(subject, size)] }
}

test "a missing picture whose error page embeds further files doesn't swallow the crawl" {
  var crawl = Crawl.new([front, "https://b.test/"], Settings { allowance: 2000 })
  fetches = run(edit crawl, path => {
    if path == "/" {
      return Content { ..good(path, ["/news/1"]), embedded: ["/img/gone.png"] }
    }

    if path == "https://b.test/" { return good(path, ["/news/1"]) }
    news(path.trim_prefix("https://b.test")) else Content {
      ..hollow("not found"),
      embedded: ["css/site.css", "js/site.js", "img/logo.png"],
    }
  })

  expect count_of(fetches, "/news/") == 1000 and count_of(fetches, "/img/") <= 200
  expect fetches[1].address == "{front}img/gone.png"

  left_out = records_of(crawl).filter(record => record.status != :fetched)
  expect not left_out.is_empty()
  for record in left_out {
    expect path_of(record.address).starts_with("/img/") and record.status == :skipped
    expect record.reason is some(reason) and reason != :allowance_spent
  }
}

test "the fonts of an imported style go ahead of further pages" {
  var crawl = Crawl.new([front], Settings { allowance: 20_000 })
  fetches = run(edit crawl, path => match path {
    "/" => Content { ..good(path, ["/news/1"]), embedded: ["/a.css"] }
    "/a.css" => file(path, ["b.css"])
    "/b.css" => file(path, numbered("f", 200).map(name => "{name}.woff"))
    "/news/1" => good(path)
    else => file(path)
  })

  expect fetches.size == 1 + 202 + 1 and fetches[203].address == "{front}news/1"
}

// What each file of an endless chain shows.
type Look = same | own_heading | new_beside_menu | all_new

// Files under /img/ that embed `width` further ones, for ever.
data Chain {
  look: Look,
  width: Int where 1 <= it <= 6,
  // Otherwise each file makes up addresses of its own.
  is_relative: Bool,
  // Otherwise only the front page leads into it.
  is_on_every_page: Bool,
}

fn Chain.serve(self, path: Str) -> Content {
  content = match @look {
    :same => hollow("not found")
    :own_heading => hollow(path)
    :new_beside_menu => good(path)
    :all_new => file(path)
  }

  starts = numbered(if @is_relative { "" } else { "{path}-" }, @width)
  Content { ..content, embedded: starts.map(start => "{start}/x.css") }
}

test "no endless chain of files costs the crawl a page or a real font" (
  chain: Chain,
  is_style_tiny: Bool,
  styled: u8,
) {
  set_time_limit(120s)
  styled_page = "/story/{styled % 30}"
  var crawl = Crawl.new([front, "https://b.test/"], Settings { allowance: 600 })
  fetches = run(edit crawl, path => {
    if path.starts_with("/img/") { return chain.serve(path) }
    if path == "/a.css" {
      return file(path, ["b.css"], if is_style_tiny { 20 } else { 500 })
    }

    if path == "/b.css" { return file(path, numbered("/font/", 40)) }
    if path.starts_with("/font/") { return file(path) }

    var page = good(path, numbered("/story/", 30))
    if path == "/" or (chain.is_on_every_page and path.starts_with("/")) {
      page.embedded.push("/img{path}/gone.png")
    }

    if path == styled_page { page.embedded.push("/a.css") }
    page
  })

  expect count_of(fetches.filter(fetch => fetch.purpose == :page), "/story/") == 60
  expect fetches.size < 600 and crawl.summary().pending == 0

  at = fetches.find_where(fetch => path_of(fetch.address) == "/a.css") else panic("it's embedded")
  next_page = fetches[at..].find_where(fetch => fetch.purpose != :file) else fetches.size - at
  expect count_of(fetches[at..at + next_page], "/font/") == 40

  // The same error page is only owed one sample, however many pictures are missing.
  if chain.is_relative and chain.look is :same | :own_heading {
    expect count_of(fetches, "/x.css") <= 20
  }
}
