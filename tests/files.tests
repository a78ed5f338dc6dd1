// Crawls sites whose files embed further files.

import frontier { Content, Crawl, Settings }
import ./web { block, count_of, front, good, hollow, news, numbered, path_of, records_of, run }

fn file(subject: Str, embedded: [Text] = [], size: u64 = 500) -> Content {
  Content { embedded: copy embedded, fingerprint: [block(subject, size)] }
}

test "a missing picture whose error page embeds further files doesn't swallow the crawl" {
  var crawl = Crawl.new([front, "https://b.test/"], Settings { allowance: 2000 })
  fetches = run(edit crawl, path => {
    if path == "/" {
      return Content { ..good(path, ["/news/1"]), embedded: ["/img/gone.png"] }
    }

    if path == "https://b.test/" { return good(path, ["/news/1"]) }
    news(path.trim_prefix("https://b.test")) else Content {
      ..hollow("not found"),
      embedded: ["css/site.css", "js/site.js", "img/logo.png"],
    }
  })

  expect count_of(fetches, "/news/") == 1000 and count_of(fetches, "/img/") <= 200
  expect fetches[1].address == "{front}img/gone.png"

  left_out = records_of(crawl).filter(record => record.status != :fetched)
  expect not left_out.is_empty()
  for record in left_out {
    expect path_of(record.address).starts_with("/img/") and record.status == :skipped
    expect record.reason is some(reason) and reason != :allowance_spent
  }
}

test "the fonts of an imported style go ahead of further pages" {
  var crawl = Crawl.new([front], Settings { allowance: 20_000 })
  fetches = run(edit crawl, path => match path {
    "/" => Content { ..good(path, ["/news/1"]), embedded: ["/a.css"] }
    "/a.css" => file(path, ["b.css"])
    "/b.css" => file(path, numbered("f", 200).map(name => "{name}.woff"))
    "/news/1" => good(path)
    else => file(path)
  })

  expect fetches.size == 1 + 202 + 1 and fetches[203].address == "{front}news/1"
}
