// Makes the library's calls one at a time, and checks each answer.

import frontier { BadSetting, Content, Crawl, Problem, Reason, Record, Settings }
import ./web { front, start, take_next }

fn Crawl.visit(edit self, expected: Str, content: Content = Content {}) {
  id = take_next(edit self, expected).id
  @accept(id, content)
}

fn Crawl.reason(self, text: Str) -> Reason? { @look_up(text)?.reason }

test "a page's files go ahead of pages that were found earlier, wherever they're served from" {
  var crawl = start()
  crawl.visit(front, Content { links: ["a", "b"] })
  crawl.visit("https://a.test/a", Content { embedded: ["//cdn.test/a.css", "a.png"] })
  crawl.visit("https://cdn.test/a.css", Content { embedded: ["font.woff"] })
  crawl.visit("https://a.test/a.png")
  crawl.visit("https://cdn.test/font.woff")
  crawl.visit("https://a.test/b")
  expect crawl.next() is none
}

test "a link that's later embedded goes first, and only once" {
  var crawl = start()
  crawl.visit(front, Content { links: ["a", "b", "big.png", "//cdn.test/c.png"] })
  expect crawl.reason("https://cdn.test/c.png") == :other_site
  crawl.visit("https://a.test/a", Content { embedded: ["big.png", "//cdn.test/c.png", "big.png"] })
  crawl.visit("https://a.test/big.png")
  crawl.visit("https://cdn.test/c.png")
  crawl.visit("https://a.test/b", Content { links: ["/", "a#top"], embedded: ["big.png"] })
  expect crawl.next() is none
}

test "a file that redirects is still a file, and a page that does is still a page" {
  var crawl = start()
  crawl.visit(front, Content { links: ["moved"], embedded: ["a.png"] })
  file = take_next(edit crawl, "https://a.test/a.png").id
  crawl.redirect(file, "//cdn.test/a.png")
  crawl.visit("https://cdn.test/a.png")
  page = take_next(edit crawl, "https://a.test/moved").id
  crawl.redirect(page, "//b.test/")
  expect crawl.next() is none and crawl.reason("https://b.test") == :other_site
}

test "an endless chain of embedded files is cut off, until a page embeds the rest itself" {
  var crawl = Crawl.new([front], Settings { allowance: 100, max_nesting: 1 })
  crawl.visit(front, Content { links: ["a"], embedded: ["1.css"] })
  crawl.visit("https://a.test/1.css", Content { embedded: ["2.css"] })
  crawl.visit("https://a.test/2.css", Content { embedded: ["3.css"] })
  expect crawl.reason("https://a.test/3.css") == :nested_too_deeply
  crawl.visit("https://a.test/a", Content { embedded: ["3.css"] })
  crawl.visit("https://a.test/3.css")
}

test "each address that's left out has its reason" {
  var crawl = start(allowance: 2)
  crawl.visit(front, Content { links: ["gone", "late", "mailto:a@a.test", "http://", "//b.test"] })
  expect crawl.look_up("https://a.test/late")?.status == :pending
  id = take_next(edit crawl, "https://a.test/gone").id
  crawl.give_up(id, "404")

  expect crawl.next() is none
  expect crawl.look_up("HTTPS://a.test:443/gone#x") == Record {
    address: "https://a.test/gone",
    status: :skipped,
    reason: :fetch_failed,
    group: "a.test/*",
    detail: "404",
    found_on: front,
  }

  expect crawl.reason("https://a.test/late") == :allowance_spent
  expect crawl.reason("mailto:a@a.test") == :not_web
  expect crawl.reason("http://") == :malformed
  expect crawl.reason("https://b.test/") == :other_site
  expect crawl.discovered() == 6 and crawl.record(6) is none and crawl.record(-1) is none
}

test "a fetch can only be reported once, and only after it's handed out" {
  var crawl = start()
  expect crawl.accept(0, Content {}) fails :not_in_flight(0)
  crawl.visit(front)
  expect crawl.accept(0, Content { links: ["a"] }) fails :not_in_flight(0)
  expect crawl.redirect(-1, "a") fails :not_in_flight(-1)
  expect crawl.give_up(7, "late") fails :not_in_flight(7)
  expect crawl.discovered() == 1
}

expect "{Problem.bad_seed("a.test")}" == "the seed a.test isn't a whole http or https address"
expect "{Problem.not_in_flight(7)}" == "fetch 7 wasn't handed out, or was already reported"
expect "{Problem.floor_above_ceiling}" == "a quota's floor can't be above its ceiling"

expect "{Problem.bad_section("a.test")}"
  == "the section a.test doesn't begin with one of the crawl's sites and a slash"

expect "{Problem.bad_setting(BadSetting { name: "MinSample", least: 1, most: 9 })}"
  == "MinSample must be from 1 to 9"

test "any settings either start a crawl or are refused" (settings: Settings) {
  // A generated list of endings is nearly always refused, so the rest are also tried without it.
  tried = each(settings, Settings { ..settings, unwanted: [] })
  var crawl = Crawl.new([front], tried) catch :bad_setting(_) | :bad_ending(_) { return }
  expect (crawl.next() is none) == (settings.allowance == 0)
}

test "no crawl starts with a bad ending, and the first one is quoted" {
  bad = each("mp4", ".", ".tar.gz", ".abcdefghi", ".mp4 ", ".é", "")
  settings = Settings { allowance: 1, unwanted: [".iso", bad, "zip"] }
  _ = Crawl.new([front], settings) catch :bad_ending(entry) {
    expect entry == bad
    return
  }

  expect false
}

expect Crawl.new([front], Settings { allowance: 1, unwanted: [".7z", ".abcdefgh", ".7z"] })
    .discovered()
  == 1

expect "{Problem.bad_ending(".mp4 ")}"
  == "the unwanted ending \".mp4 \" isn't a dot and then 1 to 8 ASCII letters or digits"

test "the first bad setting is the one that's named" {
  settings = Settings { allowance: 1 << 56, min_sample: 0, max_nesting: -1, unwanted: ["mp4"] }
  expect Crawl.new([front], settings) fails :bad_setting(BadSetting {
    name: "MinSample",
    least: 1,
    ..,
  })
}

test "a seed has to be a whole address, and counts once" {
  expect Crawl.new(["a.test"], Settings { allowance: 1 }) fails :bad_seed("a.test")
  expect Crawl.new([front, "https://A.test"], Settings { allowance: 1 }).discovered() == 1
}

test "pictures whose addresses have too few or too many slashes are fetched as a browser would" {
  var crawl = Crawl.new(["https://a.test/x/y"], Settings { allowance: 20_000 })
  pictures: List<(Text, Text)> = [
    ("https:/a.png", "https://a.test/a.png"),
    ("https:b.png", "https://a.test/x/b.png"),
    ("///a.test/c.png", "https://a.test/c.png"),
    ("https:///a.test/d.png", "https://a.test/d.png"),
    ("http:/b.test/e.png", "http://b.test/e.png"),
    ("http:b.test/f.png", "http://b.test/f.png"),
    ("https:/b.test/g.png", "https://a.test/b.test/g.png"),
  ]

  embedded = pictures.map(picture => picture.0) + ["http://", "///"]
  crawl.visit("https://a.test/x/y", Content { embedded })
  for (_, expected) in pictures {
    expect crawl.next() is some(fetch) and fetch.address == expected and fetch.purpose == :file
  }

  expect crawl.next() is none
  expect crawl.reason("http://") == :malformed and crawl.reason("///") == :malformed
}

test "links and redirects with too few slashes are followed as a browser would" {
  var crawl = start()
  crawl.visit(front, Content { links: ["http:a.test/a"] })
  id = take_next(edit crawl, "http://a.test/a").id
  crawl.redirect(id, "http:/b")
  crawl.visit("http://a.test/b")
}

test "a seed isn't repaired" {
  seed = each("https:/a.test/", "https:a.test/", "https:///a.test/", "///a.test/")
  expect Crawl.new([seed], Settings { allowance: 1 }) fails :bad_seed(_)
}
