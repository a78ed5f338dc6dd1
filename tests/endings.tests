// Crawls sites whose films and scans aren't wanted.

import frontier { Content, Crawl, Fetch, Record, Settings }
import ./web {
  file, front, good, number_after, numbered, path_of, quota_of, run, run_answering, skipped_as,
  standings_of, start,
}

const films_and_scans: List<Text> = [".mp4", ".tif"]

fn talks(path: Str) -> Content {
  if path == "/" { return good(path, ["/talks/1"]) }
  n = number_after(path, "/talks/") else return file(path)
  var page = good(path, ["/talks/{n}.mp4", "/scans/{n}.tif"])
  if n < 200 { page.links.push("/talks/{n + 1}") }
  page
}

test "unwanted downloads cost no fetch and have no group" {
  var unfiltered = start(), crawl = start(unwanted: films_and_scans)
  expect run(edit unfiltered, talks).size == 601
  expect run(edit crawl, talks).size == 201 and crawl.summary().groups.size == 2
  expect crawl.explain().cut_text("Left out:\n").1 == """
        400  its ending isn't wanted
               such as https://a.test/talks/1.mp4

    """

  expect crawl.look_up("{front}scans/3.tif") == Record {
    address: "{front}scans/3.tif",
    status: :skipped,
    reason: :unwanted,
    found_on: "{front}talks/3",
  }
}

const films: List<Text> = ["/a.MP4", "/b.mp4?t=1", "/c.mp4;s=1", "/d.tar.mp4", "/e%2Emp%34"]

const others: List<Text> = [
  "/get?f=a.mp4",
  "/f.mp4/",
  "/g.mp4.html",
  "/hmp4",
  "/i;f=a.mp4",
  "/j.mp45",
]

fn eleven_pages(path: Str) -> Content {
  good(path, if path == "/" { films + others } else { [] })
}

test "an ending is that of the path's last part, in capitals or not" {
  var crawl = start(unwanted: each([".mp4", ".tif"], [".MP4", ".Mp4"]))
  expect run(edit crawl, eleven_pages).size == 7
  expect standings_of(crawl, films) == List.filled(5, "unwanted")
  expect standings_of(crawl, others) == List.filled(6, "fetched")
}

test "a host has no ending" {
  var crawl = start(unwanted: [".test"])
  expect run(edit crawl, eleven_pages).size == 12
}

test "links that redirect to films are dull" {
  var crawl = start(unwanted: films_and_scans)
  _ = run_answering(edit crawl, path => {
    if number_after(path, "/watch/") is some(n) { return :moved("/film/{n}.mp4") }
    :page(good(path, numbered("/watch/", 101)[1..]))
  })

  expect crawl.summary().spent == 24
  expect skipped_as(crawl, :unwanted) == 23 and skipped_as(crawl, :set_aside) == 77
}

test "a floor doesn't bring a film back, but making it a seed does" {
  var crawl = start(unwanted: films_and_scans)
  crawl.set_quota("a.test/talks/", quota_of(floor: 1000))
  expect run(edit crawl, talks).size == 201 and crawl.summary().quotas[0].count == 200
  expect skipped_as(crawl, :unwanted) == 400 and crawl.summary().groups.size == 2

  crawl.add_seed("{front}talks/7.mp4")
  expect run(edit crawl, talks)
    is [Fetch { address: "https://a.test/talks/7.mp4", purpose: :seed, .. }]
  expect crawl.summary().spent == 202 and crawl.summary().quotas[0].count == 201
  expect skipped_as(crawl, :unwanted) == 399
}

test "a first seed goes out whatever its ending" {
  var crawl =
    Crawl.new(["{front}intro.mp4"], Settings { allowance: 20_000, unwanted: films_and_scans })
  _ = run(edit crawl, path => file(path))
  expect standings_of(crawl, ["/intro.mp4"]) == ["fetched"]
}

const other_film = "https://b.test/a.mp4"

fn two_sites(path: Str) -> Content {
  good(path, if path == "/" { [other_film, "https://b.test/news/1"] } else { [] })
}

test "a film on another site is only unwanted once that site is added" {
  var crawl = start(unwanted: films_and_scans)
  expect run(edit crawl, two_sites).size == 1 and skipped_as(crawl, :other_site) == 2

  crawl.add_seed("https://b.test/")
  expect crawl.look_up(other_film)
    == Record { address: other_film, status: :skipped, reason: :unwanted, found_on: front }

  _ = run(edit crawl, two_sites)
  expect crawl.summary().spent == 3 and skipped_as(crawl, :unwanted) == 1
}

test "the film may itself be the seed that adds its site" {
  var crawl = start(unwanted: films_and_scans)
  _ = run(edit crawl, two_sites)
  crawl.add_seed(other_film)
  expect run(edit crawl, two_sites).map(fetch => fetch.address)
    == [other_film, "https://b.test/news/1"]
}

fn embedding(files: List<Text>, links: List<Text> = []) -> Content {
  Content { ..good(files.join(" "), links), embedded: files }
}

fn paths_of(fetches: [Fetch]) -> List<Text> { fetches.map(fetch => copy path_of(fetch.address)) }

test "a page's own files go first whatever their endings, even if they'd been skipped" {
  var crawl = start(unwanted: films_and_scans)
  fetched = run_answering(edit crawl, path => match path {
    "/" => :page(good(path, ["/a.tif", "/story", "/later"]))
    "/story" => :page(embedding(["/a.tif", "/b.mp4", "/thumb"]))
    "/thumb" => :moved("/c.tif")
    "/c.tif" => :moved("//cdn.test/d.tif")
    else => :page(file(path))
  })

  expect paths_of(fetched) == ["/", "/story", "/a.tif", "/b.mp4", "/d.tif", "/later"]
  expect skipped_as(crawl, :unwanted) == 0
}

test "so does a scan that a link had redirected to, once a page embeds that link" {
  var crawl = start(unwanted: films_and_scans)
  fetched = run_answering(edit crawl, path => match path {
    "/" => :page(good(path, ["/scan", "/story", "/later"]))
    "/scan" => :moved("/a.tif")
    "/story" => :page(embedding(["/scan"]))
    else => :page(file(path))
  })

  expect paths_of(fetched) == ["/", "/story", "/a.tif", "/later"]
}

test "what other files embed or link is left out, on any host" {
  var crawl = start(unwanted: films_and_scans)
  fetched = run_answering(edit crawl, path => match path {
    "/" => :page(embedding(["/frame"], ["/a.tif", "//b.test/b.tif", "/later"]))
    "/frame" => :page(embedding(["/a.tif", "//b.test/b.tif", "//cdn.test/c.tif", "/d"], ["/e.mp4"]))
    "/d" => :moved("/d.tif")
    else => :page(good(path, ["/d.tif", "//cdn.test/c.tif"]))
  })

  expect paths_of(fetched) == ["/", "/frame", "/later"]
  expect standings_of(crawl, ["/a.tif", "/d.tif", "/e.mp4"]) == List.filled(3, "unwanted")
  expect crawl.look_up("https://b.test/b.tif")?.reason == :other_site
  expect crawl.look_up("https://cdn.test/c.tif")?.reason == :unwanted

  crawl.add_seed("https://cdn.test/c.tif")
  expect run(edit crawl, path => file(path)).map(fetch => fetch.purpose) == [:seed]
}

test "files that redirect to scans are dull" {
  var crawl = start(unwanted: films_and_scans)
  _ = run_answering(edit crawl, path => {
    if number_after(path, "/img/") is some(n) { return :moved("/scans/{n}.tif") }
    :page(
      if path == "/" { embedding(["/frame"]) } else { Content { embedded: numbered("/img/", 100) } }
    )
  })

  expect skipped_as(crawl, :unwanted) == 20 and skipped_as(crawl, :dull_files) == 80
}

test "a scan that's nested too deeply is unwanted, so a link doesn't bring it back" {
  var crawl = Crawl.new([front], Settings { allowance: 100, max_nesting: 0, unwanted: [".tif"] })
  fetched = run_answering(edit crawl, path => match path {
    "/" => :page(embedding(["/a.css", "/thumb"], ["/later"]))
    "/a.css" => :page(embedding(["/a.tif"]))
    "/thumb" => :moved("/b.tif")
    else => :page(good(path, ["/a.tif", "/b.tif"]))
  })

  expect paths_of(fetched) == ["/", "/a.css", "/later"] and skipped_as(crawl, :unwanted) == 2
}

test "a link that brings back a deep file doesn't make its target a page's own" {
  (is_embedded, hop) = (each(false, true), each("/hop", "/known"))
  var crawl = Crawl.new([front], Settings { allowance: 100, max_nesting: 2, unwanted: [".tif"] })
  _ = run_answering(edit crawl, path => {
    match path {
      "/" => :page(embedding(["/first.css"], ["/known", "/story"]))
      "/first.css" => :page(embedding(["/second.css"]))
      "/second.css" => :page(embedding(["/third.css"]))
      "/third.css" => :page(embedding(["/deep"]))
      "/story" => :page(good(path, ["/deep", "/later"]))
      "/deep" => :moved(hop)
      "/hop" => :moved("/hop.tif")
      "/known" => :moved("/known.tif")
      "/later" if is_embedded => :page(embedding(["/deep"]))
      else => :page(file(path))
    }
  })

  expect standings_of(crawl, ["/deep", "{hop}.tif"])
    == ["fetched", if is_embedded { "fetched" } else { "unwanted" }]
}

test "deep files that only embed scans don't use up their site's 100 that may lead on" {
  var crawl = start(unwanted: films_and_scans)
  _ = run_answering(edit crawl, path => match path {
    "/" => :page(embedding(["/a.css"]))
    "/a.css" => :page(embedding(["/b.css"]))
    "/b.css" => :page(embedding(numbered("/part/", 150)))
    else => :page(embedding(["{path}.tif"]))
  })

  expect crawl.summary().spent == 153 and skipped_as(crawl, :unwanted) == 150
}
