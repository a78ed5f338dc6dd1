import frontier { Content, Crawl, Settings }
import ./web { article, count_of, hollow, home, number_after, numbered, picture, run }

const usual = Settings { allowance: 5000 }

test "a site that makes up a session id for every page is fetched once, and the crawl ends" {
  before_session = each("/forum?topic=", "/forum/topic-")
  mark = if before_session.has('?') { "&session=" } else { each("?session=", ";jsessionid=") }
  var crawl = Crawl.new([home], usual), session = 0, topics = Set<Int>()
  fetches = run(edit crawl, path => {
    session += 1
    topic = number_after(path.cut_text(mark).0, before_session) else 0
    topics.add(topic)
    linked = [0, topic / 2, (2 * topic + 1) % 200, (2 * topic + 2) % 200]
    article("topic {topic}", linked.map(other => "{before_session}{other}{mark}{session}"))
  })

  expect topics.size == 200 and fetches.size <= 260
  expect crawl.look_up("http://a.test{before_session}0{mark}150")?.reason == :repeat
}

test "an id that made no difference at first loses no pages" {
  var crawl = Crawl.new([home], usual)
  fetches = run(edit crawl, path => {
    id = number_after(path, "/item?id=") else return article(path, numbered("/item?id=", 300))
    if id < 30 { hollow("withdrawn") } else { article(path) }
  })

  expect count_of(fetches, "/item") == 300
}

test "pages that differ only in their pictures aren't repeats" {
  var crawl = Crawl.new([home], usual)
  fetches = run(edit crawl, path => {
    if path == "/" { return article(path, numbered("/view?photo=", 100)) }
    n = number_after(path, "/view?photo=") else return picture(path)
    Content { ..hollow("gallery"), embedded: ["/image?id={n}"] }
  })

  expect count_of(fetches, "/image") == 100
  expect crawl.look_up("{home}view?photo=99")?.group == "a.test/view?photo"
}

test "an address with no parameters is fetched even if a copy of it was" {
  var crawl = Crawl.new([home], usual)
  fetches = run(edit crawl, path => {
    if path == "/" { return article(path, numbered("/news/1?from=", 100)) }
    article("story", if path == "/news/1?from=15" { ["/news/1"] } else { [] })
  })

  expect fetches.any(fetch => fetch.address == "{home}news/1")
  expect crawl.look_up("{home}news/1")?.group == `a.test/news/{n}`
}
