import frontier { Content, Crawl, Settings }
import ./web {
  block, count_of, file, front, good, hollow, ignored_names, neighbors, number_after, numbered, run,
  start, topics_in, value_of,
}

test "a site that makes up a session id for every page is fetched once, and the crawl ends" {
  before_session = each("/forum?topic=", "/forum/topic-")
  mark = if before_session.has('?') { "&session=" } else { each("?session=", ";jsessionid=") }
  var crawl = start(allowance: 5000), session = 0, topics = Set<Int>()
  fetches = run(edit crawl, path => {
    session += 1
    topic = number_after(path.cut_text(mark).0, before_session) else 0
    topics.add(topic)
    linked = [0, topic / 2, (2 * topic + 1) % 200, (2 * topic + 2) % 200]
    good("topic {topic}", linked.map(other => "{before_session}{other}{mark}{session}"))
  })

  expect topics.size == 200 and fetches.size <= 260
  expect crawl.look_up("https://a.test{before_session}0{mark}150")?.reason == :repeat
}

test "each of two sites learns its own session id" {
  var crawl = Crawl.new([front, "https://b.test/"], Settings { allowance: 20_000 }), served = 0
  fetches = run(edit crawl, path => {
    served += 1
    id = if path.contains("b.test") { "s" } else { "sid" }
    topic = value_of(path, "t")
    linked: List<Int> = if topic is some(n) { neighbors(n, 200) } else { [1] }
    good("{id} topic {topic else 0}", linked.map(n => "/topic.php?t={n}&{id}=x{served}"))
  })

  for site in ["a.test", "b.test"] {
    expect topics_in(fetches.filter(fetch => fetch.address.contains(site))) == 200
  }

  expect crawl.summary().ignored.map(found => "{found.name} in {found.scope}")
    == ["sid in a.test/topic.php", "s in b.test/topic.php"]
}

test "an id that made no difference at first loses no pages" {
  var crawl = start(allowance: 5000)
  fetches = run(edit crawl, path => {
    id = number_after(path, "/item?id=") else return good(path, numbered("/item?id=", 300))
    if id < 30 { hollow("withdrawn") } else { good(path) }
  })

  expect count_of(fetches, "/item") == 300
}

test "pages that differ only in their pictures aren't repeats" {
  var crawl = start(allowance: 5000)
  fetches = run(edit crawl, path => {
    if path == "/" { return good(path, numbered("/view?photo=", 100)) }
    n = number_after(path, "/view?photo=") else return file(path)
    Content { ..hollow("gallery"), embedded: ["/image?id={n}"] }
  })

  expect count_of(fetches, "/image") == 100
  expect crawl.look_up("{front}view?photo=99")?.group == "a.test/view?photo"
}

test "an address with no parameters is fetched even if a copy of it was" {
  var crawl = start(allowance: 5000)
  fetches = run(edit crawl, path => {
    if path == "/" { return good(path, numbered("/news/1?from=", 100)) }
    good("story", if path == "/news/1?from=15" { ["/news/1"] } else { [] })
  })

  expect fetches.any(fetch => fetch.address == "{front}news/1")
  expect crawl.look_up("{front}news/1")?.group == `a.test/news/{n}`
}

test "a forum's session id is learned though its pages show the time" {
  var crawl = start(), served = 0, topics = Set<Int>()
  fetches = run(edit crawl, path => {
    served += 1
    topic = number_after(path.cut('&').0, "/topic.php?t=")
    var linked = List.filled_by(10, n => n + 1)
    if topic is some(n) {
      topics.add(n)
      linked = [1, 2, 3] + List.filled_by(7, step => n - 3 + step).filter(t => 1 <= t <= 500)
    }

    var page = good("topic {topic else 0}", linked.map(t => "/topic.php?t={t}&sid={served}"))
    page.fingerprint.push(block("time {served}", 40))
    page
  })

  expect topics.size == 500 and fetches.size <= 700
  expect ignored_names(crawl) == ["sid"]
}

test "a calendar's month still counts once the months are empty" {
  var crawl = start()
  fetches = run(edit crawl, path => {
    n = number_after(path, "/cal?month=") else return good(path, ["/cal?month=1"])
    links: List<Text> = ["/cal?month={n + 1}"]
    if n <= 12 { good(path, links) } else { hollow(path, links) }
  })

  expect crawl.look_up("{front}cal?month=12")?.status == :fetched and fetches.size <= 100
  expect ignored_names(crawl) == []
}

// What tells one of a forum's topics from another.
type Body = one_block | short_lines | only_picture

data Forum {
  body: Body,
  // How many bytes differ each time that a page is served. It's too few to be new material.
  noise: u64 where it < 100,
  // Each is made up afresh for every page's links.
  has_two_ids: Bool,
  has_changing_link: Bool,
}

fn Forum.serve(self, topic: Int, served: Int) -> Content {
  ids = if @has_two_ids { "sid={served}&at={served}" } else { "sid={served}" }
  linked = [0, topic / 2, max(topic - 1, 0), (topic + 1) % 60]
  var page = hollow("forum", linked.map(other => "/topic?t={other}&{ids}"))
  match @body {
    :one_block => page.fingerprint.push(block("topic {topic}", 100))
    :short_lines => for line in 0..5 { page.fingerprint.push(block("{topic} {line}", 30)) }
    :only_picture => page.embedded.push("/picture/{topic}")
  }

  if @noise > 0 { page.fingerprint.insert(1, block("time {served}", @noise)) }
  if @has_changing_link { page.links.push("//ads.test/{served}") }
  page
}

test "a difference too small to be new changes nothing that's learned or fetched" (forum: Forum) {
  var crawl = start(allowance: 5000), served = 0, topics = Set<Int>()
  fetches = run(edit crawl, path => {
    if path.starts_with("/picture/") { return file(path) }

    served += 1
    topic = number_after(path.cut('&').0, "/topic?t=") else 0
    topics.add(topic)
    forum.serve(topic, served)
  })

  expect topics.size == 60 and count_of(fetches, "/topic") <= 120
  expect ignored_names(crawl).sorted() == if forum.has_two_ids { ["at", "sid"] } else { ["sid"] }
}

// With a heading, this is still too little to be new.
type Noise = u64 where it < 80

// How many dull pages come first.
type EmptyPages = Int where 0 <= it < 15

test "a parameter still counts if it selects new words, pictures or lists" (
  noise: Noise,
  empty: EmptyPages,
) {
  selects = each("words", "pictures", "lists")
  var crawl = start(allowance: 5000), served = 0
  fetches = run(edit crawl, path => {
    if path == "/" { return good(path, ["/view?n=0"]) }

    n = number_after(path, "/view?n=") else return good(path)
    served += 1
    var page = hollow(path, ["/view?n={(n + 1) % 60}"])
    page.fingerprint.push(block("time {served}", noise))
    if selects == "lists" {
      page.links.extend(numbered("/item/{n}/", 3))
    } else if n >= empty and selects == "pictures" {
      page.embedded.push("/picture/{n}")
    } else if n >= empty {
      page.fingerprint.push(block("words {n}", 100))
    }

    page
  })

  expect count_of(fetches, "/view") == 60 and ignored_names(crawl) == []
}

test "empty topics don't keep a session id from being learned" {
  noise: u64 = each(0, 40)
  var crawl = start(allowance: 5000), served = 0, topics = Set<Int>()
  _ = run(edit crawl, path => {
    served += 1
    topic = number_after(path.cut('&').0, "/topic?t=")
      else return good(path, numbered("/topic?t=", 80).map(link => "{link}&sid=0"))

    topics.add(topic)
    links = [0, topic / 2, (topic + 1) % 200].map(other => "/topic?t={other}&sid={served}")
    var page = if topic % 2 == 0 { good("{topic}", links) } else { hollow("{topic}", links) }
    if noise > 0 { page.fingerprint.push(block("time {served}", noise)) }
    page
  })

  expect topics.size == 200 and ignored_names(crawl) == ["sid"]
}

test "a parameter is learned from pages that have none, though they show the time" {
  has_changing_link = each(true, false)
  var crawl = start(allowance: 5000), served = 0
  _ = run(edit crawl, path => {
    served += 1
    if path == "/" { return good(path, numbered("/news/", 10)) }

    bare = path.cut('?').0
    var page = good(bare, ["{bare}?from=share"])
    page.fingerprint.push(block("time {served}", 40))
    if has_changing_link { page.links.push("//ads.test/{served}") }
    page
  })

  expect ignored_names(crawl) == ["from"]
}

test "a parameter is learned from dull pages that have none, if their links are the same" {
  var crawl = start(allowance: 5000), served = 0
  _ = run(edit crawl, path => {
    served += 1
    tags = numbered("/tag/", 6)
    if path == "/" { return good(path, tags + ["/more"]) }
    if path == "/more" { return good(path, tags.map(tag => "{tag}?from=more")) }

    hollow("time {served}", [path.cut('?').0])
  })

  expect ignored_names(crawl) == ["from"]
}

test "a topic that gains a reply only counts once against the session id" {
  var crawl = start(allowance: 5000), served = 0, topics = Set<Int>()
  _ = run(edit crawl, path => {
    served += 1
    topic = number_after(path.cut('&').0, "/topic?t=") else 0
    topics.add(topic)
    var page = good("{topic}", [0, (topic + 1) % 200].map(t => "/topic?t={t}&sid={served}"))
    page.fingerprint.push(block("time {served}", 40))
    if topic == 0 and served > 30 { page.fingerprint.push(block("a reply", 500)) }
    page
  })

  expect topics.size == 200 and ignored_names(crawl) == ["sid"]
}
