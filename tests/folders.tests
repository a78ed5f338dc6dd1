// Crawls sites that write parameters as a folder, as in "/(S(x1))/topic.aspx".

import frontier { Content, Crawl, Fetch, Settings, Summary }
import random
import xxh
import ./random_web { Web }
import ./web {
  count_of, file, forum_links, good, ignored_names, path_of, run, start, topics_in, value_of,
}

// Returns 24 letters and digits.
fn session_id(served: Int) -> Text { "{xxh.xxh64("{served}").hex(16)}{served.zero_pad(8)}" }

// Serves the front page or a topic of a forum, whose links are all in `folder`.
fn page_in(folder: Str, path: Str) -> Content {
  topic = value_of(path, "t")
  good("topic {topic else 0}", forum_links(topic, 500).map(t => "{folder}/topic.aspx?t={t}"))
}

test "a forum loses no topic because its session id is in a folder" {
  (opening, width) = (each("/(", "/forum/(X(1)"), each(1, 8))
  var crawl = start(), served = 0
  var given = Set.of([copy "/"])
  accepted = run(edit crawl, width: width, path => {
    served += 1
    page = page_in("{opening}S({session_id(served)}))", path)
    given.extend(page.links)
    page
  })

  expect topics_in(accepted) == 500 and crawl.summary().spent <= 800
  expect accepted.all(fetch => given.has(path_of(fetch.address)))
  expect ignored_names(crawl) == ["S"]
}

test "a style in a session's folder is fetched for each page, and costs the forum no topic" {
  var crawl = start(), served = 0

  // This also expects each page's files to go out before any further page.
  accepted = run(edit crawl, width: each(1, 8), path => {
    if path.ends_with("/site.css") { return file("style") }

    served += 1
    folder = "/(S({session_id(served)}))"
    Content { ..page_in(folder, path), embedded: ["{folder}/site.css"] }
  })

  expect topics_in(accepted) == 500 and crawl.summary().spent <= 1500
  expect count_of(accepted, "/site.css") == served
}

test "a parameter in a folder counts if it selects the page" {
  var crawl = start()
  fetches = run(edit crawl, path => {
    good(path, List.filled_by(if path == "/" { 300 } else { 0 }, n => "/(S({n + 1}))/report.aspx"))
  })

  expect count_of(fetches, "/report.aspx") == 300 and fetches.size == 301
  expect ignored_names(crawl) == []
}

test "a folder's parameter is judged apart from one in the query that has the same letter" {
  var crawl = start(), served = 0, topics = Set<Int>()
  _ = run(edit crawl, width: each(1, 8), path => {
    served += 1
    topic = value_of(path, "S")
    if topic is some(n) { topics.add(n) }
    folder = "/(S({session_id(served)}))"
    good("topic {topic else 0}", forum_links(topic, 500).map(n => "{folder}/topic.aspx?S={n}"))
  })

  expect topics.size == 500 and crawl.summary().spent <= 800
  expect ignored_names(crawl) == ["(S)"]
}

// Where the random web's two parameters are written. Those in folders go before the page's name, or
// before all of its path.
type Writing = in_query | id_in_folder | in_one_folder | in_two_folders

fn Writing.rewrite(self, address: Str) -> Text {
  (start, some(original)) = address.cut('?') else return address
  (folder, some(name)) = start.cut_last('/') else panic("it has a path")
  path = path_of(start)
  origin = start.trim_suffix(path)
  pairs = original.split('&').map(pair => {
    (if pair.starts_with("id=") { "N" } else { "S" }, pair.cut('=').1 else panic("it has a value"))
  })

  query = pairs.map(((letter, value)) => "{letter}={value}")
  parts = pairs.map(((letter, value)) => "{letter}({value})")
  match self {
    :id_in_folder if pairs[0].0 == "N" =>
      "{folder}/({parts[0]})/{name}{query[1..].map(pair => "?{pair}").join("")}"
    :in_one_folder => "{folder}/({parts.join("")})/{name}"
    :in_two_folders => "{origin}{parts.map(one => "/({one})").join("")}{path}"
    :in_query | :id_in_folder => "{start}?{query.join("&")}"
  }
}

// Crawls a web that answers at random, and returns what was fetched, as that web spells it.
fn crawl_written(writing: Writing, seed: u32) -> (List<Text>, Summary) {
  var rng = random.new(seed), originals = Map<Text, Text>()
  web = Web.drawn(edit rng)
  settings = Settings { allowance: 150, min_sample: 4, min_agreements: 1 + rng.below(2) }
  var crawl = Crawl.new(["http://a.test/topic/0", "http://b.test/"], settings)
  var in_flight = List<Fetch>(), fetched = List<Text>()
  width = 1 + rng.below(4)
  loop {
    while in_flight.size < width and crawl.next() is some(fetch) { in_flight.push(fetch) }
    if in_flight.is_empty() { break }

    fetch = in_flight.swap_remove(rng.below(in_flight.size))
    address = copy (originals.get(fetch.address) else fetch.address)
    content = web.content(address, fetch.purpose == :file, edit rng)
    for link in content.links + content.embedded { originals[writing.rewrite(link)] = link }
    crawl.accept(fetch.id, Content {
      ..content,
      links: content.links.map(link => writing.rewrite(link)),
      embedded: content.embedded.map(link => writing.rewrite(link)),
    })

    fetched.push(address)
  }

  (fetched, crawl.summary())
}

test "a crawl is the same whether its parameters are written in folders or in the query" (
  writing: Writing,
  seed: u32,
) {
  set_time_limit(120s)
  (fetched, summary) = crawl_written(writing, seed)
  (usual_fetched, usual) = crawl_written(:in_query, seed)
  expect fetched == usual_fetched
  expect summary.groups == usual.groups and summary.ignored == usual.ignored
}
