// Crawls sites with a session id, and a parameter that only sometimes makes a difference.

import frontier { Content, Fetch }
import ./sessions { Session }
import ./web { Order, Width, good, ignored_names, neighbors, run, start, value_of, with_quotation }

fn is_translated(n: Int) -> Bool { n >= 15 and n % 5 == 0 }

// `sid` ends each link.
fn story(path: Str, sid: Str, has_translations: Bool = true) -> Content {
  n = value_of(path, "id") else return good(path, ["/news?id=1{sid}"])
  links = neighbors(n).map(other => "/news?id={other}{sid}") + ["/news?id={n}&lang=cy{sid}"]
  is_welsh = has_translations and is_translated(n) and path.contains("lang=cy")
  good("{if is_welsh { "stori" } else { "story" }} {n}", links)
}

// Returns the values of a parameter in those of the fetches that have `part`.
fn values_in(fetches: [Fetch], name: Str, part: Str = "") -> List<Int> {
  chosen = fetches.filter(fetch => fetch.address.contains(part))
  Set.of(chosen.filter_map(fetch => value_of(fetch.address, name))).keys()
}

test "a session id costs a site none of its translations" {
  (has_sid, width) = (each(true, false), each(1, 8))
  var crawl = start(), served = 0
  accepted = run(edit crawl, width: width, path => {
    served += 1
    story(path, if has_sid { "&sid=x{served}" } else { "" })
  })

  expect values_in(accepted, "id").size == 500 and crawl.summary().spent <= 1500
  expect values_in(accepted, "id", "lang=cy").count(is_translated) == 98
  expect ignored_names(crawl) == if has_sid { ["sid"] } else { [] }
}

test "a language that no story is translated into is learned along with the session id" {
  var crawl = start(), served = 0
  accepted = run(edit crawl, width: each(1, 8), path => {
    served += 1
    story(path, "&sid=x{served}", has_translations: false)
  })

  expect values_in(accepted, "id").size == 500 and crawl.summary().spent <= 700
  expect ignored_names(crawl).sorted() == ["lang", "sid"]
  expect crawl.summary().omissions.map(left => (left.group else "", left.reason.name)).sorted()
    == [(`a.test/news?{repeats}`, "repeat"), (`a.test/news?{variants}`, "repeat")]
}

// Serves one of 200 stories or its translation, or else the front page. `linked` gets the story, if
// there is one, and returns those that it links before its own translation.
fn bilingual_page(
  path: Str,
  has_translation: fn(Int) -> Bool,
  linked: fn(Int?) -> List<Int>,
) -> Content {
  story = value_of(path, "id")
  links = linked(story).map(other => "/news?id={other}")
  n = story else return good(path, links)
  is_welsh = has_translation(n) and path.contains("lang=cy")
  good("{if is_welsh { "stori" } else { "story" }} {n}", links + ["/news?id={n}&lang=cy"])
}

// Ends each of a page's links with what `ending` makes of a number that no other link has had.
fn number_links(edit page: Content, edit count: Int, ending: fn(Int) -> Text) {
  for edit link in page.links {
    count += 1
    link.add(ending(count))
  }
}

// Returns how many stories were fetched in their first language.
fn stories_in(fetches: [Fetch]) -> Int {
  values_in(fetches.filter(fetch => not fetch.address.contains("lang=cy")), "id").size
}

test "a token for each link costs a site none of its translations" {
  var crawl = start(), links = 0
  fetches = run(edit crawl, path => {
    var page = bilingual_page(path, is_translated, story => {
      if story is some(n) { neighbors(n, 200) } else { [1] }
    })

    number_links(edit page, edit links, k => "&x{k}=1")
    page
  })

  expect stories_in(fetches) == 200 and fetches.size == 428
  expect values_in(fetches, "id", "lang=cy").count(is_translated) == 38
  expect ignored_names(crawl) == [`{token}`]
}

test "an id for each link costs a site none of its translations" {
  var crawl = start(), links = 0
  fetches = run(edit crawl, path => {
    var page = bilingual_page(
      path,
      n => n >= 30,
      story => {
        if story is some(n) { neighbors(n, 200) } else { List.filled_by(200, at => at + 1) }
      },
    )

    number_links(edit page, edit links, k => "&sid=x{k}")
    page
  })

  expect stories_in(fetches) == 200 and fetches.size == 428
  expect values_in(fetches, "id", "lang=cy").count(n => n >= 30) == 171
  expect ignored_names(crawl) == ["sid"]
}

fn is_translated_late(n: Int) -> Bool { n >= 60 and n % 2 == 0 }

test "translations that begin late are all fetched, though their pages change" {
  var crawl = start(), served = 0
  fetches = run(edit crawl, path => {
    served += 1
    var page = bilingual_page(path, is_translated_late, story => {
      [(story else 0) + 1].filter(next => next <= 200)
    })

    for edit link in page.links { link.add("&sid=x{served}") }
    with_quotation(page, served)
  })

  expect stories_in(fetches) == 200 and fetches.size == 434
  expect values_in(fetches, "id", "lang=cy").count(is_translated_late) == 71
}

fn topic(path: Str, sid: Str) -> Content {
  n = value_of(path, "t") else return good(path, ["/topic?t=1{sid}"])
  var links = neighbors(n).map(other => "/topic?t={other}{sid}") + ["/topic?t={n}&page=1{sid}"]
  if n >= 12 and n % 3 == 0 { links.push("/topic?t={n}&page=2{sid}") }
  good("topic {n} page {value_of(path, "page") else 1}", links)
}

test "a session id costs a forum none of its topics' second pages" {
  (has_sid, width) = (each(true, false), each(1, 8))
  var crawl = start(), served = 0
  accepted = run(edit crawl, width: width, path => {
    served += 1
    topic(path, if has_sid { "&sid=x{served}" } else { "" })
  })

  expect values_in(accepted, "t").size == 500 and crawl.summary().spent <= 1500
  expect values_in(accepted, "t", "page=2").size == 163
  expect ignored_names(crawl) == if has_sid { ["sid"] } else { [] }
}

type Layout = by_neighbors | by_tree | by_chain

// A site of stories, whose translations begin late and are the same as the story where it has none.
data Paper {
  session: Session
    where it is :in_query | :after_semicolon | :in_top_folder | :two_ids | :from_clock
      | :for_each_link | :as_name,
  layout: Layout,
  first_translated: Int where 1 <= it <= 15,
  one_in: Int where 1 <= it <= 4,
  // Otherwise a story only links its own translation.
  links_others: Bool,
  // With quotations in rotation, the id is never seen to make no difference.
  has_quotation: Bool,
}

const paper_size = 60

fn Paper.address(self, query: Str, served: Int, at: Int) -> Text {
  @session.add_to("/news?{query}", served, at)
}

fn Paper.subject(self, path: Str) -> Text? {
  n = try value_of(path, "id")
  has_translation = n >= @first_translated and (n - @first_translated) % @one_in == 0
  "{if has_translation and path.contains("lang=cy") { "stori" } else { "story" }} {n}"
}

fn Paper.serve(self, path: Str, served: Int) -> Content {
  n = value_of(path, "id") else return good(path, [@address("id=1", served, 0)])
  others: List<Int> = match @layout {
    :by_neighbors => neighbors(n, paper_size)
    :by_tree => [n / 2, 2 * n, 2 * n + 1].filter(other => 1 <= other <= paper_size)
    :by_chain => [min(n + 1, paper_size)]
  }

  translated: List<Int> = if @links_others { others + [n] } else { [n] }
  queries = others.map(other => "id={other}") + translated.map(other => "id={other}&lang=cy")
  links = List.filled_by(queries.size, at => @address(queries[at], served, at))
  page = good(@subject(path) else panic("it has an id"), links)
  if @has_quotation { with_quotation(page, served) } else { page }
}

fn Paper.expect_every_translation(self, width: Width, order: Order) {
  var crawl = start(allowance: 2000), served = 0
  accepted = run(edit crawl, width, order, path => {
    served += 1
    @serve(path, served)
  })

  subjects = Set.of(accepted.filter_map(fetch => @subject(fetch.address)))
  expect subjects.size == paper_size + 1 + (paper_size - @first_translated) / @one_in
  expect crawl.summary().spent < 2000

  // If each visit is different, a translation can't be told from another visit.
  expect @has_quotation or not ignored_names(crawl).has("lang")
}

test "no kind of session id crowds out a parameter that only sometimes matters" (
  paper: Paper,
  width: Width,
  order: Order,
) {
  set_time_limit(120s)

  // README.md gives this among the limits: an id that's no stamp, on pages that are never the same.
  has_quotation = paper.has_quotation and paper.session != :for_each_link
  Paper { ..paper, has_quotation }.expect_every_translation(width, order)
}
