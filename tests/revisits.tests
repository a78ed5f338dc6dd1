// Crawls sites that have several addresses for a page, where comparing pages can't show that. The
// copies mustn't crowd out the pages that are yet to be fetched.

import frontier { Crawl, Settings }
import ./web {
  Answer, Order, Width, count_of, front, good, news, number_after, numbered, path_of, run_answering,
  topics_in, value_of,
}

test "the news isn't cut short by a story that links older ones as http://www" {
  (is_redirected, width) = (each(false, true), each(1, 8))
  var crawl = Crawl.new([front], Settings { allowance: 20_000 })
  accepted = run_answering(edit crawl, width, :oldest, address => {
    path = path_of(address)
    if is_redirected and not address.starts_with(front) { return :moved("https://a.test{path}") }

    var page = news(path) else good(path, ["/news/0"])
    if path == "/news/100" {
      page.links = numbered("http://www.a.test/news/", 60) + page.links
    }

    :page(page)
  })

  expect count_of(accepted, "{front}news/") == 501
}

// A way to write a story's address.
data Spelling { is_http: Bool, has_www: Bool, has_user: Bool, is_reordered: Bool }

const usual = Spelling { is_http: false, has_www: false, has_user: false, is_reordered: false }

// What the server does with an unusual spelling.
type Handling = serves_copy | redirects | serves_another_story

// A run of stories, each of which links the next. One of them also links a few `ahead`, and then
// all the stories up to there in each of the `spellings`.
data Archive {
  has_parameters: Bool,
  spellings: List<Spelling> where it.size <= 3,
  linking_story: Int where 0 <= it <= 40,
  ahead: Int where 0 <= it <= 30,
  handling: Handling,
}

const archive_size = 80

fn Archive.address(self, n: Int, spelling: Spelling = usual) -> Text {
  scheme = if spelling.is_http { "http" } else { "https" }
  user = if spelling.has_user { "guest@" } else { "" }
  www = if spelling.has_www { "www." } else { "" }
  query = if spelling.is_reordered { "n={n}&in=news" } else { "in=news&n={n}" }
  "{scheme}://{user}{www}a.test/story{if @has_parameters { "?{query}" } else { "/{n}" }}"
}

fn Archive.old_links(self) -> List<Text> {
  spellings = [usual] + @spellings
  spellings.flat_map(way => List.filled_by(@linking_story + @ahead, n => @address(n, way)))
}

fn Archive.serve(self, address: Str) -> Answer {
  path = path_of(address)
  n = value_of(path, "n")
    else number_after(path, "/story/")
    else return :page(good(path, [@address(0)]))

  if address != @address(n) {
    if @handling == :redirects { return :moved(@address(n)) }
    if @handling == :serves_another_story { return :page(good(address)) }
  }

  links = if n == @linking_story { @old_links() } else { [] }
  :page(good("story {n}", links + [@address(min(n + 1, archive_size - 1))]))
}

fn Archive.expect_every_story(self, width: Width, order: Order) {
  var crawl = Crawl.new([front], Settings { allowance: 1000 })
  _ = run_answering(edit crawl, width, order, address => @serve(address))

  var wanted = List.filled_by(archive_size, n => @address(n))
  if @handling == :serves_another_story { wanted.append(@old_links()) }
  expect wanted.filter(address => crawl.look_up(address)?.status != :fetched) == []
}

test "no way of spelling a site's addresses costs it a story" (
  archive: Archive,
  width: Width,
  order: Order,
) {
  archive.expect_every_story(width, order)
}

// Topic `n` links the ten that are pinned, and the next.
fn pinned_and_next(n: Int, size: Int) -> List<Int> {
  List.filled_by(10, at => at) + [min(n + 1, size - 1)]
}

test "a forum loses no topic because its server takes the session id off by a redirect" {
  var crawl = Crawl.new([front], Settings { allowance: 20_000 }), served = 0
  accepted = run_answering(edit crawl, each(1, 8), :oldest, address => {
    if address.cut_text("&sid=") is (bare, some(_)) { return :moved(bare) }

    served += 1
    linked = pinned_and_next(value_of(address, "t") else 0, 500)
    :page(good(address, linked.map(t => "/topic?t={t}&sid={served}")))
  })

  expect topics_in(accepted) == 500 and crawl.summary().spent <= 1200
}
