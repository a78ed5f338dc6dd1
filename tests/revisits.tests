// Crawls sites that have several addresses for a page, where comparing pages can't show that. The
// copies mustn't crowd out the pages that are yet to be fetched.

import frontier { Content, Crawl }
import ./web {
  Answer, Order, Width, count_of, file, front, good, hollow, news, number_after, numbered, path_of,
  run_answering, start, topic_of, topics_in, value_of, whole, with_quotation,
}

test "the news isn't cut short by a story that links older ones as http://www" {
  (is_redirected, width) = (each(false, true), each(1, 8))
  var crawl = start()
  accepted = run_answering(edit crawl, width: width, address => {
    path = path_of(address)
    if is_redirected and address != path { return :moved("https://a.test{path}") }

    var page = news(path) else good(path, ["/news/0"])
    if path == "/news/100" {
      page.links = numbered("http://www.a.test/news/", 60) + page.links
    }

    :page(page)
  })

  expect count_of(accepted, "{front}news/") == 501
}

// A way to write a story's address.
data Spelling { is_http: Bool, has_www: Bool, has_user: Bool, is_reordered: Bool }

const usual = Spelling { is_http: false, has_www: false, has_user: false, is_reordered: false }

// What the server does with an unusual spelling.
type Handling = serves_copy | redirects | serves_another_story

// A run of stories, each of which links the next. One of them also links a few `ahead`, and then
// all the stories up to there in each of the `spellings`.
data Archive {
  has_parameters: Bool,
  // Whether each story's usual address redirects to where it's kept now.
  has_moved: Bool,
  spellings: List<Spelling> where it.size <= 3,
  linking_story: Int where 0 <= it <= 40,
  ahead: Int where 0 <= it <= 30,
  handling: Handling,
}

const archive_size = 80

fn Archive.address(self, n: Int, spelling: Spelling = usual) -> Text {
  scheme = if spelling.is_http { "http" } else { "https" }
  user = if spelling.has_user { "guest@" } else { "" }
  www = if spelling.has_www { "www." } else { "" }
  query = if spelling.is_reordered { "n={n}&in=news" } else { "in=news&n={n}" }
  "{scheme}://{user}{www}a.test/story{if @has_parameters { "?{query}" } else { "/{n}" }}"
}

fn Archive.old_links(self) -> List<Text> {
  spellings = [usual] + @spellings
  spellings.flat_map(way => List.filled_by(@linking_story + @ahead, n => @address(n, way)))
}

fn Archive.serve(self, address: Str) -> Answer {
  path = path_of(address)
  if number_after(path, "/kept/") is some(n) { return :page(@story(n)) }

  n = value_of(path, "n")
    else number_after(path, "/story/")
    else return :page(good(path, [@address(0)]))

  if address != @address(n) {
    if @handling == :redirects { return :moved(@address(n)) }
    if @handling == :serves_another_story { return :page(good(address)) }
  }

  if @has_moved { :moved("{front}kept/{n}") } else { :page(@story(n)) }
}

fn Archive.story(self, n: Int) -> Content {
  links = if n == @linking_story { @old_links() } else { [] }
  good("story {n}", links + [@address(min(n + 1, archive_size - 1))])
}

fn Archive.expect_every_story(self, width: Width, order: Order) {
  var crawl = start(allowance: 1000)
  _ = run_answering(edit crawl, width, order, path => @serve(whole(path)))

  var wanted = List.filled_by(archive_size, n => @address(n))
  if @handling == :serves_another_story { wanted.append(@old_links()) }
  expect wanted.filter(address => crawl.look_up(address)?.status != :fetched) == []
}

test "no way of spelling a site's addresses costs it a story" (
  archive: Archive,
  width: Width,
  order: Order,
) {
  archive.expect_every_story(width, order)
}

test "another spelling of an address that redirects is a revisit too" {
  archive = Archive {
    has_parameters: each(false, true),
    has_moved: true,
    spellings: [Spelling { ..usual, has_www: true }],
    linking_story: 40,
    ahead: 0,
    handling: :redirects,
  }

  archive.expect_every_story(1, :oldest)
}

// Topic `n` links the ten that are pinned, and the next.
fn pinned_and_next(n: Int, size: Int) -> List<Int> {
  List.filled_by(10, at => at) + [min(n + 1, size - 1)]
}

test "a forum loses no topic because its server takes the session id off by a redirect" {
  var crawl = start(), served = 0
  accepted = run_answering(edit crawl, width: each(1, 8), address => {
    if address.cut_text("&sid=") is (bare, some(_)) { return :moved(bare) }

    served += 1
    linked = pinned_and_next(value_of(address, "t") else 0, 500)
    :page(good(address, linked.map(t => "/topic?t={t}&sid={served}")))
  })

  expect topics_in(accepted) == 500 and crawl.summary().spent <= 1200
}

test "a forum loses no topic because five pinned ones redirect to a login page" {
  var crawl = start(), served = 0
  accepted = run_answering(edit crawl, address => {
    if address.ends_with("/login") { return :page(hollow("login")) }
    n = value_of(address, "t") else 0
    if n < 0 { return :moved("/login") }

    // Every tenth topic lists the next ten.
    served += 1
    listed = List.filled_by(if n % 10 == 0 and n < 500 { 10 } else { 0 }, at => n + 1 + at)
    linked = List.filled_by(5, at => -1 - at) + listed
    :page(good("topic {n}", linked.map(t => "/topic?t={t}&sid={served}")))
  })

  expect topics_in(accepted) == 500 and crawl.summary().spent <= 700
}

test "one dull redirect is no visit" {
  var crawl = start(), served = 0, tries = List<Text>()
  accepted = run_answering(edit crawl, path => {
    served += 1
    if path == "/busy" { return :page(hollow(path)) }

    n = value_of(path, "t") else return :page(
      with_quotation(good(path, ["/busy", "/topic.php?t=1&sid=x{served}"]), served)
    )

    if n == 50 {
      tries.push(whole(path))
      if tries.size == 1 { return :moved("/busy") }
    }

    links = [n + 1, n + 2].filter(t => t <= 200).map(t => "/topic.php?t={t}&sid=x{served}")
    :page(with_quotation(good("topic {n}", links), served))
  })

  expect topics_in(accepted) == 200 and tries.size == 2
  expect tries.all(address => crawl.look_up(address)?.group == "a.test/topic.php?sid&t")
}

// Where a link with a session id is sent. It may go to https first, or pass its id on to a program.
type Route = same_path | own_path | by_https | by_program

data Forum {
  route: Route,
  // Otherwise a link has its topic's number in a parameter.
  is_named_by_path: Bool,
  // Otherwise a page gives all of its links the same one.
  has_id_for_each_link: Bool,
  // Otherwise the id is a value.
  has_id_as_name: Bool = false,
  // Otherwise a topic has words.
  has_pictures: Bool,
  // Whether the front page links the pinned topics where they really are.
  has_direct_links: Bool,
  // Whether each topic also links its three posts, whose numbers lead to that same page.
  has_post_links: Bool,
  // Whether the first link to every seventh topic is sent to a page that says to try later.
  is_busy: Bool,
  // How many more are pinned, whose links always end at a login page.
  private_topics: Int where 0 <= it <= 5,
}

const forum_size = 60

fn Forum.link(self, n: Int, sid: Int) -> Text {
  scheme = if @route == :by_https { "http" } else { "https" }
  "{scheme}://a.test/topic{if @is_named_by_path { "/{n}?" } else { "?t={n}&" }}{@session(sid)}"
}

fn Forum.session(self, sid: Int) -> Text {
  if @has_id_as_name { "sid{sid}" } else { "sid={sid}" }
}

fn Forum.home_of(self, n: Int) -> Text {
  if @route != :same_path { return "{front}read/{n}" }
  "{front}topic{if @is_named_by_path { "/{n}" } else { "?t={n}" }}"
}

fn Forum.topic(self, n: Int, served: Int) -> Content {
  // Each topic is linked twice, since one of those may be turned away.
  public = pinned_and_next(n, forum_size) + [min(n + 2, forum_size - 1)]
  var links = List<Text>()
  for at, other in List.filled_by(@private_topics, step => -1 - step) + public {
    links.push(@link(other, 100 * served + if @has_id_for_each_link { at } else { 0 }))
  }

  if @has_post_links {
    links.append(List.filled_by(3, at => "/topic?p={3 * n + at}&{@session(100 * served)}"))
  }

  if not @has_pictures { return good("topic {n}", links) }
  Content { ..hollow("topic {n}", links), embedded: ["/img/{n}"] }
}

// A post's number leads to its topic too, and so does the address where the topic really is.
fn topic_behind(path: Str) -> Int? {
  value_of(path, "p").map(post => post / 3) else topic_of(path) else number_after(path, "/read/")
}

fn Forum.serve(self, address: Str, served: Int) -> Answer {
  path = path_of(address)
  if path.starts_with("/img/") { return :page(file(path)) }
  if path == "/login" { return :page(hollow(path)) }
  n = topic_behind(path) else {
    direct = List.filled_by(if @has_direct_links { 10 } else { 0 }, at => @home_of(at))
    return :page(good(path, direct + [@link(0, 0)]))
  }

  sid = path.cut_text("sid").1?.trim_prefix("=").to_int() else return :page(@topic(n, served))
  if address.starts_with("http:") { return :moved("https://a.test{path}") }
  if @route == :by_program and path.starts_with("/topic") {
    return :moved("/program?t={n}&{@session(sid)}")
  }

  :moved(if n < 0 { "/login" } else { @home_of(n) })
}

fn Forum.expect_every_topic(self, width: Width, order: Order) {
  var crawl = start(allowance: 5000), served = 0, refused = Set<Int>()
  _ = run_answering(edit crawl, width, order, address => {
    served += 1
    if @is_busy and address.contains("sid") and topic_behind(path_of(address)) is some(n) {
      if n % 7 == 6 and refused.add(n) { return :moved("/busy?return={n}") }
    }

    if address.contains("/busy") { :page(hollow("busy")) } else { @serve(address, served) }
  })

  wanted = List.filled_by(forum_size, n => @home_of(n))
  expect wanted.filter(address => crawl.look_up(address)?.status != :fetched) == []
}

test "no way of redirecting a session id costs a forum a topic" (
  forum: Forum,
  width: Width,
  order: Order,
) {
  set_time_limit(120s)
  forum.expect_every_topic(width, order)
}

test "the redirects that a stamp is learned from don't get their group set aside first" {
  forum = Forum {
    route: each(:by_program, :by_https),
    is_named_by_path: false,
    has_id_for_each_link: false,
    has_pictures: false,
    has_direct_links: true,
    has_post_links: each(false, true),
    is_busy: false,
    private_topics: 5,
  }

  forum.expect_every_topic(1, :oldest)
}

// The front page has `links`, and each that `topic_for` knows redirects to that topic.
fn crawl_posts(links: [Text], width: Int, order: Order, topic_for: fn(Str) -> Int?) -> Crawl {
  var crawl = start()
  _ = run_answering(edit crawl, width, order, address => {
    if topic_for(address) is some(n) { return :moved("/topic/{n}") }
    :page(if address == "/" { good(address, links) } else { good(address) })
  })

  crawl
}

test "a post's number isn't a stamp, though several redirect to each topic" {
  links = numbered("{front}post.php?p=", 300)
  crawl = crawl_posts(links, 1, :oldest, address => (try value_of(address, "p")) / 3)
  expect numbered("{front}topic/", 100).all(topic => crawl.look_up(topic)?.status == :fetched)
  expect crawl.summary().spent == 401
  expect links.count(link => crawl.look_up(link)?.group == "a.test/post.php?p") == 300
}

// How many posts each topic has.
type Posts = Int where 1 <= it <= 4
type Topics = List<Posts> where it.size <= 12

// What else a link to a post has.
table Extra | query: Str {
  nothing   | ""
  fixed     | "&view=flat"
}

test "the first link to a topic is never a revisit, however many posts the others have" (
  topics: Topics,
  extra: Extra,
  width: Width,
  order: Order,
) {
  // The first few have enough posts for something to be learned from them.
  var topic_of_post = List<Int>()
  for n, posts in List.filled(6, 2) + topics.map(posts => Int(posts)) {
    topic_of_post.grow_by(posts, n)
  }

  links = numbered("{front}post.php?p=", topic_of_post.size).map(link => "{link}{extra.query}")
  crawl = crawl_posts(links, width, order, address => topic_of_post[try value_of(address, "p")])
  for n in 0..6 + topics.size {
    first = topic_of_post.find(n) else panic("each topic has a post")
    expect crawl.look_up("{front}topic/{n}")?.status == :fetched
    expect crawl.look_up(links[first])?.group != `a.test/post.php?{revisits}`
  }
}
