// Crawls forums whose threads are selected by a name, as in "/showthread.php?17-Title".

import ./sessions { Session }
import ./web {
  Answer, Order, Width, file, front, good, ignored_names, path_of, quota_of, run_answering, start,
  value_of, with_quotation,
}

// Each address has its number in place of the "N".
table Spelling | forum: Str                    | thread: Str {
  titled       | "/forumdisplay.php?N-General" | "/showthread.php?N-Title"
  bare         | "/forum.php?N"                | "/view.php?N"
  by_value     | "/forumdisplay.php?f=N"       | "/showthread.php?t=N"
  lettered     | "/vb4/forum.php3?fN"          | "/vb4/thread.php3?tN"
  in_archive   | "/forums/?forum-N.html"       | "/archive/?thread-N.html"
  one_program  | "/index.php?forums/news.N/"   | "/index.php?threads/title.N/"
  second_word  | "/forum.php?do=list&N"        | "/view.php?do=show&N"
  with_value   | "/forum.php?fN=1"             | "/view.php?tN=1"
  after_number | "/forums/1?N-General"         | "/board/3?N-Title"
}

// What's different from one visit to the next.
type Variation = quotation | banner | nothing

// Where a thread links, apart from its own addresses.
type Exit = to_forum | to_sorted_forum | to_author | to_next_thread

data Board {
  spelling: Spelling = :titled,
  forums: Int where 1 <= it <= 20 = 20,
  threads_each: Int where 1 <= it <= 50 = 25,
  // Otherwise the front page only links the first forum, and each of them links the next.
  lists_forums: Bool = true,
  exits: List<Exit> where it.size <= 3 = [:to_forum],
  change: Variation = :quotation,
  session: Session where it is :no_id | :in_query | :as_bare_name = :in_query,
  // Whether a thread's address with a session id redirects to the one without.
  drops_session: Bool = false,
  // How many of its posts a thread links. They're the same page, and so is its printable copy.
  posts: Int where 0 <= it <= 10 = 0,
  has_print: Bool = false,
  // Every third thread has one.
  has_second_pages: Bool = false,
}

fn address_of(pattern: Str, n: Int) -> Text { pattern.replace("N", "{n}") }

// Returns the number that a path has in place of a pattern's "N", if it begins as that does.
fn number_in(path: Str, pattern: Str) -> Int? {
  rest = try path.strip_prefix(pattern.cut('N').0)
  rest[..rest.skip(0, ascii_set("0123456789"))].to_int()
}

// Returns the thread that a path is of, and which of its pages.
fn Board.page_of(self, path: Str) -> (Int, Int)? {
  (try number_in(path, @spelling.thread), value_of(path, "page") else 1)
}

fn Board.thread_links(self, n: Int) -> List<Text> {
  own = address_of(@spelling.thread, n)
  forum = address_of(@spelling.forum, (n - 1) / @threads_each + 1)
  var links = @exits.map(exit => match exit {
    :to_forum => copy forum
    :to_sorted_forum => "{forum}&order=asc"
    :to_author => "/member.php?{n % 9}-Name"
    :to_next_thread => address_of(@spelling.thread, min(n + 1, @forums * @threads_each))
  })

  for post in 1..=@posts { links.push("{own}&p={100 * n + post}") }
  if @has_print { links.push("{own}&print=yes") }
  if @has_second_pages and n % 3 == 0 { links.push("{own}&page=2") }
  links
}

fn Board.forum_links(self, forum: Int) -> List<Text> {
  first = (forum - 1) * @threads_each + 1
  var links = List.filled_by(@threads_each, at => address_of(@spelling.thread, first + at))
  if not @lists_forums {
    links.push(address_of(@spelling.forum, min(forum + 1, @forums)))
  }

  links
}

fn Board.serve(self, path: Str, served: Int) -> Answer {
  if path.starts_with("/banner") { return :page(file(path)) }
  if @drops_session and @page_of(path) is not none and path.contains("&sid") {
    return :moved(path.cut_text("&sid").0)
  }

  var page = if @page_of(path) is some((n, part)) {
    good("thread {n} page {part}", @thread_links(n))
  } else if number_in(path, @spelling.forum) is some(forum) {
    good("forum {forum}", @forum_links(forum))
  } else if number_in(path, "/member.php?N") is some(member) {
    good("member {member}")
  } else {
    listed = if @lists_forums { @forums } else { 1 }
    good(path, List.filled_by(listed, at => address_of(@spelling.forum, at + 1)))
  }

  page.links = page.links.map(link => @session.add_to(link, served))
  match @change {
    :quotation => page = with_quotation(page, served)
    :banner => page.embedded.push("/banner{served % 5}.png")
    :nothing => {}
  }

  :page(page)
}

// Returns the parameters that are listed.
fn Board.expect_every_page(
  self,
  width: Width,
  order: Order = :oldest,
  most_fetches: Int = 1500,
) -> List<Text> {
  var crawl = start(), served = 0
  accepted = run_answering(edit crawl, width, order, path => {
    served += 1
    @serve(path, served)
  })

  pages = Set.of(accepted.filter_map(fetch => @page_of(path_of(fetch.address))))
  threads = @forums * @threads_each
  expect pages.count(((_, part)) => part == 1) == threads
  expect pages.count(((_, part)) => part == 2) == if @has_second_pages { threads / 3 } else { 0 }
  expect crawl.summary().spent <= most_fetches
  expect @session == :as_bare_name or not ignored_names(crawl).has(`{token}`)
  ignored_names(crawl)
}

test "a forum with a session id keeps every thread" {
  board = Board { spelling: each(:titled, :by_value), posts: 2, has_print: true }
  _ = board.expect_every_page(each(1, 8))
}

test "a forum with no session id keeps every second page" {
  spelling: Spelling = each(:titled, :by_value)
  board = Board { spelling, session: :no_id, has_print: true, has_second_pages: true }
  expect board.expect_every_page(each(1, 8)).all(name => name == "print")
}

test "a forum whose addresses have bare numbers keeps every page" {
  board = Board { spelling: each(:bare, :by_value), posts: 2, has_second_pages: true }
  _ = board.expect_every_page(each(1, 8))
}

test "a forum with banners in rotation keeps every thread" {
  board = Board { forums: 10, threads_each: 50, change: :banner, has_print: true }
  (spelling, posts) = (each(Spelling.titled, :by_value), each(0, 10))
  _ = Board { ..board, spelling, posts }.expect_every_page(each(1, 8))
}

test "a name that isn't read as a first word is no token, if a thread's links keep it" {
  spelling: Spelling = each(:second_word, :with_value, :after_number)
  _ = Board { spelling, posts: 2, has_print: true }.expect_every_page(each(1, 8))
}

test "threads go out as they were written, and a quota on their program covers them all" {
  board = Board { posts: 2, has_print: true }
  var crawl = start(), served = 0
  crawl.set_quota("a.test/showthread.php", quota_of(ceiling: 300))
  accepted = run_answering(edit crawl, width: each(1, 8), path => {
    served += 1
    board.serve(path, served)
  })

  threads = accepted.filter(fetch => fetch.address.contains("/showthread.php"))
  expect threads.size == 300 and threads[0].address == "{front}showthread.php?1-Title&sid=x2"
  expect crawl.look_up(threads[0].address)?.group == "a.test/showthread.php?*&sid"
}

test "a forum keeps every page, however its numbers are written and wherever its threads link" (
  board: Board,
  width: Width,
  order: Order,
) {
  set_time_limit(120s)

  // It takes five forums to be mistaken for a stamp, and more threads only take longer.
  var drawn = Board {
    ..board,
    forums: 6 + board.forums % 4,
    threads_each: 4 + board.threads_each % 8,
  }

  // No id is known for a stamp if a thread's only link is to its own program, as README.md says.
  if Set.of(board.exits).keys() is [only]
      and (only == :to_next_thread or (board.spelling == :one_program and only != :to_author)) {
    drawn.exits = [:to_forum, :to_next_thread]
  }

  // These are among its limits too: such a name beside a real token, or on none of a thread's
  // links.
  if board.spelling is :second_word | :with_value | :after_number {
    drawn.has_print = true
    if board.session == :as_bare_name { drawn.session = :in_query }
  }

  // A board may have 1,300 addresses, each with a redirect that leads to it.
  _ = drawn.expect_every_page(width, order, most_fetches: 3000)
}
