// Crawls forums whose threads are selected by a name, as in "/showthread.php?17-Title".

import frontier { Content, Crawl, Settings }
import ./web { Order, Width, block, front, good, ignored_names, run_overlapping, value_of }

// Each address has its number in place of the "N".
table Spelling | forum: Str                    | thread: Str {
  titled       | "/forumdisplay.php?N-General" | "/showthread.php?N-Title"
  bare         | "/forum.php?N"                | "/view.php?N"
  by_value     | "/forumdisplay.php?f=N"       | "/showthread.php?t=N"
}

// What's different from one visit to the next.
type Change = quotation | banner

data Board {
  spelling: Spelling = :titled,
  forums: Int = 20,
  threads_each: Int = 25,
  change: Change = :quotation,
  has_sid: Bool = true,
  // How many of its posts a thread links. They're the same page, and so is its printable copy.
  posts: Int = 0,
  has_print: Bool = false,
  // Every third thread has one.
  has_second_pages: Bool = false,
}

fn address_of(pattern: Str, n: Int) -> Text { pattern.replace("N", "{n}") }

// Returns the number that a path has in place of a pattern's "N", if it begins as that does.
fn number_in(path: Str, pattern: Str) -> Int? {
  rest = try path.strip_prefix(pattern.cut('N').0)
  rest[..rest.skip(0, ascii_set("0123456789"))].to_int()
}

// Returns the thread that a path is of, and which of its pages.
fn Board.page_of(self, path: Str) -> (Int, Int)? {
  (try number_in(path, @spelling.thread), value_of(path, "page") else 1)
}

fn Board.thread_links(self, n: Int) -> List<Text> {
  own = address_of(@spelling.thread, n)
  var links: List<Text> = [address_of(@spelling.forum, (n - 1) / @threads_each + 1)]
  for post in 1..=@posts { links.push("{own}&p={100 * n + post}") }
  if @has_print { links.push("{own}&print=yes") }
  if @has_second_pages and n % 3 == 0 { links.push("{own}&page=2") }
  links
}

fn Board.forum_links(self, forum: Int) -> List<Text> {
  first = (forum - 1) * @threads_each + 1
  List.filled_by(@threads_each, at => address_of(@spelling.thread, first + at))
}

fn Board.serve(self, path: Str, served: Int) -> Content {
  if path.starts_with("/banner") { return Content { fingerprint: [block(path, 9000)] } }

  var page = if @page_of(path) is some((n, part)) {
    good("thread {n} page {part}", @thread_links(n))
  } else if number_in(path, @spelling.forum) is some(forum) {
    good("forum {forum}", @forum_links(forum))
  } else {
    good(path, List.filled_by(@forums, at => address_of(@spelling.forum, at + 1)))
  }

  for edit link in page.links {
    if @has_sid { link.add("&sid=x{served}") }
  }

  match @change {
    :quotation => page.fingerprint.push(block("quotation {served % 3}", 300))
    :banner => page.embedded.push("/banner{served % 5}.png")
  }

  page
}

// Returns the parameters that are listed.
fn Board.expect_every_page(self, width: Width, order: Order = :oldest) -> List<Text> {
  var crawl = Crawl.new([front], Settings { allowance: 20_000 }), served = 0
  var pages = Set<(Int, Int)>()
  _ = run_overlapping(edit crawl, width, order, path => {
    served += 1
    if @page_of(path) is some(page) { pages.add(page) }
    @serve(path, served)
  })

  threads = @forums * @threads_each
  expect pages.count(((_, part)) => part == 1) == threads
  expect pages.count(((_, part)) => part == 2) == if @has_second_pages { threads / 3 } else { 0 }
  expect crawl.summary().spent <= 1500 and not ignored_names(crawl).has(`{token}`)
  ignored_names(crawl)
}

test "a forum with a session id keeps every thread" {
  board = Board { spelling: each(:titled, :by_value), posts: 2, has_print: true }
  _ = board.expect_every_page(each(1, 8))
}

test "a forum with no session id keeps every second page" {
  spelling: Spelling = each(:titled, :by_value)
  board = Board { spelling, has_sid: false, has_print: true, has_second_pages: true }
  expect board.expect_every_page(each(1, 8)).all(name => name == "print")
}

test "a forum whose addresses have bare numbers keeps every page" {
  board = Board { spelling: each(:bare, :by_value), posts: 2, has_second_pages: true }
  _ = board.expect_every_page(each(1, 8))
}

test "a forum with banners in rotation keeps every thread" {
  board = Board { forums: 10, threads_each: 50, change: :banner, has_print: true }
  (spelling, posts) = (each(Spelling.titled, :by_value), each(0, 10))
  _ = Board { ..board, spelling, posts }.expect_every_page(each(1, 8))
}
