// Crawls sites whose session ids make endless copies of each page, and whose pages are different in
// some way on each visit. The copies mustn't crowd out the pages that are yet to be fetched.

import frontier { Content }
import ./sessions { Session }
import ./web {
  Order, Width, block, count_of, file, forum_page, front, good, hollow, ignored_names, run, start,
  topics_in, value_of,
}

test "a forum loses no topic because its pages show five banners in rotation" {
  var crawl = start(), served = 0
  accepted = run(edit crawl, width: each(1, 8, 32), path => {
    if path.starts_with("/banner") { return file(path) }

    served += 1
    Content { ..forum_page(path, served), embedded: ["/banner{served % 5}.png"] }
  })

  expect topics_in(accepted) == 500 and count_of(accepted, "/banner") == 5
  expect accepted.size <= 700 and ignored_names(crawl) == []
  expect crawl.summary().omissions.map(omission => omission.group else "")
    == [`a.test/topic.php?{revisits}`]
}

test "a gallery with session ids loses no picture because its pages have no text at all" {
  var crawl = start(), served = 0
  accepted = run(edit crawl, width: each(1, 8), path => {
    if path.starts_with("/picture") { return file(path) }

    served += 1
    picture = "/picture/{value_of(path, "t") else 1}"
    Content { links: forum_page(path, served).links, embedded: [picture] }
  })

  expect count_of(accepted, "/picture") == 500 and accepted.size <= 1200
}

// What's a page's own.
type Body = words | picture | items

// How its pages link each other. Leaves link nothing, and are only listed by an index.
type Layout = neighbors | tree | by_index | leaves

// What says which page an address is of.
type Naming = by_parameter | by_two_parameters | by_path

// Something that's different from one visit to the next.
type Variation =
  | banner
  | quotation
  | occasional_file
  | file_order
  | failing_file
  | story
  | random_page

type Variety = Int where 2 <= it <= 50

data Place {
  body: Body,
  // Otherwise its pages have no menu or heading, and so may have no fingerprint.
  has_menu: Bool = true,
  layout: Layout,
  naming: Naming,
  session: Session
    where it is not :no_id | :in_top_folder | :for_each_link | :as_name | :as_bare_name,
  changes: List<Variation> where it.size <= 3,
  // How many banners, quotations and stories there are. With none, each visit has new ones.
  variety: Variety?,
}

const place_size = 40

fn Place.address(self, n: Int, served: Int) -> Text {
  link = match @naming {
    :by_parameter => "/view?n={n}"
    :by_two_parameters => "/view?part={n / 8}&n={n % 8}"
    :by_path => "/view/{n}"
  }

  @session.add_to(link, served)
}

// Returns which of the place's pages a path is of, if any.
fn number_of(path: Str) -> Int? {
  rest = try path.strip_prefix("/view")
  if rest.cut('?').0.cut(';').0.split('/').get(1)?.to_int() is some(n) { return n }
  8 * (value_of(path, "part") else 0) + try value_of(path, "n")
}

fn Place.serve(self, path: Str, served: Int) -> Content? {
  if path.starts_with("/counter") { return none }
  if path.starts_with("/file/") { return file(path) }
  if path.starts_with("/item/") or path.starts_with("/story/") { return good(path) }
  index = @session.add_to("/index?from=0", served)
  if path == "/" {
    return good(path, [if @layout == :leaves { index } else { @address(0, served) }])
  }

  n = number_of(path) else return @index(value_of(path, "from") else 0, served)
  linked: List<Int> = match @layout {
    :neighbors => [0, n - 2, n - 1, n + 1]
    :tree => [n / 2, 2 * n, 2 * n + 1]
    :by_index | :leaves => []
  }

  pages = linked.filter(other => 0 <= other < place_size)
  var page = hollow("{n}", pages.map(other => @address(other, served)))
  if not @has_menu { page.fingerprint.clear() }
  if @layout == :by_index { page.links.push(index) }
  match @body {
    :words => page.fingerprint.push(block("words {n}", 2000))
    :picture => page.embedded.push("/file/picture/{n}")
    :items => page.links.extend(["/item/{n}/a", "/item/{n}/b"])
  }

  for change in @changes { @apply(change, edit page, served) }
  page
}

// Lists eight pages, and links the first part of the index and the next.
fn Place.index(self, from: Int, served: Int) -> Content {
  parts = [0, (from + 8) % place_size].map(at => @session.add_to("/index?from={at}", served))
  var page = good("index {from}", List.filled_by(8, at => @address(from + at, served)) + parts)
  for change in @changes { @apply(change, edit page, served) }
  page
}

fn Place.apply(self, change: Variation, edit page: Content, served: Int) {
  shown = if @variety is some(count) { served % count } else { served }
  match change {
    :banner => page.embedded.push("/file/banner/{shown}")
    :quotation => page.fingerprint.push(block("quotation {shown}", 300))
    :occasional_file => if served % 3 == 0 { page.embedded.push("/file/survey") }
    :file_order => page.embedded.extend(["/file/{served % 2}", "/file/{1 - served % 2}"])
    :failing_file => page.embedded.push("/counter?visit={served}")
    :story => page.links.push("/story/{shown}")
    :random_page => page.links.push(@address(served * 17 % place_size, served))
  }
}

fn Place.expect_every_page(self, width: Width, order: Order) {
  // Copies that look new fill the places in flight while a chain of pages is followed.
  is_endless = @variety is none
  allowance = 1500 + if is_endless { 200 * width } else { 0 }
  var crawl = start(allowance), served = 0, pages = Set<Int>()
  _ = run(edit crawl, width, order, path => {
    if is_endless and pages.size == place_size { return none }
    if path.starts_with("/view") or path.starts_with("/index") { served += 1 }
    if number_of(path) is some(n) { pages.add(n) }
    @serve(path, served)
  })

  expect pages.size == place_size

  // The crawl only has to go on while the copies have something new.
  expect is_endless or crawl.summary().spent < allowance
}

test "nothing that changes from one visit to the next costs a site a page" (
  place: Place,
  width: Width,
  order: Order,
) {
  set_time_limit(120s)

  // While the copies go on yielding, the oldest fetch would never be reported if the newest always
  // were.
  is_starved = place.variety is none and order == :newest
  place.expect_every_page(width, if is_starved { :shuffled(0) } else { order })
}

const plain = Place {
  body: :words,
  layout: :tree,
  naming: :by_two_parameters,
  session: :in_query,
  changes: [:failing_file],
  variety: 5,
}

test "a parameter that selects the page isn't a stamp, though most of a page's links share a value" {
  plain.expect_every_page(8, :newest)
}

test "a parameter that selects the page isn't a stamp, though its one link always has a new value" {
  changes: List<Variation> = [:random_page, :file_order]
  place = Place { ..plain, layout: each(:by_index, :leaves), naming: :by_parameter, changes }
  place.expect_every_page(each(4, 6), each(:oldest, :shuffled(11)))
}

test "a group that copies got set aside comes back once their id is known for a stamp" {
  place = Place { ..plain, body: :items, layout: :leaves, session: :from_clock, variety: 2 }
  place.expect_every_page(22, :newest)
}

test "an id that comes from a clock is a stamp, though pages often give out their own" {
  place = Place { ..plain, body: :items, layout: :neighbors, session: :from_clock }
  Place { ..place, changes: [:story], variety: 2 }.expect_every_page(1, :newest)
  Place { ..place, changes: [:banner], variety: none }.expect_every_page(5, :shuffled(0))
}

test "a parameter that was taken for a stamp loses no pages, and stops being one" {
  var crawl = start(allowance: 2000)
  accepted = run(edit crawl, path => {
    n = value_of(path, "n") else return good(path, ["/view?n=0"])
    if path.starts_with("/print") { return hollow(path) }

    // The first few only link forward.
    linked: List<Int> = if n < 8 { [min(n + 1, 59)] } else { [n - 1, min(n + 1, 59)] }
    good(path, linked.flat_map(other => ["/view?n={other}", "/print?n={other}"]))
  })

  expect count_of(accepted, "/view") == 60
  expect crawl.look_up("{front}view?n=7")?.group == `a.test/view?{revisits}`
  expect crawl.look_up("{front}view?n=59")?.group == "a.test/view?n"
}
