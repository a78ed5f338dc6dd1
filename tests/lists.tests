// Crawls lists whose pages share their words, and lead to different items.

import frontier { Content, Fetch }
import ./web {
  Order, Width, block, count_of, forum_page, good, hollow, ignored_names, number_after, path_of,
  run, start, topics_in, value_of,
}

// Page `n` of a list, with its ten items and the numbers of the pages that it links.
fn list_page(list: Int, n: Int, size: Int, address_of: fn(Int) -> Text) -> Content {
  items = List.filled_by(10, at => "/item/{1000 * list + 10 * n + at}")
  others = [1, n - 1, n + 1].filter(other => 1 <= other <= size).map(address_of)
  var page = hollow("{list} {n}", items + others)
  page.fingerprint.push(block("introduction {list}", 300))
  page
}

test "a list's page number counts, though its pages share an introduction" {
  var crawl = start(), served = 0
  fetches = run(edit crawl, path => {
    served += 1
    if path == "/" { return good(path, ["/list"]) }
    if path.starts_with("/item/") { return good(path) }
    list_page(0, value_of(path, "page") else 1, 100, n => "/list?page={n}&sid={served}")
  })

  expect count_of(fetches, "/item/") == 1000 and fetches.size <= 1300
  expect ignored_names(crawl) == ["sid"]
}

fn category_address(list: Int, n: Int, sid: Int?) -> Text {
  "/list.php?cat={list}&page={n}{if sid is some(id) { "&sid={id}" } else { "" }}"
}

test "the page number of ten categories counts, though each has its own introduction" {
  (has_sid, width) = (each(true, false), each(1, 8))
  var crawl = start(), served = 0
  accepted = run(edit crawl, width: width, path => {
    served += 1
    sid = if has_sid { served } else { none }
    if path == "/" {
      return good(path, List.filled_by(10, at => category_address(at + 1, 1, sid)))
    }

    list = value_of(path, "cat") else return good(path)
    list_page(list, value_of(path, "page") else 1, 20, n => category_address(list, n, sid))
  })

  expect count_of(accepted, "/item/") == 2000 and accepted.size <= 2500
  expect ignored_names(crawl) == if has_sid { ["sid"] } else { [] }
}

// How a list's page links its items. The last kind has the same parameter as the list.
type ItemLink = plain | with_sid | by_page

// A link that's different each time that a page is served, and leads to nothing new.
type Changing = no_link | off_site | dull

// Lists of 12 pages.
data Lists {
  count: Int where 1 <= it <= 3,
  items_per_page: Int where 1 <= it <= 3,
  item_link: ItemLink,
  changing: Changing,
  // The front page links this one of each list's pages.
  entry: Int where 1 <= it <= 12,
  // Otherwise the front page gives the entry's number.
  is_entry_bare: Bool,
  has_introduction: Bool,
  has_heading: Bool,
  has_time: Bool,
  has_sid: Bool,
}

fn Lists.serve(self, path: Str, served: Int) -> Content {
  sid = if @has_sid { "&sid={served}" } else { "" }
  if path == "/" {
    query = if @is_entry_bare { "" } else { "?page={@entry}{sid}" }
    return good(path, List.filled_by(@count, list => "/list/{list}{query}"))
  }

  if path.starts_with("/ad/") { return hollow(path) }
  if path.starts_with("/item") { return good(path.cut_text("&sid=").0) }

  list = path.cut('?').0
  n = value_of(path, "page") else @entry
  items = List.filled_by(@items_per_page, at => match @item_link {
    :plain => "/item{list}/{n}/{at}"
    :with_sid => "/item{list}?id={10 * n + at}{sid}"
    :by_page => "/item{list}?page={10 * n + at}"
  })

  others = [1, n - 1, n + 1].filter(other => 1 <= other <= 12)
  var page = Content {
    links: items + others.map(other => "{list}?page={other}{sid}"),
    fingerprint: [block("menu", 900)],
  }

  if @has_introduction { page.fingerprint.push(block("introduction {list}", 300)) }
  if @has_heading { page.fingerprint.push(block("heading {list} {n}", 20)) }
  if @has_time { page.fingerprint.push(block("time {served}", 40)) }
  match @changing {
    :no_link => {}
    :off_site => page.links.push("//ads.test/{served}")
    :dull => page.links.push("/ad/{served}")
  }

  page
}

fn Lists.expect_every_item(self, width: Width, order: Order) {
  var crawl = start(allowance: 2000), served = 0
  accepted = run(edit crawl, width, order, path => {
    served += 1
    @serve(path, served)
  })

  items = accepted
    .map(fetch => copy fetch.address.cut_text("&sid=").0)
    .filter(address => address.contains("/item"))

  expect Set.of(items).size == @count * 12 * @items_per_page
  expect accepted.size < 2000
  expect Set.of(ignored_names(crawl)).keys() == if @has_sid { ["sid"] } else { [] }
}

test "no words that a list's pages share cost it an item" (
  lists: Lists,
  width: Width,
  order: Order,
) {
  set_time_limit(120s)
  lists.expect_every_item(width, order)
}

// A list whose pages have no words of their own.
const wordless = Lists {
  count: 1,
  items_per_page: 1,
  item_link: :with_sid,
  changing: :dull,
  entry: 1,
  is_entry_bare: false,
  has_introduction: false,
  has_heading: false,
  has_time: true,
  has_sid: true,
}

test "a list with nothing but its links to go by loses no item, even if its first is slow" {
  lists = each(
    wordless,
    Lists { ..wordless, item_link: :plain },
    Lists { ..wordless, item_link: :by_page },
    Lists { ..wordless, item_link: :by_page, changing: :off_site, has_time: false },
  )

  lists.expect_every_item(each(1, 2, 15, 16), :newest)
}

test "a page number that was ignored first doesn't keep the session id from being learned" {
  lists = Lists { ..wordless, count: 3, changing: :no_link, is_entry_bare: true, has_time: false }
  lists.expect_every_item(3, :oldest)
}

test "a session id is learned though two copies of a page each led to some of its items" {
  lists = Lists { ..wordless, count: 3, items_per_page: 2, entry: 12, is_entry_bare: true }
  lists.expect_every_item(32, :shuffled(9))
}

test "a session id is learned though its revisits were set aside while the page number was ignored" {
  lists = Lists { ..wordless, count: 3, items_per_page: 3, item_link: :by_page, has_time: false }
  Lists { ..lists, entry: 3, is_entry_bare: true }.expect_every_item(6, :shuffled(221))
}

test "a session id is learned from revisits that were fetched before their page's items" {
  Lists { ..wordless, item_link: :plain, entry: 10 }.expect_every_item(13, :newest)
}

// Serves a list of 30 pages with a session id.
fn short_list(path: Str, served: Int) -> Content {
  if path == "/" { return good(path, ["/list"]) }
  if path.starts_with("/item/") { return good(path) }
  list_page(0, value_of(path, "page") else 1, 30, n => "/list?page={n}&sid={served}")
}

test "a page number that was ignored while the items were in flight counts again" {
  var crawl = start(allowance: 2000), served = 0, slow = List<Fetch>()
  while crawl.next() is some(fetch) {
    served += 1
    if fetch.address.contains("/item/") {
      slow.push(fetch)
    } else {
      crawl.accept(fetch.id, short_list(path_of(fetch.address), served))
    }
  }

  for fetch in slow { crawl.accept(fetch.id, good(fetch.address)) }
  rest = run(edit crawl, path => {
    served += 1
    short_list(path, served)
  })

  expect slow.size + count_of(rest, "/item/") == 300 and ignored_names(crawl) == ["sid"]
}

test "a list's pages aren't taken to be the same because their items failed" {
  var crawl = start(allowance: 2000), served = 0
  accepted = run(edit crawl, path => {
    served += 1
    if number_after(path, "/item/") is some(n) and n < 100 {
      none
    } else {
      short_list(path, served)
    }
  })

  expect count_of(accepted, "/item/") == 210 and ignored_names(crawl) == ["sid"]
}

test "a topic that gains a link to new material only counts once against the session id" {
  var crawl = start(allowance: 2000), served = 0
  fetches = run(edit crawl, path => {
    if path == "/story" { return good(path) }

    served += 1
    var page = forum_page(path, served, size: 200)
    if value_of(path, "t") == 1 and served > 40 { page.links.push("/story") }
    page
  })

  expect topics_in(fetches) == 200 and count_of(fetches, "/story") == 1
  expect ignored_names(crawl) == ["sid"]
}

// Where a link that's different on each visit leads.
type Extra = dull_page | missing_page | new_story | random_topic

test "no link that changes on each visit costs a forum a topic" (
  extra: Extra,
  width: Width,
  order: Order,
) {
  set_time_limit(120s)
  var crawl = start(allowance: 3000), served = 0
  accepted = run(edit crawl, width, order, path => {
    if path.starts_with("/ad/") {
      return if extra == :dull_page { hollow(path) } else { none }
    }

    if path.starts_with("/story/") { return good(path) }

    served += 1
    var page = forum_page(path, served, size: 60)
    page.links.push(match extra {
      :dull_page | :missing_page => "/ad/{served}"
      :new_story => "/story/{served % 40}"
      :random_topic => "/topic.php?t={1 + served * 37 % 60}&sid={served}"
    })

    page
  })

  expect topics_in(accepted) == 60 and crawl.summary().spent < 3000
  if extra == :dull_page { expect ignored_names(crawl) == ["sid"] }
}

test "a session id that leads to new stories isn't listed, and its copies get their own group" {
  var crawl = start(allowance: 2000), served = 0
  fetches = run(edit crawl, path => {
    if path.starts_with("/story/") { return good(path) }

    served += 1
    var page = forum_page(path, served, size: 200)
    if served <= 100 { page.links.push("/story/{served}") }
    page
  })

  expect topics_in(fetches) == 200 and ignored_names(crawl) == []
  expect crawl.summary().omissions.map(omission => omission.group else "")
    == [`a.test/topic.php?{revisits}`]
}

test "a page whose address changes on each visit isn't taken for a list's item" {
  var crawl = start(allowance: 2000), served = 0
  fetches = run(edit crawl, path => {
    if path == "/" { return good(path, ["/list?page=1&sid=0"]) }
    if path.starts_with("/login") { return good("login") }

    served += 1
    var page = short_list(path, served)
    if path.starts_with("/list") { page.links.push("/login?token={served}") }
    page
  })

  expect count_of(fetches, "/item/") == 300 and not ignored_names(crawl).has("page")
  expect ignored_names(crawl).has("sid")
}
