// Crawls catalogs whose pages all look the same, and each lead to a document of their own.

import frontier { Content }
import ./sessions { Session }
import ./web {
  Answer, Order, Width, block, count_of, file, good, hollow, ignored_names, neighbors, number_after,
  numbered, run, run_answering, start, value_of,
}

// What has the link to an item's document.
type Holder = download_page | frame

// Serves 500 items. With a session id they link their neighbors, and else the front page links all.
fn item_page(path: Str, holder: Holder, sid: Int?) -> Content {
  if path.starts_with("/doc/") { return file(path) }

  n = value_of(path, "id") else return good(
    path,
    if sid is some(v) { ["/view?id=1&sid=x{v}"] } else { numbered("/view?id=", 501)[1..] },
  )

  if not path.starts_with("/view") { return hollow("download", ["/doc/{n}.pdf"]) }

  var page = hollow("item")
  if sid is some(v) {
    page.links = neighbors(n).map(other => "/view?id={other}&sid=x{v}")
  }

  match holder {
    :download_page => page.links.push("/dl?id={n}")
    :frame => page.embedded.push("/bar?id={n}")
  }

  page
}

test "a session id costs no document that's behind a download page or a frame" {
  holder = each(Holder.all)
  var crawl = start(), served = 0
  accepted = run(edit crawl, width: each(1, 8), path => {
    served += 1
    item_page(path, holder, served)
  })

  expect count_of(accepted, ".pdf") == 500 and crawl.summary().spent <= 1700
  expect ignored_names(crawl) == ["sid"]
}

test "an id isn't listed if each of its pages leads to a document" {
  holder = each(Holder.all)
  var crawl = start()
  _ = run(edit crawl, width: each(1, 8), path => item_page(path, holder, none))
  expect crawl.summary().spent == 1501 and ignored_names(crawl) == []
}

// How a page on the way to a document leads to the next.
type Hop = link | redirect | frame

// What comes between an item and its document. It has the item's id.
data Stop { hop: Hop, has_sid: Bool }

// How the items are found.
type Layout = by_neighbors | by_front_page | by_tree

data Catalog {
  layout: Layout,
  session: Session where it is :no_id | :in_query | :for_each_link | :as_bare_name,
  // Whether an item embeds its first stop, in place of linking it.
  is_framed: Bool = false,
  stops: List<Stop> where it.size <= 3,
  // Otherwise the documents have numbers for names, and no parameters.
  is_served_by_id: Bool,
  // How many of the first items lead to nothing, and whether that only shows at their documents.
  withdrawn: Int where 0 <= it <= 3,
  has_dead_links: Bool = false,
  // Whether the stops share some words and a link, which are new to the first of them.
  has_notice: Bool = false,
  // With one, no two visits to an item are the same.
  has_banner: Bool,
}

const catalog_size = 40

fn Catalog.links_to(self, items: [Int], served: Int) -> List<Text> {
  List.filled_by(items.size, at => @session.add_to("/view?id={items[at]}", served, at))
}

// Returns the address of the stop that's `at` some place on an item's way, or else of its document.
fn Catalog.stop_address(self, n: Int, at: Int, served: Int) -> Text {
  stop = @stops.get(at) else return if @is_served_by_id { "/doc?id={n}" } else { "/doc/{n}.pdf" }
  link = "/stop{"s".repeat(at)}?id={n}"
  if stop.has_sid { @session.add_to(link, served) } else { link }
}

fn Catalog.serve(self, path: Str, served: Int) -> Answer {
  if path.starts_with("/banner") or path.starts_with("/terms") { return :page(file(path)) }

  n = value_of(path, "id") else number_after(path.trim_suffix(".pdf"), "/doc/") else {
    count = if @layout == :by_front_page { catalog_size } else { 1 }
    return :page(good(path, @links_to(List.filled_by(count, at => at + 1), served)))
  }

  if path.starts_with("/view") { return :page(@item(n, served)) }
  if path.starts_with("/doc") {
    return if n > @withdrawn { :page(file(path)) } else { :failed }
  }

  at = path.cut('?').0.count("s") - 1
  next = @stop_address(n, at + 1, served)
  var page = hollow("stop {at}")
  match @stops[at].hop {
    :link => page.links.push(next)
    :frame => page.embedded.push(next)
    :redirect => return :moved(next)
  }

  if @has_notice {
    page.fingerprint.push(block("notice {at}", 300))
    page.links.push("/terms/{at}")
  }

  :page(page)
}

fn Catalog.item(self, n: Int, served: Int) -> Content {
  others: List<Int> = match @layout {
    :by_neighbors => neighbors(n, catalog_size)
    :by_front_page => []
    :by_tree => [n / 2, 2 * n, 2 * n + 1].filter(other => 1 <= other <= catalog_size)
  }

  var page = hollow("item", @links_to(others, served))
  if n > @withdrawn or @has_dead_links {
    edit named = if @is_framed { page.embedded } else { page.links }
    named.push(@stop_address(n, 0, served))
  }

  if @has_banner { page.embedded.push("/banner/{served % 3}") }
  page
}

fn Catalog.expect_every_document(self, width: Width, order: Order) {
  var crawl = start(allowance: 2000), served = 0
  accepted = run_answering(edit crawl, width, order, path => {
    served += 1
    @serve(path, served)
  })

  expect count_of(accepted, "/doc") == catalog_size - @withdrawn and crawl.summary().spent < 2000
  expect not ignored_names(crawl).has("id")

  // Only then are there enough copies that are sure to be the same. Two that have their own stops
  // may each be on the way to the document.
  has_copies = @session != :no_id and @layout != :by_front_page
  if has_copies and not @has_banner and not @stops.any(stop => stop.has_sid) {
    expect crawl.summary().ignored.any(found => found.scope == "a.test/view")
  }
}

test "an id counts however many pages or frames that look the same stand between it and its document" (
  catalog: Catalog,
  width: Width,
  order: Order,
) {
  set_time_limit(120s)

  // README.md gives this among the limits: an id that's no stamp, on pages that are never the same.
  // Nor are two copies, if each of their own stops is on the way to the document.
  var drawn = catalog
  if catalog.session == :for_each_link {
    drawn.has_banner = false
    for edit stop in drawn.stops { stop.has_sid = false }
  }

  drawn.expect_every_document(width, order)
}

test "an id counts though the first page on the way to a document was slow to lead to it" {
  catalog = Catalog {
    layout: :by_tree,
    session: :no_id,
    stops: List.filled(2, Stop { hop: :link, has_sid: false }),
    is_served_by_id: true,
    withdrawn: 1,
    has_banner: false,
  }

  catalog.expect_every_document(26, :shuffled(166))
}

test "an id that was ignored too soon gets its sample, though the session id is only a stamp" {
  catalog = Catalog {
    layout: :by_neighbors,
    session: :in_query,
    stops: [],
    is_served_by_id: true,
    withdrawn: 3,
    has_dead_links: true,
    has_banner: true,
  }

  catalog.expect_every_document(3, :newest)

  // Here the two have had as many values when the id is ignored.
  stops = [Hop.link, :frame, :link].map(hop => Stop { hop, has_sid: true })
  var framed = Catalog { ..catalog, is_framed: true, stops, withdrawn: 2 }
  framed.stops[2].has_sid = false
  framed.expect_every_document(5, :newest)
}

test "redirects that copies got set aside come back once the site's session id is known" {
  // The banners stay in flight for over a hundred fetches, and no item is compared until then.
  catalog = Catalog {
    layout: :by_neighbors,
    session: each(:in_query, :as_bare_name),
    stops: [Stop { hop: :redirect, has_sid: true }],
    is_served_by_id: true,
    withdrawn: 0,
    has_banner: true,
  }

  catalog.expect_every_document(8, :newest)
}

test "a session id is listed though it was twice refuted along with the id" {
  catalog = Catalog {
    layout: :by_tree,
    session: each(:in_query, :as_bare_name),
    stops: [],
    is_served_by_id: true,
    withdrawn: 2,
    has_dead_links: true,
    has_banner: false,
  }

  catalog.expect_every_document(2, :shuffled(2))
}
