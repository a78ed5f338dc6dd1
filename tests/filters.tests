// Crawls sites where one program serves both an endless shop and good pages.

import frontier { Block, Content, Crawl, Settings }
import random
import xxh
import ./web {
  Order, Width, block, count_of, front, good, number_after, run, start, value_of, word,
}

fn products() -> List<Block> { List.filled_by(20, n => block("product {n}", 300)) }

fn shop_window(links: [Text]) -> Content {
  var page = good("front page", links)
  page.fingerprint.append(products())
  page
}

// A page with the menu and five of the products, which are drawn by its address.
fn shelf(path: Str, links: [Text]) -> Content {
  var shown = products(), rng = random.new(xxh.xxh64(path))
  rng.shuffle(edit shown)
  Content { links: copy links, fingerprint: [block("menu", 900)] + shown[..5] }
}

// Returns an address with each of the `filters` that it lacks, set to each of a few values.
fn refinements(path: Str, filters: [Text], values: Size) -> List<Text> {
  (program, query) = path.cut('?')
  pairs = (query else "").split('&').map(pair => copy pair)
  filters
    .filter(name => value_of(path, name) is none)
    .flat_map(name => List.filled_by(values, at => {
      "{program}?{(pairs + ["{name}={at + 1}"]).sorted().join("&")}"
    }))
}

const eight_filters: List<Text> = ["a", "b", "c", "d", "e", "f", "g", "h"]

// The 500 stories are only found after some pages under "/about/".
fn shop_and_stories(path: Str, abouts: Int) -> Content {
  if path == "/" { return shop_window(["/index.php?shop=1", "/about/1"]) }
  if number_after(path, "/about/") is some(n) {
    return good(path, [if n < abouts { "/about/{n + 1}" } else { "/index.php?story=1" }])
  }

  n = value_of(path, "story") else return shelf(path, refinements(path, eight_filters, 3))
  good(path, if n < 500 { ["/index.php?story={n + 1}"] } else { [] })
}

test "a shop's filters don't take the stories of the same program with them" {
  (abouts, width) = (each(3, 100), each(1, 8))
  var crawl = start()
  accepted = run(edit crawl, width: width, path => shop_and_stories(path, abouts))
  expect count_of(accepted, "story=") == 500 and crawl.summary().spent <= 1500
}

test "a trap of endless numbered names doesn't earn endless samples" {
  var crawl = start()
  _ = run(edit crawl, width: each(1, 8), path => {
    k = number_after(path.trim_suffix("=1"), "/index.php?f")
      else return shop_window(["/index.php?f1=1"])

    shelf(path, ["/index.php?f{2 * k}=1", "/index.php?f{2 * k + 1}=1"])
  })

  expect crawl.summary().spent <= 1000
}

// What tells the shop's addresses from the stories', apart from the filters.
type Routing = by_name | by_value | by_nothing

// One program, which serves a shop and some runs of good pages.
data Program {
  // Two folders down, it shares its room with the other pages there.
  is_deep: Bool,
  neighbors: Int where 0 <= it <= 3,
  filters: Int where 5 <= it <= 24,
  routing: Routing,
  // Whether every address also has a parameter that never changes.
  has_language: Bool,
  // How many good pages come before the first of each run.
  delays: List<Delay> where 1 <= it.size <= 3,
}

type Delay = Int where 0 <= it <= 40

const run_size = 30

fn Program.folder(self) -> Str {
  if @is_deep { "/town/en" } else { "" }
}

fn Program.address(self, route: Str, own: [Text]) -> Text {
  var pairs = copy own
  if @routing == :by_value { pairs.push("route={route}") }
  if @routing == :by_name and route == "shop" { pairs.push("shop=1") }
  if @has_language { pairs.push("lang=en") }
  "{@folder()}/index.php?{pairs.sorted().join("&")}"
}

fn Program.serve(self, path: Str) -> Content {
  if path == "/" {
    others = List.filled_by(@neighbors, n => "{@folder()}/q{word(n)}?n=1")
    return shop_window(others + [@address("shop", ["q{word(0)}=1"]), "/about/0"])
  }

  if number_after(path, "/about/") is some(n) {
    var links: List<Text> = ["/about/{min(n + 1, 40)}"]
    for run, delay in @delays {
      if delay == n { links.push(@address("news", ["storyq{word(run)}=1"])) }
    }

    return good(path, links)
  }

  if not path.contains("index.php") { return good(path) }

  for run in 0..@delays.size {
    n = value_of(path, "storyq{word(run)}") else continue
    return good(path, [@address("news", ["storyq{word(run)}={min(n + 1, run_size)}"])])
  }

  shelf(path, refinements(path, List.filled_by(@filters, n => "q{word(n)}"), 1))
}

test "a program's filters cost it no page that has a parameter of its own" (
  program: Program,
  width: Width,
  order: Order,
) {
  set_time_limit(120s)
  var crawl = Crawl.new([front], Settings { allowance: 1000, min_sample: 5 })
  accepted = run(edit crawl, width, order, path => program.serve(path))
  expect count_of(accepted, "story") == run_size * program.delays.size
  expect crawl.summary().spent < 1000

  // A quota on the program covers them.
  expect accepted.filter(fetch => fetch.address.contains("story")).all(fetch => {
    crawl.look_up(fetch.address)?.group is some(group)
      and group.starts_with("a.test{program.folder()}/index.php")
  })
}

test "a trap that makes up words for its parameters' names doesn't earn endless samples" {
  var crawl = start(), served = 0
  _ = run(edit crawl, width: each(1, 8), path => {
    served += 1
    links = List.filled_by(3, at => "/index.php?q{word(served)}={at}")
    if path == "/" { return shop_window(links) }
    shelf(path, links + ["{path}&q{word(served)}=9"])
  })

  expect crawl.summary().spent <= 1000
}
