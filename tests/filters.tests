// Crawls sites where one program serves both an endless shop and good pages.

import frontier { Block, Content, Crawl, Settings }
import random
import xxh
import ./web { block, count_of, front, good, number_after, run_overlapping, value_of }

fn products() -> List<Block> { List.filled_by(20, n => block("product {n}", 300)) }

fn shop_window(links: [Text]) -> Content {
  var page = good("front page", links)
  page.fingerprint.append(products())
  page
}

// A page with the menu and five of the products, which are drawn by its address.
fn shelf(path: Str, links: [Text]) -> Content {
  var shown = products(), rng = random.new(xxh.xxh64(path))
  rng.shuffle(edit shown)
  Content { links: copy links, fingerprint: [block("menu", 900)] + shown[..5] }
}

// Returns an address with each of the `filters` that it lacks, set to each of a few values.
fn refinements(path: Str, filters: [Text], values: Size) -> List<Text> {
  (program, query) = path.cut('?')
  pairs = (query else "").split('&').map(pair => copy pair)
  filters
    .filter(name => value_of(path, name) is none)
    .flat_map(name => List.filled_by(values, at => {
      "{program}?{(pairs + ["{name}={at + 1}"]).sorted().join("&")}"
    }))
}

const eight_filters: List<Text> = ["a", "b", "c", "d", "e", "f", "g", "h"]

// The 500 stories are only found after some pages under "/about/".
fn shop_and_stories(path: Str, abouts: Int) -> Content {
  if path == "/" { return shop_window(["/index.php?shop=1", "/about/1"]) }
  if number_after(path, "/about/") is some(n) {
    return good(path, [if n < abouts { "/about/{n + 1}" } else { "/index.php?story=1" }])
  }

  n = value_of(path, "story") else return shelf(path, refinements(path, eight_filters, 3))
  good(path, if n < 500 { ["/index.php?story={n + 1}"] } else { [] })
}

test "a shop's filters don't take the stories of the same program with them" {
  (abouts, width) = (each(3, 100), each(1, 8))
  var crawl = Crawl.new([front], Settings { allowance: 20_000 })
  accepted = run_overlapping(edit crawl, width, :oldest, path => shop_and_stories(path, abouts))
  expect count_of(accepted, "story=") == 500 and crawl.summary().spent <= 1500
}

test "a trap of endless numbered names doesn't earn endless samples" {
  var crawl = Crawl.new([front], Settings { allowance: 20_000 })
  _ = run_overlapping(edit crawl, each(1, 8), :oldest, path => {
    k = number_after(path.trim_suffix("=1"), "/index.php?f")
      else return shop_window(["/index.php?f1=1"])

    shelf(path, ["/index.php?f{2 * k}=1", "/index.php?f{2 * k + 1}=1"])
  })

  expect crawl.summary().spent <= 1000
}
