// Crawls sites to see which pages are credited with new material, their own or what they lead to.

import frontier { Block, Content, Crawl, Settings }
import ./web {
  Answer, Order, Width, block, count_of, file, front, good, hollow, number_after, numbered,
  productive_in, run, run_answering, start,
}

test "a list with no words is kept going by items that only have a picture" {
  var crawl = start()
  fetches = run(edit crawl, path => {
    if path == "/" { return good(path, ["/list/1"]) }
    if path.starts_with("/img/") { return file(path) }
    n = number_after(path, "/list/")
      else return Content { ..hollow(path), embedded: ["/img{path}"] }
    hollow(path, numbered("/photo/{n}/", 5) + ["/list/{min(n + 1, 100)}"])
  })

  expect count_of(fetches, "/img/") == 500
}

test "a journal's issues are kept going by articles that are two links away" {
  var crawl = start()
  fetches = run(edit crawl, path => {
    if path == "/" { return good(path, numbered("/issue/", 100)) }
    if number_after(path, "/issue/") is some(n) { return hollow(path, ["/contents/{n}"]) }
    n = number_after(path, "/contents/") else return good(path)
    hollow(path, numbered("/article/{n}/", 3))
  })

  expect count_of(fetches, "/article/") == 300
}

// What's new in a page itself.
type Own = nothing | words | picture | picture_in_frame

// A page, which is linked by the one that's `back` places before it.
data Node { back: Int where 1 <= it <= 3, own: Own, is_redirected: Bool }

// The front page stands before the first node.
data Tree { nodes: List<Node> where it.size <= 20 }

fn Tree.children(self, parent: Int) -> List<Int> {
  List.filled_by(@nodes.size, at => at).filter(at => max(at - @nodes[at].back, -1) == parent)
}

fn Tree.has_material_under(self, at: Int) -> Bool {
  @nodes[at].own != :nothing or @children(at).any(child => @has_material_under(child))
}

// Each node has a folder, and so a group, of its own.
fn folder_of(at: Int) -> Text { "/{"n".repeat(at + 1)}" }

fn Tree.links_of(self, parent: Int) -> List<Text> {
  @children(parent).map(at => "{folder_of(at)}/{if @nodes[at].is_redirected { "go" } else { "1" }}")
}

fn Tree.serve(self, path: Str) -> Answer {
  if path == "/" { return :page(good(path, @links_of(-1))) }
  if path.ends_with(".jpg") { return :page(file(path)) }
  if path.ends_with(".html") { return :page(Content { embedded: ["{path}.jpg"] }) }
  if path.ends_with("/go") { return :moved("1") }

  at = path.count("n") - 1
  links = @links_of(at)
  :page(match @nodes[at].own {
    :nothing => hollow(path, links)
    :words => good(path, links)
    :picture => Content { ..hollow(path, links), embedded: ["{path}.jpg"] }
    :picture_in_frame => Content { ..hollow(path, links), embedded: ["{path}.html"] }
  })
}

test "a page has yielded exactly when it's on the way to new material, of any kind" (
  tree: Tree,
  width: Width,
  order: Order,
) {
  var crawl = start(allowance: 1000)
  _ = run_answering(edit crawl, width, order, path => tree.serve(path))

  for at, node in tree.nodes {
    expected = if tree.has_material_under(at) { 1 } else { 0 }
    expect productive_in(crawl, "a.test{folder_of(at)}/\{n}") == expected
    if node.is_redirected {
      expect productive_in(crawl, "a.test{folder_of(at)}/*") == expected
    }
  }
}

// A page's blocks, each with one of a few hashes. A block's size goes by its hash, and may be 0.
type Hashes = List<u8> where it.size <= 4

test "a page is new exactly when it has unseen blocks, and enough bytes in them" (
  pages: List<Hashes>,
) {
  min_new_bytes = each(0, 1, 100)
  fingerprints = pages.map(hashes => hashes.map(n => block("{n % 16}", u64(n % 4) * 40)))
  var crawl = Crawl.new([front], Settings { allowance: 10_000, min_sample: 10_000, min_new_bytes })
  _ = run(edit crawl, path => {
    n = number_after(path, "/page/") else return good(path, numbered("/page/", pages.size))
    Content { fingerprint: fingerprints[n] }
  })

  var seen = Set<Block>(), expected = 0
  for fingerprint in fingerprints {
    unseen = Set.of(fingerprint).difference(seen).keys()
    if not unseen.is_empty() and unseen.sum(it => Int(it.size)) >= min_new_bytes { expected += 1 }
    seen.extend(fingerprint)
  }

  expect (productive_in(crawl, `a.test/page/{n}`) else 0) == expected
}
