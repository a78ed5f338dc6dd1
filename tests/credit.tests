// Crawls sites whose new material lies behind pages that have no words of their own.

import frontier { Content, Crawl, Settings }
import ./web {
  Answer, Order, Width, count_of, front, good, hollow, number_after, numbered, path_of, picture,
  productive_in, run, run_answering,
}

test "a list with no words is kept going by items that only have a picture" {
  var crawl = Crawl.new([front], Settings { allowance: 20_000 })
  fetches = run(edit crawl, path => {
    if path == "/" { return good(path, ["/list/1"]) }
    if path.starts_with("/img/") { return picture(path) }
    n = number_after(path, "/list/")
      else return Content { ..hollow(path), embedded: ["/img{path}"] }
    hollow(path, numbered("/photo/{n}/", 5) + ["/list/{min(n + 1, 100)}"])
  })

  expect count_of(fetches, "/img/") == 500
}

test "a journal's issues are kept going by articles that are two links away" {
  var crawl = Crawl.new([front], Settings { allowance: 20_000 })
  fetches = run(edit crawl, path => {
    if path == "/" { return good(path, numbered("/issue/", 100)) }
    if number_after(path, "/issue/") is some(n) { return hollow(path, ["/contents/{n}"]) }
    n = number_after(path, "/contents/") else return good(path)
    hollow(path, numbered("/article/{n}/", 3))
  })

  expect count_of(fetches, "/article/") == 300
}

// What's new in a page itself.
type Own = nothing | words | picture | picture_in_frame

// A page, which is linked by the one that's `back` places before it.
data Node { back: Int where 1 <= it <= 3, own: Own, is_redirected: Bool }

// The front page stands before the first node.
data Tree { nodes: List<Node> where it.size <= 20 }

fn Tree.children(self, parent: Int) -> List<Int> {
  List.filled_by(@nodes.size, at => at).filter(at => max(at - @nodes[at].back, -1) == parent)
}

fn Tree.has_material_under(self, at: Int) -> Bool {
  @nodes[at].own != :nothing or @children(at).any(child => @has_material_under(child))
}

// Each node has a folder, and so a group, of its own.
fn folder_of(at: Int) -> Text { "/{"n".repeat(at + 1)}" }

fn Tree.links_of(self, parent: Int) -> List<Text> {
  @children(parent).map(at => "{folder_of(at)}/{if @nodes[at].is_redirected { "go" } else { "1" }}")
}

fn Tree.serve(self, path: Str) -> Answer {
  if path == "/" { return :page(good(path, @links_of(-1))) }
  if path.ends_with(".jpg") { return :page(picture(path)) }
  if path.ends_with(".html") { return :page(Content { embedded: ["{path}.jpg"] }) }
  if path.ends_with("/go") { return :moved("1") }

  at = path.count("n") - 1
  links = @links_of(at)
  :page(match @nodes[at].own {
    :nothing => hollow(path, links)
    :words => good(path, links)
    :picture => Content { ..hollow(path, links), embedded: ["{path}.jpg"] }
    :picture_in_frame => Content { ..hollow(path, links), embedded: ["{path}.html"] }
  })
}

test "a page has yielded exactly when it's on the way to new material, of any kind" (
  tree: Tree,
  width: Width,
  order: Order,
) {
  var crawl = Crawl.new([front], Settings { allowance: 1000 })
  _ = run_answering(edit crawl, width, order, address => tree.serve(path_of(address)))

  for at, node in tree.nodes {
    expected = if tree.has_material_under(at) { 1 } else { 0 }
    expect productive_in(crawl, "a.test{folder_of(at)}/\{n}") == expected
    if node.is_redirected {
      expect productive_in(crawl, "a.test{folder_of(at)}/*") == expected
    }
  }
}
