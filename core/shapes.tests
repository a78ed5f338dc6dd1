import ./address

fn Shapes.add(edit self, path: Str) -> Text {
  whole = address.parse("http://a.test{path}") else panic("the test's address is invalid")
  @shape_of(address.request_of(whole.text))
}

fn shape(path: Str) -> Text {
  var shapes = Shapes.new(256)
  shapes.add(path)
}

test shape {
  "/"                        => "/"
  "//"                       => "/*/"
  "/?p=7"                    => "/?p"
  "/about"                   => "/*"
  "/news/flood-warning/"     => "/news/*/"
  "/news/flood-2.html"       => "/news/*.html"
  "/calendar/2027/01"        => `/calendar/{n}/{n}`
  "/day/2027-01-09.htm"      => `/day/{n}.htm`
  "/day/9.1.2027"            => `/day/{n}`
  "/s/a81f0c/cart"           => "/s/*/*"
  "/новости/12"              => `/%D0%BD%D0%BE%D0%B2%D0%BE%D1%81%D1%82%D0%B8/{n}`
  "/shop?size=m&color=red"   => "/shop?color&size"
  "/shop?color=a&color=b"    => "/shop?color"
  "/search.php?q=100%"       => "/search.php?q"
  "/news/flood-warning?s=1"  => "/news/*?s"
  "/cart.jsp;jsessionid=1F0" => "/cart.jsp?jsessionid"
  "/poll?1799480000"         => `/poll?{n}`
}

test "filter combinations overflow into one shape, and the earlier ones keep theirs" {
  var shapes = Shapes.new(32)
  expect shapes.add("/shop?a=1") == "/shop?a" and shapes.add("/shop?b=1") == "/shop?b"
  expect shapes.add("/shop?a=1&b=1") == "/shop?*" and shapes.add("/shop?c=1") == "/shop?*"
  expect shapes.add("/shop?a=2") == "/shop?a" and shapes.add("/search?a=1") == "/search?a"
}

test "a folder that links into itself forever has few shapes, and leaves room for others" {
  var shapes = Shapes.new(32)
  found =
    List.filled_by(50, depth => depth).map(depth => shapes.add("/a/b{"/c".repeat(depth + 1)}"))
  expect Set.of(found).keys() == ["/a/b/*", "/a/b/c/*", "/a/b/**"]
  expect shapes.add("/a/news/1") == `/a/news/{n}`
}

test "a site's shapes are bounded whatever its addresses are" {
  words = ["red", "blue", "wool", "silk", "large", "small"]
  var shapes = Shapes.new(16), found = Set<Text>()
  for a in words {
    for b in words {
      for c in words {
        for ending in ["", "/", "/x", "?{a}={b}", "?{b}&{c}"] {
          path = "/{a}/{b}/{c}{ending}"
          found.add(shapes.add(path))
        }
      }
    }
  }

  // Each of the 16 fills at most two folders and a page, and a folder has two catch-alls.
  expect 16 < found.size <= 16 + 2 * (16 + 4 + 1) + 16
}

type Folder = a | b | c

// No two of these should ever be judged together.
const endings: List<Text> = ["7.html", "help.html", "help/", "7/", "feed", "feed.xml", "report.pdf"]

data Found { folders: List<Folder>, ending: u8, has_query: Bool }

test "addresses that end differently never share a shape" (limit: u8, addresses: List<Found>) {
  var shapes = Shapes.new(1 + limit % 20), ending_of = Map<Text, Text>()
  for found in addresses {
    folders = found.folders.map(folder => "/{folder.name}").join("")
    ending = endings[found.ending % endings.size]
    given = shapes.add("{folders}/{ending}{if found.has_query { "?q=1" } else { "" }}")
    expect ending_of.get_or_insert(given, ending) == ending
  }
}
