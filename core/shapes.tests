import ./address
import ./requests

fn Shapes.add(edit self, path: Str) -> Text {
  whole = address.parse("http://a.test{path}") else panic("the test's address is invalid")
  @shape_of(requests.request_of(whole.text))
}

fn shape(path: Str) -> Text {
  var shapes = Shapes.new(256)
  shapes.add(path)
}

test shape {
  "/"                         => "/"
  "//"                        => "/*/"
  "/?p=7"                     => "/?p"
  "/about"                    => "/*"
  "/news/flood-warning/"      => "/news/*/"
  "/news/flood-2.html"        => "/news/*.html"
  "/calendar/2027/01"         => `/calendar/{n}/{n}`
  "/day/2027-01-09.htm"       => `/day/{n}.htm`
  "/day/9.1.2027"             => `/day/{n}`
  "/s/a81f0c/cart"            => "/s/*/*"
  "/новости/12"               => `/%D0%BD%D0%BE%D0%B2%D0%BE%D1%81%D1%82%D0%B8/{n}`
  "/shop?size=m&color=red"    => "/shop?color&size"
  "/view.php?17"              => `/view.php?{n}`
  "/view.php?17-Title&p=3"    => "/view.php?*&p"
  "/shop?color=a&color=b"     => "/shop?color"
  "/search.php?q=100%"        => "/search.php?q"
  "/news/flood-warning?s=1"   => "/news/*?s"
  "/cart.jsp;jsessionid=1F0"  => "/cart.jsp?jsessionid"
  "/f/(X(1)S(a1))/t.aspx?t=6" => "/f/t.aspx?S&X&t"
  "/poll?1799480000"          => `/poll?{n}`
}

test "filter combinations overflow into one shape, and the earlier ones keep theirs" {
  var shapes = Shapes.new(32)
  expect shapes.add("/shop?a=1") == "/shop?a" and shapes.add("/shop?b=1") == "/shop?b"
  expect shapes.add("/shop?a=1&b=1") == "/shop?*"
  expect shapes.add("/shop?a=2") == "/shop?a" and shapes.add("/search?a=1") == "/search?a"
}

test "the first few names that are new to a full page get a catch-all each" {
  var shapes = Shapes.new(32)
  for name in ["a", "b"] { _ = shapes.add("/shop?{name}=1") }
  expect shapes.add("/shop?a=1&z=1") == "/shop?z&*" and shapes.add("/shop?z=2") == "/shop?z&*"
  expect shapes.add("/shop?story=1&z=1") == "/shop?story&*"
  expect shapes.add("/shop?c=1") == "/shop?*" and shapes.add("/shop?c=1&z=1") == "/shop?z&*"
}

test "a folder that links into itself forever has few shapes, and leaves room for others" {
  var shapes = Shapes.new(32)
  found =
    List.filled_by(50, depth => depth).map(depth => shapes.add("/a/b{"/c".repeat(depth + 1)}"))
  expect Set.of(found).keys() == ["/a/b/*", "/a/b/c/*", "/a/b/**"]
  expect shapes.add("/a/news/1") == `/a/news/{n}`
}

test "a site's shapes are bounded whatever its addresses are" {
  words = ["red", "blue", "wool", "silk", "large", "small"]
  var shapes = Shapes.new(16), found = Set<Text>()
  for a in words {
    for b in words {
      for c in words {
        for ending in ["", "/", "/x", "?{a}={b}", "?{b}&{c}"] {
          path = "/{a}/{b}/{c}{ending}"
          found.add(shapes.add(path))
        }
      }
    }
  }

  // The 16 fill at most 16 inner folders or pages, 4 top folders and the site. These addresses end
  // in four ways under an inner folder, and otherwise three. The site also keeps a section of each.
  expect 16 < found.size <= 16 + 4 * 16 + 3 * 4 + 3 * 2
}

type Folder = a | b | c

// No two of these should ever be judged together.
const endings: List<Text> = ["7.html", "help.html", "help/", "7/", "feed", "feed.xml", "report.pdf"]

data Found { folders: List<Folder>, ending: u8, has_query: Bool }

test "addresses that end differently never share a shape" (limit: u8, addresses: List<Found>) {
  var shapes = Shapes.new(1 + limit % 20), ending_of = Map<Text, Text>()
  for found in addresses {
    folders = found.folders.map(folder => "/{folder.name}").join("")
    ending = endings[found.ending % endings.size]
    given = shapes.add("{folders}/{ending}{if found.has_query { "?q=1" } else { "" }}")
    expect ending_of.get_or_insert(given, ending) == ending
  }
}

test "a full site keeps the first few sections of each kind apart, and the rest share" {
  var shapes = Shapes.new(1)
  expect shapes.add("/about") == "/*" and shapes.add("/") == "/"
  expect shapes.add("/jobs/about/help/") == "/jobs/**/"
  expect shapes.add("/help/about/jobs/") == `/{any}/**/`
  expect shapes.add("/jobs/help/help/help/") == "/jobs/**/"
  expect shapes.add("/reports/7.html") == `/reports/{n}.html`
  expect shapes.add("/minutes/7.HTM") == `/{any}/{n}.{page}`
  expect shapes.add("/uploads/2019/05/report-1.pdf") == "/uploads/**.pdf"
  expect shapes.add("/topic.php?t=1") == "/topic.php?*"
  expect shapes.add("/cal.php?month=1") == `/*.{page}?*`
}

test "made-up folders, names, extensions and parameters soon stop earning shapes" {
  var shapes = Shapes.new(16), found = Set<Text>(), early = 0
  for n in 0..500 {
    word = "q" + "{n}".bytes.map(digit => "{Char(digit - '0' + 'a')}").join("")
    for start in ["", "/{word}", "/{word}/{word}", "/a", "/a/{word}", "/a/b/{word}"] {
      for ending in ["/{word}.{word}", "/{word}/", "/{n}.{word}", "/{word}?{word}=1"] {
        found.add(shapes.add("{start}{ending}"))
      }
    }

    if n == 100 { early = found.size }
  }

  expect found.size == early < 60
}
