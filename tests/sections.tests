// Crawls sites that have shown very many shapes by the time that a good section is found.

import frontier { Crawl, Settings }
import ./web { count_of, good, hollow, news, run, start, word }

const maze: List<Text> = ["about/", "contact/", "help/", "terms/", "jobs/"]

fn number_of(letters: Str) -> Int {
  var n = 0
  for letter in letters.bytes { n = 10 * n + Int(letter - 'a') }
  n
}

test "reports that are found after a maze of relative links are all fetched" {
  set_time_limit(120s)
  var crawl = start()
  fetches = run(edit crawl, path => {
    if path == "/" { return good(path, ["/news/1"] + maze) }
    if path == "/news/500" {
      return good(path, List.filled_by(300, n => "/reports/{n + 1}.html"))
    }

    if path.starts_with("/reports/") { return good(path) }
    news(path) else hollow(path, maze)
  })

  expect count_of(fetches, "/news/") == 500 and count_of(fetches, "/reports/") == 300
  expect fetches.size <= 3000
}

test "a blog's PDFs aren't judged by the feeds under its posts" {
  set_time_limit(120s)
  var crawl = start()
  fetches = run(edit crawl, path => {
    if path == "/" { return good(path, ["/post-{word(1)}/"]) }
    if path.ends_with("/feed/") { return hollow(path) }

    n = number_of(path.strip_prefix("/post-")?.trim_suffix("/") else return good(path))
    var links: List<Text> = ["feed/"]
    if n < 2000 { links.push("/post-{word(n + 1)}/") }
    if 1001 <= n <= 1100 { links.push("/uploads/2019/05/report-{n}.pdf") }
    good(path, links)
  })

  feeds = count_of(fetches, "/feed/")
  expect count_of(fetches, "/post-") - feeds == 2000 and count_of(fetches, ".pdf") == 100
  expect feeds <= 500
}

// Dull pages that use up shapes.
type Trap = maze | feeds | feed_files | made_up_names

// Returns the links into a trap from the post numbered `n`.
fn Trap.entrances(self, n: Int) -> List<Text> {
  match self {
    :maze => if n == 0 { maze } else { [] }
    :feeds => ["feed/"]
    :feed_files => ["feed.xml"]
    :made_up_names => made_up(n)
  }
}

// Returns the links of the trap's `n`th page.
fn Trap.onward(self, n: Int) -> List<Text> {
  match self {
    :maze => maze
    :feeds | :feed_files => []
    :made_up_names => made_up(n)
  }
}

fn made_up(n: Int) -> List<Text> {
  ["../{word(n)}/{word(n)}/x.{word(n)}", "{word(n)}/y.{word(n)}"]
}

type Section = reports | pdfs | stories | topics

fn Section.address(self, n: Int) -> Text {
  match self {
    :reports => "late/{n}.html"
    :pdfs => "late/2019/05/report-{word(n)}.pdf"
    :stories => "late/{n}/"
    :topics => "late.php?t={n}"
  }
}

type Room = Int where 1 <= it <= 64

test "a good section is all fetched, whatever used up the shapes and wherever it did" (
  trap: Trap,
  section: Section,
  max_shapes: Room,
  depth: u8,
) {
  set_time_limit(120s)
  root = ["/", "/en/", "/en/blog/"][depth % 3]

  // The posts end as a maze's pages do, so they have to get their shape before the site is full.
  seed = "https://a.test{root}post-a/"
  var crawl = Crawl.new([seed], Settings { allowance: 3000, min_sample: 3, max_shapes })
  var posts = 0, dull = 0
  fetches = run(edit crawl, path => {
    if path.contains("late") { return good(path) }
    if path != "{root}post-{word(posts)}/" {
      dull += 1
      return hollow(path, trap.onward(dull))
    }

    entrances = trap.entrances(posts)
    posts += 1
    if posts < 150 { return good(path, entrances + ["{root}post-{word(posts)}/"]) }
    good(path, List.filled_by(30, n => "{root}{section.address(n)}"))
  })

  expect count_of(fetches, "late") == 30
  expect fetches.size < 3000
}
