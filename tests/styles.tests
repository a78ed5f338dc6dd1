// Crawls pages whose files' addresses have parameters.

import frontier { Content, Fetch }
import ./web {
  Order, Width, count_of, file, forum_page, good, hollow, ignored_names, number_after, path_of, run,
  start, take_next, topics_in, value_of,
}

test "a forum's session id is learned though its style's address has it" {
  var crawl = start(), served = 0
  accepted = run(edit crawl, path => {
    if path.starts_with("/style.php") { return file("style") }

    served += 1
    Content { ..forum_page(path, served), embedded: ["/style.php?sid={served}"] }
  })

  expect topics_in(accepted) == 500 and accepted.size <= 1500
  expect count_of(accepted, "/style.php") == served and ignored_names(crawl) == ["sid"]
}

test "a gallery's id counts if it selects the picture" {
  var crawl = start()
  fetches = run(edit crawl, path => {
    if path.starts_with("/img") { return file(path) }

    n = value_of(path, "id") else return good(path, ["/photo?id=1"])
    links: List<Text> = if n < 300 { ["/photo?id={n + 1}"] } else { [] }
    Content { ..hollow(path, links), embedded: ["/img?id={n}"] }
  })

  expect count_of(fetches, "/img") == 300 and fetches.size == 601 and ignored_names(crawl) == []
}

// Where a file's address has the session id.
type Stamp = in_query | after_semicolon | in_folder | under_another_name

// What tells one topic from another. A picture's address has the topic's parameter.
type Body = words | picture | both

type Failing = no_file | first_style | some_styles | every_style

data Board {
  stamp: Stamp,
  body: Body,
  failing: Failing,
  are_pictures_stamped: Bool,
  has_font: Bool,
}

fn Board.stamped(self, name: Str, query: Str, served: Int) -> Text {
  match @stamp {
    :in_query => "/{name}?{query}&sid={served}"
    :after_semicolon => "/{name};sid={served}?{query}"
    :in_folder => "/{served}/{name}?{query}"
    :under_another_name => "/{name}?{query}&v={served}"
  }
}

fn Board.page(self, path: Str, served: Int) -> Content {
  var page = forum_page(path, served, size: 40)
  page.embedded.push(@stamped("style", "theme=1", served))
  topic = value_of(path, "t") else return page
  if @body == :picture { page.fingerprint = hollow("gallery").fingerprint }
  if @body != :words {
    page.embedded.push(
      if @are_pictures_stamped { @stamped("img", "t={topic}", served) } else { "/img?t={topic}" }
    )
  }

  page
}

test "pages are told apart by what their files hold, whatever their addresses are" (
  board: Board,
  width: Width,
  order: Order,
) {
  set_time_limit(120s)
  var crawl = start(allowance: 2000), served = 0, styles = 0
  accepted = run(edit crawl, width, order, path => {
    if path.contains("/img") { return file("picture {value_of(path, "t") else 0}") }
    if path.starts_with("/font") { return file("font") }
    if not path.contains("/style") {
      served += 1
      return board.page(path, served)
    }

    // The front page's comes before the first topic's.
    styles += 1
    has_failed = match board.failing {
      :no_file => false
      :first_style => styles == 2
      :some_styles => styles % 7 == 0
      :every_style => true
    }

    fonts: List<Text> = if board.has_font { ["/font?sid={styles}"] } else { [] }
    if has_failed { none } else { Content { ..file("style"), embedded: fonts } }
  })

  expect topics_in(accepted.filter(fetch => fetch.purpose != :file)) == 40
  expect crawl.summary().spent < 2000 and styles == served

  // Styles that all fail may all be different, unless they only differ after a ";".
  is_unsettled = board.failing == :every_style and board.stamp != :after_semicolon
  expect ignored_names(crawl) == if is_unsettled { [] } else { ["sid"] }
}

test "a style is known by where its redirects end, even if that's nowhere" {
  target = each("/theme.css", "/loop", "//cdn.test/theme.css", "mailto:a@a.test")
  var crawl = start(allowance: 2000), served = 0, pages = List<Fetch>()
  while crawl.next() is some(fetch) {
    path = path_of(fetch.address)
    if path == "/theme.css" {
      crawl.accept(fetch.id, file("style"))
    } else if fetch.purpose == :file {
      crawl.redirect(fetch.id, target)
    } else {
      served += 1
      page = forum_page(path, served, size: 60)
      crawl.accept(fetch.id, Content { ..page, embedded: ["/style.php?sid={served}"] })
      pages.push(fetch)
    }
  }

  expect topics_in(pages) == 60 and ignored_names(crawl) == ["sid"] and crawl.summary().pending == 0
}

test "a forum isn't lost because its style was reported after everything else" {
  var crawl = start(allowance: 2000), served = 0
  seed = take_next(edit crawl)
  crawl.accept(seed.id, Content { ..forum_page("/", 0), embedded: ["/slow.css"] })
  style = take_next(edit crawl)

  var fetches = List<Fetch>()
  for round in 0..2 {
    fetches.extend(run(edit crawl, path => {
      served += 1
      Content { ..forum_page(path, served, size: 60), embedded: ["/slow.css"] }
    }))

    if round == 0 { crawl.accept(style.id, file("style")) }
  }

  expect topics_in(fetches) == 60 and ignored_names(crawl) == ["sid"]
}

test "a gallery's id counts, whichever of its first pictures are missing or alike" {
  stem = each("/img?id=", "/img;id=", "/frame?id=")
  (missing, alike) = each((0, 0), (1, 8), (10, 0), (0, 8))
  var crawl = start(allowance: 2000)
  accepted = run(edit crawl, width: each(1, 8), path => {
    if path == "/" { return good(path, List.filled_by(60, n => "/photo?id={n}")) }
    if number_after(path, "/photo?id=") is some(n) {
      return Content { ..hollow(path), embedded: ["{stem}{n}"] }
    }

    n = number_after(path, stem) else return file(path)
    if n < missing { return none }
    if not path.starts_with("/frame") {
      return file(if n < alike { "soon" } else { path })
    }

    // Every frame has the same words.
    Content { ..hollow("frame"), embedded: ["/img?id={n}"] }
  })

  expect count_of(accepted, "/photo") == 60 and ignored_names(crawl) == []
}
