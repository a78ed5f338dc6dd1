// Crawls forums that write a token as a parameter's name, as in "/topic.php?t=6&x17=1".

import frontier { Crawl, Fetch }
import ./web {
  count_of, good, ignored_names, neighbors, productive_in, quota_of, run, run_answering, start,
  topic_of, topics_in, with_quotation,
}

// Crawls 500 topics. Each link is `pattern`, with the topic for "N" and a count of fetches for "V".
fn crawl_forum(edit crawl: Crawl, width: Int, pattern: Str) -> List<Fetch> {
  var served = 0
  run(edit crawl, width: width, path => {
    served += 1
    topic = topic_of(path)
    linked: List<Int> = if topic is some(n) { neighbors(n) } else { [1] }
    links = linked.map(n => pattern.replace("N", "{n}").replace("V", "{served}"))
    good("topic {topic else 0}", links)
  })
}

test "a token that's written as a name costs a forum no topic" {
  pattern = each("/topic.php?t=N&xV=1", "/topic.php?t=N&xV", "/topic/N?xV")
  var crawl = start()
  accepted = crawl_forum(edit crawl, each(1, 8), pattern)
  expect topics_in(accepted) == 500 and crawl.summary().spent <= 1000
  expect ignored_names(crawl) == [`{token}`]
}

test "one link to another path shows a token" {
  var crawl = start(), served = 0
  fetches = run(edit crawl, path => {
    served += 1
    topic = topic_of(path)
    linked = if topic is some(n) { [n % 200 + 1] } else { List.filled_by(200, at => at + 1) }
    with_quotation(good("topic {topic else 0}", linked.map(n => "/topic/{n}?x{served}")), served)
  })

  expect topics_in(fetches) == 200 and fetches.size == 224
  expect crawl.summary().groups.any(group => {
    group.name == `a.test/topic/{n}?{revisits}` and group.is_set_aside
  })
}

test "a token that begins a query is learned too" {
  pattern = each("/topic.php?xV&t=N", "/topic.php?V&t=N")
  var crawl = start()
  accepted = crawl_forum(edit crawl, each(1, 8), pattern)
  expect topics_in(accepted) == 500 and crawl.summary().spent <= 1000
  expect ignored_names(crawl) == [`{token}`]
}

test "a token that begins a query is listed apart from a later one" {
  var crawl = start()
  _ = crawl_forum(edit crawl, 1, "/topic.php?xV&t=N&yV")
  expect ignored_names(crawl).sorted() == [`{first}`, `{token}`]
}

test "a token that begins a query is a stamp, but not for a program whose pages it selects" {
  var crawl = start(), served = 0
  has_moved = each(false, true)
  accepted = run_answering(edit crawl, width: each(1, 8), path => {
    served += 1
    if has_moved and path.strip_prefix("/member.php?") is some(name) {
      return :moved("/member/{name}")
    }

    if path.starts_with("/member") { return :page(good(path)) }

    n = topic_of(path) else return :page(good(path, ["/topic.php?x{served}&t=1"]))
    topics = neighbors(n).map(other => "/topic.php?x{served}&t={other}")
    :page(with_quotation(good("topic {n}", topics + ["/member.php?{n}-Name"]), served))
  })

  expect topics_in(accepted) == 500 and count_of(accepted, "/topic.php") <= 600
  expect productive_in(crawl, "a.test/member.php?*") == 500
}

test "a quota on a program covers its pages and their copies, whatever their tokens are" {
  var crawl = start()
  crawl.set_quota("a.test/topic.php", quota_of(ceiling: 100))
  expect crawl_forum(edit crawl, 1, "/topic.php?t=N&xV=1").size == 1 + 100
}

test "a token isn't ignored if another name with a digit selects the page" {
  var crawl = start()
  _ = run(edit crawl, path => {
    if path == "/" {
      return good(path, List.filled_by(60, at => "/view?p1={at / 2}&x{at}=1"))
    }

    good(path.cut('&').0)
  })

  expect crawl.summary().spent == 1 + 60 and ignored_names(crawl) == []
}

test "parameters with digits in their names are learned apart, if the names stay the same" {
  var crawl = start()
  accepted = crawl_forum(edit crawl, each(1, 8), "/topic.php?t=N&p1=N&s1=xV&utf8=1")
  expect topics_in(accepted) == 500 and ignored_names(crawl) == ["s1"]
}
