import frontier { Content, Crawl, Omission, Pages, Settings }
import ./web { front, good, hollow, number_after, numbered, quick, run, start }

test "the explanation says where the allowance went, what was learned and what was left out" {
  var crawl = Crawl.new([front], Settings { ..quick(allowance: 40), min_agreements: 2 })
  _ = run(edit crawl, path => {
    if number_after(path, "/month/") is some(n) { return hollow(path, ["/month/{n + 1}"]) }
    if path.starts_with("/about") { return good("about") }
    if path != "/" { return good(path) }
    links = numbered("/news/", 30) + numbered("/about?from=", 20)
    good(path, links + ["/month/0", "//b.test/", "//c.test/", "tel:\n1"])
  })

  expect crawl.explain() == """
    Spent 40 of 40 fetches.
    Addresses: 40 fetched, 0 in flight, 0 pending, 20 skipped.

    Pages fetched:
         26  a.test/news/\{n}: 26 yielded new material
          5  a.test/month/\{n}: 0 yielded new material; set aside, as the last 5 didn't
          5  a.test/about?\{repeats}: 0 yielded new material; set aside, as the last 5 didn't
          3  a.test/about?from: 1 yielded new material
          1  a.test/: 1 yielded new material

    Parameters that make no difference:
             from in a.test/about: 7 pairs of pages were the same

    Left out:
         12  a.test/about?\{repeats}: the same as a fetched page, but for ignored parameters
               such as https://a.test/about?from=8
          4  a.test/news/\{n}: the allowance ran out
               such as https://a.test/news/26
          2  not on a seed's site
               such as https://b.test/
          1  not http or https
               such as tel:?1
          1  a.test/month/\{n}: its group stopped yielding new material
               such as https://a.test/month/5

    """
}

test "groups that are left out for the same reason are explained one by one" {
  var crawl = start()
  fetches = run(edit crawl, path => {
    if path != "/" { return hollow(path) }
    good(path, numbered("/cal/", 101)[1..] + numbered("/day/", 51)[1..])
  })

  expect fetches.size == 47
  expect crawl.summary().omissions == [
    Omission { reason: :set_aside, group: `a.test/cal/{n}`, count: 77, example: "{front}cal/21" },
    Omission { reason: :set_aside, group: `a.test/day/{n}`, count: 27, example: "{front}day/21" },
  ]

  expect crawl.explain().cut_text("Left out:\n").1 == """
         77  a.test/cal/\{n}: its group stopped yielding new material
               such as https://a.test/cal/21
         27  a.test/day/\{n}: its group stopped yielding new material
               such as https://a.test/day/21

    """
}

test "a crawl that's under way counts what's in flight and what's pending" {
  var crawl = Crawl.new(numbered(front, 3), quick())
  _ = crawl.next()
  expect crawl.explain()
    == "Spent 1 of 1,000 fetches.\nAddresses: 0 fetched, 1 in flight, 2 pending, 0 skipped.\n"
}

test "a long link is cut short in the explanation, and whole in its record" {
  link = "data:{"é".repeat(500)}"
  var crawl = Crawl.new([front], quick())
  _ = run(edit crawl, _ => Content { embedded: [link] })
  expect crawl.explain().ends_with("such as data:{"é".repeat(97)}...\n")
  expect crawl.record(1)?.address == link
}
