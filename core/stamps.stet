// Learns which of a scope's parameters are stamps. A page that's asked for with one value of a
// stamp puts a new one on its links, as it would a session id, so each visit finds further
// addresses for the same pages. This goes by addresses alone, since a page may be different on
// every visit.

import xxh
import ./address { Request }
import ./learner { Change, greater }
import ./ledger { Ledger }
import ./sighting { Page }

pub type Stamps {
  min_pages: Size,
  tallies: Map<Text, Tally> = Map(),
  pub readonly names: Set<Text> = Set(),
  // The key of each of the scope's pages, which leaves out the stamps.
  visited: Set<u64> = Set(),
}

// Counts the pages that were asked for with a parameter, and have links with it.
data Tally {
  // For each that gave nearly all of its links one new value, the hash of that.
  stamps: Set<u64> = Set(),
  others: Int = 0,
}

pub fn Stamps.new(min_pages: Size) -> Stamps { Stamps { min_pages } }

// Returns whether an address differs only in stamps from a page that was fetched.
pub fn Stamps.is_revisit(self, request: Request) -> Bool {
  not @names.is_empty() and @visited.has(request.key(@names))
}

// Learns from the last of the scope's pages. `elsewhere` has the stamps of the site's other scopes,
// which are all there is to go by if this one's pages have no telling links.
pub fn Stamps.observe(edit self, pages: [Page], elsewhere: Set<Text>, ledger: Ledger) -> Change {
  page = pages[pages.size - 1]
  links = Set.of(page.seen.links).map(id => ledger.address(id))
  var change = Change.nothing
  for parameter in page.request.parameters {
    name = parameter.name
    values = links.filter_map(link => address.value_in(link, name))

    // One link to the next month, or to a random topic, also has a new value each time.
    if values.size > 1 or links.any(link => leads_away(link, name, page.request)) {
      change = greater(change, @count(name, stamp_among(values, parameter.value)))
    } else if elsewhere.has(name) and not @tallies.has(name) and @names.add(name) {
      change = greater(change, :ignores_more)
    }
  }

  if change != :nothing {
    @visited = Set.of(pages.map(earlier => earlier.request.key(@names)))
  } else if not @names.is_empty() {
    @visited.add(page.request.key(@names))
  }

  change
}

// A count has to double to undo a change, which keeps a scope from being indexed again and again.
fn Stamps.count(edit self, name: Str, stamp: u64?) -> Change {
  edit tally = @tallies.get_or_insert(name, Tally {})
  is_new = stamp is some(value) and tally.stamps.add(value)
  if not is_new { tally.others += 1 }

  stamped = tally.stamps.size
  if stamped >= @min_pages and stamped > tally.others and @names.add(name) { return :ignores_more }

  if tally.others > 2 * stamped and @names.swap_remove(name) { :counts_again } else { :nothing }
}

// Returns whether a link takes a parameter to another path.
fn leads_away(link: Str, name: Str, from: Request) -> Bool {
  address.value_in(link, name) is not none and address.request_of(link).path != from.path
}

// Returns a hash of the value that over three quarters of a page's links have, unless that's the
// page's `own`. The rest may have been pasted into a post.
fn stamp_among(take values: List<Str>, own: Str) -> u64? {
  values.sort()
  middle = values[values.size / 2]
  is_usual = 4 * values.count(value => value == middle) > 3 * values.size
  if is_usual and middle != own { xxh.xxh64(middle) } else { none }
}
