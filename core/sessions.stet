// Tells a scope's session ids from the other parameters that it ignores. An id has endless values,
// so its copies would be the whole of any sample that they shared with the others'.

import ./compare/pages as sighting { Page }
import ./names { Name, Parameter }
import ./requests { Request }

pub type Sessions {
  // This is empty unless some other parameter is ignored too.
  names: Set<Name> = Set(),
  // The key of each of the scope's pages, which leaves out those names.
  keys: Set<u64> = Set(),
  // How many pages there were when the ids were last found.
  pages_then: Size = 0,
}

pub fn Sessions.new() -> Sessions { Sessions {} }

pub fn Sessions.note(edit self, request: Request) {
  if not @names.is_empty() { @keys.add(request.unordered_key(@names)) }
}

// Returns whether an address differs from each page that was fetched in more than a session's id.
// `visited` has the whole keys of the site's pages, including those with no parameters.
pub fn Sessions.is_untried(self, request: Request, visited: Set<u64>) -> Bool {
  if @names.is_empty() { return false }

  key = request.unordered_key(@names)
  not (@keys.has(key) or visited.has(key))
}

// Leaves the ids out of the parameters that are blamed for a difference, unless there are no
// others.
pub fn Sessions.spare_ids(self, blamed: [Name]) -> List<Name> {
  others = blamed.filter(name => not name.is_among(@names))
  if others.is_empty() { copy blamed } else { others }
}

// Which has had the most values can change, so it's checked whenever the pages have doubled.
pub fn Sessions.is_stale(self, pages: [Page]) -> Bool { pages.size > 2 * @pages_then }

// Finds the ids again, and returns whether they've changed. A stamp that isn't ignored may be a
// chapter's number, and an id that's made up for each link is no stamp.
pub fn Sessions.renew(edit self, ignored: Set<Name>, stamps: Set<Name>, pages: [Page]) -> Bool {
  @pages_then = pages.size
  var names = ignored.intersection(stamps)
  if names.is_empty() and not ignored.is_empty() {
    names = most_varied(pages, name => ignored.has(name) or stamps.has(name))
  }

  if names.has_all(ignored) { names = Set() }
  if names == @names { return false }

  (@names, @keys) = (names, Set())
  for page in pages { @note(page.request) }
  true
}

// Returns the parameters that have had the most values, of those that may be chosen.
pub fn most_varied(pages: [Page], may_be_chosen: fn(Name) -> Bool) -> Set<Name> {
  var seen = Set<Parameter>(), counts = Map<Name, Int>()
  for page in pages {
    for parameter in page.request.parameters {
      if not seen.add(parameter) { continue }

      counts.increment(parameter.name)
      if parameter.name.stand_in() is some(name) { counts.increment(name) }
    }
  }

  counts.retain((name, _) => may_be_chosen(name))
  most = counts.values().max()
  Set.of(counts.filter_map((name, count) => if count == most { name } else { none }))
}
