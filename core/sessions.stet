// Tells a scope's session ids from the other parameters that it ignores. An id has endless values,
// so its copies would be the whole of any sample that they shared with the others'.

import ./address { Parameter, Request }
import ./sighting { Page }

pub type Sessions {
  // This is empty unless some other parameter is ignored too.
  names: Set<Text> = Set(),
  // The key of each of the scope's pages, which leaves out those names.
  keys: Set<u64> = Set(),
}

pub fn Sessions.new() -> Sessions { Sessions {} }

pub fn Sessions.note(edit self, request: Request) {
  if not @names.is_empty() { @keys.add(request.unordered_key(@names)) }
}

// Returns whether an address differs from each page that was fetched in more than a session's id.
// `visited` has the whole keys of the site's pages, including those with no parameters.
pub fn Sessions.is_untried(self, request: Request, visited: Set<u64>) -> Bool {
  if @names.is_empty() { return false }

  key = request.unordered_key(@names)
  not (@keys.has(key) or visited.has(key))
}

// Returns which of the parameters that two pages differ in are to blame if they aren't the same.
pub fn Sessions.to_blame(self, differences: [Text]) -> List<Text> {
  others = differences.filter(name => not @names.has(name))
  if others.is_empty() { copy differences } else { others }
}

// Finds the ids again, and returns whether they've changed.
pub fn Sessions.renew(edit self, ignored: Set<Text>, stamps: Set<Text>, pages: [Page]) -> Bool {
  var names = ignored.intersection(stamps)
  if names.is_empty() and ignored.size > 1 { names = most_varied(ignored, pages) }
  if names.size == ignored.size { names = Set() }
  if names == @names { return false }

  self = Sessions { names }
  for page in pages { @note(page.request) }
  true
}

// Returns those of `names` that have had the most values.
fn most_varied(names: Set<Text>, pages: [Page]) -> Set<Text> {
  var seen = Set<Parameter>(), counts = Map<Text, Int>()
  for page in pages {
    for parameter in page.request.parameters {
      if names.has(parameter.name) and seen.add(parameter) { counts.increment(parameter.name) }
    }
  }

  most = counts.values().max()
  Set.of(counts.filter_map((name, count) => if count == most { name } else { none }))
}
