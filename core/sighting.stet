// What's kept of a page that was fetched, so that others can be compared with it.

import xxh
import ./address { Parameter, Request }
import ./likeness { Likeness }

// What came back for an address. `links` is a hash, and `is_new` says whether it had new material.
pub data Sighting { likeness: Likeness, links: u64, is_new: Bool }

pub data Page { request: Request, seen: Frozen<Sighting> }

// The pages that have no parameters, by the hash of their path.
pub type PlainPages = Map<u64, Frozen<Sighting>>

pub fn plain_page(path: Str, plain: PlainPages) -> Page? {
  Page { request: Request { path }, seen: try plain.get(xxh.xxh64(path)) }
}

pub fn Page.matches(self, other: Page) -> Bool {
  @request.path == other.request.path and @seen.likeness.matches(other.seen.likeness)
}

// Returns the names of the parameters that have a value in only one of two pages' addresses.
pub fn Page.differences(self, other: Page) -> List<Text> {
  in_own: Set<Parameter> = Set.of(@request.parameters)
  in_other: Set<Parameter> = Set.of(other.request.parameters)
  var names = Set<Text>()
  for parameter in @request.parameters + other.request.parameters {
    if in_own.has(parameter) != in_other.has(parameter) { names.add(parameter.name) }
  }

  names.into_list()
}
