// Learns which of a site's address parameters make no difference to the page that comes back.
//
// It learns for each scope, which is a shape's path, since `id` can mean nothing to one program and
// everything to the next. Two pages are the same if their likenesses match.

import xxh
import ./address { Request }
import ./learner { Learner }
import ./sighting { Page, PlainPages, Sighting, plain_page }

pub type Parameters {
  min_agreements: Size,
  plain: PlainPages = Map(),
  scopes: Map<Text, Scope> = Map(),
}

type Scope {
  learner: Learner,
  pages: List<Page> = [],
  // The first page with each hash of a path and digest.
  by_content: Map<(u64, u64), Size> = Map(),
  // The first page with each hash of a path, outline and hash of links.
  by_links: Map<(u64, u64, u64), Size> = Map(),
  // The first page with each outline, and the first new page with each small block.
  by_mark: Map<u64, Size> = Map(),
  // The hashes of the paths whose page with no parameters has counted as an original.
  plain_used: Set<u64> = Set(),
}

fn path_hash(page: Page) -> u64 { xxh.xxh64(page.request.path) }

fn content_key(page: Page) -> (u64, u64) { (path_hash(page), page.seen.likeness.digest) }

fn links_key(page: Page) -> (u64, u64, u64) {
  (path_hash(page), page.seen.likeness.outline, page.seen.links)
}

// Returns hashes that a near copy of a page would mostly share.
fn marks_of(page: Page) -> List<u64> {
  [page.seen.likeness.outline] + page.seen.likeness.small_blocks.map(block => block.hash)
}

// A parameter that makes no difference, and how many pairs of pages showed that.
pub data Finding { scope: Text, name: Text, agreements: Int }

pub fn Parameters.new(min_agreements: Size) -> Parameters { Parameters { min_agreements } }

pub fn Parameters.ignores_any(self, scope: Str) -> Bool {
  @scopes.get(scope) is some(known) and not known.learner.ignored.is_empty()
}

// Returns whether a page was already fetched that differs from this one only in ignored parameters.
pub fn Parameters.is_repeat(self, scope: Str, request: Request) -> Bool {
  @scopes.get(scope) is some(known)
    and known.learner.twin_of(request, known.pages, @plain) is not none
}

// Returns a hash that's the same for addresses that differ only in ignored parameters.
pub fn Parameters.key(self, scope: Str, request: Request) -> u64 {
  known = @scopes.get(scope) else return request.key(Set())
  request.key(known.learner.ignored)
}

pub fn Parameters.findings(self) -> List<Finding> {
  var findings = List<Finding>()
  for scope, known in @scopes {
    for name in known.learner.ignored {
      findings.push(Finding { scope, name, agreements: known.learner.agreements(name) })
    }
  }

  findings
}

// Learns from a page that was fetched, and returns whether that changed what's ignored.
pub fn Parameters.observe(edit self, scope: Str, request: Request, take seen: Sighting) -> Bool {
  if request.parameters.is_empty() {
    @plain[xxh.xxh64(request.path)] = Frozen.of(seen)
    return false
  }

  edit known = @scopes.get_or_insert(scope, Scope { learner: Learner.new(@min_agreements) })
  page = Page { request, seen: Frozen.of(seen) }
  same = known.copy_of(page, @plain) else known.original_of(page, @plain)
  known.add(page)
  if same is some(other) {
    return known.learner.agree(
      page.differences(other),
      known.pages,
      @plain,
      (a, b) => not a.matches(b),
    )
  }

  // A page that was edited only counts the first time, though its twin is still the old version.
  twin = known.learner.twin_of(request, known.pages, @plain) else return false
  not page.matches(twin) and known.learner.doubt(page.differences(twin), known.pages)
}

fn Scope.add(edit self, take page: Page) {
  _ = @by_content.get_or_insert(content_key(page), @pages.size)
  _ = @by_links.get_or_insert(links_key(page), @pages.size)
  marks = if page.seen.is_new { marks_of(page) } else { [page.seen.likeness.outline] }
  for mark in marks { _ = @by_mark.get_or_insert(mark, @pages.size) }
  @learner.add(page.request, @pages.size)
  @pages.push(page)
}

// Returns an earlier page with the same path that's an exact copy, or else that matches and has the
// same links. The pages of a list with few words all match, but they lead to different items.
fn Scope.copy_of(self, page: Page, plain: PlainPages) -> Page? {
  bare = plain_page(page.request.path, plain)
  if bare is some(other) and content_key(other) == content_key(page) { return other }
  if @by_content.get(content_key(page)) is some(at) { return @pages[at] }
  if bare is some(other) and other.seen.links == page.seen.links and page.matches(other) {
    return other
  }

  earlier = @pages[try @by_links.get(links_key(page))]
  if page.matches(earlier) { earlier } else { none }
}

// Returns a matching page that was the first to show its material, whatever its links were, since
// some links change on every visit. But a list's first page showed what all of its pages share. So
// the scope's first page needs the same links, and a page with no parameters only counts once.
fn Scope.original_of(edit self, page: Page, plain: PlainPages) -> Page? {
  for at in Set.of(marks_of(page).filter_map(mark => @by_mark.get(mark))) {
    earlier = @pages[at]
    if (at > 0 or earlier.seen.links == page.seen.links) and page.matches(earlier) {
      return earlier
    }
  }

  bare = try plain_page(page.request.path, plain)
  if bare.seen.is_new and page.matches(bare) and @plain_used.add(path_hash(page)) {
    bare
  } else {
    none
  }
}
