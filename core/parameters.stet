// Learns which of a site's address parameters make no difference to the page that comes back.
//
// It learns for each scope, which is a shape's path, since `id` can mean nothing to one program and
// everything to the next. Two pages are the same if their likenesses match.

import xxh
import ./address { Parameter, Request }
import ./likeness { Likeness }

// An ignored parameter counts again once more than one comparison in this many goes against it. So
// one page that was edited during the crawl doesn't undo what many others showed.
const tolerance = 10

pub type Parameters {
  min_agreements: Size,
  // The pages that have no parameters, by the hash of their path.
  plain: PlainPages = Map(),
  scopes: Map<Text, Scope> = Map(),
}

type PlainPages = Map<u64, Frozen<Sighting>>

type Scope {
  tallies: Map<Text, Tally> = Map(),
  ignored: Set<Text> = Set(),
  revision: Int = 0,
  pages: List<Page> = [],
  // The first page with each hash of a path and digest.
  by_content: Map<(u64, u64), Size> = Map(),
  // The first page with each hash of a path, outline and hash of links.
  by_links: Map<(u64, u64, u64), Size> = Map(),
  // The first page with each outline, and the first new page with each small block.
  by_mark: Map<u64, Size> = Map(),
  // The hashes of the paths whose page with no parameters has counted as an original.
  plain_used: Set<u64> = Set(),
  // Parameters that can't all be ignored, though it isn't known which of them matters.
  tangles: List<List<Text>> = [],
  // The first page with each key, which leaves out the ignored parameters.
  by_key: Map<u64, Size> = Map(),
}

// What came back for an address. `links` is a hash, and `is_new` says whether it had new material.
pub data Sighting { likeness: Likeness, links: u64, is_new: Bool }

data Page { request: Request, seen: Frozen<Sighting> }

fn Page.path_hash(self) -> u64 { xxh.xxh64(@request.path) }

fn Page.content_key(self) -> (u64, u64) { (@path_hash(), @seen.likeness.digest) }

fn Page.links_key(self) -> (u64, u64, u64) { (@path_hash(), @seen.likeness.outline, @seen.links) }

fn Page.matches(self, other: Page) -> Bool {
  @request.path == other.request.path and @seen.likeness.matches(other.seen.likeness)
}

// Returns hashes that a near copy of this page would mostly share.
fn Page.marks(self) -> List<u64> {
  [@seen.likeness.outline] + @seen.likeness.small_blocks.map(block => block.hash)
}

// Counts the pairs of pages whose addresses differed in a parameter.
data Tally {
  // Pairs that were the same.
  agreements: Int = 0,
  // Pairs that should have been the same, because it was ignored, and weren't.
  contradictions: Int = 0,
  // This doubles after each mistake, which keeps a scope from being indexed again and again.
  agreements_needed: Int,
}

// A parameter that makes no difference, and how many pairs of pages showed that.
pub data Finding { scope: Text, name: Text, agreements: Int }

pub fn Parameters.new(min_agreements: Size) -> Parameters { Parameters { min_agreements } }

pub fn Parameters.ignores_any(self, scope: Str) -> Bool {
  @scopes.get(scope) is some(known) and not known.ignored.is_empty()
}

// Returns whether a page was already fetched that differs from this one only in ignored parameters.
pub fn Parameters.is_repeat(self, scope: Str, request: Request) -> Bool {
  @scopes.get(scope) is some(known) and known.twin_of(request, @plain) is not none
}

// Returns a hash that's the same for addresses that differ only in ignored parameters.
pub fn Parameters.key(self, scope: Str, request: Request) -> u64 {
  if @scopes.get(scope) is some(known) {
    key_of(request, known.ignored)
  } else {
    key_of(request, Set())
  }
}

// This goes up whenever a scope's parameters are ignored, or count again.
pub fn Parameters.revision(self, scope: Str) -> Int { @scopes.get(scope)?.revision else 0 }

pub fn Parameters.findings(self) -> List<Finding> {
  var findings = List<Finding>()
  for scope, known in @scopes {
    for name in known.ignored {
      findings.push(Finding { scope, name, agreements: known.tallies[name].agreements })
    }
  }

  findings
}

// Learns from a page that was fetched.
pub fn Parameters.observe(edit self, scope: Str, request: Request, take seen: Sighting) {
  if request.parameters.is_empty() {
    @plain[xxh.xxh64(request.path)] = Frozen.of(seen)
    return
  }

  edit known = @scopes.get_or_insert(scope, Scope {})
  page = Page { request, seen: Frozen.of(seen) }
  same = known.copy_of(page, @plain) else known.original_of(page, @plain)
  agreed = if same is some(other) { known.agreement(page, other) } else { [] }

  // A page that was edited only counts the first time, though its twin is still the old version.
  contradicted = if same is none
      and known.twin_of(request, @plain) is some(twin)
      and not page.matches(twin) {
    differences(page, twin)
  } else {
    []
  }

  known.add(page)
  for name in agreed {
    known.tallies.get_or_insert(name, Tally { agreements_needed: @min_agreements }).agreements += 1
  }

  known.doubt(contradicted)
  known.try_ignoring(agreed, @plain)
}

fn Scope.add(edit self, take page: Page) {
  _ = @by_content.get_or_insert(page.content_key(), @pages.size)
  _ = @by_links.get_or_insert(page.links_key(), @pages.size)
  marks = if page.seen.is_new { page.marks() } else { [page.seen.likeness.outline] }
  for mark in marks { _ = @by_mark.get_or_insert(mark, @pages.size) }
  _ = @by_key.get_or_insert(key_of(page.request, @ignored), @pages.size)
  @pages.push(page)
}

// Returns the parameters that two matching pages show to make no difference.
fn Scope.agreement(self, page: Page, other: Page) -> List<Text> {
  names = differences(page, other)

  // Two empty topics are the same, but that says nothing about their sessions' ids. If it counted,
  // the id would keep being refuted along with the topic.
  if @tangles.any(tangle => tangle.all(name => names.has(name))) { [] } else { names }
}

// Returns an earlier page with the same path that's an exact copy, or else that matches and has the
// same links. The pages of a list with few words all match, but they lead to different items.
fn Scope.copy_of(self, page: Page, plain: PlainPages) -> Page? {
  bare = plain_page(page.request.path, plain)
  if bare is some(other) and other.content_key() == page.content_key() { return other }
  if @by_content.get(page.content_key()) is some(at) { return @pages[at] }
  if bare is some(other) and other.seen.links == page.seen.links and page.matches(other) {
    return other
  }

  earlier = @pages[try @by_links.get(page.links_key())]
  if page.matches(earlier) { earlier } else { none }
}

// Returns a matching page that was the first to show its material, whatever its links were, since
// some links change on every visit. But a list's first page showed what all of its pages share. So
// the scope's first page needs the same links, and a page with no parameters only counts once.
fn Scope.original_of(edit self, page: Page, plain: PlainPages) -> Page? {
  for at in Set.of(page.marks().filter_map(mark => @by_mark.get(mark))) {
    earlier = @pages[at]
    if (at > 0 or earlier.seen.links == page.seen.links) and page.matches(earlier) {
      return earlier
    }
  }

  bare = try plain_page(page.request.path, plain)
  if bare.seen.is_new and page.matches(bare) and @plain_used.add(page.path_hash()) {
    bare
  } else {
    none
  }
}

// Returns an earlier page whose address differs only in ignored parameters.
fn Scope.twin_of(self, request: Request, plain: PlainPages) -> Page? {
  if @by_key.get(key_of(request, @ignored)) is some(at) { return @pages[at] }
  plain_twin(request, @ignored, plain)
}

// Ignores those of `names` that now have enough agreements, unless that would confuse two pages
// that were already seen to differ.
fn Scope.try_ignoring(edit self, names: [Text], plain: PlainPages) {
  ready = names.filter(name => {
    not @ignored.has(name) and @tallies[name].agreements >= @tallies[name].agreements_needed
  })

  if ready.is_empty() { return }

  ignored = Set.of(ready).union(@ignored)
  by_key = index(@pages, ignored)
  is_refuted = @pages.any(page => {
    twin =
      plain_twin(page.request, ignored, plain) else @pages[by_key[key_of(page.request, ignored)]]

    not page.matches(twin) and differences(page, twin).any(name => ready.has(name))
  })

  if is_refuted {
    for name in ready { @tallies[name].start_again() }
    if ready.size > 1 { @tangles.push(ready) }
  } else {
    @ignored = ignored
    @by_key = by_key
    @revision += 1
  }
}

// Counts a contradiction against those of `names` that are ignored.
fn Scope.doubt(edit self, names: [Text]) {
  for name in names {
    if not @ignored.has(name) { continue }

    edit tally = @tallies[name]
    tally.contradictions += 1
    if tally.contradictions * tolerance > tally.agreements + tally.contradictions {
      tally.start_again()
      @ignored.swap_remove(name)
      @by_key = index(@pages, @ignored)
      @revision += 1
    }
  }
}

fn Tally.start_again(edit self) { self = Tally { agreements_needed: 2 * @agreements_needed } }

fn index(pages: [Page], ignored: Set<Text>) -> Map<u64, Size> {
  var by_key = Map<u64, Size>()
  for at, page in pages { _ = by_key.get_or_insert(key_of(page.request, ignored), at) }
  by_key
}

fn key_of(request: Request, ignored: Set<Text>) -> u64 {
  var key = "{request.path}?"
  for parameter in request.parameters {
    if not ignored.has(parameter.name) { key.add("{parameter.name}={parameter.value}&") }
  }

  xxh.xxh64(key)
}

fn plain_page(path: Str, plain: PlainPages) -> Page? {
  Page { request: Request { path }, seen: try plain.get(xxh.xxh64(path)) }
}

// Returns the page with this path and no parameters, if all of the request's are ignored.
fn plain_twin(request: Request, ignored: Set<Text>, plain: PlainPages) -> Page? {
  if not request.parameters.all(parameter => ignored.has(parameter.name)) { return none }
  plain_page(request.path, plain)
}

// Returns the names of the parameters that have a value in only one of two pages' addresses.
fn differences(a: Page, b: Page) -> List<Text> {
  in_a: Set<Parameter> = Set.of(a.request.parameters)
  in_b: Set<Parameter> = Set.of(b.request.parameters)
  var names = Set<Text>()
  for parameter in a.request.parameters + b.request.parameters {
    if in_a.has(parameter) != in_b.has(parameter) { names.add(parameter.name) }
  }

  names.into_list()
}
