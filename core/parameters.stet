// Learns which of a site's address parameters make no difference to the page that comes back.
//
// It learns for each scope, which is a shape's path, since `id` can mean nothing to one program and
// everything to the next. Pages are compared by a digest of their content.

import xxh
import ./address { Parameter, Request }

// An ignored parameter counts again once more than one comparison in this many goes against it. So
// one page that was edited during the crawl doesn't undo what many others showed.
const tolerance = 10

pub type Parameters {
  min_agreements: Size,
  // The digests of pages that have no parameters, by the hash of their path.
  plain: Map<u64, u64> = Map(),
  scopes: Map<Text, Scope> = Map(),
}

type Scope {
  tallies: Map<Text, Tally> = Map(),
  ignored: Set<Text> = Set(),
  pages: List<Page> = [],
  // The first page with each hash of a path and digest.
  by_content: Map<(u64, u64), Size> = Map(),
  // The first page with each key, which leaves out the ignored parameters.
  by_key: Map<u64, Size> = Map(),
}

data Page { request: Request, digest: u64 }

// Counts the pairs of pages whose addresses differed in a parameter.
data Tally {
  // Pairs that were the same.
  agreements: Int = 0,
  // Pairs that should have been the same, because it was ignored, and weren't.
  contradictions: Int = 0,
  // This doubles after each mistake, which keeps a scope from being indexed again and again.
  agreements_needed: Int,
}

// A parameter that makes no difference, and how many pairs of pages showed that.
pub data Finding { scope: Text, name: Text, agreements: Int }

pub fn Parameters.new(min_agreements: Size) -> Parameters { Parameters { min_agreements } }

pub fn Parameters.ignores_any(self, scope: Str) -> Bool {
  @scopes.get(scope) is some(known) and not known.ignored.is_empty()
}

// Returns whether a page was already fetched that differs from this one only in ignored parameters.
pub fn Parameters.is_repeat(self, scope: Str, request: Request) -> Bool {
  @scopes.get(scope) is some(known) and known.twin_of(request, @plain) is not none
}

pub fn Parameters.findings(self) -> List<Finding> {
  var findings = List<Finding>()
  for scope, known in @scopes {
    for name in known.ignored {
      findings.push(Finding { scope, name, agreements: known.tallies[name].agreements })
    }
  }

  findings
}

// Learns from a page that was fetched. `is_new` says whether it had new material.
pub fn Parameters.observe(edit self, scope: Str, request: Request, digest: u64, is_new: Bool) {
  if request.parameters.is_empty() {
    @plain[xxh.xxh64(request.path)] = digest
    return
  }

  edit known = @scopes.get_or_insert(scope, Scope {})
  page = Page { request, digest }
  agreed = if known.copy_of(page, @plain) is some(other) { differences(page, other) } else { [] }
  contradicted = if is_new and known.twin_of(request, @plain) is some(twin) {
    differences(page, twin)
  } else {
    []
  }

  known.add(page)
  for name in agreed {
    known.tallies.get_or_insert(name, Tally { agreements_needed: @min_agreements }).agreements += 1
  }

  known.doubt(contradicted)
  known.try_ignoring(agreed, @plain)
}

fn Scope.add(edit self, take page: Page) {
  _ = @by_content.get_or_insert((xxh.xxh64(page.request.path), page.digest), @pages.size)
  _ = @by_key.get_or_insert(key_of(page.request, @ignored), @pages.size)
  @pages.push(page)
}

// Returns an earlier page with the same path and content.
fn Scope.copy_of(self, page: Page, plain: Map<u64, u64>) -> Page? {
  if plain_page(page.request.path, plain) is some(other) and other.digest == page.digest {
    return other
  }

  @pages[try @by_content.get((xxh.xxh64(page.request.path), page.digest))]
}

// Returns an earlier page whose address differs only in ignored parameters.
fn Scope.twin_of(self, request: Request, plain: Map<u64, u64>) -> Page? {
  if @by_key.get(key_of(request, @ignored)) is some(at) { return @pages[at] }
  plain_twin(request, @ignored, plain)
}

// Ignores those of `names` that now have enough agreements, unless that would confuse two pages
// that were already seen to differ.
fn Scope.try_ignoring(edit self, names: [Text], plain: Map<u64, u64>) {
  ready = names.filter(name => {
    not @ignored.has(name) and @tallies[name].agreements >= @tallies[name].agreements_needed
  })

  if ready.is_empty() { return }

  ignored = Set.of(ready).union(@ignored)
  by_key = index(@pages, ignored)
  is_refuted = @pages.any(page => {
    twin =
      plain_twin(page.request, ignored, plain) else @pages[by_key[key_of(page.request, ignored)]]

    twin.digest != page.digest and differences(page, twin).any(name => ready.has(name))
  })

  if is_refuted {
    for name in ready { @tallies[name].start_again() }
  } else {
    @ignored = ignored
    @by_key = by_key
  }
}

// Counts a contradiction against those of `names` that are ignored.
fn Scope.doubt(edit self, names: [Text]) {
  for name in names {
    if not @ignored.has(name) { continue }

    edit tally = @tallies[name]
    tally.contradictions += 1
    if tally.contradictions * tolerance > tally.agreements + tally.contradictions {
      tally.start_again()
      @ignored.swap_remove(name)
      @by_key = index(@pages, @ignored)
    }
  }
}

fn Tally.start_again(edit self) { self = Tally { agreements_needed: 2 * @agreements_needed } }

fn index(pages: [Page], ignored: Set<Text>) -> Map<u64, Size> {
  var by_key = Map<u64, Size>()
  for at, page in pages { _ = by_key.get_or_insert(key_of(page.request, ignored), at) }
  by_key
}

fn key_of(request: Request, ignored: Set<Text>) -> u64 {
  var key = "{request.path}?"
  for parameter in request.parameters {
    if not ignored.has(parameter.name) { key.add("{parameter.name}={parameter.value}&") }
  }

  xxh.xxh64(key)
}

fn plain_page(path: Str, plain: Map<u64, u64>) -> Page? {
  Page { request: Request { path }, digest: try plain.get(xxh.xxh64(path)) }
}

// Returns the page with this path and no parameters, if all of the request's are ignored.
fn plain_twin(request: Request, ignored: Set<Text>, plain: Map<u64, u64>) -> Page? {
  if not request.parameters.all(parameter => ignored.has(parameter.name)) { return none }
  plain_page(request.path, plain)
}

// Returns the names of the parameters that have a value in only one of two pages' addresses.
fn differences(a: Page, b: Page) -> List<Text> {
  in_a: Set<Parameter> = Set.of(a.request.parameters)
  in_b: Set<Parameter> = Set.of(b.request.parameters)
  var names = Set<Text>()
  for parameter in a.request.parameters + b.request.parameters {
    if in_a.has(parameter) != in_b.has(parameter) { names.add(parameter.name) }
  }

  names.into_list()
}
