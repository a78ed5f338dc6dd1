// Weighs the evidence for and against each of a scope's parameters, and keeps the set of those that
// are ignored. Its caller says which pages agree, and which conflict.

import ./changes { Change }
import ./compare/pages as sighting { Page, PlainPages, plain_page }
import ./ledger { Id }
import ./names { Name }
import ./requests { Request }

// An ignored parameter counts again once more than one comparison in this many goes against it. So
// one page that was edited during the crawl doesn't undo what many others showed.
const tolerance = 10

pub type Learner {
  pub readonly min_agreements: Size,
  pairs: Map<Name, Pairs> = Map(),
  pub readonly ignored: Set<Name> = Set(),
  // Parameters that can't all be ignored, though it isn't known which of them matters.
  tangles: List<List<Name>> = [],
  // The position of the page that stands for each key, which leaves out the ignored parameters.
  by_key: Map<u64, Size> = Map(),
}
  claim every name, counted in @pairs {
    counted.agreements >= 0
      and counted.agreements_needed >= @min_agreements
      and (@ignored.has(name) or counted.contradictions == 0)
  }

  // An ignored parameter has had enough agreements, and at most one comparison in ten against it.
  claim every name in @ignored {
    @pairs.get(name) is some(counted)
      and counted.agreements >= @min_agreements
      and 9 * counted.contradictions <= counted.agreements
  }

  claim every method except [agree] {
    every name in @ignored { (old @ignored).has(name) }
  }

// Counts the pairs of pages whose addresses differed in a parameter.
data Pairs {
  // Pairs that were the same.
  agreements: Int = 0,
  // The later page of each of those, unless it has since been seen to be no copy.
  witnesses: Set<Id> = Set(),
  // How many have been, even before the count was started again.
  retracted: Int = 0,
  // Pairs that should have been the same, because it was ignored, and weren't.
  contradictions: Int = 0,
  // This doubles after each mistake, which keeps a scope from being indexed again and again.
  agreements_needed: Int,
}

fn Pairs.start_again(edit self, is_to_blame: Bool = true) {
  agreements_needed = if is_to_blame { 2 * @agreements_needed } else { @agreements_needed }
  self = Pairs { retracted: @retracted, agreements_needed }
}

pub fn Learner.new(min_agreements: Size) -> Learner { Learner { min_agreements } }

pub fn Learner.witnesses(self, name: Name) -> Int { @pairs[name].witnesses.size }

// Returns whether too many of the pages that agreed in spite of a parameter were told apart later.
pub fn Learner.is_suspect(self, name: Name) -> Bool {
  @pairs[name].retracted * tolerance > @witnesses(name) + @pairs[name].retracted
}

pub fn Learner.retract(edit self, witness: Id) {
  for _, edit counted in @pairs {
    if counted.witnesses.swap_remove(witness) { counted.retracted += 1 }
  }
}

// Notes one of the scope's pages, when it's added or when it has led to new material.
pub fn Learner.note(edit self, pages: [Page], at: Size) { enter(edit @by_key, pages, at, @ignored) }

// Returns a page whose address differs only in ignored parameters.
pub fn Learner.twin_of(self, request: Request, pages: [Page], plain: PlainPages) -> Page? {
  if @by_key.get(request.key(@ignored)) is some(at) { return pages[at] }
  plain_twin(request, @ignored, plain)
}

// Counts a `witness` that was the same as another page, though they differed in `names`. Those that
// now have enough agreements are ignored, unless that would confuse two pages that conflict.
pub fn Learner.agree(
  edit self,
  witness: Id,
  names: [Name],
  pages: [Page],
  plain: PlainPages,
  conflict: fn(Page, Page) -> Bool,
) -> Change {
  claim every name in @ignored {
    (old @ignored).has(name)
      or (names.has(name) and every page in pages {
        @twin_of(page.request, pages, plain) is some(twin)
          and not (page.blamed_if_different(twin).has(name) and conflict(page, twin))
      })
  }

  // Two empty topics are the same, but that says nothing about their sessions' ids. If it counted,
  // the id would keep being refuted along with the topic.
  if @tangles.any(tangle => tangle.all(name => names.has(name))) { return :nothing }

  ready = @count_agreement(witness, names)
  if ready.is_empty() { return :nothing }

  together = Set.of(ready).union(@ignored)
  if checked_index(pages, together, ready, plain, conflict) is some(by_key) {
    (@ignored, @by_key) = (together, by_key)
    return :ignores_more
  }

  // A list's page number can pass while every page has its own session id, and then gets the id
  // refuted. Of two that can't both be ignored, the one that explains more copies is kept.
  alone = Set.of(ready)
  if not @ignored.is_empty()
      and checked_index(pages, alone, ready, plain, conflict) is some(by_key)
      and by_key.size < @by_key.size {
    spec before = self
    @start_again(@ignored.keys())

    // Nothing is ignored now, so nothing has a contradiction.
    prove every name: Name { not @ignored.has(name) }
    prove every _, counted in @pairs { counted.contradictions == 0 }

    // None of those that are ready was ignored, so each keeps its count.
    prove every name in alone {
      before.pairs.get(name) is some(counted)
        and counted.agreements >= @min_agreements
        and identical(@pairs.get(name), some(counted))
    }

    (@ignored, @by_key) = (alone, by_key)
    return :counts_again
  }

  // It isn't known which of several is to blame, and their tangle keeps them from being tried
  // again.
  @start_again(ready, is_to_blame: ready.size == 1)
  if ready.size > 1 { @tangles.push(ready) }
  :nothing
}

// Returns those of `names` that now have enough agreements, and aren't ignored yet.
fn Learner.count_agreement(edit self, witness: Id, names: [Name]) -> List<Name> {
  claim identical(self, Learner { ..old self, pairs: @pairs })
  claim every name in result {
    names.has(name)
      and not @ignored.has(name)
      and @pairs.get(name) is some(counted)
      and counted.agreements >= @min_agreements
  }

  for name in names {
    edit counted = @pairs.get_or_insert(name, Pairs { agreements_needed: @min_agreements })
    counted.agreements += 1
    counted.witnesses.add(witness)
  }

  names.filter(name => {
    not @ignored.has(name) and @pairs[name].agreements >= @pairs[name].agreements_needed
  })
}

// Stops ignoring some parameters, and forgets what was counted for them.
fn Learner.start_again(edit self, names: [Name], is_to_blame: Bool = true) {
  claim every name in @ignored { not names.has(name) }
  claim every name, counted in old @pairs {
    names.has(name) or identical(@pairs.get(name), some(counted))
  }

  for name in names {
    @pairs[name].start_again(is_to_blame)
    @ignored.swap_remove(name)
  }
}

// Returns the index that ignoring some parameters would give, unless one of the `added` ones would
// confuse two pages that conflict.
fn checked_index(
  pages: [Page],
  ignored: Set<Name>,
  added: [Name],
  plain: PlainPages,
  conflict: fn(Page, Page) -> Bool,
) -> Map<u64, Size>? {
  claim if result is some(by_key) {
    every page in pages {
      by_key.get(page.request.key(ignored)) is some(at)
        and at < pages.size
        and not (page.blamed_if_different(pages[at]).any(name => added.has(name))
          and conflict(page, pages[at]))
    }
  }

  by_key = index(pages, ignored)
  is_refuted = pages.any(page => {
    var twins: List<Page> = [pages[by_key[page.request.key(ignored)]]]
    if plain_twin(page.request, ignored, plain) is some(bare) { twins.push(bare) }
    twins.any(
      twin => page.blamed_if_different(twin).any(name => added.has(name)) and conflict(page, twin)
    )
  })

  if is_refuted { none } else { by_key }
}

// Counts a contradiction against those of `names` that are ignored.
pub fn Learner.doubt(edit self, names: [Name], pages: [Page]) -> Change {
  size_before = @ignored.size
  for name in names {
    if not @ignored.has(name) { continue }

    edit counted = @pairs[name]
    counted.contradictions += 1
    if counted.contradictions * tolerance > counted.agreements + counted.contradictions {
      counted.start_again()
      @ignored.swap_remove(name)
      @by_key = index(pages, @ignored)
    }
  }

  if @ignored.size < size_before { :counts_again } else { :nothing }
}

fn index(pages: [Page], ignored: Set<Name>) -> Map<u64, Size> {
  var by_key = Map<u64, Size>()
  for at in 0..pages.size { enter(edit by_key, pages, at, ignored) }
  by_key
}

// The first page stands for its key, until there's one that others can be told from more easily:
// one that's known to lead somewhere, or that lacks fewer of its files.
fn enter(edit by_key: Map<u64, Size>, pages: [Page], at: Size, ignored: Set<Name>) {
  edit chosen = by_key.get_or_insert(pages[at].request.key(ignored), at)
  if pages[at].yielding_links > 0 or pages[at].missing_files() < pages[chosen].missing_files() {
    chosen = at
  }
}

// Returns the page with this path and no parameters, if all of the request's are ignored.
fn plain_twin(request: Request, ignored: Set<Name>, plain: PlainPages) -> Page? {
  if not request.parameters.all(parameter => parameter.name.is_among(ignored)) { return none }

  plain_page(request.path, plain)
}
