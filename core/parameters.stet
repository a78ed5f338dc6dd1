// Learns which of a site's address parameters make no difference to the page that comes back.
//
// It learns for each scope, which is a shape's path, since `id` can mean nothing to one program and
// everything to the next.

import xxh
import ./changes { Change, greater }
import ./compare/links { Evidence }
import ./compare/pages { Page, PlainPages, Sighting, plain_page }
import ./compare/verdict { Verdict }
import ./copies { Resemblance }
import ./holds { Keys }
import ./learner { Learner }
import ./ledger { Id, Ledger }
import ./names { Name }
import ./requests { Request }
import ./sessions { Sessions }
import ./stamps { Stamps }

pub type Parameters {
  min_agreements: Size,
  plain: PlainPages = Map(),
  scopes: Map<Text, Scope> = Map(),
  // The parameters that have been stamps in any scope, and how many of them have been passed on.
  stamps: Set<Name> = Set(),
  stamps_spread: Size = 0,
  // The unordered key of each page that was fetched, and of each redirect to one that has yielded.
  // A request has no scheme or host.
  visited: Set<u64> = Set(),
}

type Scope {
  // Finds the parameters that make no difference at all.
  strict: Learner,
  // Finds those that make none to how a page looks, wherever it leads. A list's page number may be
  // one, but so may the session id of a forum that has a link to a random topic.
  by_looks: Learner,
  stamps: Stamps,
  sessions: Sessions = Sessions.new(),
  pages: List<Page> = [],
  positions: Map<Id, Size> = Map(),
  // The first page with each mark, or the first that has yielded new material.
  by_mark: Map<u64, Size> = Map(),
  // The page that most recently led to new material for the first time.
  last_to_lead: Size? = none,
  // The pages that have counted against the ignored parameters.
  contradicted: Set<Id> = Set(),
}
  claim every method except [observe, agree] {
    every name in @strict.ignored { (old @strict.ignored).has(name) }
  }

// What came of looking at a page. It's a copy for as long as it may be the same as another.
pub data Lesson { is_copy: Bool = false, change: Change = :nothing }

// A parameter that makes no difference, and how many pairs of pages showed that.
pub data Finding { scope: Text, name: Text, agreements: Int }

pub fn Parameters.new(min_agreements: Size) -> Parameters { Parameters { min_agreements } }

// Returns false if each of the scope's parameters counts.
fn Parameters.has_learned(self, scope: Str) -> Bool {
  @scopes.get(scope) is some(known)
    and (known.has_firm_key() or not known.by_looks.ignored.is_empty())
}

// An address with no parameters is the one that people will look for in the archive.
fn Parameters.may_be_copy(self, scope: Str, request: Request) -> Bool {
  @has_learned(scope) and not request.parameters.is_empty()
}

// Returns what the pages that were fetched suggest about an address, or none if it's unlike them.
pub fn Parameters.resemblance(self, scope: Str, request: Request) -> Resemblance? {
  is_respelled = @visited.has(request.unordered_key(Set()))
  if not @may_be_copy(scope, request) {
    return if is_respelled { :revisit } else { none }
  }

  known = @scopes[scope]
  if known.strict.twin_of(request, known.pages, @plain) is not none {
    if known.sessions.is_untried(request, @visited) { :variant } else { :repeat }
  } else if is_respelled or known.stamps.is_revisit(request) {
    :revisit
  } else if known.by_looks.twin_of(request, known.pages, @plain) is not none {
    :lookalike
  } else {
    none
  }
}

// The narrow key leaves out the ignored parameters, and the wide one the stamps too. Until there
// are any of either, the wide one goes by looks, since a session's id may never be settled.
pub fn Parameters.keys(self, scope: Str, request: Request) -> Keys {
  known = @scopes.get(scope) else {
    key = request.key(Set())
    return Keys { wide: key, narrow: key }
  }

  narrow = request.key(known.strict.ignored)
  wide = if not known.has_firm_key() {
    request.key(known.by_looks.ignored)
  } else if known.strict.ignored.has_all(known.stamps.names) {
    narrow
  } else {
    request.key(known.strict.ignored.union(known.stamps.names))
  }

  Keys { wide, narrow }
}

fn Scope.has_firm_key(self) -> Bool {
  not (@strict.ignored.is_empty() and @stamps.names.is_empty())
}

// Returns the key that an address should wait for, while a page that has it is under way. It's
// never one that a known page has already.
pub fn Parameters.awaited_key(
  self,
  scope: Str,
  request: Request,
  resemblance: Resemblance?,
) -> u64? {
  if not @may_be_copy(scope, request) { return none }

  known = @scopes[scope]
  match resemblance {
    none => @keys(scope, request).wide
    :lookalike if known.has_firm_key() => @keys(scope, request).wide
    // A stamp may really be a chapter's number, so a revisit can be a new page with its own copies.
    :revisit if not known.strict.ignored.is_empty() => @keys(scope, request).narrow
    else => none
  }
}

pub fn Parameters.findings(self) -> List<Finding> {
  var findings = List<Finding>()
  for scope, known in @scopes {
    for name in known.strict.ignored {
      if not known.is_settled(name) { continue }

      agreements = known.strict.witnesses(name)
      label = name.label(known.strict.ignored, other => known.has_parameter(other))
      findings.push(Finding { scope, name: label, agreements })
    }
  }

  findings
}

// If each page has its own session id, none has a twin to show that an ignored parameter matters.
// So one isn't listed on the word of pairs that were told apart later. Those differ in the id too.
fn Scope.is_settled(self, name: Name) -> Bool {
  @strict.witnesses(name) >= @strict.min_agreements
    and (not @strict.is_suspect(name)
      or @stamps.names.has(name)
      or sessions.most_varied(@pages, _ => true).has(name))
}

fn Scope.has_parameter(self, name: Name) -> Bool {
  @pages.any(page => page.request.parameters.any(parameter => parameter.name == name))
}

// Learns from a page that was fetched.
pub fn Parameters.observe(
  edit self,
  scope: Str,
  request: Request,
  take seen: Sighting,
  evidence: Evidence,
) -> Lesson {
  @visited.add(request.unordered_key(Set()))
  if request.parameters.is_empty() {
    if seen.has_fingerprint { @plain[xxh.xxh64(request.path)] = Frozen.of(seen) }
    return Lesson {}
  }

  edit known = @scopes.get_or_insert_by(scope, () => Scope.new(@min_agreements))
  page = Page { request, seen: Frozen.of(seen) }
  lesson = if page.seen.has_fingerprint { known.observe(page, @plain, evidence) } else { Lesson {} }
  stamped = known.stamps.observe(page.seen.id, request, page.seen.links, @stamps, evidence.ledger)
  if stamped != :nothing { @stamps.add_all(known.stamps.names) }
  Lesson { ..lesson, change: known.renew_sessions(greater(lesson.change, stamped)) }
}

// Learns from a redirect to a page that has yielded new material.
pub fn Parameters.observe_redirect(
  edit self,
  scope: Str,
  redirect: Id,
  target: Id,
  ledger: Ledger,
) -> Change {
  request = requests.request_of(ledger.address(redirect))
  @visited.add(request.unordered_key(Set()))
  if request.parameters.is_empty() { return :nothing }

  edit known = @scopes.get_or_insert_by(scope, () => Scope.new(@min_agreements))
  change = known.stamps.observe_redirect(redirect, request, target, @stamps, ledger)
  if change != :nothing { @stamps.add_all(known.stamps.names) }
  known.renew_sessions(change)
}

// Passes any new stamps on to the scopes whose redirects have them, and returns those. They may
// have been set aside for their copies, and so have nothing more to learn from.
pub fn Parameters.spread_stamps(edit self, ledger: Ledger) -> List<Text> {
  var gained = List<Text>()
  if @stamps_spread == @stamps.size { return gained }

  @stamps_spread = @stamps.size
  for scope, edit known in @scopes {
    if known.stamps.adopt_for_redirects(@stamps, ledger) != :nothing { gained.push(scope) }
  }

  gained
}

// Notes a redirect that led to nothing further. Returns whether it's one of the first `few` that
// may be copies.
pub fn Parameters.note_dead_end(
  edit self,
  scope: Str,
  redirect: Id,
  target: Id,
  few: Size,
  ledger: Ledger,
) -> Bool {
  request = requests.request_of(ledger.address(redirect))
  if request.parameters.is_empty() { return false }

  edit known = @scopes.get_or_insert_by(scope, () => Scope.new(@min_agreements))
  known.stamps.note_dead_end(redirect, request, target, few)
}

// Looks again at a page that has just led to new material.
pub fn Parameters.reconsider(edit self, scope: Str, id: Id, evidence: Evidence) -> Lesson {
  was_copy = evidence.yields.is_copy(id)
  edit known = @scopes.get(scope) else return Lesson { is_copy: was_copy }
  at = known.positions.get(id) else return Lesson { is_copy: was_copy }
  known.pages[at].yielding_links += 1

  // A comparison reads all of a page's links, so it's only made when the count has doubled.
  count = known.pages[at].yielding_links
  if (count & (count - 1)) != 0 { return Lesson { is_copy: was_copy } }

  page = known.pages[at]
  is_copy = was_copy and known.is_still_copy(page, @plain, evidence)
  if was_copy and not is_copy { known.strict.retract(id) }
  change = known.contradict(page, @plain, evidence)
  if count == 1 { known.promote(at, evidence) }
  Lesson { is_copy, change: known.renew_sessions(change) }
}

fn Scope.new(min_agreements: Size) -> Scope {
  Scope {
    strict: Learner.new(min_agreements),
    by_looks: Learner.new(min_agreements),
    stamps: Stamps.new(min_agreements),
  }
}

// Follows up a change to the ignored parameters or the stamps, and returns all that it came to.
fn Scope.renew_sessions(edit self, change: Change) -> Change {
  is_due = change != :nothing or @sessions.is_stale(@pages)
  has_changed = is_due and @sessions.renew(@strict.ignored, @stamps.names, @pages)
  if has_changed { greater(change, :changes_sessions) } else { change }
}

fn Scope.observe(edit self, page: Page, plain: PlainPages, evidence: Evidence) -> Lesson {
  // A parameter only comes to be ignored when a page is the same as one that differs in it.
  claim every name in @strict.ignored {
    (old @strict.ignored).has(name) or (old self).earlier_pages(page, plain).any(other => {
      page.blamed_if_different(other).has(name)
        and page.is_same_as(other, old @strict.ignored, evidence)
    })
  }

  // Even then, it isn't if some page has been seen to differ from the one that would stand for it.
  claim every name in @strict.ignored {
    (old @strict.ignored).has(name) or every own in @pages {
      @strict.twin_of(own.request, @pages, plain) is some(twin)
        and not (own.blamed_if_different(twin).has(name)
          and own.conflicts_with(twin, old @strict.ignored, evidence))
    }
  }

  judged = @compare_earlier(page, plain, evidence)
  is_copy = judged.any(((_, verdict)) => verdict.may_be_same())
  @add(page)

  // A page that was edited only counts the first time, though its twin is still the old version.
  (other, verdict) = @closest_of(judged, page, evidence) else {
    twin = @by_looks.twin_of(page.request, @pages, plain) else panic("a page may be its own twin")
    names = if page.looks_like(twin) { [] } else { page.blamed_if_different(twin) }
    by_looks = @by_looks.doubt(names, @pages)
    return Lesson { is_copy, change: greater(by_looks, @contradict(page, plain, evidence)) }
  }

  names = page.cleared_if_same(other)
  by_looks = @by_looks.agree(page.seen.id, names, @pages, plain, (a, b) => not a.looks_like(b))
  strict = if verdict == :same {
    @agree(page.seen.id, names, plain, evidence)
  } else {
    @contradict(page, plain, evidence)
  }

  Lesson { is_copy, change: greater(by_looks, strict) }
}

// Returns whether a copy that has led to new material may still be the same as another page.
//
// One whose link is dead can pass for the same as any other. So it doesn't count if it differs in
// all the parameters that set this page apart from the last one to lead somewhere.
fn Scope.is_still_copy(self, page: Page, plain: PlainPages, evidence: Evidence) -> Bool {
  var alike =
    @compare_earlier(page, plain, evidence).filter(((_, verdict)) => verdict.may_be_same())
  if not alike.is_empty()
      and @last_to_lead is some(at)
      and page.conflicts_with(@pages[at], @strict.ignored, evidence) {
    telling = page.cleared_if_same(@pages[at])
    alike.retain(((other, _)) => not telling.all(name => page.blamed_if_different(other).has(name)))
  }

  not alike.is_empty()
}

fn Scope.agree(
  edit self,
  witness: Id,
  names: [Name],
  plain: PlainPages,
  evidence: Evidence,
) -> Change {
  claim every name in @strict.ignored {
    (old @strict.ignored).has(name)
      or (names.has(name) and every own in @pages {
        @strict.twin_of(own.request, @pages, plain) is some(twin)
          and not (own.blamed_if_different(twin).has(name)
            and own.conflicts_with(twin, old @strict.ignored, evidence))
      })
  }

  ignored = copy @strict.ignored
  @strict.agree(witness, names, @pages, plain, (a, b) => a.conflicts_with(b, ignored, evidence))
}

spec fn Scope.earlier_pages(self, page: Page, plain: PlainPages) -> [Page] {
  if plain_page(page.request.path, plain) is some(bare) { @pages + [bare] } else { @pages }
}

// Counts a page against the ignored parameters if it conflicts with its twin, but only once.
fn Scope.contradict(edit self, page: Page, plain: PlainPages, evidence: Evidence) -> Change {
  if @strict.ignored.is_empty() or @contradicted.has(page.seen.id) { return :nothing }

  twin = @strict.twin_of(page.request, @pages, plain) else panic("a page may be its own twin")
  if twin.seen.id == page.seen.id or not page.conflicts_with(twin, @strict.ignored, evidence) {
    return :nothing
  }

  @contradicted.add(page.seen.id)
  @strict.doubt(@sessions.spare_ids(page.blamed_if_different(twin)), @pages)
}

fn Scope.add(edit self, take page: Page) {
  for mark in page.marks(with_blocks: page.seen.is_new) {
    _ = @by_mark.get_or_insert(mark, @pages.size)
  }

  at = @pages.size
  @positions[page.seen.id] = at
  @sessions.note(page.request)
  @pages.push(page)
  @strict.note(@pages, at)
  @by_looks.note(@pages, at)
}

// A page that's known to lead somewhere is a better one to compare others with.
fn Scope.promote(edit self, at: Size, evidence: Evidence) {
  @last_to_lead = at
  @strict.note(@pages, at)
  for mark in @pages[at].marks(with_blocks: false) {
    if not evidence.yields.is_credited(@pages[@by_mark[mark]].seen.id) { @by_mark[mark] = at }
  }
}

// Compares a page with the others that share one of its marks, and look like it.
fn Scope.compare_earlier(
  self,
  page: Page,
  plain: PlainPages,
  evidence: Evidence,
) -> List<(Page, Verdict)> {
  claim every judged in result {
    @earlier_pages(page, plain).any(other => identical(other, judged.0))
      and (judged.1 != :same or page.is_same_as(judged.0, @strict.ignored, evidence))
  }

  marked = page.marks(with_blocks: true).filter_map(mark => @by_mark.get(mark))
  positions = Set.of(marked.filter(at => @pages[at].seen.id != page.seen.id))
  var earlier = positions.map(at => @pages[at])
  if plain_page(page.request.path, plain) is some(bare) { earlier.push(bare) }
  prove every one in earlier {
    @earlier_pages(page, plain).any(other => identical(other, one))
  }

  earlier
    .map(other => (other, page.compare(other, @strict.ignored, evidence)))
    .filter(((_, verdict)) => verdict != :different)
}

// Returns the page that's most like this one, and then nearest in its address, so that a session's
// id is judged by itself where it can be.
fn Scope.closest_of(
  self,
  judged: [(Page, Verdict)],
  page: Page,
  evidence: Evidence,
) -> (Page, Verdict)? {
  claim if result is some(closest) { judged.any(pair => identical(pair, closest)) }

  // Some links change on every visit. But pages with nothing new have little else to go by, so they
  // need the same links, until one of them has shown where such pages lead, or their addresses only
  // differ in stamps.
  is_substantial = judged.any(((other, _)) => other.seen.is_new)
  has_led = judged.any(((other, _)) => evidence.yields.is_credited(other.seen.id))
  usable = judged.filter(((other, verdict)) => {
    is_substantial
      or other.seen.words.digest == page.seen.words.digest
      or other.seen.links_digest == page.seen.links_digest
      or (verdict == :same and has_led)
      or (verdict == :same and page.cleared_if_same(other).all(name => @stamps.names.has(name)))
  })

  usable.min_by(
    ((other, verdict)) => (Int(verdict), page.cleared_if_same(other).size, other.seen.id)
  )
}
