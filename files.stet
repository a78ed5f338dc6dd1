// Follows the files that are embedded. A page's own are sure to be fetched, and those that only
// other files embed are fetched or left out with their families.

part of frontier

// Why a file is sure to be fetched.
data Need {
  // The fewest steps to it from a page.
  steps: Size,
  // Whether a page embeds it, or a file that redirects to it. Otherwise it's only where a page's
  // link to a file has led, and isn't fetched in spite of its ending.
  is_own: Bool,
}

spec fn Need.meets(self, steps: Int, is_own: Bool) -> Bool {
  @steps <= steps and (@is_own or not is_own)
}

// Whether a link is known to be within some `steps` of a page that needs it. It's then in line for
// good, or has been handed out.
spec fn Crawl.needs(self, link: Link, steps: Int, is_own: Bool) -> Bool {
  @ledger.find(link.text()) is some(id)
    and @needed.get(id) is some(need)
    and need.meets(steps, is_own)
}

fn Crawl.follow_files(edit self, found_on: Id, files: [Link], family: FamilyId?) {
  claim every file in files { @ledger.has(file.text()) }
  claim if (old @trails)[found_on].nesting == 0 and family is none {
    every file in files { file is not :web(_) or @needs(file, 1, is_own: true) }
  }

  nesting = @trails[found_on].nesting + 1
  for at, file in files {
    invariant @follows(old self)
    invariant every done in files[..at] { @ledger.has(done.text()) }
    invariant every done in files[..at] {
      done is not :web(_) or nesting > 1 or family is not none or @needs(done, 1, is_own: true)
    }

    _ = @follow_file(file, Trail { found_on, nesting, family }, is_own: nesting == 1)
  }
}

// Records a file, queues it unless it's refused, and returns its id. A page needs its files
// wherever they're served from, so the site doesn't matter here.
fn Crawl.follow_file(edit self, file: Link, trail: Trail, is_own: Bool = false) -> Id {
  claim @ledger.has(file.text())
  claim if file is :web(_) and trail.nesting <= 1 + @settings.max_nesting and trail.family is none {
    @needs(file, trail.nesting, is_own) or (not is_own and @has_unwanted_ending(file))
  }

  is_too_deep = @settings.is_too_deep(trail.nesting)

  // Rule 1 has a page's own files fetched, whatever their endings.
  if (is_too_deep or not is_own) and @is_unwanted(file) { return @discover(file, :unwanted, trail) }

  refusal = refusal_of(file) else if is_too_deep { :nested_too_deeply } else { none }
  if refusal is none and trail.family is some(family) { return @join_family(file, family, trail) }

  id = @discover(file, refusal, trail)
  if refusal is none { @need(id, trail, is_own) }
  id
}

// Puts a page's own file in line. If it has already redirected, the page needs where that led.
fn Crawl.need(edit self, id: Id, trail: Trail, is_own: Bool) {
  claim @needed.get(id) is some(need) and need.meets(trail.nesting, is_own)
  claim if (old self).keeps_all_but(id) { @keeps_all_but(none) }

  var at = id, way = trail
  loop {
    invariant @follows(old self)
    invariant (at == id and way == trail)
      or (@needed.get(id) is some(need) and need.meets(trail.nesting, is_own))
    invariant if (old self).keeps_all_but(id) { @keeps_all_but(at) }

    if @ledger.queue_file(at, is_firm: true) { @trails[at] = way }
    var need = Need { steps: way.nesting, is_own }
    if @needed.get(at) is some(known) {
      need = Need { steps: min(known.steps, need.steps), is_own: known.is_own or is_own }
      if need == known { return }
    }

    @needed[at] = need
    way = Trail { found_on: at, nesting: way.nesting + 1 }
    at = @responses.target_of(at) else return
    if @settings.is_too_deep(way.nesting) or @ledger.states[at] is :refused(:not_web | :malformed) {
      return
    }

    if not is_own and @unwanted.covers(@ledger.address(at)) { return }
  }
}

// Returns the family of the files that a file embeds, if any. A page's own files have none.
fn Crawl.family_under(
  edit self,
  id: Id,
  content: Content,
  files: [Link],
  is_new: Bool,
) -> FamilyId? {
  claim (old @trails)[id].nesting > 0 or (result is none and identical(@trails, old @trails))

  if @trails[id].nesting == 0 { return none }

  source = Source {
    site: @site_of(@page_behind(id)),
    family: @trails[id].family,
    nesting: @trails[id].nesting,
    is_new,
    files_digest: files_digest(content.embedded),
  }

  under = if files.is_empty() { none } else { @families.family_under(source) }
  if under is some(family) and files.any(file => @is_further(file)) {
    @families.count_source(source, family)
  }

  @settle_families()
  under
}

// Returns whether following a file would add to what's fetched.
fn Crawl.is_further(self, file: Link) -> Bool {
  if file is not :web(_) or @is_unwanted(file) { return false }

  id = @ledger.find(file.text()) else return true
  @ledger.states[id] is :waiting_page | :refused(_)
}

// Follows a file that another file embeds.
fn Crawl.join_family(edit self, file: Link, family: FamilyId, trail: Trail) -> Id {
  proved require trail.family == family
  claim @ledger.has(file.text())

  refusal = @families.refusal(family)
  id = @ledger.find(file.text()) else {
    added = @discover(file, refusal, trail)
    if refusal is none { _ = @ledger.queue_file(added, is_firm: false) }
    @families.add(family, added)
    return added
  }

  if refusal is not none { return id }

  // A style's font isn't left at the mercy of an error page that happened to embed it first.
  is_rescued = @ledger.states[id].depends_on_family()
    and @families.is_trusted(family)
    and @trails[id].family is some(earlier)
    and not @families.is_trusted(earlier)

  // An address that has been linked is wanted for its own sake.
  is_linked = @ledger.states[id] is :waiting_page | :refused(:other_site)
  if @ledger.queue_file(id, is_firm: is_linked) or is_rescued {
    @trails[id] = trail
    @families.add(family, id)
  }

  id
}

// Withdraws the files of families that have just been refused, and queues those of any that a file
// in flight has brought back.
fn Crawl.settle_families(edit self) {
  for family in @families.take_changed() {
    for id in @families.members(family) {
      // It may have been embedded again since it joined.
      if @trails[id].family != family { continue }

      if @families.refusal(family) is some(refusal) {
        @ledger.withdraw_file(id, refusal)
      } else if @ledger.states[id].depends_on_family() {
        _ = @ledger.queue_file(id, is_firm: false)
      }
    }
  }
}
