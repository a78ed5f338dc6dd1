// Takes the crawler's report of how each fetch ended: `accept`, `redirect` or `give_up`.

part of frontier

pub type Block = novelty.Block

// What the crawler found in a page or a file. Addresses may be relative to the one it fetched.
pub data Content {
  links: List<Text> = [],
  embedded: List<Text> = [],
  // A block for each paragraph of a page, or one for the whole of a picture.
  fingerprint: List<Block> = [],
}

// Reports a page or a file that was fetched and kept.
export fn Crawl.accept(edit self, fetch_id: Int, content: Content) fails Problem {
  claim succeeds == ((old @ledger).states.get(fetch_id) is :in_flight)
  claim if succeeds { @ledger.states[fetch_id] is :fetched } else { identical(self, old self) }

  // Whatever it names is recorded, and a page's files are all in line or already handed out.
  claim if succeeds {
    (old self).resolve_all(fetch_id, content.links).all(link => @ledger.has(link.text()))
  }

  claim if succeeds {
    every file in (old self).resolve_all(fetch_id, content.embedded) {
      @ledger.has(file.text())
        and (file is not :web(_)
          or (old @trails)[fetch_id].nesting > 0
          or (@ledger.provides_for(file.text()) and @needs(file, 1, is_own: true)))
    }
  }

  id = @in_flight_id(fetch_id)
  files = @resolve_all(id, content.embedded)
  links = @resolve_all(id, content.links)
  is_new = @absorb(id, content)
  @end_fetch(id, if is_new { :fresh } else { :dull })
  if is_new { @credit_new_material(id) }
  family = @family_under(id, content, files, is_new)
  @follow_files(id, files, family)
  link_ids = @follow_links(id, links)
  @note_content(id, content, files, links, link_ids)
  @observe_ready(id)
}

fn Crawl.resolve_all(self, found_on: Int, links: [Text]) -> List<Link> {
  claim result.size == links.size
  claim every at, link in links {
    result[at] == address.resolve(@ledger.address(found_on), link)
  }

  links.map(link => address.resolve(@ledger.address(found_on), link))
}

// Returns whether a page or a file has enough that's new to its site.
fn Crawl.absorb(edit self, id: Id, content: Content) -> Bool {
  @sites.quietly(@site_of(@page_behind(id))).absorb(content.fingerprint)
}

// Reports that the server answered with another address.
export fn Crawl.redirect(edit self, fetch_id: Int, target: Str) fails Problem {
  claim succeeds == ((old @ledger).states.get(fetch_id) is :in_flight)
  claim if succeeds { @ledger.states[fetch_id] is :fetched } else { identical(self, old self) }
  claim if succeeds {
    @ledger.has(address.resolve((old @ledger).address(fetch_id), target).text())
  }

  // A page needs whatever its own file redirects to, within max_nesting, whatever its ending.
  claim if succeeds
      and (old @needed).get(fetch_id) is some(need)
      and need.steps <= @settings.max_nesting {
    file = address.resolve((old @ledger).address(fetch_id), target)
    file is not :web(_)
      or (not need.is_own and @has_unwanted_ending(file))
      or (@ledger.provides_for(file.text()) and @needs(file, need.steps + 1, need.is_own))
  }

  id = @in_flight_id(fetch_id)
  link = address.resolve(@ledger.address(id), target)
  next = if @trails[id].site is none { @redirect_file(id, link) } else { @redirect_page(id, link) }

  // If it's a page's own file then so is the target, even if it went out as a link or with a
  // family.
  if @needed.get(id) is some(need) {
    _ = @follow_file(link, Trail { found_on: id, nesting: need.steps + 1 }, need.is_own)
  }

  @note_target(id, next)
  @observe_ready(id)
  if @trails[id].site is not none {
    @observe_redirect(id, next)
    @note_redirect(id, next)
  }
}

// A redirect to a page that will have its turn isn't dull, since that page is yet to be judged.
// Otherwise a site that sends every link on to https would be set aside.
fn Crawl.redirect_page(edit self, id: Id, target: Link) -> Id {
  claim @ledger.has(target.text()) and @ledger.states[id] is :fetched
  claim if (old self).is_sound() { @is_reporting(id) }

  redirects = @trails[id].redirects + 1
  next = @follow_link(target, id, redirects)
  leads_on =
    redirects <= @settings.max_nesting and (@follow_sample(id, next, redirects) or @is_due(next))

  @end_fetch(id, if leads_on { :passed_on } else { :dull })
  if not leads_on { @sites.wake(@site_of(id)).note_dead_end(id, next, @ledger) }
  next
}

fn Crawl.redirect_file(edit self, id: Id, target: Link) -> Id {
  claim @ledger.has(target.text()) and @ledger.states[id] is :fetched
  claim if (old self).is_sound() { @is_reporting(id) }

  family = @trails[id].family
  next = @follow_file(target, Trail { found_on: id, nesting: @trails[id].nesting + 1, family })
  @end_fetch(id, if @is_due(next) { :passed_on } else { :dull })
  @settle_families()
  next
}

// Returns whether an address is pending, or would be but for the spent allowance. That says nothing
// against a redirect to it, and the curator may yet allow more.
fn Crawl.is_due(self, id: Id) -> Bool { @standing(id) is (:pending, _) | (_, :allowance_spent) }

// A sample tells nothing until it gets to a page, so its target goes next, even if that's set aside
// too, unless it's over its quota. Returns whether it will.
fn Crawl.follow_sample(edit self, id: Id, target: Id, redirects: Size) -> Bool {
  // Its target goes ahead of the site's other pages, so an endless chain mustn't get here.
  proved require redirects <= @settings.max_nesting

  is_sample = @trails[id].follows_sample or @sites.at(@site_of(id)).group_of(id).is_set_aside()

  if not is_sample or @ledger.states[target] is not :waiting_page { return false }
  if @is_over_quota(target) { return false }

  @trails[target] = Trail { ..@trails[target], redirects, follows_sample: true }
  @sites.wake(@site_of(target)).follow_sample(target)
  true
}

// Reports a fetch that failed, or that the crawler wouldn't make. It isn't handed out again.
export fn Crawl.give_up(edit self, fetch_id: Int, why: Str) fails Problem {
  claim succeeds == ((old @ledger).states.get(fetch_id) is :in_flight)
  claim if fails { identical(self, old self) }

  // It's recorded with the crawler's words, and no other address's state changes.
  claim if succeeds {
    @ledger.states.size == (old @ledger).states.size and every id, state in @ledger.states {
      if id == fetch_id {
        state is :failed(detail) and detail == why
      } else {
        state == (old @ledger).states[id]
      }
    }
  }

  id = @in_flight_id(fetch_id)
  @end_fetch(id, :failed(why))
  @finish_page(id)
  @observe_ready(id)
}

fn Crawl.in_flight_id(self, fetch_id: Int) -> Id fails Problem {
  if @ledger.states.get(fetch_id) is not :in_flight { fail :not_in_flight(fetch_id) }
  fetch_id
}

// How a fetch ended. A redirect has `passed_on` the crawl if its target will be judged in its
// place.
type Outcome = fresh | dull | passed_on | failed(Text)

// Records how a fetch ended, and counts it for its group or its family. A page counts as dull until
// it's credited.
fn Crawl.end_fetch(edit self, id: Id, outcome: Outcome) {
  claim @ledger.states == (old @ledger).states.with_item_at(
    id,
    if outcome is :failed(why) { :failed(why) } else { :fetched },
  )
  claim if (old self).is_sound() { @is_reporting(id) }

  if outcome is :failed(why) {
    @ledger.finish(id, why)
    if @trails[id].site is some(site) { @sites.quietly(site).count_failure(id) }
    return
  }

  @ledger.finish(id, none)
  if @trails[id].site is some(site) { @sites.quietly(site).count_fetch(id, outcome is :passed_on) }
  if @trails[id].family is some(own) and outcome is not :passed_on {
    @families.count_fetch(own, id, outcome is :fresh)
  }
}
