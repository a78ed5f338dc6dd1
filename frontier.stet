// Chooses which pages a web preservation crawl should fetch next. The caller does the fetching: it
// asks a Crawl for the `next` address, and reports back with `accept`, `redirect` or `give_up`.

pub module

part progress, records, steering, summary

import ./core/address { Address, Link }
import ./core/contents { Contents }
import ./core/endings { Endings }
import ./core/families { Families, FamilyId, Source }
import ./core/leads { Leads }
import ./core/ledger { Id, Ledger, Refusal }
import ./core/likeness { Likeness }
import ./core/material
import ./core/quotas
import ./core/sighting { Evidence, Sighting }
import ./core/site { Policy, Site }
import ./core/turns { Turns }

export const default_min_sample = 20
export const default_min_new_bytes = 100
export const default_min_agreements = 5
export const default_sample_every = 50
export const default_closing_samples = 3
export const default_max_shapes = 256
export const default_max_nesting = 8

// These can hold any value, so that `Crawl.new` can refuse one that's out of range.
pub data Settings {
  // The most fetches to hand out, counting pages, embedded files and fetches that fail.
  allowance: Int,
  // A group is set aside once this many of its pages in a row have yielded nothing new.
  min_sample: Int = default_min_sample,
  // How much unseen content makes a page or a file new. A calendar's heading shouldn't be enough.
  min_new_bytes: Int = default_min_new_bytes,
  // A parameter is ignored once this many pairs of pages have been the same in spite of it.
  min_agreements: Int = default_min_agreements,
  // A site's set-aside groups get one fetch for every this many of its other pages.
  sample_every: Int = default_sample_every,
  // When a site has nothing else to fetch, each set-aside group is sampled up to this many times.
  closing_samples: Int = default_closing_samples,
  // How many shapes a site has room for, before further ones share catch-alls. A top folder has
  // room for a quarter as many, and a folder inside that, or one page's parameters, a sixteenth.
  max_shapes: Int = default_max_shapes,
  // How many embedded files or redirects may stand between a page and a file that it needs. Files
  // go first, so an endless chain of them would otherwise hold up every page. It's also how many
  // redirects in a row may lead to a page, before further ones count against their group.
  max_nesting: Int = default_max_nesting,
  // The endings, such as ".mp4", of addresses that are skipped on every site.
  unwanted: List<Text> = [],
}

// The setting that README.md calls `name` isn't from `least` to `most`.
pub data BadSetting { name: Text, least: Int, most: Int }

spec fn Settings.is_in_range(self) -> Bool {
  [@allowance, @min_new_bytes, @closing_samples, @max_nesting].all(n => 0 <= n <= 1 << 56)
    and [@min_sample, @min_agreements, @sample_every, @max_shapes].all(n => 1 <= n <= 1 << 56)
    and @unwanted.all(entry => endings.is_ending(entry))
}

// Fails for the first setting that's out of range, in the order of README.md's table.
fn Settings.check(self) fails Problem {
  claim succeeds == @is_in_range()

  check_range("Allowance", @allowance, least: 0)
  check_range("MinSample", @min_sample, least: 1)
  check_range("MinNewBytes", @min_new_bytes, least: 0)
  check_range("MinAgreements", @min_agreements, least: 1)
  check_range("SampleEvery", @sample_every, least: 1)
  check_range("ClosingSamples", @closing_samples, least: 0)
  check_range("MaxShapes", @max_shapes, least: 1)
  check_range("MaxNesting", @max_nesting, least: 0)
  for entry in @unwanted {
    if not endings.is_ending(entry) { fail :bad_ending(entry) }
  }
}

fn check_range(name: Str, value: Int, least: Int) fails Problem {
  claim succeeds == (least <= value <= 1 << 56)

  most = Size.largest()
  if not least <= value <= most { fail :bad_setting(BadSetting { name, least, most }) }
}

fn Settings.policy(self) -> Policy {
  Policy {
    min_sample: @min_sample,
    min_new_bytes: @min_new_bytes,
    min_agreements: @min_agreements,
    max_shapes: @max_shapes,
    sample_every: @sample_every,
    closing_samples: @closing_samples,
  }
}

fn Settings.is_too_deep(self, nesting: Size) -> Bool { nesting - 1 > @max_nesting }

// Why an address is being fetched. A sample is a page of a group that's set aside, or what one
// redirects to.
pub type Purpose = seed | page | sample | file

pub data Fetch { id: Int, address: Text, purpose: Purpose }

pub type Block = material.Block

// What the crawler found in a page or a file. Addresses may be relative to the one it fetched.
pub data Content {
  links: List<Text> = [],
  embedded: List<Text> = [],
  // A block for each paragraph of a page, or one for the whole of a picture.
  fingerprint: List<Block> = [],
}

pub type Problem =
  | bad_seed(Text)
  | not_in_flight(Int)
  | bad_setting(BadSetting)
  | bad_ending(Text)
  | bad_section(Text)
  | floor_above_ceiling

Problem is Shown {
  fn text(self) -> Text {
    match self {
      :bad_seed(seed) => "the seed {seed} isn't a whole http or https address"
      :not_in_flight(id) => "fetch {id} wasn't handed out, or was already reported"
      :bad_setting(bad) => "{bad.name} must be from {bad.least} to {bad.most}"
      :bad_ending(entry) =>
        "the unwanted ending \"{entry}\" isn't a dot and then 1 to 8 ASCII letters or digits"
      :bad_section(name) =>
        "the section {name} doesn't begin with one of the crawl's sites and a slash"
      :floor_above_ceiling => "a quota's floor can't be above its ceiling"
    }
  }
}

// A site's position among the crawl's sites.
type SiteId = Size

// How an address was reached, and where it counts.
type Trail {
  found_on: Id? = none,
  // This is 0 for a page, 1 for a file that a page embeds, 2 for one that such a file embeds, and
  // so on.
  nesting: Size = 0,
  // How many redirects in a row led to a page, and whether one of them was a sample.
  redirects: Size = 0,
  follows_sample: Bool = false,
  // A seed that was added after it had been found keeps its `found_on`, for that page's credit.
  is_seed: Bool = false,
  // Only a page of one of the crawl's sites has this.
  site: SiteId? = none,
  // Only a file that another file embeds has this. It's passed on by a redirect.
  family: FamilyId? = none,
}
  claim @site is none or @nesting == 0

// Why a file is sure to be fetched.
data Need {
  // The fewest steps to it from a page.
  steps: Size,
  // Whether a page embeds it, or a file that redirects to it. Otherwise it's only where a page's
  // link to a file has led, and isn't fetched in spite of its ending.
  is_own: Bool,
}

spec fn Need.meets(self, steps: Int, is_own: Bool) -> Bool {
  @steps <= steps and (@is_own or not is_own)
}

pub type Crawl {
  settings: Settings,
  unwanted: Endings,
  ledger: Ledger,
  // One for each address in the ledger.
  trails: List<Trail> = [],
  // How each of those was read when it was discovered.
  first_links: ProofOnly<List<Link>> = proof_only([]),
  // Seeds don't wait in their groups, so that none is ever set aside.
  seeds: Deque<Id> = Deque(),
  // By name, as in "a.test".
  sites: Map<Text, Site> = Map(),
  site_turns: Turns = Turns.new(),
  // The addresses on each other site, in the order of discovery, in case a seed there is added.
  outsiders: Map<Text, List<Id>> = Map(),
  // The sections that have quotas, in the order given. Their sites keep the quotas.
  sections: Set<Text> = Set(),
  families: Families,
  contents: Contents = Contents.new(),
  leads: Leads = Leads.new(),
  // The page that redirected to an address, if its redirects began before the address was found.
  redirected_from: Map<Id, Id> = Map(),
  // The pages that redirected to an address that's yet to yield new material.
  unobserved_redirects: Map<Id, List<Id>> = Map(),
  // The files that pages embed, which are one step from a page, and what those redirect to. It also
  // has what a file redirects to if that was nested too deeply, and a page's link brought it back.
  needed: Map<Id, Need> = Map(),
}
  claim @settings.is_in_range() and @ledger.allowance == @settings.allowance
  claim every _, home in @sites { home.policy.min_sample == @settings.min_sample }
  claim @unwanted.given == @settings.unwanted
  claim @trails.size == @ledger.states.size
  claim every method except [set_allowance] { @follows(old self) }

  // Only the curator changes a quota, and only a page that's handed out counts against one.
  claim every method except [next, set_quota] { @has_quotas_of(old self) }

  // A site that has a page to fetch is in line for a turn, and so is that page's group.
  claim every site in 0..@sites.size {
    @sites.value_at(site).is_fair()
      and (not @sites.value_at(site).has_work() or @site_turns.has(site))
  }

  // Only a page that was handed out is under way, and only on its own site.
  claim every site in 0..@sites.size {
    every id: Id {
      if @sites.value_at(site).is_under_way(id) {
        id < @trails.size and @trails[id].site == site and @ledger.states[id].was_handed_out()
      }
    }
  }

  // A page that's waiting is only in its own site's groups. Any other there has gone out, or will.
  claim every site in 0..@sites.size {
    every id: Id {
      if @sites.value_at(site).has_page(id) {
        @ledger.states.get(id) is some(state)
          and (state.is_provided_for() or (state is :waiting_page and @trails[id].site == site))
      }
    }
  }

  // A group's count is of exactly its own pages that have been fetched, each of them once.
  claim every site in 0..@sites.size {
    every group: Size {
      every id: Id {
        @sites.value_at(site).has_counted(group, id)
          == (@ledger.states.get(id) is :fetched
            and @trails[id].site == site
            and @sites.value_at(site).is_in(group, id))
      }
    }
  }

  // A family only counts its own files that have been fetched, each of them once.
  claim @families.min_sample == @settings.min_sample
  claim every family: FamilyId {
    every id: Id {
      if @families.has_counted(family, id) {
        @ledger.states.get(id) is :fetched and @trails[id].family == family
      }
    }
  }

  // Whatever is turned away has a true reason, and is no page's own file.
  claim @first_links.size == @ledger.states.size
  claim every id, link in @first_links { link.text() == @ledger.address(id) }
  claim every id, state in @ledger.states {
    if state is :refused(refusal) {
      @has_grounds(reason_for(refusal), @first_links[id], @trails[id])
    }
  }

  // So a site that's added has to find all that was turned away for being on it.
  claim every id, state in @ledger.states {
    if state is :refused(:other_site) and @first_links[id] is :web(target) {
      @outsiders.get(target.site) is some(listed) and listed.has(id)
    }
  }

  claim every id, _ in @needed {
    @ledger.states.get(id) is some(state) and state.is_provided_for()
  }

  // progress.stet says what these mean. The methods that are left out have claims of their own.
  claim every pub method {
    if (old self).is_sound() { @is_sound() }
  }
  claim every method except [
    next,
    choose_page,
    accept,
    redirect,
    give_up,
    redirect_page,
    redirect_file,
    end_fetch,
    note_target,
    note_content,
    observe_ready,
    discover,
  ] { @carries_on(old self, none) }

// A fetch stays the page or the file that it went out as, and a file that's needed stays so.
spec fn Crawl.follows(self, earlier: Crawl) -> Bool {
  @ledger.follows(earlier.ledger)
    and @settings == earlier.settings
    and (every id, state in earlier.ledger.states {
      not state.was_handed_out() or @trails[id] == earlier.trails[id]
    })
    and (every id, before in earlier.needed {
      @needed.get(id) is some(need) and need.meets(before.steps, before.is_own)
    })
}

spec fn Crawl.has_quotas_of(self, earlier: Crawl) -> Bool {
  @sites.size >= earlier.sites.size and every site in 0..earlier.sites.size {
    identical(@sites.value_at(site).quotas, earlier.sites.value_at(site).quotas)
  }
}

// Whether a link is known to be within some `steps` of a page that needs it. It's then in line for
// good, or has been handed out.
spec fn Crawl.needs(self, link: Link, steps: Int, is_own: Bool) -> Bool {
  @ledger.find(link.text()) is some(id)
    and @needed.get(id) is some(need)
    and need.meets(steps, is_own)
}

// Starts a crawl of the sites that the seeds are on.
export fn Crawl.new(seeds: [Text], settings: Settings) -> Crawl fails Problem {
  claim if succeeds { result.is_sound() }

  settings.check()
  var crawl = Crawl {
    settings,
    unwanted: Endings.new(settings.unwanted),
    ledger: Ledger.new(settings.allowance),
    families: Families.new(settings.min_sample),
  }

  for text in seeds { crawl.add_seed(text) }
  crawl
}

// Hands out the next fetch, or none if there's nothing to fetch now. The crawl is over when it
// returns none and every fetch has been reported.
export fn Crawl.next(edit self) -> Fetch? {
  // No page goes out while a file is waiting, and a waiting file is only refused by the allowance.
  spec had_file = (old @ledger).states.any(state => state is :waiting_file(_))
  claim (result is some(fetch) and fetch.purpose == :file)
    == (had_file and (old @ledger).spent < @settings.allowance)
  claim if had_file and result is some(fetch) { (old @ledger).states[fetch.id] is :waiting_file(_) }

  // Each fetch is of an address that was never handed out, and is paid for from the allowance.
  claim if result is some(fetch) {
    not (old @ledger).states[fetch.id].was_handed_out()
      and @ledger.states[fetch.id] is :in_flight
      and fetch.address == @ledger.address(fetch.id)
      and @ledger.spent == (old @ledger).spent + 1 <= @settings.allowance
  }

  claim if result is some(fetch) and fetch.purpose != :file { @trails[fetch.id].nesting == 0 }

  claim (result is some(fetch) and fetch.purpose != :file) or @has_quotas_of(old self)

  // A page counts once on its site, and only a seed comes from a section that's at its ceiling.
  claim if result is some(fetch) and fetch.purpose != :file {
    site = @site_of(fetch.id)
    (home, before) = (@sites.value_at(site), (old @sites).value_at(site).quotas)
    home.quotas.has_one_more(home.shape_of(fetch.id), before)
      and (fetch.purpose == :seed or not before.has_full_section(home.shape_of(fetch.id)))
      and every other in 0..@sites.size {
        other == site
          or identical(@sites.value_at(other).quotas, (old @sites).value_at(other).quotas)
      }
  }

  // The crawl doesn't end while an address is pending.
  claim if (old self).is_sound() and result is none and not @ledger.states.has(:in_flight) {
    every id in 0..@ledger.states.size {
      if @standing(id) returns standing { standing.0 != :pending }
    }
  }

  if @ledger.is_spent() { return none }
  if @ledger.has_waiting_file() {
    id = @ledger.hand_out_file()
    return Fetch { id, address: @ledger.address(id), purpose: :file }
  }

  (id, purpose) = @choose_page() else {
    prove every page, state in @ledger.states {
      if (old self).is_sound() and not @ledger.states.has(:in_flight) and state is :waiting_page {
        not @trails[page].is_seed
          and @trails[page].site is some(site)
          and not @sites.value_at(site).group_of(page).takes_turns()
      }
    } by {
      @nothing_is_left(page)
    }

    return none
  }

  @ledger.hand_out_page(id)
  @sites.value_at(@site_of(id)).start(id, @ledger)
  @sites.value_at(@site_of(id)).charge(id)
  Fetch { id, address: @ledger.address(id), purpose }
}

fn Crawl.choose_page(edit self) -> (Id, Purpose)? {
  claim identical(@ledger, old @ledger) and @carries_on(old self, result?.0)
  claim if result is none and (old self).is_sound() { @is_sound() }
  claim if result is some((_, purpose)) { purpose != :file }
  claim if result is some((id, purpose))
      and purpose != :seed
      and @ledger.states.get(id) is :waiting_page {
    @trails[id].site is some(site)
      and site < @sites.size
      and @sites.value_at(site).is_within_quota(id)
  }

  claim @sites.size == (old @sites).size

  claim if result is none {
    @seeds.size == 0 and every site: SiteId { not @site_turns.has(site) }
  }

  while @seeds.pop_front() is some(id) {
    // A seed that another one embeds has gone out as a file.
    if @ledger.states[id] is :waiting_page { return (id, :seed) }
  }

  while @site_turns.next() is some(site) {
    choice = @sites.value_at(site).choose(@ledger) else continue
    @site_turns.join(site, choice.cost)
    return (choice.id, if choice.is_sample { :sample } else { :page })
  }

  none
}

// Reports a page or a file that was fetched and kept.
export fn Crawl.accept(edit self, fetch_id: Int, content: Content) fails Problem {
  claim succeeds == ((old @ledger).states.get(fetch_id) is :in_flight)
  claim if succeeds { @ledger.states[fetch_id] is :fetched } else { identical(self, old self) }

  // Whatever it names is recorded, and a page's files are all in line or already handed out.
  claim if succeeds {
    (old self).resolve_all(fetch_id, content.links).all(link => @ledger.has(link.text()))
  }

  claim if succeeds {
    every file in (old self).resolve_all(fetch_id, content.embedded) {
      @ledger.has(file.text())
        and (file is not :web(_)
          or (old @trails)[fetch_id].nesting > 0
          or (@ledger.provides_for(file.text()) and @needs(file, 1, is_own: true)))
    }
  }

  id = @in_flight_id(fetch_id)
  files = @resolve_all(id, content.embedded)
  links = @resolve_all(id, content.links)
  is_new = @absorb(id, content)
  @end_fetch(id, if is_new { :fresh } else { :dull })
  family = @weigh(id, content, files, is_new)
  @follow_files(id, files, family)
  link_ids = @follow_links(id, links)
  @note_content(id, content, files, links, link_ids)
  @observe_ready(id)
}

fn Crawl.resolve_all(self, found_on: Int, links: [Text]) -> List<Link> {
  claim result.size == links.size
  claim every at, link in links {
    result[at] == address.resolve(@ledger.address(found_on), link)
  }

  links.map(link => address.resolve(@ledger.address(found_on), link))
}

fn Crawl.follow_files(edit self, found_on: Id, files: [Link], family: FamilyId?) {
  claim every file in files { @ledger.has(file.text()) }
  claim if (old @trails)[found_on].nesting == 0 and family is none {
    every file in files { file is not :web(_) or @needs(file, 1, is_own: true) }
  }

  nesting = @trails[found_on].nesting + 1
  for at, file in files {
    invariant @follows(old self)
    invariant every done in files[..at] { @ledger.has(done.text()) }
    invariant every done in files[..at] {
      done is not :web(_) or nesting > 1 or family is not none or @needs(done, 1, is_own: true)
    }

    _ = @follow_file(file, Trail { found_on, nesting, family }, is_own: nesting == 1)
  }
}

fn Crawl.follow_links(edit self, found_on: Id, links: [Link]) -> List<Id> {
  claim every link in links { @ledger.has(link.text()) }

  var ids = List<Id>()
  for at, link in links {
    invariant @follows(old self)
    invariant every done in links[..at] { @ledger.has(done.text()) }

    ids.push(@follow_link(link, found_on))
  }

  ids
}

// Reports that the server answered with another address.
export fn Crawl.redirect(edit self, fetch_id: Int, target: Str) fails Problem {
  claim succeeds == ((old @ledger).states.get(fetch_id) is :in_flight)
  claim if succeeds { @ledger.states[fetch_id] is :fetched } else { identical(self, old self) }
  claim if succeeds {
    @ledger.has(address.resolve((old @ledger).address(fetch_id), target).text())
  }

  // A page needs whatever its own file redirects to, within max_nesting, whatever its ending.
  claim if succeeds
      and (old @needed).get(fetch_id) is some(need)
      and need.steps <= @settings.max_nesting {
    file = address.resolve((old @ledger).address(fetch_id), target)
    file is not :web(_)
      or (not need.is_own and @has_unwanted_ending(file))
      or (@ledger.provides_for(file.text()) and @needs(file, need.steps + 1, need.is_own))
  }

  id = @in_flight_id(fetch_id)
  link = address.resolve(@ledger.address(id), target)
  next = if @trails[id].site is none { @redirect_file(id, link) } else { @redirect_page(id, link) }

  // If it's a page's own file then so is the target, even if it went out as a link or with a
  // family.
  if @needed.get(id) is some(need) {
    _ = @follow_file(link, Trail { found_on: id, nesting: need.steps + 1 }, need.is_own)
  }

  @note_target(id, next)
  @observe_ready(id)
  if @trails[id].site is not none {
    @observe_redirect(id, next)
    @note_redirect(id, next)
  }
}

fn Crawl.note_target(edit self, id: Id, target: Id) {
  claim identical(@ledger, old @ledger)
  claim if (old self).is_reporting(id) { @has_taken_in(id) }

  @contents.note_redirect(id, target)
  @finish_page(id)
}

// A redirect to a page that will have its turn isn't dull, since that page is yet to be judged.
// Otherwise a site that sends every link on to https would be set aside.
fn Crawl.redirect_page(edit self, id: Id, target: Link) -> Id {
  claim @ledger.has(target.text()) and @ledger.states[id] is :fetched
  claim if (old self).is_sound() { @is_reporting(id) }

  redirects = @trails[id].redirects + 1
  next = @follow_link(target, id, redirects)
  leads_on =
    redirects <= @settings.max_nesting and (@follow_sample(id, next, redirects) or @is_due(next))

  @end_fetch(id, if leads_on { :passed_on } else { :dull })
  if not leads_on {
    site = @site_of(id)
    @sites.value_at(site).note_dead_end(id, next, @ledger)
    @site_turns.join(site)
  }

  next
}

// Returns whether an address is pending, or would be but for the spent allowance. That says nothing
// against a redirect to it, and the curator may yet allow more.
fn Crawl.is_due(self, id: Id) -> Bool { @standing(id) is (:pending, _) | (_, :allowance_spent) }

// A sample tells nothing until it gets to a page, so its target goes next, even if that's set aside
// too, unless it's over its quota. Returns whether it will.
fn Crawl.follow_sample(edit self, id: Id, target: Id, redirects: Size) -> Bool {
  // Its target goes ahead of the site's other pages, so an endless chain mustn't get here.
  proved require redirects <= @settings.max_nesting

  is_sample =
    @trails[id].follows_sample or @sites.value_at(@site_of(id)).group_of(id).is_set_aside()

  if not is_sample or @ledger.states[target] is not :waiting_page { return false }
  if @is_over_quota(target) { return false }

  @trails[target] = Trail { ..@trails[target], redirects, follows_sample: true }
  site = @site_of(target)
  @sites.value_at(site).follow_sample(target)
  @site_turns.join(site)
  true
}

// A direct link would have been the first to find the target, unless that was known already. So the
// link gets its credit even if another page has found the target since, and had it fetched.
fn Crawl.note_redirect(edit self, id: Id, target: Id) {
  if @redirected_from.has(target) { return }

  // Each chain starts at its earliest address, so a loop of redirects never becomes one here.
  var start = id
  while start >= target { start = @redirected_from.get(start) else return }

  @redirected_from[target] = id
  if @leads.is_credited(target) { @credit_way_to(id) }
}

fn Crawl.redirect_file(edit self, id: Id, target: Link) -> Id {
  claim @ledger.has(target.text()) and @ledger.states[id] is :fetched
  claim if (old self).is_sound() { @is_reporting(id) }

  family = @trails[id].family
  next = @follow_file(target, Trail { found_on: id, nesting: @trails[id].nesting + 1, family })
  @end_fetch(id, if @is_due(next) { :passed_on } else { :dull })
  @settle_families()
  next
}

// Reports a fetch that failed, or that the crawler wouldn't make. It isn't handed out again.
export fn Crawl.give_up(edit self, fetch_id: Int, why: Str) fails Problem {
  claim succeeds == ((old @ledger).states.get(fetch_id) is :in_flight)
  claim if fails { identical(self, old self) }

  // It's recorded with the crawler's words, and no other address's state changes.
  claim if succeeds {
    @ledger.states.size == (old @ledger).states.size and every id, state in @ledger.states {
      if id == fetch_id {
        state is :failed(detail) and detail == why
      } else {
        state == (old @ledger).states[id]
      }
    }
  }

  id = @in_flight_id(fetch_id)
  @end_fetch(id, :failed(why))
  @finish_page(id)
  @observe_ready(id)
}

// Lets go of the copies that were held while a page was under way. A file has none.
fn Crawl.finish_page(edit self, id: Id) {
  claim identical(@ledger, old @ledger) and not @is_under_way(id)

  site = @trails[id].site else return
  @sites.value_at(site).finish(id)
  @site_turns.join(site)
}

fn Crawl.in_flight_id(self, fetch_id: Int) -> Id fails Problem {
  if @ledger.states.get(fetch_id) is not :in_flight { fail :not_in_flight(fetch_id) }
  fetch_id
}

// How a fetch ended. A redirect has `passed_on` the crawl if its target will be judged in its
// place.
type Ending = fresh | dull | passed_on | failed(Text)

// Records how a fetch ended, and counts it for its group or its family. A page counts as dull until
// it's credited.
fn Crawl.end_fetch(edit self, id: Id, ending: Ending) {
  claim @ledger.states == (old @ledger).states.with_item_at(
    id,
    if ending is :failed(why) { :failed(why) } else { :fetched },
  )
  claim if (old self).is_sound() { @is_reporting(id) }

  if ending is :failed(why) {
    @ledger.finish(id, why)
    if @trails[id].site is some(site) { @sites.value_at(site).count_failure(id) }
    return
  }

  @ledger.finish(id, none)
  if @trails[id].site is some(site) { @sites.value_at(site).count_fetch(id, ending is :passed_on) }
  if @trails[id].family is some(own) and ending is not :passed_on {
    @families.count_fetch(own, id, ending is :fresh)
  }
}

// Returns whether a page or a file has enough that's new to its site.
fn Crawl.absorb(edit self, id: Id, content: Content) -> Bool {
  @sites.value_at(@site_of(@page_behind(id))).absorb(content.fingerprint)
}

// New material counts for its own page, and for the pages that led to it. That keeps an index or a
// gallery going, though it has few words of its own. Returns the family of what a file embeds.
fn Crawl.weigh(edit self, id: Id, content: Content, files: [Link], is_new: Bool) -> FamilyId? {
  claim (old @trails)[id].nesting > 0 or (result is none and identical(@trails, old @trails))

  nesting = @trails[id].nesting
  if is_new {
    @credit_way_to(@page_behind(id))
    if nesting > 1 { @reconsider(id) }
  }

  if nesting > 0 { @weigh_file(id, content, files, is_new) } else { none }
}

// Notes a file that has yielded new material, and the files between it and its page's own. Returns
// that page.
fn Crawl.note_inner_files(edit self, id: Id) -> Id {
  var at = id
  while @trails[at].nesting > 1 {
    @leads.note_new_file(at)
    at = @trails[at].found_on else panic("a file is always found on something")
  }

  @page_behind(at)
}

// Remembers what an address held. A page is observed once its files have been reported too.
fn Crawl.note_content(
  edit self,
  id: Id,
  content: Content,
  files: [Link],
  links: [Link],
  link_ids: [Id],
) {
  claim identical(@ledger, old @ledger)
  claim if (old self).is_reporting(id) { @has_taken_in(id) }

  has_fingerprint = not content.fingerprint.is_empty()
  words = Likeness.new(content.fingerprint, @settings.min_new_bytes)
  var inner = List<Id>(), outer = List<Id>()
  for at, link in links {
    :web(target) = link else continue
    if @sites.has(target.site) { inner.push(link_ids[at]) } else { outer.push(link_ids[at]) }
  }

  // These lists are kept for good, and a copy has no spare room.
  named = @ids_of(web_addresses(files)) + inner + outer
  @contents.note_fetch(id, if has_fingerprint { words } else { none }, copy named[..], @ledger)
  if @trails[id].site is none { return }

  // With no words of its own, it's taken for a copy until it has been compared.
  if not @leads.is_credited(id) { @leads.note_copy(id) }

  request = address.request_of(@ledger.address(id))
  seen = Sighting {
    id,
    likeness: words,
    has_fingerprint,
    links: copy inner[..],
    outer_links: copy outer[..],
    links_digest: likeness.links_digest(inner.map(link => @ledger.address(link)), request),
  }

  @contents.complete(seen, @ids_of(files.map(file => file.text())), @ledger)
}

fn web_addresses(links: [Link]) -> List<Str> {
  links.filter_map(link => if link is :web(_) { link.text() } else { none })
}

fn Crawl.ids_of(self, addresses: [Str]) -> List<Id> {
  addresses.map(text => @ledger.find(text) else panic("each link has been followed"))
}

// Shows each site the pages that were only waiting for the fetch of `id` to end. It learns from
// them which parameters make no difference.
fn Crawl.observe_ready(edit self, id: Id) {
  claim identical(@ledger, old @ledger)
  claim if (old self).has_taken_in(id) { @is_sound() }

  var ready = @contents.take_ready(id, @ledger)
  spec all = ready
  spec taken = self
  for at, seen in take ready {
    invariant @carries_on(taken, none)
    invariant every done in all[..at] { not @is_under_way(done.id) }

    page = seen.id
    judged = Sighting { ..seen, is_new: @leads.is_credited(page) }
    evidence = Evidence { ledger: @ledger, leads: @leads }
    site = @site_of(page)
    is_copy = @sites.value_at(site).observe(judged, evidence)
    @site_turns.join(site)
    if is_copy {
      @leads.note_copy(page)
      if @leads.is_credited(page) { @reconsider(page) }
    } else if @leads.tell_apart(page) {
      @note_original(page)
    }

    @finish_page(page)
  }
}

// Credits a page, and each page and redirect on the way to it.
//
// A page is only credited once. Otherwise a trap's first page, whose menu leads to the whole site,
// would keep the trap going.
fn Crawl.credit_way_to(edit self, page: Id) {
  var way: List<Id> = [page]
  while way.pop() is some(at) {
    if @leads.is_credited(at) { continue }

    @credit(at)
    if @redirected_from.get(at) is some(redirect) { way.push(redirect) }
    if @trails[at].found_on is some(source) { way.push(@page_behind(source)) }
  }
}

// Shows a site one of its redirects, once the target has yielded new material.
fn Crawl.observe_redirect(edit self, id: Id, target: Id) {
  if not @leads.is_credited(target) {
    @unobserved_redirects.get_or_insert(target, []).push(id)
    return
  }

  site = @site_of(id)
  @sites.value_at(site).observe_redirect(id, @contents.end_of(target), @ledger)
  @site_turns.join(site)
}

// Returns the family of the files that a file embeds, if any.
fn Crawl.weigh_file(edit self, id: Id, content: Content, files: [Link], is_new: Bool) -> FamilyId? {
  source = Source {
    site: @site_of(@page_behind(id)),
    family: @trails[id].family,
    nesting: @trails[id].nesting,
    is_new,
    files_digest: material.files_digest(content.embedded),
  }

  under = if files.is_empty() { none } else { @families.family_under(source) }
  if under is some(family) and files.any(file => @is_further(file)) {
    @families.count_source(source, family)
  }

  @settle_families()
  under
}

// Returns whether following a file would add to what's fetched.
fn Crawl.is_further(self, file: Link) -> Bool {
  if file is not :web(_) or @is_unwanted(file) { return false }

  id = @ledger.find(file.text()) else return true
  @ledger.states[id] is :waiting_page | :refused(_)
}

// Withdraws the files of families that have just been refused, and queues those of any that a file
// in flight has brought back.
fn Crawl.settle_families(edit self) {
  for family in @families.take_changed() {
    for id in @families.members(family) {
      // It may have been embedded again since it joined.
      if @trails[id].family != family { continue }

      if @families.refusal(family) is some(refusal) {
        @ledger.withdraw_file(id, refusal)
      } else if @ledger.states[id].depends_on_family() {
        _ = @ledger.queue_file(id, is_firm: false)
      }
    }
  }
}

// Returns the page that a file was embedded in, or a page itself.
fn Crawl.page_behind(self, id: Id) -> Id {
  var at = id
  while @trails[at].nesting > 0 {
    at = @trails[at].found_on else panic("a file is always found on something")
  }

  at
}

fn Crawl.site_of(self, page: Id) -> SiteId {
  @trails[page].site else panic("a page that was handed out has a site")
}

fn Crawl.credit(edit self, page: Id) {
  @leads.credit(page)

  site = @site_of(page)
  @sites.value_at(site).credit(page)
  @site_turns.join(site)

  for redirect in @unobserved_redirects.swap_remove(page) else [] {
    invariant @carries_on(old self, none)

    @observe_redirect(redirect, page)
  }

  @note_original(page)
}

fn Crawl.note_original(edit self, page: Id) {
  if @leads.is_original(page) and @trails[page].found_on is some(source) { @reconsider(source) }
}

// A page that has led to new material, itself or through a file, may now be seen to differ from its
// twin. If it had been credited as a copy, then the page before it has now led to some too.
fn Crawl.reconsider(edit self, source: Id) {
  var at = @note_inner_files(source)
  while @trails[at].site is some(site) {
    is_copy = @sites.value_at(site).reconsider(at, Evidence { ledger: @ledger, leads: @leads })
    @site_turns.join(site)
    if is_copy or not @leads.tell_apart(at) or not @leads.is_credited(at) { return }
    at = @note_inner_files(@trails[at].found_on else return)
  }
}

// Records a link, queues it if it's a new page of one of the crawl's sites, and returns its id.
fn Crawl.follow_link(edit self, link: Link, found_on: Id, redirects: Size = 0) -> Id {
  claim @ledger.has(link.text())

  if @ledger.find(link.text()) is some(known) {
    if @trails[found_on].nesting == 0 {
      @rescue(known, found_on)
    } else if link is :web(target) and @sites.position(target.site) is some(site) {
      @rescue_page(known, site, found_on)
    }

    return known
  }

  trail = Trail { found_on, redirects }
  :web(target) = link else return @discover(link, refusal_of(link), trail)
  site = @sites.position(target.site) else return @discover(link, :other_site, trail)
  if @is_unwanted(link) { return @discover(link, :unwanted, trail) }

  id = @discover(link, none, Trail { ..trail, site })
  @sites.value_at(site).admit(id, address.request_of(target.text))
  @sites.value_at(site).queue(id)
  @site_turns.join(site)
  id
}

// What a page links to isn't lost because a file happened to embed it first.
fn Crawl.rescue(edit self, id: Id, page: Id) {
  is_too_deep = @ledger.states[id] is :refused(:nested_too_deeply)
  if is_too_deep or @ledger.states[id].depends_on_family() {
    _ = @ledger.queue_file(id, is_firm: true)
  }

  if is_too_deep { @trails[id] = Trail { found_on: page, nesting: 1 } }
}

// Nor is a page that a frame links to. If it has been left out as a file, it takes its turn as a
// page, or else an endless chain of frames would go ahead of everything.
fn Crawl.rescue_page(edit self, id: Id, site: SiteId, frame: Id) {
  if @ledger.states[id].is_left_out_as_file() {
    @reopen(id, site, frame)
  } else if @ledger.states[id].depends_on_family() {
    _ = @ledger.queue_file(id, is_firm: true)
  }
}

// Makes a waiting page of an address that was turned away.
fn Crawl.reopen(edit self, id: Id, site: SiteId, found_on: Id?) {
  claim @ledger.states == (old @ledger).states.with_item_at(id, :waiting_page)
  claim @trails[id].site == site
  claim every name: Text { @sites.has(name) == (old @sites).has(name) }

  @ledger.reopen(id)
  @trails[id] = Trail { found_on, site }
  @sites.value_at(site).admit(id, address.request_of(@ledger.address(id)))
  @sites.value_at(site).queue(id)
  @site_turns.join(site)
}

// Records a file, queues it unless it's refused, and returns its id. A page needs its files
// wherever they're served from, so the site doesn't matter here.
fn Crawl.follow_file(edit self, file: Link, trail: Trail, is_own: Bool = false) -> Id {
  claim @ledger.has(file.text())
  claim if file is :web(_) and trail.nesting <= 1 + @settings.max_nesting and trail.family is none {
    @needs(file, trail.nesting, is_own) or (not is_own and @has_unwanted_ending(file))
  }

  is_too_deep = @settings.is_too_deep(trail.nesting)

  // Rule 1 has a page's own files fetched, whatever their endings.
  if (is_too_deep or not is_own) and @is_unwanted(file) { return @discover(file, :unwanted, trail) }

  refusal = refusal_of(file) else if is_too_deep { :nested_too_deeply } else { none }
  if refusal is none and trail.family is some(family) { return @join_family(file, family, trail) }

  id = @discover(file, refusal, trail)
  if refusal is none { @need(id, trail, is_own) }
  id
}

// Puts a page's own file in line. If it has already redirected, the page needs where that led.
fn Crawl.need(edit self, id: Id, trail: Trail, is_own: Bool) {
  claim @needed.get(id) is some(need) and need.meets(trail.nesting, is_own)
  claim if (old self).keeps_all_but(id) { @keeps_all_but(none) }

  var at = id, way = trail
  loop {
    invariant @follows(old self)
    invariant (at == id and way == trail)
      or (@needed.get(id) is some(need) and need.meets(trail.nesting, is_own))
    invariant if (old self).keeps_all_but(id) { @keeps_all_but(at) }

    if @ledger.queue_file(at, is_firm: true) { @trails[at] = way }
    var need = Need { steps: way.nesting, is_own }
    if @needed.get(at) is some(known) {
      need = Need { steps: min(known.steps, need.steps), is_own: known.is_own or is_own }
      if need == known { return }
    }

    @needed[at] = need
    way = Trail { found_on: at, nesting: way.nesting + 1 }
    at = @contents.target_of(at) else return
    if @settings.is_too_deep(way.nesting) or @ledger.states[at] is :refused(:not_web | :malformed) {
      return
    }

    if not is_own and @unwanted.covers(@ledger.address(at)) { return }
  }
}

// Follows a file that another file embeds.
fn Crawl.join_family(edit self, file: Link, family: FamilyId, trail: Trail) -> Id {
  proved require trail.family == family
  claim @ledger.has(file.text())

  refusal = @families.refusal(family)
  id = @ledger.find(file.text()) else {
    added = @discover(file, refusal, trail)
    if refusal is none { _ = @ledger.queue_file(added, is_firm: false) }
    @families.add(family, added)
    return added
  }

  if refusal is not none { return id }

  // A style's font isn't left at the mercy of an error page that happened to embed it first.
  is_rescued = @ledger.states[id].depends_on_family()
    and @families.is_trusted(family)
    and @trails[id].family is some(earlier)
    and not @families.is_trusted(earlier)

  // An address that has been linked is wanted for its own sake.
  is_linked = @ledger.states[id] is :waiting_page | :refused(:other_site)
  if @ledger.queue_file(id, is_firm: is_linked) or is_rescued {
    @trails[id] = trail
    @families.add(family, id)
  }

  id
}

spec fn Crawl.has_unwanted_ending(self, link: Link) -> Bool {
  link is :web(target) and endings.has_ending(target.text, @settings.unwanted)
}

fn Crawl.is_unwanted(self, link: Link) -> Bool {
  claim if result { @has_unwanted_ending(link) }

  link is :web(target) and @unwanted.covers(target.text)
}

table refusal_of(link: Link) -> Refusal? {
  :web(_)       => none
  :not_web(_)   => :not_web
  :malformed(_) => :malformed
}

// Records an address if it's new, and returns its id.
fn Crawl.discover(edit self, link: Link, refusal: Refusal?, trail: Trail) -> Id {
  proved require if refusal is some(why) { @has_grounds(reason_for(why), link, trail) }
  claim @ledger.find(link.text()) == result
  claim @carries_on(old self, if refusal is none { result } else { none })
  claim identical(self, Crawl {
    ..old self,
    ledger: @ledger,
    trails: @trails,
    first_links: @first_links,
    outsiders: @outsiders,
  })

  claim if (old @ledger).has(link.text()) {
    identical(self, old self)
  } else {
    result == (old @trails).size
      and @trails == old @trails + [trail]
      and @ledger.states
        == old @ledger.states + [if refusal is some(why) { :refused(why) } else { :waiting_page }]
  }

  if @ledger.find(link.text()) is some(known) { return known }

  if link is :web(target) and not @sites.has(target.site) {
    @outsiders.get_or_insert(target.site, []).push(@trails.size)
  }

  @trails.push(trail)
  @first_links = proof_only(@first_links + [link])
  @ledger.add(link.text(), refusal)
}
