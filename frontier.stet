// Chooses which pages a web preservation crawl should fetch next. The caller does the fetching: it
// asks a Crawl for the `next` address, and reports back with `accept`, `redirect` or `give_up`.
//
// This file has the Crawl, what's always true of it, and the handing out of fetches. Each of its
// parts has one further job.

pub module

part credit, files, learning, links, progress, records, reports, settings, steering, summary

import ./core/address { Address, Link }
import ./core/compare/backlog { Backlog }
import ./core/compare/files { files_digest }
import ./core/compare/links { Evidence }
import ./core/compare/pages { Sighting }
import ./core/compare/words { Words }
import ./core/endings { Endings }
import ./core/families { Families, FamilyId, Source }
import ./core/ledger { Id, Ledger, Refusal }
import ./core/novelty
import ./core/quotas
import ./core/requests
import ./core/responses { Responses }
import ./core/site { Policy, Site }
import ./core/sites { SiteId, Sites }
import ./core/yields { Yields }

// Why an address is being fetched. A sample is a page of a group that's set aside, or what one
// redirects to.
pub type Purpose = seed | page | sample | file

pub data Fetch { id: Int, address: Text, purpose: Purpose }

pub type Problem =
  | bad_seed(Text)
  | not_in_flight(Int)
  | bad_setting(BadSetting)
  | bad_ending(Text)
  | bad_section(Text)
  | floor_above_ceiling

Problem is Shown {
  fn text(self) -> Text {
    match self {
      :bad_seed(seed) => "the seed {seed} isn't a whole http or https address"
      :not_in_flight(id) => "fetch {id} wasn't handed out, or was already reported"
      :bad_setting(bad) => "{bad.name} must be from {bad.least} to {bad.most}"
      :bad_ending(entry) =>
        "the unwanted ending \"{entry}\" isn't a dot and then 1 to 8 ASCII letters or digits"
      :bad_section(name) =>
        "the section {name} doesn't begin with one of the crawl's sites and a slash"
      :floor_above_ceiling => "a quota's floor can't be above its ceiling"
    }
  }
}

// How an address was reached, and where it counts.
type Trail {
  found_on: Id? = none,
  // This is 0 for a page, 1 for a file that a page embeds, 2 for one that such a file embeds, and
  // so on.
  nesting: Size = 0,
  // How many redirects in a row led to a page, and whether one of them was a sample.
  redirects: Size = 0,
  follows_sample: Bool = false,
  // A seed that was added after it had been found keeps its `found_on`, for that page's credit.
  is_seed: Bool = false,
  // Only a page of one of the crawl's sites has this.
  site: SiteId? = none,
  // Only a file that another file embeds has this. It's passed on by a redirect.
  family: FamilyId? = none,
}
  claim @site is none or @nesting == 0

pub type Crawl {
  settings: Settings,
  unwanted: Endings,
  ledger: Ledger,
  // One for each address in the ledger.
  trails: List<Trail> = [],
  // How each of those was read when it was discovered.
  first_links: ProofOnly<List<Link>> = proof_only([]),
  // Seeds don't wait in their groups, so that none is ever set aside.
  seeds: Deque<Id> = Deque(),
  sites: Sites = Sites.new(),
  // The addresses on each other site, in the order of discovery, in case a seed there is added.
  outsiders: Map<Text, List<Id>> = Map(),
  // The sections that have quotas, in the order given. Their sites keep the quotas.
  sections: Set<Text> = Set(),
  families: Families,
  responses: Responses = Responses.new(),
  backlog: Backlog = Backlog.new(),
  yields: Yields = Yields.new(),
  // The page that redirected to an address, if its redirects began before the address was found.
  redirected_from: Map<Id, Id> = Map(),
  // The pages that redirected to an address that's yet to yield new material.
  unobserved_redirects: Map<Id, List<Id>> = Map(),
  // The files that pages embed, which are one step from a page, and what those redirect to. It also
  // has what a file redirects to if that was nested too deeply, and a page's link brought it back.
  needed: Map<Id, Need> = Map(),
}
  claim @settings.is_in_range() and @ledger.allowance == @settings.allowance
  claim every _, home in @sites.by_name { home.policy.min_sample == @settings.min_sample }
  claim @unwanted.given == @settings.unwanted
  claim @trails.size == @ledger.states.size
  claim every method except [set_allowance] { @follows(old self) }

  // Only the curator changes a quota, and only a page that's handed out counts against one.
  claim every method except [next, set_quota] { @has_quotas_of(old self) }

  // A site that has a page to fetch is in line for a turn, and so is that page's group.
  claim @sites.is_fair()

  // Only a page that was handed out is under way, and only on its own site.
  claim every site in 0..@sites.count() {
    every id: Id {
      if @sites.at(site).is_under_way(id) {
        id < @trails.size and @trails[id].site == site and @ledger.states[id].was_handed_out()
      }
    }
  }

  // A page that's waiting is only in its own site's groups. Any other there has gone out, or will.
  claim every site in 0..@sites.count() {
    every id: Id {
      if @sites.at(site).has_page(id) {
        @ledger.states.get(id) is some(state)
          and (state.is_provided_for() or (state is :waiting_page and @trails[id].site == site))
      }
    }
  }

  // A group's count is of exactly its own pages that have been fetched, each of them once.
  claim every site in 0..@sites.count() {
    every group: Size {
      every id: Id {
        @sites.at(site).has_counted(group, id)
          == (@ledger.states.get(id) is :fetched
            and @trails[id].site == site
            and @sites.at(site).is_in(group, id))
      }
    }
  }

  // A family only counts its own files that have been fetched, each of them once.
  claim @families.min_sample == @settings.min_sample
  claim every family: FamilyId {
    every id: Id {
      if @families.has_counted(family, id) {
        @ledger.states.get(id) is :fetched and @trails[id].family == family
      }
    }
  }

  // Whatever is turned away has a true reason, and is no page's own file.
  claim @first_links.size == @ledger.states.size
  claim every id, link in @first_links { link.text() == @ledger.address(id) }
  claim every id, state in @ledger.states {
    if state is :refused(refusal) {
      @has_grounds(reason_for(refusal), @first_links[id], @trails[id])
    }
  }

  // So a site that's added has to find all that was turned away for being on it.
  claim every id, state in @ledger.states {
    if state is :refused(:other_site) and @first_links[id] is :web(target) {
      @outsiders.get(target.site) is some(listed) and listed.has(id)
    }
  }

  claim every id, _ in @needed {
    @ledger.states.get(id) is some(state) and state.is_provided_for()
  }

  // progress.stet says what these mean. The methods that are left out have claims of their own.
  claim every pub method {
    if (old self).is_sound() { @is_sound() }
  }
  claim every method except [
    next,
    choose_page,
    accept,
    redirect,
    give_up,
    redirect_page,
    redirect_file,
    end_fetch,
    note_target,
    note_content,
    observe_ready,
    discover,
  ] { @carries_on(old self, none) }

// A fetch stays the page or the file that it went out as, and a file that's needed stays so.
spec fn Crawl.follows(self, earlier: Crawl) -> Bool {
  @ledger.follows(earlier.ledger)
    and @settings == earlier.settings
    and (every id, state in earlier.ledger.states {
      not state.was_handed_out() or @trails[id] == earlier.trails[id]
    })
    and (every id, before in earlier.needed {
      @needed.get(id) is some(need) and need.meets(before.steps, before.is_own)
    })
}

spec fn Crawl.has_quotas_of(self, earlier: Crawl) -> Bool {
  @sites.count() >= earlier.sites.count() and every site in 0..earlier.sites.count() {
    identical(@sites.at(site).quotas, earlier.sites.at(site).quotas)
  }
}

// Starts a crawl of the sites that the seeds are on.
export fn Crawl.new(seeds: [Text], settings: Settings) -> Crawl fails Problem {
  claim if succeeds { result.is_sound() }

  settings.check()
  var crawl = Crawl {
    settings,
    unwanted: Endings.new(settings.unwanted),
    ledger: Ledger.new(settings.allowance),
    families: Families.new(settings.min_sample),
  }

  for text in seeds { crawl.add_seed(text) }
  crawl
}

// Hands out the next fetch, or none if there's nothing to fetch now. The crawl is over when it
// returns none and every fetch has been reported.
export fn Crawl.next(edit self) -> Fetch? {
  // No page goes out while a file is waiting, and a waiting file is only refused by the allowance.
  spec had_file = (old @ledger).states.any(state => state is :waiting_file(_))
  claim (result is some(fetch) and fetch.purpose == :file)
    == (had_file and (old @ledger).spent < @settings.allowance)
  claim if had_file and result is some(fetch) { (old @ledger).states[fetch.id] is :waiting_file(_) }

  // Each fetch is of an address that was never handed out, and is paid for from the allowance.
  claim if result is some(fetch) {
    not (old @ledger).states[fetch.id].was_handed_out()
      and @ledger.states[fetch.id] is :in_flight
      and fetch.address == @ledger.address(fetch.id)
      and @ledger.spent == (old @ledger).spent + 1 <= @settings.allowance
  }

  claim if result is some(fetch) and fetch.purpose != :file { @trails[fetch.id].nesting == 0 }

  claim (result is some(fetch) and fetch.purpose != :file) or @has_quotas_of(old self)

  // A page counts once on its site, and only a seed comes from a section that's at its ceiling.
  claim if result is some(fetch) and fetch.purpose != :file {
    site = @site_of(fetch.id)
    (home, before) = (@sites.at(site), (old @sites).at(site).quotas)
    home.quotas.has_one_more(home.shape_of(fetch.id), before)
      and (fetch.purpose == :seed or not before.has_full_section(home.shape_of(fetch.id)))
      and every other in 0..@sites.count() {
        other == site or identical(@sites.at(other).quotas, (old @sites).at(other).quotas)
      }
  }

  // The crawl doesn't end while an address is pending.
  claim if (old self).is_sound() and result is none and not @ledger.states.has(:in_flight) {
    every id in 0..@ledger.states.size {
      if @standing(id) returns standing { standing.0 != :pending }
    }
  }

  if @ledger.is_spent() { return none }
  if @ledger.has_waiting_file() {
    id = @ledger.hand_out_file()
    return Fetch { id, address: @ledger.address(id), purpose: :file }
  }

  (id, purpose) = @choose_page() else {
    prove every page, state in @ledger.states {
      if (old self).is_sound() and not @ledger.states.has(:in_flight) and state is :waiting_page {
        not @trails[page].is_seed
          and @trails[page].site is some(site)
          and not @sites.at(site).group_of(page).takes_turns()
      }
    } by {
      @nothing_is_left(page)
    }

    return none
  }

  @ledger.hand_out_page(id)
  @sites.quietly(@site_of(id)).start(id, @ledger)
  @sites.quietly(@site_of(id)).charge(id)
  Fetch { id, address: @ledger.address(id), purpose }
}

fn Crawl.choose_page(edit self) -> (Id, Purpose)? {
  claim identical(@ledger, old @ledger) and @carries_on(old self, result?.0)
  claim if result is none and (old self).is_sound() { @is_sound() }
  claim if result is some((_, purpose)) { purpose != :file }
  claim if result is some((id, purpose))
      and purpose != :seed
      and @ledger.states.get(id) is :waiting_page {
    @trails[id].site is some(site) and site < @sites.count() and @sites.at(site).is_within_quota(id)
  }

  claim @sites.count() == (old @sites).count()

  claim if result is none {
    @seeds.size == 0 and every site: SiteId { not @sites.is_in_line(site) }
  }

  while @seeds.pop_front() is some(id) {
    // A seed that another one embeds has gone out as a file.
    if @ledger.states[id] is :waiting_page { return (id, :seed) }
  }

  choice = try @sites.choose(@ledger)
  (choice.id, if choice.is_sample { :sample } else { :page })
}

fn Crawl.site_of(self, page: Id) -> SiteId {
  @trails[page].site else panic("a page that was handed out has a site")
}
