// Lets a curator steer a crawl. Each call works at any time, and may set a crawl going again after
// it has ended. One that's refused changes nothing.

part of frontier

pub type Pages = quotas.Pages
pub type Quota = quotas.Quota

// Sets the quota of the groups whose names begin with `section`, as in "a.test/cal/". It takes the
// place of any that the section has, and one with no number removes that.
export fn Crawl.set_quota(edit self, section: Str, quota: Quota) fails Problem {
  spec parts = split_section(section)
  claim succeeds == ((old @sites).has(parts.0) and parts.1 != "" and is_in_range(quota))
  claim if fails { identical(self, old self) }
  claim if succeeds {
    @sites.by_name[parts.0].quotas.by_start.get(parts.1)?.quota
      == if quota.is_empty() { none } else { quota }
  }

  claim every at in 0..@sites.count() {
    identical(@sites.at(at).quotas.handed_out, (old @sites).at(at).quotas.handed_out)
  }

  (name, start) = split_section(section)
  site = @sites.find(name) else fail :bad_section(section)
  if start == "" { fail :bad_section(section) }
  if quota.floor is some(least) { check_range("Floor", least.count, least: 0) }
  if quota.ceiling is some(most) { check_range("Ceiling", most.count, least: 0) }
  if (quota.floor, quota.ceiling) is (some(least), some(most)) and least.count > most.count {
    fail :floor_above_ceiling
  }

  if quota.is_empty() {
    @sections.retain(other => other != section)
  } else {
    @sections.add(section)
  }

  @sites.wake(site).set_quota(start, quota)
}

spec fn is_in_range(quota: Quota) -> Bool {
  least = quota.floor?.count else 0
  0 <= least <= (quota.ceiling?.count else least) <= 1 << 56
}

// Returns a section's site, and how the shapes that it covers begin.
fn split_section(section: Str) -> (Str, Str) {
  slash = section.find_or_end('/')
  (section[..slash], section[slash..])
}

// Adds a seed, and makes its site one of the crawl's.
export fn Crawl.add_seed(edit self, text: Str) fails Problem {
  claim succeeds == (address.parse(text) is not none)
  claim if fails { identical(self, old self) }

  // Its site is one of the crawl's, and it will go out, if it hasn't already.
  claim if address.parse(text) is some(seed) {
    @sites.has(seed.site) and @ledger.find(seed.text) is some(id) and @is_assured(id)
  }

  seed = address.parse(text) else fail :bad_seed(text)
  site = @sites.find(seed.site) else @add_site(seed.site)
  id = @ledger.find(seed.text) else return @discover_seed(seed, site)
  if @ledger.states[id] is :refused(_) { @reopen(id, site, @trails[id].found_on) }
  @promote(id)
}

// Whether an address has gone out, or only the allowance can keep it from doing so.
spec fn Crawl.is_assured(self, id: Id) -> Bool {
  @ledger.states[id].is_provided_for()
    or (@ledger.states[id] is :waiting_page and @trails[id].is_seed)
}

fn Crawl.discover_seed(edit self, seed: Address, site: SiteId) {
  proved require not @ledger.has(seed.text)
  claim @ledger.find(seed.text) is some(id) and @is_assured(id)
  claim every name: Text { @sites.has(name) == (old @sites).has(name) }

  id = @discover(:web(seed), none, Trail { site, is_seed: true })
  @sites.quietly(site).admit(id, @ledger)
  @seeds.push_back(id)
}

// Makes a seed of a waiting page. A file stays in line, whatever becomes of its family.
fn Crawl.promote(edit self, id: Id) {
  claim @is_assured(id) and identical(@sites, old @sites)

  if @ledger.states[id] is :waiting_page {
    @trails[id] = Trail { found_on: @trails[id].found_on, site: @trails[id].site, is_seed: true }
    @seeds.push_back(id)
  } else {
    _ = @ledger.queue_file(id, is_firm: true)
  }
}

// Adds a site, and queues the pages that were turned away for being on it, unless their
// endings aren't wanted.
fn Crawl.add_site(edit self, name: Str) -> SiteId {
  proved require not @sites.has(name)
  claim @sites.find(name) == result

  site = @sites.count()
  var home = Site.new(@settings.policy())
  listed = @outsiders.get(name) else []
  for at, id in listed {
    invariant @follows(old self)
      and @ledger.carries_on(old @ledger)
      and @trails.size == (old @trails).size
    invariant every done in listed[..at] { @ledger.states.get(done) is not :refused(:other_site) }
    invariant home.is_fair() and home.policy.min_sample == @settings.min_sample
    invariant every page: Id {
      not home.is_under_way(page) and every group: Size { not home.has_counted(group, page) }
    }

    invariant every page: Id {
      if home.has_page(page) {
        @ledger.states.get(page) is :waiting_page and @trails[page].site == site
      }
    }

    // Each address is as it was, or is unwanted, or has been reopened and is in one of the new
    // site's queues.
    invariant every page, state in @ledger.states {
      (state == (old @ledger).states[page] and @trails[page] == (old @trails)[page])
        or ((old @ledger).states[page] is :refused(_)
          and state is :refused(:unwanted)
          and @has_unwanted_ending(@first_links[page]))
        or ((old @ledger).states[page] is :refused(_)
          and state is :waiting_page
          and home.keeps(page)
          and @trails[page].site == site
          and not @trails[page].is_seed)
    }

    @yields.adopt(id)
    if @ledger.states[id] is not :refused(:other_site) { continue }
    if @unwanted.covers(@ledger.address(id)) {
      @ledger.refuse_again(id, :unwanted)
      continue
    }

    @ledger.reopen(id)
    @trails[id] = Trail { found_on: @trails[id].found_on, redirects: @trails[id].redirects, site }
    home.enqueue(id, @ledger)
  }

  @sites.add(name, home)
  @outsiders.swap_remove(name)
  site
}

// Changes the most fetches to hand out, counting those that already have been.
export fn Crawl.set_allowance(edit self, allowance: Int) fails Problem {
  claim succeeds == ((old @ledger).spent <= allowance <= 1 << 56)
  claim if fails { identical(self, old self) }
  claim if succeeds { @settings == Settings { ..old @settings, allowance } }
  claim identical(self, Crawl { ..old self, settings: @settings, ledger: @ledger })
  claim @ledger.carries_on(old @ledger) and @ledger.states == (old @ledger).states

  check_range("Allowance", allowance, least: @ledger.spent)
  @settings.allowance = allowance
  @ledger.set_allowance(allowance)
}
