// Lets a curator steer a crawl. Each call works at any time, and may set a crawl going again after
// it has ended. One that's refused changes nothing.

part of frontier

pub type Pages = quotas.Pages
pub type Quota = quotas.Quota

// Sets the quota of the groups whose names begin with `section`, as in "a.test/cal/". It takes the
// place of any that the section has, and one with no number removes that.
export fn Crawl.set_quota(edit self, section: Str, quota: Quota) fails Problem {
  (name, start) = split_section(section)
  site = @sites.position(name) else fail :bad_section(section)
  if start == "" { fail :bad_section(section) }
  if quota.floor is some(least) { check_range("Floor", least.count, least: 0) }
  if quota.ceiling is some(most) { check_range("Ceiling", most.count, least: 0) }
  if (quota.floor, quota.ceiling) is (some(least), some(most)) and least.count > most.count {
    fail :floor_above_ceiling
  }

  if quota.is_empty() {
    @sections.retain(other => other != section)
  } else {
    @sections.add(section)
  }

  @sites.value_at(site).set_quota(start, quota)
  @site_turns.join(site)
}

// Returns a section's site, and how the shapes that it covers begin.
fn split_section(section: Str) -> (Str, Str) {
  slash = section.find_or_end('/')
  (section[..slash], section[slash..])
}

// Adds a seed, and makes its site one of the crawl's.
export fn Crawl.add_seed(edit self, text: Str) fails Problem {
  seed = address.parse(text) else fail :bad_seed(text)
  site = @sites.position(seed.site) else @add_site(seed.site)
  id = @ledger.find(seed.text) else {
    added = @discover(:web(seed), none, Trail { site, is_seed: true })
    @sites.value_at(site).admit(added, address.request_of(seed.text))
    @seeds.push_back(added)
    return
  }

  if @ledger.states[id] is :refused(_) { @reopen(id, site, @trails[id].found_on) }

  if @ledger.states[id] is :waiting_page {
    @trails[id] = Trail { found_on: @trails[id].found_on, site: @trails[id].site, is_seed: true }
    @seeds.push_back(id)
  } else {
    // If it's in line as a file, it stays there whatever becomes of its family.
    _ = @ledger.queue_file(id, is_firm: true)
  }
}

// Adds a site, and queues the pages that were turned away for being on it.
fn Crawl.add_site(edit self, name: Str) -> SiteId {
  site = @sites.size
  var home = Site.new(@settings.policy())
  for id in @outsiders.swap_remove(name) else [] {
    @leads.adopt(id)
    if @ledger.states[id] is not :refused(:other_site) { continue }

    @ledger.reopen(id)
    @trails[id] = Trail { found_on: @trails[id].found_on, redirects: @trails[id].redirects, site }
    home.admit(id, address.request_of(@ledger.address(id)))
    home.queue(id)
  }

  if not home.groups.is_empty() { @site_turns.join(site) }
  @sites[name] = home
  site
}

// Changes the most fetches to hand out, counting those that already have been.
export fn Crawl.set_allowance(edit self, allowance: Int) fails Problem {
  claim succeeds == ((old @ledger).spent <= allowance <= 1 << 56)
  claim if fails { identical(self, old self) }
  claim if succeeds { @settings == Settings { ..old @settings, allowance } }
  claim identical(self, Crawl { ..old self, settings: @settings, ledger: @ledger })
  claim @ledger.carries_on(old @ledger) and @ledger.states == (old @ledger).states

  check_range("Allowance", allowance, least: @ledger.spent)
  @settings.allowance = allowance
  @ledger.set_allowance(allowance)
}
