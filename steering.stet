// Lets a curator steer a crawl. Each call works at any time, and may set a crawl going again after
// it has ended. One that's refused changes nothing.

part of frontier

pub type Quota = quotas.Quota

// Sets the quota of the groups whose names begin with `section`, as in "a.test/cal/". It takes the
// place of any that the section has, and one with no number removes that.
export fn Crawl.set_quota(edit self, section: Str, quota: Quota) fails Problem {
  (name, start) = split_section(section)
  site = @sites.position(name) else fail :bad_section(section)
  if start == "" { fail :bad_section(section) }
  if quota.floor is some(least) { check_range("Floor", least, least: 0) }
  if quota.ceiling is some(most) { check_range("Ceiling", most, least: 0) }
  if (quota.floor, quota.ceiling) is (some(least), some(most)) and least > most {
    fail :floor_above_ceiling
  }

  if quota.is_empty() {
    @sections.retain(other => other != section)
  } else {
    @sections.add(section)
  }

  @sites.value_at(site).set_quota(start, quota)
  @site_turns.join(site)
}

// Returns a section's site, and how the shapes that it covers begin.
fn split_section(section: Str) -> (Str, Str) {
  slash = section.find_or_end('/')
  (section[..slash], section[slash..])
}

// Changes the most fetches to hand out, counting those that already have been.
export fn Crawl.set_allowance(edit self, allowance: Int) fails Problem {
  claim succeeds == ((old @ledger).spent <= allowance <= 1 << 56)
  claim if fails { identical(self, old self) }
  claim if succeeds { @settings == Settings { ..old @settings, allowance } }
  claim identical(self, Crawl { ..old self, settings: @settings, ledger: @ledger })
  claim @ledger.carries_on(old @ledger) and @ledger.states == (old @ledger).states

  check_range("Allowance", allowance, least: @ledger.spent)
  @settings.allowance = allowance
  @ledger.set_allowance(allowance)
}
