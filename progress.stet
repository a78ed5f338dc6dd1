// Says why a crawl doesn't end while an address is pending. None of this runs.
//
// A waiting page is among the seeds, in its group's queue, or held. One that's held waits for a
// copy that's under way. That copy is in flight, or waits for a file that's sure to be handed out.

part of frontier

// A new crawl is sound, and every call keeps it so.
pub spec fn Crawl.is_sound(self) -> Bool {
  @keeps_all_but(none) and @will_finish_all_but(none) and not @backlog.has_ready()
}

// Whether each waiting page has a place, apart from one that's `in_hand`.
spec fn Crawl.keeps_all_but(self, in_hand: Id?) -> Bool {
  every id, state in @ledger.states {
    if state is :waiting_page { in_hand == id or @keeps(id) }
  }
}

spec fn Crawl.keeps(self, id: Id) -> Bool {
  @trails.get(id) is some(trail)
    and trail.site is some(site)
    and site < @sites.count()
    and if trail.is_seed { @seeds.items().has(id) } else { @sites.at(site).keeps(id) }
}

spec fn Crawl.is_under_way(self, id: Id) -> Bool {
  @trails.get(id) is some(trail)
    and trail.site is some(site)
    and site < @sites.count()
    and @sites.at(site).is_under_way(id)
}

// Whether some later report will finish each page that's under way, leaving aside the fetch that's
// being `reported` now.
spec fn Crawl.will_finish_all_but(self, reported: Id?) -> Bool {
  every id: Id {
    reported == id
      or ((not @is_under_way(id) or @ledger.states.get(id) is :in_flight or @backlog.has(id))
        and (not @backlog.waits_for(id) or @ledger.is_coming(id)))
  }
}

// Whether the crawl has only taken note of things since `earlier`, without starting or ending a
// fetch.
spec fn Crawl.carries_on(self, earlier: Crawl, in_hand: Id?) -> Bool {
  @ledger.carries_on(earlier.ledger)
    and identical(@backlog, earlier.backlog)
    and (not earlier.keeps_all_but(none) or @keeps_all_but(in_hand))
    and every id: Id {
      if @is_under_way(id) { earlier.is_under_way(id) }
    }
}

// Whether the crawl is sound, but that the fetch of `id` has ended and is still being reported.
spec fn Crawl.is_reporting(self, id: Id) -> Bool {
  opaque
  @keeps_all_but(none) and @will_finish_all_but(id)
}

proof fn stays_sound(now: Crawl, earlier: Crawl) {
  about now.carries_on(earlier, none), earlier.is_sound()
  claim if now.carries_on(earlier, none) and earlier.is_sound() { now.is_sound() }
}

proof fn goes_on_reporting(now: Crawl, earlier: Crawl, id: Id) {
  about now.carries_on(earlier, none), earlier.is_reporting(id)
  claim if now.carries_on(earlier, none) and earlier.is_reporting(id) { now.is_reporting(id) }
}

// Whether the crawl will be sound once the pages that were waiting for `id` have been observed.
spec fn Crawl.has_taken_in(self, id: Id) -> Bool {
  @is_reporting(id) and (not @is_under_way(id) or @backlog.has(id))
}

proof fn Crawl.nothing_is_left(self, id: Id) {
  require @is_sound(), not @ledger.states.has(:in_flight), not @ledger.has_waiting_file()
  require @seeds.size == 0, every site: SiteId { not @sites.is_in_line(site) }
  require @ledger.states.get(id) is :waiting_page
  claim not @trails[id].is_seed
    and @trails[id].site is some(site)
    and not @sites.at(site).group_of(id).takes_turns()

  // No file is coming, so no page waits for one.
  prove every file: Id { not @ledger.is_coming(file) }
  prove every page: Id { not @backlog.has(page) }

  // Nor is any in flight, so no copy is held.
  prove every page: Id { not @is_under_way(page) }
  prove @keeps(id)

  if @trails[id].site is some(site) { @sites.at(site).only_stopped_are_left(id) }
}
