// Says what has become of each address.

part of frontier

pub type Status = pending | in_flight | fetched | skipped

pub table Reason    | description: Str {
  other_site        | "not on a seed's site"
  not_web           | "not http or https"
  malformed         | "not a valid address"
  nested_too_deeply | "behind too long a chain of embedded files"
  fetch_failed      | "the fetch failed"
  set_aside         | "its group stopped yielding new material"
  repeat            | "the same as a fetched page, but for ignored parameters"
  allowance_spent   | "the allowance ran out"
  dull_files        | "only embedded by other files, and those like it yielded nothing new"
  endless_files     | "only embedded by other files, in a chain that seems endless"
  over_quota        | "its section has had its quota"
  unwanted          | "its ending isn't wanted"
}

// What has become of an address.
pub data Record {
  address: Text,
  status: Status,
  // Only a skipped address has a reason.
  reason: Reason? = none,
  // The site and shape of a page's group, as in "a.test/news/*". Other addresses have none.
  group: Text? = none,
  // What the crawler said about a fetch that failed.
  detail: Text = "",
  // The page or file that led to it, unless it's here as a seed.
  found_on: Text? = none,
}

// How many addresses have been discovered.
export fn Crawl.discovered(self) -> Size { @ledger.states.size }

// Returns the record of the address that was discovered `index`th, counting from 0.
export fn Crawl.record(self, index: Int) -> Record? {
  claim (result is not none) == (0 <= index < @ledger.states.size)
  claim if result is some(record) {
    state = @ledger.states[index]
    record.address == @ledger.address(index)
      and (record.status == :fetched) == (state is :fetched)
      and (record.status == :in_flight) == (state is :in_flight)
      and (record.status == :skipped) == (record.reason is not none)
      and (record.reason != :allowance_spent or @ledger.spent == @settings.allowance)
      and (record.status, record.reason) == @standing(index)
  }

  claim if result is some(record) and record.reason is some(reason) {
    @is_right_reason(index, reason)
  }

  claim if result is some(record) and @ledger.states[index] is :failed(why) {
    record.reason == :fetch_failed and record.detail == why
  }

  claim if result is some(record) and record.reason == :repeat {
    @trails[index].site is some(site) and @sites.at(site).is_duplicate(index, @ledger)
  }

  // Nothing is left out for its group's sake until the group has had its sample.
  claim if result is some(record) and record.reason is :set_aside | :repeat {
    @trails[index].site is some(site)
      and @sites.at(site).group_of(index).fetched >= @settings.min_sample
  }

  if not 0 <= index < @discovered() { return none }

  (status, reason) = @standing(index)
  source = if @trails[index].is_seed { none } else { @trails[index].found_on }
  Record {
    address: @ledger.address(index),
    status,
    reason,
    group: @group_name(index),
    detail: if @ledger.states[index] is :failed(why) { why } else { "" },
    found_on: source.map(id => copy @ledger.address(id)),
  }
}

// Whether what a reason says is true of an address.
spec fn Crawl.is_right_reason(self, id: Id, reason: Reason) -> Bool {
  state = @ledger.states[id]
  match reason {
    :fetch_failed => state is :failed(_)
    :allowance_spent =>
      state is :waiting_page | :waiting_file(_) and @ledger.spent == @settings.allowance
    :set_aside | :repeat => state is :waiting_page and @is_in_dull_group(id)
    :over_quota => state is :waiting_page and @is_in_full_section(id)
    else => state is :refused(_) and @has_grounds(reason, @first_links[id], @trails[id])
  }
}

// Whether an address isn't a seed, and a section that covers its group has reached its ceiling.
spec fn Crawl.is_in_full_section(self, id: Id) -> Bool {
  not @trails[id].is_seed
    and @trails[id].site is some(site)
    and @sites.at(site).quotas.has_full_section(@sites.at(site).shape_of(id))
}

// Whether an address isn't a seed, and its group's last pages are a whole sample of dull ones, and
// no floor is keeping that group going.
spec fn Crawl.is_in_dull_group(self, id: Id) -> Bool {
  not @trails[id].is_seed
    and @trails[id].site is some(site)
    and @sites.at(site).group_of(id).dull_streak >= @settings.min_sample
    and not @sites.at(site).quotas.has_floor_over(@sites.at(site).shape_of(id))
}

// Whether a link that was reached by a `trail` may be turned away for a reason.
spec fn Crawl.has_grounds(self, reason: Reason, link: Link, trail: Trail) -> Bool {
  match reason {
    :not_web => link is :not_web(_)
    :malformed => link is :malformed(_)
    :other_site => link is :web(target) and not @sites.has(target.site)
    :nested_too_deeply => trail.nesting > 1 + @settings.max_nesting
    :dull_files => trail.family is some(family) and @families.has_had_sample(family)
    :endless_files => trail.family is some(family) and @families.has_ended(family)
    :unwanted => @has_unwanted_ending(link)
    else => false
  }
}

// Returns the record of a whole address, however it's spelled, or none if it wasn't discovered.
export fn Crawl.look_up(self, text: Str) -> Record? {
  @record(try @ledger.find(address.parse(text)?.text else text))
}

fn Crawl.standing(self, id: Id) -> (Status, Reason?) {
  match @ledger.states[id] {
    :in_flight => (:in_flight, none)
    :fetched => (:fetched, none)
    :failed(_) => (:skipped, :fetch_failed)
    :refused(refusal) => (:skipped, reason_for(refusal))
    :waiting_page if @is_over_quota(id) => (:skipped, :over_quota)
    :waiting_page if @why_set_aside(id) is some(reason) => (:skipped, reason)
    :waiting_page | :waiting_file(_) if @ledger.is_spent() => (:skipped, :allowance_spent)
    :waiting_page | :waiting_file(_) => (:pending, none)
  }
}

// Returns whether a ceiling keeps a waiting page from going out.
fn Crawl.is_over_quota(self, id: Id) -> Bool {
  not @trails[id].is_seed and @trails[id].site is some(site) and @sites.at(site).is_at_ceiling(id)
}

// Returns none if a waiting page will get its turn.
fn Crawl.why_set_aside(self, id: Id) -> Reason? {
  home = @sites.at(try @trails[id].site)
  if @trails[id].is_seed or not home.group_of(id).is_set_aside() { return none }
  if home.group_of(id).is_for_duplicates() and home.is_duplicate(id, @ledger) {
    :repeat
  } else {
    :set_aside
  }
}

fn Crawl.group_name(self, id: Id) -> Text? {
  site = try @trails[id].site
  "{@sites.by_name.key_at(site)}{@sites.at(site).shape_of(id)}"
}

table reason_for(refusal: Refusal) -> Reason {
  :other_site        => :other_site
  :not_web           => :not_web
  :malformed         => :malformed
  :nested_too_deeply => :nested_too_deeply
  :dull_files        => :dull_files
  :endless_files     => :endless_files
  :unwanted          => :unwanted
}
