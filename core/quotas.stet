// Keeps one site's quotas, and counts its pages against them. A quota goes by its section's
// `start`, such as "/cal/", and covers the groups whose shapes begin with that.

// A floor or a ceiling. If a plain `Int?` were exported, every one in the library would get C's
// layout, and a crawl would take an eighth more memory.
pub data Pages { count: Int }

pub data Quota { floor: Pages? = none, ceiling: Pages? = none }

// A section's quota, and how many of its pages have been handed out.
pub data Section { quota: Quota, count: Int }

// What the quotas that cover a group call for now.
pub data Bounds { is_under_floor: Bool, is_at_ceiling: Bool }

pub type Quotas {
  pub readonly by_start: Map<Text, Section> = Map(),
  // How many pages of each shape have been handed out, for the quotas that are yet to be set.
  pub readonly handed_out: Map<Text, Int> = Map(),
}
  // A quota's count is of all its section's pages, whenever it was set.
  claim every start, own in @by_start { own.count == @count_in(start) }

spec fn Quotas.count_in(self, start: Str) -> Int {
  @handed_out.entry_list().sum(entry => if entry.key.starts_with(start) { entry.value } else { 0 })
}

pub spec fn Quotas.has_floor_over(self, shape: Str) -> Bool {
  any start, own in @by_start {
    shape.starts_with(start) and own.quota.floor is some(least) and own.count < least.count
  }
}

pub spec fn Quotas.has_full_section(self, shape: Str) -> Bool {
  any start, own in @by_start {
    shape.starts_with(start) and own.quota.ceiling is some(most) and own.count >= most.count
  }
}

pub spec fn Quotas.calls_for(self, bounds: Bounds, shape: Str) -> Bool {
  bounds.is_under_floor == @has_floor_over(shape)
    and bounds.is_at_ceiling == @has_full_section(shape)
}

// Whether a shape's bounds are as they were `earlier`.
pub spec fn Quotas.leaves_alone(self, shape: Str, earlier: Quotas) -> Bool {
  @has_floor_over(shape) == earlier.has_floor_over(shape)
    and @has_full_section(shape) == earlier.has_full_section(shape)
}

// Whether just one more page of a shape has been counted since `earlier`.
pub spec fn Quotas.has_one_more(self, shape: Str, earlier: Quotas) -> Bool {
  every other: Text {
    (@handed_out.get(other) else 0)
      == (earlier.handed_out.get(other) else 0) + if other == shape { 1 } else { 0 }
  }
}

pub fn Quota.is_empty(self) -> Bool { @floor is none and @ceiling is none }

fn Section.is_under_floor(self) -> Bool { @quota.floor is some(least) and @count < least.count }

fn Section.is_at_ceiling(self) -> Bool { @quota.ceiling is some(most) and @count >= most.count }

pub fn Quotas.new() -> Quotas { Quotas {} }

pub fn Quotas.bounds_of(self, shape: Str) -> Bounds {
  claim @calls_for(result, shape)

  Bounds {
    is_under_floor: @by_start.any(
      (start, own) => own.is_under_floor() and shape.starts_with(start)
    ),
    is_at_ceiling: @by_start.any((start, own) => own.is_at_ceiling() and shape.starts_with(start)),
  }
}

// Sets a section's quota, or removes it if it's empty.
pub fn Quotas.set(edit self, start: Str, quota: Quota) {
  claim @by_start.get(start)?.quota == if quota.is_empty() { none } else { quota }
  claim every other: Text {
    other == start or @by_start.get(other) == (old @by_start).get(other)
  }

  claim every shape: Text { shape.starts_with(start) or @leaves_alone(shape, old self) }

  if quota.is_empty() {
    @by_start.swap_remove(start)
    return
  }

  count = @handed_out.map((shape, pages) => if shape.starts_with(start) { pages } else { 0 }).sum()
  @by_start[start] = Section { quota, count }
}

// Counts a page that was handed out. Returns the starts of the quotas whose floor or ceiling this
// has just reached.
pub fn Quotas.count_page(edit self, shape: Str) -> List<Text> {
  claim @has_one_more(shape, old self)
  claim @by_start.size == (old @by_start).size and every at in 0..@by_start.size {
    @by_start.key_at(at) == (old @by_start).key_at(at)
      and @by_start.value_at(at).quota == (old @by_start).value_at(at).quota
  }

  claim every other: Text {
    result.any(start => other.starts_with(start)) or @leaves_alone(other, old self)
  }

  claim every other: Text {
    (not @has_floor_over(other) or (old self).has_floor_over(other))
      and (@has_full_section(other) or not (old self).has_full_section(other))
  }

  @handed_out.get_or_insert(shape, 0) += 1

  var reached = List<Text>()
  for at in 0..@by_start.size {
    invariant @by_start.size == (old @by_start).size and every other in 0..@by_start.size {
      (start, now, before) =
        (@by_start.key_at(other), @by_start.value_at(other), (old @by_start).value_at(other))
      start == (old @by_start).key_at(other)
        and now.quota == before.quota
        and now.count == before.count + if other < at and shape.starts_with(start) { 1 } else { 0 }
        and (reached.has(start)
          or (now.is_under_floor() == before.is_under_floor()
            and now.is_at_ceiling() == before.is_at_ceiling()))
    }

    if not shape.starts_with(@by_start.key_at(at)) { continue }

    edit own = @by_start.value_at(at)
    own.count += 1
    if own.quota.floor?.count == own.count or own.quota.ceiling?.count == own.count {
      reached.push(@by_start.key_at(at))
    }
  }

  reached
}
