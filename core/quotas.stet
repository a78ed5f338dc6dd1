// Keeps one site's quotas, and counts its pages against them. A quota goes by its section's
// `start`, such as "/cal/", and covers the groups whose shapes begin with that.

// A floor or a ceiling. If a plain `Int?` were exported, every one in the library would get C's
// layout, and a crawl would take an eighth more memory.
pub data Pages { count: Int }

pub data Quota { floor: Pages? = none, ceiling: Pages? = none }

pub data Tally { quota: Quota, count: Int }

// What the quotas that cover a group call for now.
pub data Bounds { is_under_floor: Bool, is_at_ceiling: Bool }

pub type Quotas {
  pub readonly by_start: Map<Text, Tally> = Map(),
  // How many pages of each shape have been handed out, for the quotas that are yet to be set.
  pub readonly handed_out: Map<Text, Int> = Map(),
}

pub fn Quota.is_empty(self) -> Bool { @floor is none and @ceiling is none }

fn Tally.is_under_floor(self) -> Bool { @quota.floor is some(least) and @count < least.count }

fn Tally.is_at_ceiling(self) -> Bool { @quota.ceiling is some(most) and @count >= most.count }

pub fn Quotas.new() -> Quotas { Quotas {} }

pub fn Quotas.bounds_of(self, shape: Str) -> Bounds {
  Bounds {
    is_under_floor: @by_start.any(
      (start, own) => own.is_under_floor() and shape.starts_with(start)
    ),
    is_at_ceiling: @by_start.any((start, own) => own.is_at_ceiling() and shape.starts_with(start)),
  }
}

// Sets a section's quota, or removes it if it's empty.
pub fn Quotas.set(edit self, start: Str, quota: Quota) {
  if quota.is_empty() {
    @by_start.swap_remove(start)
    return
  }

  var count = 0
  for shape, pages in @handed_out {
    if shape.starts_with(start) { count += pages }
  }

  @by_start[start] = Tally { quota, count }
}

// Counts a page that was handed out. Returns the starts of the quotas whose floor or ceiling this
// has just reached.
pub fn Quotas.count_page(edit self, shape: Str) -> List<Text> {
  @handed_out.increment(shape)

  var reached = List<Text>()
  for at in 0..@by_start.size {
    if not shape.starts_with(@by_start.key_at(at)) { continue }

    edit own = @by_start.value_at(at)
    own.count += 1
    if own.quota.floor?.count == own.count or own.quota.ceiling?.count == own.count {
      reached.push(@by_start.key_at(at))
    }
  }

  reached
}
