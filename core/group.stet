// The pages of one shape on one site, and how much new material they've been yielding.

import random { Rng }
import ./copies { Resemblance }
import ./ledger { Id }
import ./quotas { Bounds }

pub type SampleSize = Size where it >= 1

pub type Group {
  pub readonly min_sample: SampleSize,
  pub readonly bounds: Bounds,
  // Which kind of copies it's for, if it's one of those groups.
  pub readonly copies: Resemblance?,
  queue: Deque<Id> = Deque(),
  pub readonly fetched: Int = 0,
  // How many of the fetched pages had new material, or led to some.
  pub readonly productive: Int = 0,
  // How many dull pages have been fetched since the group last yielded anything.
  pub readonly dull_streak: Int = 0,
  failure_streak: Int = 0,
  // How often it has been sampled since it was last set aside.
  pub readonly samples: Int = 0,
  // The pages that have been counted as fetched.
  pub readonly counted: ProofOnly<SpecSet<Id>> = proof_only(SpecSet<Id>()),
}
  claim @fetched == @counted.size()
  claim 0 <= @dull_streak <= @fetched

pub fn Group.new(min_sample: SampleSize, bounds: Bounds, copies: Resemblance?) -> Group {
  Group { min_sample, bounds, copies }
}

pub fn Group.is_for_duplicates(self) -> Bool { @copies is some(kind) and kind.is_duplicate }

pub spec fn Group.is_but_for_bounds(self, other: Group) -> Bool {
  identical(self, Group { ..other, bounds: @bounds })
}

pub fn Group.set_bounds(edit self, bounds: Bounds) { @bounds = bounds }

pub fn Group.is_set_aside(self) -> Bool {
  claim if result { @fetched >= @min_sample }

  @dull_streak >= @min_sample and not @bounds.is_under_floor
}

// Whether its waiting pages go out as ordinary ones.
pub fn Group.takes_turns(self) -> Bool { not @is_set_aside() and not @bounds.is_at_ceiling }

// What a fetch costs in turns. On average it's the number of fetches for each productive one.
pub fn Group.cost(self) -> Int {
  // A group that's still going always has a share, so nothing endless can starve it.
  claim result <= 2 * @min_sample

  // Only a floor keeps a group going with a longer run than this.
  1 + min(@dull_streak, @min_sample - 1) + min(@failure_streak, @min_sample)
}

pub spec fn Group.has(self, id: Id) -> Bool { @queue.items().has(id) }

pub fn Group.push(edit self, id: Id) { @queue.push_back(id) }

pub fn Group.pop_oldest(edit self) -> Id? { @queue.pop_front() }

pub fn Group.take_queue(edit self) -> List<Id> { replace(edit @queue, Deque()).into_list() }

pub fn Group.has_queue(self) -> Bool { not @queue.is_empty() }

// A sample is drawn at random, since the oldest pages are the most like those that were dull.
pub fn Group.pop_random(edit self, edit rng: Rng) -> Id {
  require @has_queue()
  claim every id: Id {
    if (old self).has(id) { @has(id) or id == result }
  }

  at = rng.below(@queue.size)
  id = @queue[at]
  @queue[at] = @queue[@queue.size - 1]
  @queue.pop_back()
  id
}

pub fn Group.count_sample(edit self) { @samples += 1 }

// A group that has come back is owed its closing samples again, if it's set aside once more.
pub fn Group.renew_samples(edit self) {
  if not @is_set_aside() { @samples = 0 }
}

// Counts a page as dull. It may be credited at once, or when something that it led to is fetched.
pub fn Group.count_fetch(edit self, id: Id) {
  proved require not @counted.has(id)

  @count_redirect(id)
  @dull_streak += 1
}

// Counts a fetch that only passed the crawl on to another page.
pub fn Group.count_redirect(edit self, id: Id) {
  proved require not @counted.has(id)

  @counted = proof_only(@counted.with_key(id))
  @fetched += 1
  @failure_streak = 0
}

// A failure slows the group down, but says nothing about its material. Otherwise a server that's
// down for a minute would have its groups set aside.
pub fn Group.count_failure(edit self) { @failure_streak += 1 }

// Shortens the run of dull pages to at most `streak`.
pub fn Group.relieve(edit self, streak: Size) {
  @dull_streak = min(@dull_streak, streak)
  @renew_samples()
}

pub fn Group.credit(edit self) {
  @productive += 1
  @dull_streak = 0
  @samples = 0
}
