// Sorts one site's pages into groups, and chooses which of them goes next.

import random { Rng }
import ./changes { Change }
import ./compare/links { Evidence }
import ./compare/pages { Sighting }
import ./copies { Resemblance }
import ./group { Group, SampleSize }
import ./holds { Holds }
import ./ledger { Id, Ledger }
import ./novelty { Block, Novelty }
import ./parameters { Parameters }
import ./quotas { Quota, Quotas }
import ./requests
import ./shapes { Shapes }
import ./turns { Turns }

// A group's position among its site's groups.
type GroupId = Size

// The crawl's Settings describe these.
pub data Policy {
  min_sample: SampleSize,
  min_new_bytes: Size,
  min_agreements: Size,
  max_shapes: shapes.Limit,
  sample_every: Size,
  closing_samples: Size,
}

pub type Site {
  pub readonly policy: Policy,
  shapes: Shapes,
  // By shape.
  pub readonly groups: Map<Text, Group> = Map(),
  members: Map<Id, GroupId> = Map(),
  turns: Turns = Turns.new(),
  novelty: Novelty = Novelty.new(),
  pub readonly parameters: Parameters,
  holds: Holds = Holds.new(),
  pub readonly quotas: Quotas = Quotas.new(),
  pages_since_sample: Int = 0,
  // Where samples have redirected to. Each is still in its group's queue too.
  sample_targets: Deque<Id> = Deque(),
  // The seed is fixed, so that the same reports always lead to the same crawl.
  rng: Rng = random.new(1),
}
  claim every _, group in @groups { group.min_sample == @policy.min_sample }
  claim every shape, group in @groups { @quotas.calls_for(group.bounds, shape) }
  claim every method except [set_quota, charge] { identical(@quotas, old @quotas) }

  // No page is dropped, except by the methods that take one off its queue or move it.
  claim every method except [
    admit,
    assign,
    regroup,
    choose,
    choose_held,
    choose_by_turns,
    choose_sample,
    pop_waiting,
  ] {
    every id: Id {
      if (old self).keeps(id) { @keeps(id) }
    }
  }

  claim every method except [admit, enqueue, assign, regroup] {
    every id: Id { @has_page(id) == (old self).has_page(id) }
  }

  // No group loses its turn.
  claim every method {
    every group: GroupId {
      if @passes_over(group) { (old self).passes_over(group) }
    }
  }

  claim every method except [count_fetch] { @counts_as(old self) }

  claim every method except [start, finish] {
    every id: Id { @is_under_way(id) == (old self).is_under_way(id) }
  }

pub spec fn Site.has_page(self, id: Id) -> Bool { @members.has(id) }

pub spec fn Site.is_in(self, group: GroupId, id: Id) -> Bool { @members.get(id) == group }

pub spec fn Site.has_counted(self, group: GroupId, id: Id) -> Bool {
  group < @groups.size and @groups.value_at(group).counted.has(id)
}

spec fn Site.counts_as(self, earlier: Site) -> Bool {
  every group: GroupId {
    every id: Id { @has_counted(group, id) == earlier.has_counted(group, id) }
  }
}

// Whether only pages that are waiting have changed their groups since `earlier`.
pub spec fn Site.only_moves_waiting(self, earlier: Site, ledger: Ledger) -> Bool {
  every id, state in ledger.states {
    state is :waiting_page or @members.get(id) == earlier.members.get(id)
  }
}

// Whether a page is in its group's queue, or is held.
pub spec fn Site.keeps(self, id: Id) -> Bool {
  @members.get(id) is some(group)
    and group < @groups.size
    and (@groups.value_at(group).has(id) or @holds.has(id))
}

// Whether a page is one of this site's, and in no section that has reached its ceiling.
pub spec fn Site.is_within_quota(self, id: Id) -> Bool {
  @members.get(id) is some(group)
    and group < @groups.size
    and not @quotas.has_full_section(@groups.key_at(group))
}

pub spec fn Site.is_under_way(self, id: Id) -> Bool { @holds.is_under_way(id) }

spec fn Site.is_due(self, group: GroupId) -> Bool {
  group < @groups.size
    and @groups.value_at(group).has_queue()
    and @groups.value_at(group).takes_turns()
}

spec fn Site.passes_over(self, group: GroupId) -> Bool { @is_due(group) and not @turns.has(group) }

// Whether each group that has a page to fetch is in line for a turn.
pub spec fn Site.is_fair(self) -> Bool {
  every group: GroupId { not @passes_over(group) }
}

// Whether `choose` may have something to find, apart from samples.
pub spec fn Site.has_work(self) -> Bool {
  @holds.has_freed() or any group: GroupId { @is_due(group) }
}

// Whether it still keeps each waiting page that it did `earlier`, but for one that was `taken`.
pub spec fn Site.still_keeps(self, earlier: Site, ledger: Ledger, taken: Id?) -> Bool {
  every id, state in ledger.states {
    if state is :waiting_page and earlier.keeps(id) { @keeps(id) or taken == id }
  }
}

pub proof fn Site.only_stopped_are_left(self, id: Id) {
  require @keeps(id), not @has_work(), every other: Id { not @is_under_way(other) }
  claim not @group_of(id).takes_turns()

  @holds.none_waits_in_vain(id)
}

// A page to fetch, and what it costs the site in turns.
pub data Choice { id: Id, cost: Int, is_sample: Bool }

pub fn Site.new(policy: Policy) -> Site {
  claim result.is_fair() and not result.has_work()
  claim every id: Id { not result.has_page(id) }

  Site {
    policy,
    shapes: Shapes.new(policy.max_shapes),
    parameters: Parameters.new(policy.min_agreements),
  }
}

// Puts a page in the group for its shape, without queuing it.
pub fn Site.admit(edit self, id: Id, ledger: Ledger) {
  claim @members.get(id) is some(group) and group < @groups.size
  claim every other: Id {
    other == id or @members.get(other) == (old @members).get(other)
  }

  claim every other: Id {
    if other != id and (old self).keeps(other) { @keeps(other) }
  }

  shape = @shapes.shape_of(requests.request_of(ledger.address(id)))
  @assign(id, shape, none)
}

// Puts a page in the group for its shape, where it waits for its turn.
pub fn Site.enqueue(edit self, id: Id, ledger: Ledger) {
  claim @keeps(id)
  claim every other: Id {
    other == id or @members.get(other) == (old @members).get(other)
  }

  @admit(id, ledger)
  @queue(id)
}

// `copies` says which kind the group is for, if it's one of a scope's groups of copies.
fn Site.assign(edit self, id: Id, shape: Str, copies: Resemblance?) {
  claim @members.get(id) is some(group) and group < @groups.size
  claim every other: Id {
    other == id or @members.get(other) == (old @members).get(other)
  }

  claim every other: Id {
    if other != id and (old self).keeps(other) { @keeps(other) }
  }

  @members[id] = @groups.position(shape) else {
    @groups.position_or_insert(
      shape,
      Group.new(@policy.min_sample, @quotas.bounds_of(shape), copies),
    )
  }
}

pub fn Site.group_of(self, id: Id) -> read Group { @groups.value_at(@members[id]) }

pub fn Site.shape_of(self, id: Id) -> Str { @groups.key_at(@members[id]) }

pub fn Site.is_at_ceiling(self, id: Id) -> Bool { @group_of(id).bounds.is_at_ceiling }

fn Site.queue(edit self, id: Id) {
  claim @keeps(id)

  group = @members[id]
  @groups.value_at(group).push(id)
  @turns.join(group)
}

// Carries a sample on to the page that it redirected to.
pub fn Site.follow_sample(edit self, target: Id) { @sample_targets.push_back(target) }

// Takes the next page off its queue, or returns none if the site has nothing worth fetching now.
pub fn Site.choose(edit self, ledger: Ledger) -> Choice? {
  claim @still_keeps(old self, ledger, result?.id) and @only_moves_waiting(old self, ledger)
  claim if result is some(choice) { @is_within_quota(choice.id) }
  claim if result is none and (old self).is_fair() { not @has_work() }

  while @sample_targets.pop_front() is some(id) {
    if ledger.states[id] is :waiting_page and not @is_at_ceiling(id) {
      return Choice { id, cost: 1, is_sample: true }
    }
  }

  if @choose_held(ledger) is some(choice) { return choice }

  if @pages_since_sample >= @policy.sample_every {
    @pages_since_sample = 0
    if @choose_sample(ledger, none) is some(sample) { return sample }
  }

  loop {
    if @choose_by_turns(ledger) is some(choice) { return choice }

    // Without this, a group that's set aside near the end would never get a second look.
    if @choose_sample(ledger, @policy.closing_samples) is some(sample) { return sample }

    // Looking for a sample may have moved repeats into a group that isn't set aside.
    if @turns.is_empty() { return none }
  }
}

// A page that was held has already had its turn, so it goes next if its copy came to nothing.
fn Site.choose_held(edit self, ledger: Ledger) -> Choice? {
  claim @still_keeps(old self, ledger, result?.id) and @only_moves_waiting(old self, ledger)
  claim if result is some(choice) { @is_within_quota(choice.id) }
  claim result is not none or not @holds.has_freed()

  while @holds.release() is some(id) {
    invariant @still_keeps(old self, ledger, none) and @only_moves_waiting(old self, ledger)

    if not @screen(id, ledger) { continue }
    if not @group_of(id).is_set_aside() {
      @pages_since_sample += 1
      return Choice { id, cost: @group_of(id).cost(), is_sample: false }
    }

    @queue(id)
  }

  none
}

fn Site.choose_by_turns(edit self, ledger: Ledger) -> Choice? {
  claim @still_keeps(old self, ledger, result?.id) and @only_moves_waiting(old self, ledger)
  claim if result is some(choice) { @is_within_quota(choice.id) }
  claim @holds.has_freed() == (old @holds).has_freed()

  while @turns.next() is some(group) {
    id = @pop_waiting(group, ledger) else continue
    cost = @groups.value_at(group).cost()
    @turns.join(group, cost)
    @pages_since_sample += 1
    return Choice { id, cost, is_sample: false }
  }

  none
}

// Takes a page from the set-aside group that has had the fewest samples, if that's under `limit`.
fn Site.choose_sample(edit self, ledger: Ledger, limit: Size?) -> Choice? {
  claim @still_keeps(old self, ledger, result?.id) and @only_moves_waiting(old self, ledger)
  claim if result is some(choice) { @is_within_quota(choice.id) }
  claim @holds.has_freed() == (old @holds).has_freed()

  while @least_sampled() is some(position) {
    if limit is some(most) and @groups.value_at(position).samples >= most { return none }

    id = @groups.value_at(position).pop_random(edit @rng)
    if @screen(id, ledger) {
      @groups.value_at(position).count_sample()
      return Choice { id, cost: 1, is_sample: true }
    }
  }

  none
}

fn Site.least_sampled(self) -> GroupId? {
  var least: GroupId? = none
  for position in 0..@groups.size {
    group = @groups.value_at(position)
    if not group.is_set_aside() or not group.has_queue() or group.bounds.is_at_ceiling { continue }
    if least is some(other) and @groups.value_at(other).samples <= group.samples { continue }
    least = position
  }

  least
}

fn Site.pop_waiting(edit self, group: GroupId, ledger: Ledger) -> Id? {
  claim @still_keeps(old self, ledger, result) and @only_moves_waiting(old self, ledger)
  claim if result is some(id) { @is_within_quota(id) }
  claim result is not none or not @is_due(group)
  claim @holds.has_freed() == (old @holds).has_freed()

  if not @groups.value_at(group).takes_turns() { return none }

  while @groups.value_at(group).pop_oldest() is some(id) {
    invariant @still_keeps(old self, ledger, none) and @only_moves_waiting(old self, ledger)

    if @screen(id, ledger) { return id }
  }

  none
}

// Returns whether a page that was just taken off its queue should be fetched now.
//
// A repeat isn't dropped, but moved to a group of repeats. That group has to show that it yields
// nothing, as any other does, so a parameter that was ignored too soon is found out. Variants,
// revisits and lookalikes get groups too, so that copies can't crowd out other pages while it's
// unsettled what they are.
fn Site.screen(edit self, id: Id, ledger: Ledger) -> Bool {
  claim @only_moves_waiting(old self, ledger)
  claim not result or @is_within_quota(id)
  claim result or ledger.states[id] is not :waiting_page or @keeps(id)
  claim @holds.has_freed() == (old @holds).has_freed()

  // A page that was embedded after it was queued has gone out as a file.
  if ledger.states[id] is not :waiting_page { return false }

  // A page that was held may find that its section has filled up since.
  if @is_at_ceiling(id) {
    @queue(id)
    return false
  }

  request = requests.request_of(ledger.address(id))
  resemblance = @parameters.resemblance(@scope_of(id), request)
  if @parameters.awaited_key(@scope_of(id), request, resemblance) is some(key)
      and @holds.hold(id, key) {
    return false
  }

  kind = resemblance else return true
  if @group_of(id).copies == kind { return true }

  @assign(id, kind.shape_in(@scope_of(id)), kind)
  @queue(id)
  false
}

// Notes that a page was handed out. Its copies are held until it's finished.
pub fn Site.start(edit self, id: Id, ledger: Ledger) {
  claim every other: Id {
    @is_under_way(other) == (other == id or (old self).is_under_way(other))
  }

  @holds.start(id, @parameters.keys(@scope_of(id), requests.request_of(ledger.address(id))))
}

pub fn Site.finish(edit self, id: Id) {
  claim every other: Id {
    @is_under_way(other) == (other != id and (old self).is_under_way(other))
  }

  @holds.finish(id)
}

// Returns whether a page differs only in ignored parameters from one that was fetched.
pub fn Site.is_duplicate(self, id: Id, ledger: Ledger) -> Bool {
  @resemblance(id, ledger) is some(kind) and kind.is_duplicate
}

fn Site.resemblance(self, id: Id, ledger: Ledger) -> Resemblance? {
  @parameters.resemblance(@scope_of(id), requests.request_of(ledger.address(id)))
}

fn Site.scope_of(self, id: Id) -> Str { shapes.scope_of(@shape_of(id)) }

// Learns from a page that was fetched, and returns whether it may be a copy of an earlier one.
pub fn Site.observe(edit self, take seen: Sighting, evidence: Evidence) -> Bool {
  claim @only_moves_waiting(old self, evidence.ledger)

  @excuse(seen.id, evidence.ledger)
  scope = copy @scope_of(seen.id)
  request = requests.request_of(evidence.ledger.address(seen.id))
  lesson = @parameters.observe(scope, request, seen, evidence)
  @apply(lesson.change, scope, evidence.ledger)
  lesson.is_copy
}

// Learns from a redirect to a page that has yielded new material.
pub fn Site.observe_redirect(edit self, id: Id, target: Id, ledger: Ledger) {
  claim @only_moves_waiting(old self, ledger)

  scope = copy @scope_of(id)
  change = @parameters.observe_redirect(scope, id, target, ledger)
  @apply(change, scope, ledger)
}

// Notes a redirect that led to nothing further, and was counted as dull. It takes some copies to
// recognize a stamp, and those mustn't get their group set aside first.
pub fn Site.note_dead_end(edit self, id: Id, target: Id, ledger: Ledger) {
  scope = copy @scope_of(id)
  if @parameters.note_dead_end(scope, id, target, @policy.min_sample, ledger) { @discount(id) }
}

// A copy that went out before its parameter was learned is no mark against its group. Many may be
// under way by then, and they'd keep the group set aside.
fn Site.excuse(edit self, id: Id, ledger: Ledger) {
  kind = @resemblance(id, ledger) else return
  if @group_of(id).copies != kind { @discount(id) }
}

// Takes one off the run of dull pages in a page's group.
fn Site.discount(edit self, id: Id) {
  streak = @group_of(id).dull_streak
  if streak == 0 { return }

  @groups.value_at(@members[id]).relieve(streak - 1)
  @turns.join(@members[id])
}

// Looks again at a page, now that one of its links has yielded new material. Returns whether it may
// still be a copy.
pub fn Site.reconsider(edit self, id: Id, evidence: Evidence) -> Bool {
  claim @only_moves_waiting(old self, evidence.ledger)

  scope = copy @scope_of(id)
  lesson = @parameters.reconsider(scope, id, evidence)
  @apply(lesson.change, scope, evidence.ledger)
  lesson.is_copy
}

// Brings the groups and the holds up to date with what's been learned of a scope.
fn Site.apply(edit self, change: Change, scope: Str, ledger: Ledger) {
  match change {
    :nothing => {}
    :ignores_more => @hold_afresh(ledger)
    :changes_sessions | :counts_again => {
      @hold_afresh(ledger)
      @sort_afresh(scope, ledger)
    }
    :gains_stamp => {
      others = @parameters.spread_stamps(ledger)
      @hold_afresh(ledger)
      @sort_afresh(scope, ledger)
      @pardon(scope)
      for other in others { @pardon(other) }
    }
  }
}

// A scope's groups may have been dull for the copies in them, which will now be moved out.
fn Site.pardon(edit self, scope: Str) {
  for group in 0..@groups.size {
    is_in_scope = shapes.scope_of(@groups.key_at(group)) == scope
    if not is_in_scope or @groups.value_at(group).is_for_duplicates() { continue }

    @groups.value_at(group).relieve(0)
    @turns.join(group)
  }
}

// Once a parameter counts again, the pages that it was ignored in mustn't be left among true
// copies. None of them is moved to a group that's nearer to being set aside.
fn Site.sort_afresh(edit self, scope: Str, ledger: Ledger) {
  claim @only_moves_waiting(old self, ledger)

  for kind in Resemblance.all {
    invariant every id: Id {
      if (old self).keeps(id) { @keeps(id) }
    }

    invariant every group: GroupId {
      if @passes_over(group) { (old self).passes_over(group) }
    }

    invariant @only_moves_waiting(old self, ledger) and @counts_as(old self)

    from = @groups.position(kind.shape_in(scope)) else continue
    streak = @groups.value_at(from).dull_streak
    waiting = @groups.value_at(from).take_queue()
    for at, id in waiting {
      invariant every page: Id {
        if (old self).keeps(page) { @keeps(page) or waiting[at..].has(page) }
      }

      invariant every group: GroupId {
        if @passes_over(group) { (old self).passes_over(group) }
      }

      invariant @only_moves_waiting(old self, ledger) and @counts_as(old self)

      if ledger.states[id] is :waiting_page { @regroup(id, scope, ledger) }
      @groups.value_at(@members[id]).relieve(streak)
      @queue(id)
    }

    // Revisits are what shows that a stamp makes no difference, which may have to be learned again.
    if kind == :revisit {
      @groups.value_at(from).relieve(0)
      @turns.join(from)
    }
  }
}

fn Site.regroup(edit self, id: Id, scope: Str, ledger: Ledger) {
  claim every other: Id {
    other == id or @members.get(other) == (old @members).get(other)
  }

  if @resemblance(id, ledger) is some(kind) {
    @assign(id, kind.shape_in(scope), kind)
  } else {
    @admit(id, ledger)
  }
}

// Which pages are copies depends on the parameters that are ignored.
fn Site.hold_afresh(edit self, ledger: Ledger) {
  (under_way, held) = @holds.clear()
  for id in under_way { @start(id, ledger) }
  for id in held { @queue(id) }
}

// Remembers what a page or a file holds, and returns whether enough of that is new to the site.
pub fn Site.absorb(edit self, fingerprint: [Block]) -> Bool {
  @novelty.absorb(fingerprint) is some(bytes) and bytes >= @policy.min_new_bytes
}

// Adds a page to its group's sample. One that only `passed_on` the crawl isn't dull.
pub fn Site.count_fetch(edit self, id: Id, passed_on: Bool) {
  proved require every group: GroupId { not @has_counted(group, id) }
  claim every group: GroupId {
    every page: Id {
      @has_counted(group, page)
        == ((old self).has_counted(group, page) or (page == id and @is_in(group, id)))
    }
  }

  edit group = @groups.value_at(@members[id])
  if passed_on { group.count_redirect(id) } else { group.count_fetch(id) }
}

pub fn Site.count_failure(edit self, id: Id) { @groups.value_at(@members[id]).count_failure() }

// Counts a page as productive, which brings its group back if it was set aside.
pub fn Site.credit(edit self, id: Id) {
  group = @members[id]
  @groups.value_at(group).credit()
  @turns.join(group)
}

// Sets the quota of the groups whose shapes begin with `start`, or removes it if it's empty.
pub fn Site.set_quota(edit self, start: Str, quota: Quota) {
  claim @quotas.by_start.get(start)?.quota == if quota.is_empty() { none } else { quota }
  claim identical(@quotas.handed_out, old @quotas.handed_out)

  @quotas.set(start, quota)
  renew_bounds(edit @groups, @quotas, [copy start])
  for group in 0..@groups.size {
    if @groups.value_at(group).has_queue() { @turns.join(group) }
  }
}

// Counts a page that was handed out against the quotas that cover its group.
pub fn Site.charge(edit self, id: Id) {
  claim @quotas.has_one_more(@shape_of(id), old @quotas)
  claim if @has_work() { (old self).has_work() }

  // It may be a floor that has brought the group back.
  @groups.value_at(@members[id]).renew_samples()
  reached = @quotas.count_page(@groups.key_at(@members[id]))
  if not reached.is_empty() { renew_bounds(edit @groups, @quotas, reached) }
}

// Brings up to date the groups whose shapes begin with one of the `starts`.
fn renew_bounds(edit groups: Map<Text, Group>, quotas: Quotas, starts: [Text]) {
  claim groups.size == (old groups).size and every at in 0..groups.size {
    (shape, group, earlier) = (groups.key_at(at), groups.value_at(at), (old groups).value_at(at))
    shape == (old groups).key_at(at)
      and group.is_but_for_bounds(earlier)
      and if starts.any(start => shape.starts_with(start)) {
        quotas.calls_for(group.bounds, shape)
      } else {
        group.bounds == earlier.bounds
      }
  }

  for at in 0..groups.size {
    if starts.any(start => groups.key_at(at).starts_with(start)) {
      bounds = quotas.bounds_of(groups.key_at(at))
      groups.value_at(at).set_bounds(bounds)
    }
  }
}
