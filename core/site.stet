// Sorts one site's pages into groups, and chooses which of them goes next.

import ./address { Address }
import ./group { Group, SampleSize }
import ./ledger { Id, Ledger }
import ./material { Block, Material }
import ./shapes { Shapes }
import ./turns { Turns }

// A group's position among its site's groups.
pub type GroupId = Size

pub data Policy { min_sample: SampleSize, min_new_bytes: Size, max_shapes: shapes.Limit }

pub type Site {
  policy: Policy,
  shapes: Shapes,
  // By shape.
  pub readonly groups: Map<Text, Group> = Map(),
  turns: Turns = Turns.new(),
  material: Material = Material.new(),
}

// A page to fetch, and what it costs the site in turns.
pub data Choice { id: Id, cost: Int }

pub fn Site.new(policy: Policy) -> Site { Site { policy, shapes: Shapes.new(policy.max_shapes) } }

// Returns the group that an address belongs in, which is opened if it's the first of its shape.
pub fn Site.group_for(edit self, address: Address) -> GroupId {
  shape = @shapes.shape_of(address)
  @groups.position_or_insert(shape, Group.new(@policy.min_sample))
}

pub fn Site.queue(edit self, group: GroupId, id: Id) {
  @groups.value_at(group).push(id)
  @turns.join(group)
}

// Takes the next page off its queue, or returns none if the site has nothing worth fetching now.
pub fn Site.choose(edit self, ledger: Ledger) -> Choice? {
  while @turns.next() is some(group) {
    id = @pop_waiting(group, ledger) else continue
    cost = @groups.value_at(group).cost()
    @turns.join(group, cost)
    return Choice { id, cost }
  }

  none
}

// A page that was embedded after it was queued has gone out as a file, so it's passed over.
fn Site.pop_waiting(edit self, group: GroupId, ledger: Ledger) -> Id? {
  if @groups.value_at(group).is_set_aside() { return none }

  while @groups.value_at(group).pop_oldest() is some(id) {
    if ledger.states[id] is :waiting_page { return id }
  }

  none
}

// Remembers what a page or a file holds, and returns whether enough of that is new to the site.
pub fn Site.absorb(edit self, fingerprint: [Block]) -> Bool {
  @material.absorb(fingerprint) >= @policy.min_new_bytes
}

pub fn Site.count_fetch(edit self, group: GroupId) { @groups.value_at(group).count_fetch() }

pub fn Site.count_failure(edit self, group: GroupId) { @groups.value_at(group).count_failure() }

// Counts one of a group's pages as productive, which brings the group back if it was set aside.
pub fn Site.credit(edit self, group: GroupId) {
  @groups.value_at(group).credit()
  @turns.join(group)
}
