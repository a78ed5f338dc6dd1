// Holds back the copies of a page while one of them is under way, so that the others are there to
// be fetched if it fails. A copy waits for one of the two keys that each page has.

import ./ledger { Id }

// The addresses with a page's `wide` key may be copies of it, and those with its `narrow` key are
// known to be. The two may be the same.
pub data Keys { wide: u64, narrow: u64 }

pub type Holds {
  // The pages that are under way, and how many of them have each key.
  keys: Map<Id, Keys> = Map(),
  counts: Map<u64, Int> = Map(),
  held: Map<u64, Deque<Id>> = Map(),
  // The keys of held pages that may have nothing left to wait for.
  freed: Deque<u64> = Deque(),
}
  // A key only counts for as long as one of its pages is under way.
  claim every key: u64 {
    (@counts.get(key) else 0)
      == @keys.values().count(own => own.wide == key)
        + @keys.values().count(own => own.narrow == key)
  }
  claim every _, count in @counts { count > 0 }

  // Copies that have nothing to wait for are due to be let go.
  claim every key, _ in @held { @counts.has(key) or @freed.items().has(key) }

pub spec fn Holds.is_under_way(self, id: Id) -> Bool { @keys.has(id) }

pub spec fn Holds.has(self, id: Id) -> Bool {
  any _, copies in @held { copies.items().has(id) }
}

// Whether some copies may have nothing left to wait for.
pub spec fn Holds.has_freed(self) -> Bool { @freed.size > 0 }

pub proof fn Holds.none_waits_in_vain(self, id: Id) {
  require not @has_freed(), every other: Id { not @is_under_way(other) }
  claim not @has(id)
}

pub fn Holds.new() -> Holds { Holds {} }

pub fn Holds.start(edit self, id: Id, keys: Keys) {
  require not @keys.has(id)
  claim every other: Id {
    @is_under_way(other) == (other == id or (old self).is_under_way(other))
  }

  claim every other: Id { @has(other) == (old self).has(other) }
  claim @has_freed() == (old self).has_freed()

  @keys[id] = keys
  @counts.increment(keys.wide)
  @counts.increment(keys.narrow)
}

pub fn Holds.finish(edit self, id: Id) {
  claim every other: Id {
    @is_under_way(other) == (other != id and (old self).is_under_way(other))
  }

  claim every other: Id { @has(other) == (old self).has(other) }

  keys = @keys.swap_remove(id) else panic("a page is started before it's finished")
  for key in [keys.wide, keys.narrow] {
    @counts[key] -= 1
    if @counts[key] > 0 { continue }

    @counts.swap_remove(key)
    if @held.has(key) { @freed.push_back(key) }
  }
}

// Holds a page if a copy of it is under way, and returns whether it did.
pub fn Holds.hold(edit self, id: Id, key: u64) -> Bool {
  claim every other: Id {
    if (old self).has(other) or (result and other == id) { @has(other) }
  }

  claim every other: Id { @is_under_way(other) == (old self).is_under_way(other) }
  claim @has_freed() == (old self).has_freed()

  if not @counts.has(key) { return false }

  @held.get_or_insert(key, Deque()).push_back(id)
  true
}

// Lets go of a page that has nothing left to wait for. If it's started, its copies stay held.
pub fn Holds.release(edit self) -> Id? {
  claim every id: Id {
    if (old self).has(id) { @has(id) or result == id }
  }

  claim every id: Id { @is_under_way(id) == (old self).is_under_way(id) }
  claim result is not none or not @has_freed()

  while @freed.first() is some(key) {
    if not @counts.has(key) {
      if edit @held.get(key) is some(copies) and copies.pop_front() is some(id) { return id }
      @held.swap_remove(key)
    }

    @freed.pop_front()
  }

  none
}

// Lets go of every page, and forgets what's under way. Returns the pages that were under way, and
// those that were held.
pub fn Holds.clear(edit self) -> (List<Id>, List<Id>) {
  claim every id: Id {
    (old self).is_under_way(id) == result.0.has(id) and not @is_under_way(id)
  }

  claim every id: Id {
    if (old self).has(id) { result.1.has(id) }
  }

  pages = (@keys.keys(), @held.values().flat_map(copies => copies.map(id => id)))
  self = Holds {}
  pages
}
