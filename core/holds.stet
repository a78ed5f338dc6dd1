// Holds back the copies of a page while one of them is under way, so that the others are there to
// be fetched if it fails. Copies are addresses with the same key.

import ./ledger { Id }

pub type Holds {
  // The pages that are under way, and how many of them have each key.
  keys: Map<Id, u64> = Map(),
  counts: Map<u64, Int> = Map(),
  held: Map<u64, Deque<Id>> = Map(),
  // The keys of held pages that may have nothing left to wait for.
  freed: Deque<u64> = Deque(),
}

pub fn Holds.new() -> Holds { Holds {} }

pub fn Holds.start(edit self, id: Id, key: u64) {
  @keys[id] = key
  @counts.increment(key)
}

pub fn Holds.finish(edit self, id: Id) {
  key = @keys.swap_remove(id) else panic("a page is started before it's finished")
  @counts[key] -= 1
  if @counts[key] > 0 { return }

  @counts.swap_remove(key)
  if @held.has(key) { @freed.push_back(key) }
}

// Holds a page if a copy of it is under way, and returns whether it did.
pub fn Holds.hold(edit self, id: Id, key: u64) -> Bool {
  if not @counts.has(key) { return false }

  @held.get_or_insert(key, Deque()).push_back(id)
  true
}

// Lets go of a page that has nothing left to wait for. If it's started, its copies stay held.
pub fn Holds.release(edit self) -> Id? {
  while @freed.first() is some(key) {
    if not @counts.has(key) {
      if edit @held.get(key) is some(copies) and copies.pop_front() is some(id) { return id }
      @held.swap_remove(key)
    }

    @freed.pop_front()
  }

  none
}

// Lets go of every page, and forgets what's under way. Returns the pages that were under way, and
// those that were held.
pub fn Holds.clear(edit self) -> (List<Id>, List<Id>) {
  pages = (@keys.keys(), @held.values().flat_map(copies => copies.map(id => id)))
  self = Holds {}
  pages
}
