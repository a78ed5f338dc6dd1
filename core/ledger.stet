// Records every address that the crawl has discovered, and what became of it. Each fetch is handed
// out through here, which is what keeps to the allowance and puts embedded files first.

// An address's position in the order of discovery.
pub type Id = Size

// Why an address was turned away when it was discovered.
pub type Refusal = other_site | not_web | malformed | nested_too_deeply

pub type State = waiting_page | waiting_file | in_flight | fetched | failed(Text) | refused(Refusal)

pub fn State.was_handed_out(self) -> Bool { self is :in_flight | :fetched | :failed(_) }

pub type Ledger {
  addresses: Set<Text> = Set(),
  pub readonly states: List<State> = [],
  // Every embedded file that was ever queued. Those from `next_file` on are still waiting.
  files: List<Id> = [],
  next_file: Size = 0,
  pub readonly allowance: Size,
  pub readonly spent: Size = 0,
}

pub fn Ledger.new(allowance: Size) -> Ledger { Ledger { allowance } }

pub fn Ledger.find(self, address: Str) -> Id? { @addresses.position(address) }

pub fn Ledger.address(self, id: Id) -> Str { @addresses.key_at(id) }

pub fn Ledger.is_spent(self) -> Bool { @spent >= @allowance }

pub fn Ledger.has_waiting_file(self) -> Bool { @next_file < @files.size }

// Records a new address, as a page that's waiting unless there's a refusal.
pub fn Ledger.add(edit self, address: Str, refusal: Refusal?) -> Id {
  require @find(address) is none

  @addresses.add(address)
  @states.push(if refusal is some(reason) { :refused(reason) } else { :waiting_page })
  @states.size - 1
}

// Puts an address ahead of all pages, whatever was decided about it as a link. Returns false if
// it's already there, or has been handed out.
pub fn Ledger.queue_file(edit self, id: Id) -> Bool {
  if @states[id] is :waiting_file or @states[id].was_handed_out() { return false }

  @states[id] = :waiting_file
  @files.push(id)
  true
}

pub fn Ledger.hand_out_file(edit self) -> Id {
  require @has_waiting_file(), not @is_spent()

  id = @files[@next_file]
  @next_file += 1
  @states[id] = :in_flight
  @spent += 1
  id
}

pub fn Ledger.hand_out_page(edit self, id: Id) {
  require not @has_waiting_file(), not @is_spent(), @states[id] is :waiting_page

  @states[id] = :in_flight
  @spent += 1
}

// Records how a fetch ended.
pub fn Ledger.finish(edit self, id: Id, failure: Text?) {
  require @states[id] is :in_flight

  @states[id] = if failure is some(why) { :failed(why) } else { :fetched }
}
