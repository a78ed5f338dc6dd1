// Records every address that the crawl has discovered, and what became of it. Each fetch is handed
// out through here, which is what keeps to the allowance and puts embedded files first.

// An address's position in the order of discovery.
pub type Id = Size

// Why an address was turned away.
pub type Refusal =
  | other_site
  | not_web
  | malformed
  | nested_too_deeply
  | dull_files
  | endless_files
  | unwanted

// A position in the line of files. A file whose place is firm can't be withdrawn.
pub data Place { at: Size, is_firm: Bool }

pub type State =
  | waiting_page
  | waiting_file(Place)
  | in_flight
  | fetched
  | failed(Text)
  | refused(Refusal)

pub fn State.was_handed_out(self) -> Bool { self is :in_flight | :fetched | :failed(_) }

// Whether a page that embeds this address can count on its going out before any other page.
pub fn State.is_provided_for(self) -> Bool {
  (self is :waiting_file(place) and place.is_firm) or @was_handed_out()
}

// Whether it's a file that is fetched or left out with its family.
pub fn State.depends_on_family(self) -> Bool {
  (self is :waiting_file(place) and not place.is_firm)
    or self is :refused(:dull_files | :endless_files)
}

// Whether it was turned away for how it was embedded, which says nothing against a link to it.
pub fn State.is_left_out_as_file(self) -> Bool {
  self is :refused(:nested_too_deeply | :dull_files | :endless_files)
}

pub type Ledger {
  addresses: Set<Text> = Set(),
  pub readonly states: List<State> = [],
  // The line of embedded files. Those from `next_file` on are still waiting.
  files: List<Id> = [],
  next_file: Size = 0,
  pub readonly allowance: Size,
  pub readonly spent: Size = 0,
}
  claim @addresses.size == @states.size

  // The allowance covers every address that was ever handed out.
  claim @spent == @states.count(state => state.was_handed_out()) and @spent <= @allowance

  // The line has exactly the files that are waiting.
  claim @next_file <= @files.size
  claim every at in @next_file..@files.size {
    @files[at] < @states.size and @states[@files[at]] is :waiting_file(place) and place.at == at
  }
  claim every id, state in @states {
    if state is :waiting_file(place) {
      @next_file <= place.at < @files.size and @files[place.at] == id
    }
  }

  claim every method { @follows(old self) }
  claim every method except [set_allowance] { @allowance == old @allowance }
  claim every method except [hand_out_file, hand_out_page, finish] { @carries_on(old self) }

// No address is forgotten, none that was handed out can wait again, and no firm place is lost.
pub spec fn Ledger.follows(self, earlier: Ledger) -> Bool {
  @states.size >= earlier.states.size
    and (every text in earlier.addresses { @find(text) == earlier.find(text) })
    and every id, state in earlier.states {
      @address(id) == earlier.address(id)
        and (not state.was_handed_out() or @states[id].was_handed_out())
        and (state is not :fetched or @states[id] is :fetched)
        and (not state.is_provided_for() or @states[id].is_provided_for())
    }
}

// The same, and no fetch has started or ended.
pub spec fn Ledger.carries_on(self, earlier: Ledger) -> Bool {
  @follows(earlier) and every id, state in earlier.states {
    if state.was_handed_out() or @states[id].was_handed_out() { @states[id] == state }
  }
}

pub fn Ledger.new(allowance: Size) -> Ledger { Ledger { allowance } }

pub fn Ledger.find(self, address: Str) -> Id? { @addresses.position(address) }

pub fn Ledger.address(self, id: Id) -> Str { @addresses.key_at(id) }

pub spec fn Ledger.has(self, address: Str) -> Bool { @addresses.has(address) }

pub spec fn Ledger.provides_for(self, address: Str) -> Bool {
  @find(address) is some(id) and @states[id].is_provided_for()
}

// Whether an address is in flight, or sure to be before any further page is.
pub fn Ledger.is_coming(self, id: Id) -> Bool {
  @states.get(id) is some(state)
    and state.is_provided_for()
    and state is :waiting_file(_) | :in_flight
}

pub fn Ledger.set_allowance(edit self, allowance: Size) {
  require allowance >= @spent

  @allowance = allowance
}

pub fn Ledger.is_spent(self) -> Bool { @spent >= @allowance }

pub fn Ledger.has_waiting_file(self) -> Bool { @next_file < @files.size }

// Records a new address, as a page that's waiting unless there's a refusal.
pub fn Ledger.add(edit self, address: Str, refusal: Refusal?) -> Id {
  require @find(address) is none

  @addresses.add(address)
  @states.push(if refusal is some(reason) { :refused(reason) } else { :waiting_page })
  @states.size - 1
}

// Makes a waiting page of an address that was turned away.
pub fn Ledger.reopen(edit self, id: Id) {
  require @states[id] is :refused(_)

  @states[id] = :waiting_page
}

// Changes why an address was turned away.
pub fn Ledger.refuse_again(edit self, id: Id, refusal: Refusal) {
  require @states[id] is :refused(_)

  @states[id] = :refused(refusal)
}

// Puts an address ahead of all pages, whatever was decided about it as a link, or makes its place
// firm. Returns whether that changed anything.
pub fn Ledger.queue_file(edit self, id: Id, is_firm: Bool) -> Bool {
  if @states[id].is_provided_for() { return false }
  if @states[id] is :waiting_file(place) {
    @states[id] = :waiting_file(Place { at: place.at, is_firm })
    return is_firm
  }

  @states[id] = :waiting_file(Place { at: @files.size, is_firm })
  @files.push(id)
  true
}

// Takes a file out of line, unless its place is firm. The last in line gets that place.
pub fn Ledger.withdraw_file(edit self, id: Id, refusal: Refusal) {
  :waiting_file(place) = @states[id] else return
  if place.is_firm { return }

  last = @files[@files.size - 1]
  is_firm = @states[last].is_provided_for()
  @files[place.at] = last
  @files.pop()
  @states[last] = :waiting_file(Place { at: place.at, is_firm })
  @states[id] = :refused(refusal)
}

pub fn Ledger.hand_out_file(edit self) -> Id {
  require @has_waiting_file(), not @is_spent()

  id = @files[@next_file]
  @next_file += 1
  @states[id] = :in_flight
  @spent += 1
  id
}

pub fn Ledger.hand_out_page(edit self, id: Id) {
  require not @has_waiting_file(), not @is_spent(), @states[id] is :waiting_page

  @states[id] = :in_flight
  @spent += 1
}

// Records how a fetch ended.
pub fn Ledger.finish(edit self, id: Id, failure: Text?) {
  require @states[id] is :in_flight

  @states[id] = if failure is some(why) { :failed(why) } else { :fetched }
}
