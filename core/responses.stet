// Remembers what came back for each address: what it held, or where it redirected to.

import ./compare/files { File }
import ./compare/words { Words }
import ./ledger { Id, Ledger }

type Response = fetched(Frozen<File>) | moved(Id)

pub type Responses { by_address: Map<Id, Response> = Map() }

pub fn Responses.new() -> Responses { Responses {} }

// An address with no fingerprint has no `words`.
pub fn Responses.note_fetch(
  edit self,
  id: Id,
  words: read Words?,
  take named: List<Id>,
  ledger: Ledger,
) {
  @by_address[id] = :fetched(Frozen.of(File.new(ledger.address(id), words, named)))
}

pub fn Responses.note_redirect(edit self, id: Id, target: Id) { @by_address[id] = :moved(target) }

// Returns where an address redirected to, if it did.
pub fn Responses.target_of(self, id: Id) -> Id? {
  if @by_address.get(id) is some(:moved(target)) { target } else { none }
}

// Follows an address's redirects, as far as they go or until they loop.
pub fn Responses.end_of(self, id: Id) -> Id {
  var at = id, passed = Set<Id>()
  while @target_of(at) is some(target) and passed.add(at) { at = target }
  at
}

// Returns what an address held, or a missing file if it didn't come back with anything.
pub fn Responses.file_at(self, id: Id, ledger: Ledger) -> Frozen<File> {
  match @by_address.get(id) {
    some(:fetched(known)) => known
    else => Frozen.of(File.new(ledger.address(id), none, none))
  }
}
