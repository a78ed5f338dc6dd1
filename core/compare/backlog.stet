// Keeps a page from being compared with others until it's known what its files hold. Their
// addresses can't tell a new picture from an old style with a session id.

import ../ledger { Id, Ledger }
import ../responses { Responses }
import ./pages { Sighting }

// A page, of whose `embedded` files the first few are in its sighting so far.
type Draft { seen: Sighting, embedded: List<Id> }

pub type Backlog {
  // By the file that they're waiting for.
  drafts: Map<Id, List<Draft>> = Map(),
  ready: List<Sighting> = [],
}

// Whether it has a page that's yet to be compared.
pub spec fn Backlog.has(self, page: Id) -> Bool {
  @ready.any(seen => seen.id == page)
    or any _, waiting in @drafts { waiting.any(draft => draft.seen.id == page) }
}

pub spec fn Backlog.waits_for(self, file: Id) -> Bool { @drafts.has(file) }

pub spec fn Backlog.has_ready(self) -> Bool { @ready.size > 0 }

pub fn Backlog.new() -> Backlog { Backlog {} }

// Adds a page's files to its sighting, and keeps it until they've all been reported.
pub fn Backlog.complete(
  edit self,
  take seen: Sighting,
  take embedded: List<Id>,
  responses: Responses,
  ledger: Ledger,
) {
  claim every page: Id {
    if (old self).has(page) or page == old seen.id { @has(page) }
  }

  claim every file: Id {
    if @waits_for(file) { (old self).waits_for(file) or ledger.is_coming(file) }
  }

  while embedded.get(seen.files.size) is some(id) {
    file = responses.end_of(id)

    // Any other address may never be handed out.
    if ledger.is_coming(file) {
      @drafts.get_or_insert(file, []).push(Draft { seen, embedded })
      return
    }

    seen.files.push(responses.file_at(file, ledger))
  }

  @ready.push(seen)
}

// Returns the pages that have nothing left to wait for, now that the fetch of `id` has ended.
pub fn Backlog.take_ready(
  edit self,
  id: Id,
  responses: Responses,
  ledger: Ledger,
) -> List<Sighting> {
  claim every page: Id {
    if (old self).has(page) { @has(page) or result.any(seen => seen.id == page) }
  }

  claim every file: Id {
    if @waits_for(file) {
      (file != id and (old self).waits_for(file)) or ledger.is_coming(file)
    }
  }

  claim not @has_ready()

  var waiting = @drafts.swap_remove(id) else []
  spec all = waiting
  for at, draft in take waiting {
    invariant every page: Id {
      if (old self).has(page) { @has(page) or all[at..].any(later => later.seen.id == page) }
    }

    Draft { seen, embedded } = take draft
    @complete(seen, embedded, responses, ledger)
  }

  replace(edit @ready, [])
}
