// Remembers what each address held, and keeps a page from being compared with others until that's
// known of its files. Their addresses can't tell a new picture from an old style with a session id.

import ./compare/links { Evidence }
import ./compare/verdict { Verdict, worse }
import ./ledger { Id, Ledger }
import ./likeness { Likeness }
import ./material
import ./names { Name }
import ./sighting { Sighting }

pub type File {
  // A hash of its address, as far as any ";".
  name: u64,
  // A file that failed or had no fingerprint has none.
  held: Held? = none,
  // The web addresses that it embeds or links. One that failed has none.
  named: List<Id>? = none,
}

// The hashes are those of its Likeness.
data Held { outline: u64, digest: u64 }

pub fn File.is_missing(self) -> Bool { @held is none }

pub fn File.outline(self) -> u64 { @held?.outline else 0 }

// Returns false if two files are known to differ. Those with one name may be a picture that's made
// up for each session, so their pages still look alike.
pub fn File.looks_like(self, other: File) -> Bool {
  @name == other.name or @is_missing() or other.is_missing() or @outline() == other.outline()
}

// Whether two files have the same blocks, or are both missing and have the same name.
spec fn File.holds_the_same(self, other: File) -> Bool {
  @held?.digest == other.held?.digest and (@held is not none or @name == other.name)
}

// Whether two files are as alike as a verdict says. To be the same, they have to hold the same, and
// neither may embed or link new material that the other doesn't.
pub spec fn File.bears_out(
  self,
  verdict: Verdict,
  other: File,
  suspects: Set<Name>,
  evidence: Evidence,
) -> Bool {
  (verdict != :same or @holds_the_same(other))
    and if @named is some(own) and other.named is some(theirs) {
      (verdict != :same
          or (evidence.covers(own, theirs, suspects) and evidence.covers(theirs, own, suspects)))
        and (not verdict.may_be_same()
          or (evidence.may_cover(own, theirs, suspects)
            and evidence.may_cover(theirs, own, suspects)))
    }
}

// Compares two files that look alike. What they embed or link is judged as a page's links are.
pub fn File.compare(self, other: File, suspects: Set<Name>, evidence: Evidence) -> Verdict {
  claim @bears_out(result, other, suspects, evidence)

  verdict = @compare_blocks(other)
  if @named is some(own) and other.named is some(theirs) and own != theirs {
    worse(verdict, evidence.compare_links(own, theirs, suspects))
  } else {
    verdict
  }
}

fn File.compare_blocks(self, other: File) -> Verdict {
  claim if result == :same { @holds_the_same(other) }

  (some(own), some(theirs)) = (@held, other.held) else {
    return if @held == other.held and @name == other.name { :same } else { :unsettled }
  }

  if own.outline != theirs.outline { return :leads_elsewhere }
  if own.digest == theirs.digest { :same } else { :unsettled }
}

type Report = fetched(Frozen<File>) | moved(Id)

// A page, of whose `embedded` files the first few are in its sighting so far.
type Draft { seen: Sighting, embedded: List<Id> }

pub type Contents {
  reports: Map<Id, Report> = Map(),
  // By the file that they're waiting for.
  drafts: Map<Id, List<Draft>> = Map(),
  ready: List<Sighting> = [],
}

// Whether it has a page that's yet to be compared.
pub spec fn Contents.has(self, page: Id) -> Bool {
  @ready.any(seen => seen.id == page)
    or any _, waiting in @drafts { waiting.any(draft => draft.seen.id == page) }
}

pub spec fn Contents.waits_for(self, file: Id) -> Bool { @drafts.has(file) }

pub spec fn Contents.has_ready(self) -> Bool { @ready.size > 0 }

pub fn Contents.new() -> Contents { Contents {} }

// An address with no fingerprint has no `likeness`.
pub fn Contents.note_fetch(
  edit self,
  id: Id,
  likeness: read Likeness?,
  take named: List<Id>,
  ledger: Ledger,
) {
  held = likeness.map(words => Held { outline: words.outline, digest: words.digest })
  @reports[id] = :fetched(Frozen.of(File { name: name_of(id, ledger), held, named }))
}

pub fn Contents.note_redirect(edit self, id: Id, target: Id) { @reports[id] = :moved(target) }

// Returns where an address redirected to, if it did.
pub fn Contents.target_of(self, id: Id) -> Id? {
  if @reports.get(id) is some(:moved(target)) { target } else { none }
}

fn name_of(id: Id, ledger: Ledger) -> u64 { material.files_digest([copy ledger.address(id)]) }

// Adds a page's files to its sighting, and keeps it until they've all been reported.
pub fn Contents.complete(edit self, take seen: Sighting, take embedded: List<Id>, ledger: Ledger) {
  claim every page: Id {
    if (old self).has(page) or page == old seen.id { @has(page) }
  }

  claim every file: Id {
    if @waits_for(file) { (old self).waits_for(file) or ledger.is_coming(file) }
  }

  while embedded.get(seen.files.size) is some(id) {
    file = @end_of(id)

    // Any other address may never be handed out.
    if ledger.is_coming(file) {
      @drafts.get_or_insert(file, []).push(Draft { seen, embedded })
      return
    }

    seen.files.push(match @reports.get(file) {
      some(:fetched(known)) => known
      else => Frozen.of(File { name: name_of(file, ledger) })
    })
  }

  @ready.push(seen)
}

// Follows an address's redirects, as far as they go or until they loop.
pub fn Contents.end_of(self, id: Id) -> Id {
  var at = id, passed = Set<Id>()
  while @target_of(at) is some(target) and passed.add(at) { at = target }
  at
}

// Returns the pages that have nothing left to wait for, now that the fetch of `id` has ended.
pub fn Contents.take_ready(edit self, id: Id, ledger: Ledger) -> List<Sighting> {
  claim every page: Id {
    if (old self).has(page) { @has(page) or result.any(seen => seen.id == page) }
  }

  claim every file: Id {
    if @waits_for(file) {
      (file != id and (old self).waits_for(file)) or ledger.is_coming(file)
    }
  }

  claim not @has_ready()

  var waiting = @drafts.swap_remove(id) else []
  spec all = waiting
  for at, draft in take waiting {
    invariant every page: Id {
      if (old self).has(page) { @has(page) or all[at..].any(later => later.seen.id == page) }
    }

    Draft { seen, embedded } = take draft
    @complete(seen, embedded, ledger)
  }

  replace(edit @ready, [])
}
