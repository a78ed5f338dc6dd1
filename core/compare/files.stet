// Compares the files that two pages embed, by what they hold and what they lead to.

import xxh
import ../ledger { Id }
import ../names { Name }
import ./links { Evidence }
import ./verdict { Verdict, worse }
import ./words { Words }

pub type File {
  // A hash of its address, as far as any ";".
  name: u64,
  // A file that failed or had no fingerprint has none.
  held: Held?,
  // The web addresses that it embeds or links. One that failed has none.
  named: List<Id>?,
}

// The hashes are those of its Words.
data Held { outline: u64, digest: u64 }

pub fn File.new(address: Str, words: read Words?, take named: List<Id>?) -> File {
  held = words.map(own => Held { outline: own.outline, digest: own.digest })
  File { name: files_digest([copy address]), held, named }
}

pub fn File.is_missing(self) -> Bool { @held is none }

pub fn File.outline(self) -> u64 { @held?.outline else 0 }

// Returns false if two files are known to differ. Those with one name may be a picture that's made
// up for each session, so their pages still look alike.
pub fn File.looks_like(self, other: File) -> Bool {
  @name == other.name or @is_missing() or other.is_missing() or @outline() == other.outline()
}

// Whether two files have the same blocks, or are both missing and have the same name.
spec fn File.holds_the_same(self, other: File) -> Bool {
  @held?.digest == other.held?.digest and (@held is not none or @name == other.name)
}

// Whether two files are as alike as a verdict says. To be the same, they have to hold the same, and
// neither may embed or link new material that the other doesn't.
pub spec fn File.bears_out(
  self,
  verdict: Verdict,
  other: File,
  suspects: Set<Name>,
  evidence: Evidence,
) -> Bool {
  (verdict != :same or @holds_the_same(other))
    and if @named is some(own) and other.named is some(theirs) {
      (verdict != :same
          or (evidence.covers(own, theirs, suspects) and evidence.covers(theirs, own, suspects)))
        and (not verdict.may_be_same()
          or (evidence.may_cover(own, theirs, suspects)
            and evidence.may_cover(theirs, own, suspects)))
    }
}

// Compares two files that look alike. What they embed or link is judged as a page's links are.
pub fn File.compare(self, other: File, suspects: Set<Name>, evidence: Evidence) -> Verdict {
  claim @bears_out(result, other, suspects, evidence)

  verdict = @compare_blocks(other)
  if @named is some(own) and other.named is some(theirs) and own != theirs {
    worse(verdict, evidence.compare_links(own, theirs, suspects))
  } else {
    verdict
  }
}

fn File.compare_blocks(self, other: File) -> Verdict {
  claim if result == :same { @holds_the_same(other) }

  (some(own), some(theirs)) = (@held, other.held) else {
    return if @held == other.held and @name == other.name { :same } else { :unsettled }
  }

  if own.outline != theirs.outline { return :leads_elsewhere }
  if own.digest == theirs.digest { :same } else { :unsettled }
}

// Returns a hash of the addresses of some embedded files, as they're written. Whatever follows a
// ";" is left out, since that's where sites put a session's id.
pub fn files_digest(embedded: [Text]) -> u64 {
  var hash = xxh.Xxh64.new()
  for link in embedded { hash.add("{link.cut(';').0}\n") }
  hash.digest()
}
