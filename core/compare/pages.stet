// Compares two pages that were fetched. They're the same if their words, their files and their
// links all are, and this folder has a module for each of those.

import xxh
import ../ledger { Id }
import ../names { Name }
import ../requests { Request }
import ./files { File }
import ./links { Evidence }
import ./verdict { Verdict, worse }
import ./words { Words }

// What came back for an address.
pub data Sighting {
  id: Id,
  words: Words,
  // Without one, its words aren't known, so it's never compared with another page.
  has_fingerprint: Bool = true,
  files: List<Frozen<File>> = [],
  // Those to the crawl's own sites, and those to others, which a seed may yet add.
  links: List<Id>,
  outer_links: List<Id> = [],
  links_digest: u64,
  // Whether it had yielded new material by the time that it was observed.
  is_new: Bool = false,
}

// `yielding_links` counts the links that were first found on it, and have yielded new material
// since.
pub data Page { request: Request, seen: Frozen<Sighting>, yielding_links: Int = 0 }

// The pages that have no parameters, by the hash of their path.
pub type PlainPages = Map<u64, Frozen<Sighting>>

pub fn plain_page(path: Str, plain: PlainPages) -> Page? {
  Page { request: Request { path }, seen: try plain.get(xxh.xxh64(path)) }
}

// Returns hashes, of which a near copy of this page would share at least one.
pub fn Page.marks(self, with_blocks: Bool) -> List<u64> {
  var files = xxh.Xxh64.new()
  for file in @seen.files { files.add(file.outline().le_bytes()) }

  words = @seen.words
  path = xxh.xxh64(@request.path)
  outline = words.outline ^ files.digest()
  var marks: List<u64> = [
    path ^ words.digest ^ files.digest(),
    path ^ outline ^ @seen.links_digest,
    outline,
  ]

  // Each of these is of the address without one of its parameters.
  hashes = @request.parameters.map(parameter => xxh.xxh64(parameter.text()))
  var whole = path
  for hash in hashes { whole +%= hash }
  marks.extend(hashes.map(hash => whole -% hash))

  if with_blocks { marks.extend(words.small_blocks.map(block => block.hash)) }
  marks
}

// Returns its links to the sites that are the crawl's by now.
fn Page.links(self, evidence: Evidence) -> List<Id> {
  @seen.links + @seen.outer_links.filter(id => evidence.yields.is_adopted(id))
}

pub fn Page.missing_files(self) -> Int { @seen.files.count(file => file.is_missing()) }

// Returns whether two pages have the same words and files, as far as is known.
pub fn Page.looks_like(self, other: Page) -> Bool {
  @request.path == other.request.path
    and @seen.words.matches(other.seen.words)
    and @seen.files.size == other.seen.files.size
    and every at in 0..@seen.files.size { @seen.files[at].looks_like(other.seen.files[at]) }
}

// Their links may differ in the `ignored` parameters, and in those that their own addresses do.
pub fn Page.compare(self, other: Page, ignored: Set<Name>, evidence: Evidence) -> Verdict {
  claim if result == :same { @is_same_as(other, ignored, evidence) }
  claim if result is :same | :unsettled { @may_be_same_as(other, ignored, evidence) }

  if not @looks_like(other) { return :different }

  suspects = @suspects(other, ignored)
  (own, theirs) = (@links(evidence), other.links(evidence))
  worse(
    evidence.compare_links(own, theirs, suspects),
    compare_files(@seen.files, other.seen.files, suspects, evidence),
  )
}

fn compare_files(
  own: [Frozen<File>],
  theirs: [Frozen<File>],
  suspects: Set<Name>,
  evidence: Evidence,
) -> Verdict {
  require own.size == theirs.size
  claim every at, file in own { file.bears_out(result, theirs[at], suspects, evidence) }

  var verdict = Verdict.same
  for at, file in own {
    verdict = worse(verdict, file.compare(theirs[at], suspects, evidence))
  }

  verdict
}

fn Page.suspects(self, other: Page, ignored: Set<Name>) -> Set<Name> {
  Set.of(@cleared_if_same(other)).union(ignored)
}

spec fn Page.has_words_of(self, other: Page) -> Bool {
  @seen.words.is_within(other.seen.words) and other.seen.words.is_within(@seen.words)
}

spec fn Page.has_files_of(
  self,
  other: Page,
  verdict: Verdict,
  ignored: Set<Name>,
  evidence: Evidence,
) -> Bool {
  @seen.files.size == other.seen.files.size and every at, file in @seen.files {
    file.bears_out(verdict, other.seen.files[at], @suspects(other, ignored), evidence)
  }
}

// Shared words aren't enough. The files have to hold the same, and neither page may lead to new
// material that the other doesn't, itself or through a file.
pub spec fn Page.is_same_as(self, other: Page, ignored: Set<Name>, evidence: Evidence) -> Bool {
  (own, theirs) = (@links(evidence), other.links(evidence))
  @has_words_of(other)
    and @has_files_of(other, :same, ignored, evidence)
    and evidence.covers(own, theirs, @suspects(other, ignored))
    and evidence.covers(theirs, own, @suspects(other, ignored))
}

// Whether neither page has been seen to have words, or to lead to new material, that the other
// lacks.
pub spec fn Page.may_be_same_as(self, other: Page, ignored: Set<Name>, evidence: Evidence) -> Bool {
  (own, theirs) = (@links(evidence), other.links(evidence))
  @has_words_of(other)
    and @has_files_of(other, :unsettled, ignored, evidence)
    and evidence.may_cover(own, theirs, @suspects(other, ignored))
    and evidence.may_cover(theirs, own, @suspects(other, ignored))
}

pub fn Page.conflicts_with(self, other: Page, ignored: Set<Name>, evidence: Evidence) -> Bool {
  claim result or @may_be_same_as(other, ignored, evidence)

  @compare(other, ignored, evidence) is :leads_elsewhere | :different
}

pub fn Page.blamed_if_different(self, other: Page) -> List<Name> {
  @request.blamed_if_different(other.request)
}

pub fn Page.cleared_if_same(self, other: Page) -> List<Name> {
  @request.cleared_if_same(other.request)
}
