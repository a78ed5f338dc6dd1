// Judges the files that only other files embed. They go ahead of every page, so they'd swallow the
// crawl if nothing stopped them, as when a "not found" page embeds files by relative addresses.
//
// A family is what one list of embedded addresses, as it's written, leads to on one site. So all
// the copies of an error page share a family, and a style's fonts have their own.

import ./ledger { Id, Refusal }

// A file with new material is probably a real style, so its family's sample is this many times as
// large. That gets it past a run of tiny icons or missing pictures.
const trust = 10

// A page's style may import another, which embeds fonts. Real files seldom lead on from there.
const deep_nesting = 3

// How many files that deep may lead on to further ones, on each site.
const max_deep_sources = 100

pub type FamilyId = Size

// A file that was fetched, as the source of the files that it embeds.
pub data Source {
  site: Size,
  // A page's own file has no family.
  family: FamilyId?,
  nesting: Size,
  is_new: Bool,
  // A hash of the addresses that it embeds.
  files_digest: u64,
}

pub type Families {
  pub readonly min_sample: Size,
  // By their source's site, its files' digest and whether it was new.
  families: Map<(Size, u64, Bool), Family> = Map(),
  // By site.
  deep_sources: Map<Size, Int> = Map(),
  // The families whose refusal has changed since `take_changed`.
  changed: List<FamilyId> = [],
}
  claim every _, family in @families { 0 <= family.dull_streak <= family.counted.size() }
  claim every _, family in @families {
    if family.is_endless { @has_long_chain() }
  }
  claim every method { @follows(old self) }
  claim every method except [count_fetch] {
    every id: FamilyId {
      every file: Id { @has_counted(id, file) == (old self).has_counted(id, file) }
    }
  }

type Family {
  is_trusted: Bool,
  members: List<Id> = [],
  dull_streak: Int = 0,
  is_endless: Bool = false,
  // The files that have been counted as fetched.
  counted: ProofOnly<SpecSet<Id>> = proof_only(SpecSet<Id>()),
}

pub spec fn Families.has_counted(self, id: FamilyId, file: Id) -> Bool {
  id < @families.size and @families.value_at(id).counted.has(file)
}

pub spec fn Families.has_had_sample(self, id: FamilyId) -> Bool {
  id < @families.size
    and @families.value_at(id).counted.size() >= @min_sample * if @is_trusted(id) { 10 } else { 1 }
}

// Whether more than 100 deep files of some site have led on to further ones.
spec fn Families.has_long_chain(self) -> Bool {
  any _, count in @deep_sources { count > 100 }
}

pub spec fn Families.has_ended(self, id: FamilyId) -> Bool {
  id < @families.size and @families.value_at(id).is_endless and @has_long_chain()
}

// What has been grounds for a refusal stays so.
pub spec fn Families.follows(self, earlier: Families) -> Bool {
  @min_sample == earlier.min_sample and every id: FamilyId {
    (@has_had_sample(id) or not earlier.has_had_sample(id))
      and (@has_ended(id) or not earlier.has_ended(id))
  }
}

pub fn Families.new(min_sample: Size) -> Families { Families { min_sample } }

// Returns why a family's files are left out, or none if they're fetched.
pub fn Families.refusal(self, id: FamilyId) -> Refusal? {
  claim if result is some(refusal) {
    (refusal == :dull_files and @has_had_sample(id))
      or (refusal == :endless_files and @has_ended(id))
  }

  family = @families.value_at(id)
  sample = @min_sample * if family.is_trusted { trust } else { 1 }
  if family.is_endless {
    :endless_files
  } else if family.dull_streak >= sample {
    :dull_files
  } else {
    none
  }
}

pub fn Families.is_trusted(self, id: FamilyId) -> Bool { @families.value_at(id).is_trusted }

pub fn Families.members(self, id: FamilyId) -> [Id] { @families.value_at(id).members }

pub fn Families.add(edit self, id: FamilyId, file: Id) { @families.value_at(id).members.push(file) }

// Returns the family of the files that `source` embeds.
pub fn Families.family_under(edit self, source: Source) -> FamilyId {
  // A run of dull files stays in one family, so that making up addresses earns no further samples.
  if not source.is_new and source.family is some(own) and not @is_trusted(own) { return own }

  key = (source.site, source.files_digest, source.is_new)
  @families.position_or_insert(key, Family { is_trusted: source.is_new })
}

pub fn Families.count_fetch(edit self, id: FamilyId, file: Id, is_new: Bool) {
  proved require not @has_counted(id, file)
  claim every other: FamilyId {
    every counted: Id {
      @has_counted(other, counted)
        == ((old self).has_counted(other, counted) or (other == id and counted == file))
    }
  }

  before = @refusal(id)
  edit family = @families.value_at(id)
  family.counted = proof_only(family.counted.with_key(file))
  family.dull_streak = if is_new { 0 } else { family.dull_streak + 1 }
  if @refusal(id) != before { @changed.push(id) }
}

// Counts a file that leads on to further ones, in the family `under`. This is what stops a chain
// whose files all look new. The source's own family ends too, since a chain may be wide.
pub fn Families.count_source(edit self, source: Source, under: FamilyId) {
  own = source.family else return
  if source.nesting < deep_nesting { return }

  @deep_sources.increment(source.site)
  if @deep_sources[source.site] <= max_deep_sources { return }

  for id in [own, under] {
    if not @families.value_at(id).is_endless { @changed.push(id) }
    @families.value_at(id).is_endless = true
  }
}

pub fn Families.take_changed(edit self) -> List<FamilyId> { replace(edit @changed, []) }
