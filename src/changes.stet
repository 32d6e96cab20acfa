// Follows the specimens across a sheet, so that the count keeps the ones that it listed.
part proofs/changes

import ./evidence { Evidence }
import ./minimum { Minimum, are_apart, show_at_most }
import ./names { FieldNumber }
import ./specimens { SureSpecimen, have_own_leads, repeat_no_lead }

// The sure specimens at one time, which can be looked up by any of their pieces.
pub type Snapshot {
  pub readonly specimens: List<SureSpecimen>,
  position_of: Map<FieldNumber, Size>,
}
  claim every number, at in @position_of {
    at < @specimens.size and @specimens[at].numbers.has(number)
  }
  claim every specimen in @specimens {
    every number in specimen.numbers { @position_of.has(number) }
  }

pub fn Snapshot.of(take specimens: List<SureSpecimen>) -> Snapshot {
  claim result.specimens == old specimens

  var position_of = Map<FieldNumber, Size>()
  for at, specimen in specimens {
    for number in specimen.numbers { position_of[number] = at }
  }

  Snapshot { specimens, position_of }
}

// Returns the specimen that had this one's lead piece at that time.
fn Snapshot.counterpart(self, specimen: SureSpecimen) -> read SureSpecimen? {
  @specimens[try @position_of.get(specimen.lead)]
}

// Returns the specimens of its species that had any of this one's pieces at that time. The species
// may have been declared again since, in another case, so they're given its present spelling.
pub fn Snapshot.forms_of(self, specimen: SureSpecimen) -> List<SureSpecimen> {
  species = specimen.evidence.species
  Set.of(specimen.numbers.filter_map(number => @position_of.get(number)))
    .map(at => @specimens[at])
    .filter(was => was.evidence.species.equals_no_case_ascii(species))
    .map(was => SureSpecimen { ..was, evidence: Evidence { ..was.evidence, species } })
}

// Returns the lead piece of the specimen that had this piece at that time.
pub fn Snapshot.lead_of(self, number: FieldNumber) -> FieldNumber? {
  @specimens[try @position_of.get(number)].lead
}

// Whether the specimen was there at that time, with the same evidence.
pub fn Snapshot.has_unchanged(self, specimen: SureSpecimen) -> Bool {
  claim if have_own_leads(@specimens) {
    result == @specimens.any(one => one.lead == specimen.lead and one.evidence == specimen.evidence)
  }

  @counterpart(specimen) is some(other)
    and other.lead == specimen.lead
    and other.evidence == specimen.evidence
}

// The specimen has the first sure piece of one that was counted, and is still of its species.
pub spec fn was_listed(specimen: SureSpecimen, old_list: [SureSpecimen]) -> Bool {
  any was in old_list {
    specimen.numbers.has(was.lead)
      and was.evidence.species.equals_no_case_ascii(specimen.evidence.species)
  }
}

pub spec fn count_of(species: Text, specimens: [SureSpecimen]) -> Int {
  specimens.filter(one => one.evidence.species == species).size
}

// A species lists no other specimen while those that it listed, as they are now, show its count.
pub spec fn keeps_listed(
  old_list: [SureSpecimen],
  specimens: [SureSpecimen],
  new: Minimum,
) -> Bool {
  every counted in new.specimens {
    species = counted.evidence.species
    every listed: List<SureSpecimen> {
      if are_apart(listed)
          and listed.all(one => specimens.has(one) and was_listed(one, old_list))
          and listed.all(one => one.evidence.species == species)
          and listed.size >= count_of(species, new.specimens) {
        was_listed(counted, old_list)
      }
    }
  }
}

// Finds the new minimum. It uses as few changed specimens as it can, so that today's finds only get
// the credit if they're needed, and a species keeps its old specimens while they're still as good.
pub fn recount(specimens: [SureSpecimen], before: Snapshot, old_list: [SureSpecimen]) -> Minimum {
  proved require repeat_no_lead(old_list)
  claim every counted in result.specimens { specimens.has(counted) }
  claim show_at_most(specimens, result.animals())
  claim if repeat_no_lead(specimens) { keeps_listed(old_list, specimens, result) }

  found = minimum.highest(specimens, specimen => before.has_unchanged(specimen))
  listed = followed(old_list, specimens)
  kept = most_of(listed, before)
  counted = preferring(kept, found)
  proof listed_are_kept(old_list, specimens, listed, kept, found, counted)
  counted
}

// Returns what has become of the specimens that were counted, unless they've left their species.
fn followed(old_list: [SureSpecimen], specimens: [SureSpecimen]) -> List<SureSpecimen> {
  proved require repeat_no_lead(old_list)
  claim every one in result { specimens.has(one) and was_listed(one, old_list) }
  claim every one in specimens {
    if was_listed(one, old_list) { result.has(one) }
  }

  claim if repeat_no_lead(specimens) { repeat_no_lead(result) }

  species_of = Map.of(old_list, was => (was.lead, was.evidence.species))
  specimens.filter(one => one.numbers.any(number => {
    species_of.get(number) is some(species) and species.equals_no_case_ascii(one.evidence.species)
  }))
}

// Returns the most of them that are still apart. That's usually all, which takes no search.
fn most_of(listed: [SureSpecimen], before: Snapshot) -> Minimum {
  claim every counted in result.specimens { listed.has(counted) }
  claim show_at_most(listed, result.animals())

  proof no_more_than_all(listed)
  Minimum.of(listed) else minimum.highest(listed, specimen => before.has_unchanged(specimen))
}

spec fn is_preferred(specimen: SureSpecimen, kept: Minimum, found: Minimum) -> Bool {
  species = specimen.evidence.species
  kept.specimens.has(specimen)
    or (found.specimens.has(specimen)
      and count_of(species, kept.specimens) != count_of(species, found.specimens))
}

// Each species has the kept specimens if they're as many as were found, and otherwise the found
// ones.
fn preferring(kept: Minimum, found: Minimum) -> Minimum {
  claim result.animals() == found.animals()
  claim every one in result.specimens { is_preferred(one, kept, found) }

  kept_by_species = kept.specimens.group_by(specimen => specimen.evidence.species)
  by_species = found.specimens.group_by(specimen => specimen.evidence.species)
  proof sum_by_groups(found.specimens, specimen => specimen.evidence.species, by_species, _ => 1)

  var counted = List<SureSpecimen>()
  groups = by_species.entry_list()
  for at, group in groups {
    invariant counted.size == groups[..at].sum(done => done.value.sum(_ => 1))
    invariant every one in counted { is_preferred(one, kept, found) }

    (species, best) = (group.key, group.value)
    counted.extend(
      if kept_by_species.get(species) is some(same) and same.size == best.size {
        same
      } else {
        best
      }
    )
  }

  Minimum.of(counted) else panic("each species' specimens are apart")
}
