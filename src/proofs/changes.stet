// The lemmas behind a recount that keeps its specimens.
part of changes

// If it did, its specimens could take the place of the best set's, and make a larger one.
pub proof fn no_species_does_better(
  specimens: [SureSpecimen],
  rival: [SureSpecimen],
  best: [SureSpecimen],
  species: Text,
) {
  require repeat_no_lead(specimens), show_at_most(specimens, best.size)
  require are_apart(rival), rival.all(one => specimens.has(one))
  require are_apart(best), best.all(one => specimens.has(one))

  claim rival.filter(one => one.evidence.species == species).size
    <= best.filter(one => one.evidence.species == species).size

  these = rival.filter(one => one.evidence.species == species)
  others = best.filter(one => one.evidence.species != species)
  prove are_apart(these) and are_apart(others)

  mixed: List<SureSpecimen> = these + others
  prove are_apart(mixed)
  pigeonhole(mixed, one => one.lead, specimens.map(one => one.lead))

  // The mixed set is no larger than the best, and both have the same other species.
  prove mixed.size <= best.size
  prove others.size + best.filter(one => one.evidence.species == species).size == best.size
}

proof fn listed_are_kept(
  old_list: [SureSpecimen],
  specimens: [SureSpecimen],
  followed: [SureSpecimen],
  kept: Minimum,
  found: Minimum,
  new: Minimum,
) {
  require every one in followed { specimens.has(one) and was_listed(one, old_list) }
  require every one in specimens {
    if was_listed(one, old_list) { followed.has(one) }
  }

  require if repeat_no_lead(specimens) { repeat_no_lead(followed) }
  require kept.specimens.all(one => followed.has(one)), show_at_most(followed, kept.animals())
  require found.specimens.all(one => specimens.has(one)), show_at_most(specimens, found.animals())
  require new.animals() == found.animals()
  require every one in new.specimens { is_preferred(one, kept, found) }

  claim if repeat_no_lead(specimens) { keeps_listed(old_list, specimens, new) }

  if not repeat_no_lead(specimens) { return }
  prove every counted in new.specimens {
    every listed: List<SureSpecimen> {
      if are_apart(listed)
          and listed.all(one => specimens.has(one) and was_listed(one, old_list))
          and listed.all(one => one.evidence.species == counted.evidence.species)
          and listed.size >= count_of(counted.evidence.species, new.specimens) {
        kept.specimens.has(counted)
      }
    }
  } by {
    species = counted.evidence.species
    prove count_of(species, listed) == listed.size
    no_species_does_better(specimens, found.specimens, new.specimens, species)
    no_species_does_better(followed, listed, kept.specimens, species)
    no_species_does_better(specimens, kept.specimens, found.specimens, species)
  }
}

proof fn no_more_than_all(specimens: [SureSpecimen]) {
  claim show_at_most(specimens, specimens.size)

  prove every others: List<SureSpecimen> {
    if are_apart(others) and others.all(one => specimens.has(one)) { others.size <= specimens.size }
  } by {
    pigeonhole(others, one => one.lead, specimens.map(one => one.lead))
  }
}
