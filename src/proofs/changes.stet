// The lemmas behind a recount that keeps its specimens.
part of changes

proof fn as_good_as_before(specimens: [SureSpecimen], were: [SureSpecimen], are: [SureSpecimen]) {
  require repeat_no_lead(specimens), repeat_no_lead(are), are_apart(were)
  require every one in are {
    specimens.has(one) and any was in were { was.lead == one.lead }
  }

  require every was in were {
    any one in are { one.lead == was.lead }
  }

  require every was in were {
    any one in specimens { one.lead == was.lead and one.evidence == was.evidence }
  }

  claim are_apart(are) and are.size >= were.size

  pigeonhole(were, was => was.lead, are.map(one => one.lead))
}

// If it did, its specimens could take the place of the best set's, and make a larger one.
proof fn no_species_does_better(
  specimens: [SureSpecimen],
  rival: [SureSpecimen],
  best: [SureSpecimen],
  species: Text,
) {
  require repeat_no_lead(specimens), show_at_most(specimens, best.size)
  require are_apart(rival), rival.all(one => specimens.has(one))
  require are_apart(best), best.all(one => specimens.has(one))

  claim rival.filter(one => one.evidence.species == species).size
    <= best.filter(one => one.evidence.species == species).size

  these = rival.filter(one => one.evidence.species == species)
  others = best.filter(one => one.evidence.species != species)
  prove are_apart(these) and are_apart(others)

  mixed: List<SureSpecimen> = these + others
  prove are_apart(mixed)
  pigeonhole(mixed, one => one.lead, specimens.map(one => one.lead))

  // The mixed set is no larger than the best, and both have the same other species.
  prove mixed.size <= best.size
  prove others.size + best.filter(one => one.evidence.species == species).size == best.size
}
