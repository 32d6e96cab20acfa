// The lemmas behind the guarantees.
part of guarantees

// ### Finding a specimen

spec fn specimen_of(quarry: Quarry, sure: SureSpecimen) -> Specimen {
  require quarry.specimens.any(one => one.if_sure() == sure)
  claim quarry.specimens.has(result) and result.if_sure() == sure
  claim result.has(sure.lead) and result.evidence == sure.evidence

  quarry.specimens[quarry.specimens.find_where(one => one.if_sure() == sure) else 0]
}

spec fn specimen_with(quarry: Quarry, number: FieldNumber) -> Specimen {
  require quarry.inventory.sure_record(number) is not none
  claim quarry.specimens.has(result) and result.has(number) and result.if_sure() is not none

  quarry.specimens[quarry.specimens.find_where(one => one.has(number)) else 0]
}

spec fn sure_specimen_with(quarry: Quarry, number: FieldNumber) -> SureSpecimen {
  require quarry.inventory.sure_record(number) is not none
  claim specimen_with(quarry, number).if_sure() == result

  [specimen_with(quarry, number)].filter_map(one => one.if_sure())[0]
}

proof fn lead_is_sure(quarry: Quarry, counted: SureSpecimen) {
  require quarry.minimum.specimens.has(counted)

  claim quarry.inventory.sure_record(counted.lead) is not none
}

proof fn one_specimen_has_it(quarry: Quarry, a: Specimen, b: Specimen, number: FieldNumber) {
  require quarry.specimens.has(a), quarry.specimens.has(b)

  claim if a.has(number) and b.has(number) { a == b }
}

proof fn are_two_bones(quarry: Quarry, a: Specimen, b: Specimen, x: FieldNumber, y: FieldNumber) {
  require quarry.specimens.has(a), quarry.specimens.has(b), a != b, a.has(x), b.has(y)

  claim not are_one_bone(quarry, x, y)
}

// ### Telling specimens apart

spec fn are_told_apart(a: Evidence?, b: Evidence?) -> Bool {
  a is some(first) and b is some(second) and are_two_animals(first, second)
}

// Two specimens are from two animals exactly when a sure piece of each says so.
proof fn told_apart_by_pieces(a: Specimen, b: Specimen) {
  require rests_on_sure_pieces(a.evidence, a.pieces), suits_sure_pieces(a.evidence, a.pieces)
  require rests_on_sure_pieces(b.evidence, b.pieces), suits_sure_pieces(b.evidence, b.pieces)

  claim are_told_apart(a.evidence, b.evidence) == any mine in a.pieces {
    any theirs in b.pieces {
      are_told_apart(mine.find.description.evidence(), theirs.find.description.evidence())
    }
  }
}

// ### The true herd

spec fn owner(herd: [Carcass], number: FieldNumber) -> Int {
  herd.find_where(carcass => carcass.finds.has(number)) else -1
}

proof fn one_carcass_is_counted_once(quarry: Quarry, carcass: Carcass, i: Int, j: Int) {
  require could_be_one_animal(carcass, quarry.inventory)
  require 0 <= j < i < quarry.minimum.animals()

  claim not (carcass.finds.has(quarry.minimum.specimens[i].lead)
    and carcass.finds.has(quarry.minimum.specimens[j].lead))

  (first, second) = (quarry.minimum.specimens[i], quarry.minimum.specimens[j])
  (a, b) = (specimen_of(quarry, first), specimen_of(quarry, second))
  if carcass.finds.has(first.lead) and carcass.finds.has(second.lead) {
    prove every piece in a.pieces { carcass.finds.has(piece.number) }
    prove every piece in b.pieces { carcass.finds.has(piece.number) }
    prove every piece in a.pieces { not b.has(piece.number) }
    prove every mine in a.pieces {
      every theirs in b.pieces {
        not are_told_apart(mine.find.description.evidence(), theirs.find.description.evidence())
      }
    } by {
      prove quarry.inventory.sure_record(mine.number) == mine.find.description.evidence()
      prove quarry.inventory.sure_record(theirs.number) == theirs.find.description.evidence()
      prove mine.number != theirs.number
      if mine.find.description.evidence() is some(x)
          and theirs.find.description.evidence() is some(y) {
        prove could_leave_both(carcass.animal, x, y)
      }
    }

    told_apart_by_pieces(a, b)
  }
}

// ### Doubt

proof fn same_fits_keep_a_bone(one: Quarry, other: Quarry, a: FieldNumber, b: FieldNumber) {
  require one.inventory.fits == other.inventory.fits, other.inventory.sure_record(a) is not none

  claim if are_one_bone(one, a, b) { are_one_bone(other, a, b) }

  some(mine) =
    one.specimens.first_where(specimen => specimen.has(a) and specimen.has(b)) else return
  theirs = specimen_with(other, a)
  group: List<FieldNumber> = theirs.pieces.map(piece => piece.number)
  prove every number: FieldNumber { group.has(number) == theirs.has(number) }
  prove not splits_a_fit(group, one.inventory.fits)
}

proof fn same_fits_never_raise(before: Quarry, after: Quarry) {
  require after.inventory.is_no_surer_than(before.inventory)
  require after.inventory.fits == before.inventory.fits

  claim after.minimum.animals() <= before.minimum.animals()

  prove every a: FieldNumber {
    every b: FieldNumber {
      if after.inventory.sure_record(a) is not none and after.inventory.sure_record(b) is not none {
        are_one_bone(after, a, b) == are_one_bone(before, a, b)
      }
    }
  } by {
    // The fits are the same, so no bone is joined, and none is parted.
    same_fits_keep_a_bone(after, before, a, b)
    same_fits_keep_a_bone(before, after, a, b)
  }

  doubt_never_raises(before, after)
}

// Each sure piece of a specimen was in the specimen that had its lead, and had the same record.
proof fn pieces_were_together(before: Quarry, after: Quarry, counted: SureSpecimen) {
  require after.inventory.is_no_surer_than(before.inventory), has_same_bones(before, after)
  require after.minimum.specimens.has(counted),
    before.inventory.sure_record(counted.lead) is not none

  claim every piece in specimen_of(after, counted).pieces {
    if piece.find.description.is_sure() {
      any was in specimen_with(before, counted.lead).pieces {
        was.find.description.evidence() == piece.find.description.evidence()
      }
    }
  }

  (now, then) = (specimen_of(after, counted), specimen_with(before, counted.lead))
  lead_is_sure(after, counted)
  prove every piece in now.pieces {
    if piece.find.description.is_sure() {
      then.has(piece.number)
        and before.inventory.sure_record(piece.number) == piece.find.description.evidence()
    }
  } by {
    prove after.inventory.sure_record(piece.number) == piece.find.description.evidence()
    prove are_one_bone(after, counted.lead, piece.number)
    prove are_one_bone(before, counted.lead, piece.number)
  }
}

proof fn were_apart_before(
  before: Quarry,
  after: Quarry,
  first: SureSpecimen,
  second: SureSpecimen,
) {
  require after.inventory.is_no_surer_than(before.inventory), has_same_bones(before, after)
  require after.minimum.specimens.has(first), before.inventory.sure_record(first.lead) is not none
  require after.minimum.specimens.has(second), before.inventory.sure_record(second.lead) is not none
  require first.lead != second.lead, are_two_animals(first.evidence, second.evidence)

  claim sure_specimen_with(before, first.lead).lead != sure_specimen_with(before, second.lead).lead
  claim are_two_animals(
    sure_specimen_with(before, first.lead).evidence,
    sure_specimen_with(before, second.lead).evidence,
  )

  (a, b) = (specimen_of(after, first), specimen_of(after, second))
  (was_a, was_b) = (specimen_with(before, first.lead), specimen_with(before, second.lead))
  lead_is_sure(after, first)
  lead_is_sure(after, second)
  prove not are_one_bone(after, first.lead, second.lead)

  prove not are_one_bone(before, first.lead, second.lead)
  one_specimen_has_it(before, was_a, was_b, sure_specimen_with(before, first.lead).lead)
  prove are_told_apart(was_a.evidence, was_b.evidence) by {
    pieces_were_together(before, after, first)
    pieces_were_together(before, after, second)
    told_apart_by_pieces(a, b)

    // The two pieces that tell them apart now did so before.
    told_apart_by_pieces(was_a, was_b)
  }
}

// ### Fits

spec fn only_adds_fits(before: Quarry, after: Quarry) -> Bool {
  identical(after.inventory.finds, before.inventory.finds)
    and adds_none(before.specimens, after.specimens)
    and every fit in before.inventory.fits { after.inventory.has_fit(fit.first, fit.second) }
}

proof fn more_fits_never_lower(before: Quarry, after: Quarry) {
  require only_adds_fits(before, after)

  claim after.minimum.animals() >= before.minimum.animals()

  // The specimens that were counted are now in bones that are all from different animals.
  counted = before.minimum.specimens
  prove every one in counted { after.inventory.sure_record(one.lead) is not none } by {
    lead_is_sure(before, one)
  }

  later: List<SureSpecimen> = counted.map(one => sure_specimen_with(after, one.lead))
  prove every i in 0..counted.size {
    every j in 0..i {
      later[i].lead != later[j].lead and are_two_animals(later[i].evidence, later[j].evidence)
    }
  } by {
    are_still_apart(before, after, counted[i], counted[j])
  }

  prove are_apart(later)
  prove later.all(one => after.sure_specimens().has(one))
}

proof fn pieces_stay_together(before: Quarry, after: Quarry, counted: SureSpecimen) {
  require only_adds_fits(before, after)
  require before.minimum.specimens.has(counted),
    after.inventory.sure_record(counted.lead) is not none

  claim every piece in specimen_of(before, counted).pieces {
    specimen_with(after, counted.lead).pieces.has(piece)
  }

  (then, now) = (specimen_of(before, counted), specimen_with(after, counted.lead))
  group: List<FieldNumber> = now.pieces.map(piece => piece.number)
  prove every number: FieldNumber { group.has(number) == now.has(number) }
  prove not splits_a_fit(group, before.inventory.fits)
  prove every piece in then.pieces { now.has(piece.number) }
}

// Two pieces that have just become one bone share no part, and agree in all else.
proof fn joined_pieces_agree(before: Quarry, after: Quarry, bone: Specimen, a: Piece, b: Piece) {
  require adds_none(before.specimens, after.specimens), after.specimens.has(bone)
  require bone.pieces.has(a), bone.pieces.has(b)
  require a.number != b.number, not are_one_bone(before, a.number, b.number)

  claim not are_told_apart(a.find.description.evidence(), b.find.description.evidence())

  prove not have_a_part_in_common(a, b)
}

proof fn are_still_apart(before: Quarry, after: Quarry, first: SureSpecimen, second: SureSpecimen) {
  require only_adds_fits(before, after)
  require before.minimum.specimens.has(first), after.inventory.sure_record(first.lead) is not none
  require before.minimum.specimens.has(second), after.inventory.sure_record(second.lead) is not none
  require first.lead != second.lead, are_two_animals(first.evidence, second.evidence)

  claim sure_specimen_with(after, first.lead).lead != sure_specimen_with(after, second.lead).lead
  claim are_two_animals(
    sure_specimen_with(after, first.lead).evidence,
    sure_specimen_with(after, second.lead).evidence,
  )

  (was_a, was_b) = (specimen_of(before, first), specimen_of(before, second))
  (a, b) = (specimen_with(after, first.lead), specimen_with(after, second.lead))
  pieces_stay_together(before, after, first)
  pieces_stay_together(before, after, second)
  told_apart_by_pieces(was_a, was_b)
  prove are_told_apart(a.evidence, b.evidence) by { told_apart_by_pieces(a, b) }

  // The two pieces that told them apart can't have become one bone.
  prove every mine in was_a.pieces {
    every theirs in was_b.pieces {
      if are_told_apart(mine.find.description.evidence(), theirs.find.description.evidence()) {
        a != b
      }
    }
  } by {
    are_two_bones(before, was_a, was_b, mine.number, theirs.number)
    if a == b { joined_pieces_agree(before, after, a, mine, theirs) }
  }

  one_specimen_has_it(after, a, b, sure_specimen_with(after, first.lead).lead)
}

// ### Sheets that renumber nothing

proof fn pieces_keep_their_numbers(quarry: Quarry, later: Inventory) {
  require identical(later.finds, quarry.inventory.finds)

  claim quarry.specimens.map(one => one.renumbered(later)) == quarry.specimens
}

proof fn members_keep_their_numbers(quarry: Quarry) {
  claim every skeleton in quarry.skeletons {
    every member in skeleton.members { member.renumbered(quarry.inventory) == member }
  }

  prove every one in quarry.sure_specimens() { quarry.inventory.finds.has(one.lead) } by {
    prove specimen_of(quarry, one).has(one.lead)
  }
}

// ### Renumbering

spec fn are_one_find(one: Quarry, a: FieldNumber, other: Quarry, b: FieldNumber) -> Bool {
  one.inventory.rank(a) == other.inventory.rank(b)
}

// Each of these pieces is one of those, under whatever number.
spec fn are_among(one: Quarry, these: [Piece], other: Quarry, those: [Piece]) -> Bool {
  every mine in these {
    any theirs in those {
      are_one_find(one, mine.number, other, theirs.number) and mine.find == theirs.find
    }
  }
}

// The number that one inventory's find has in the other.
spec fn number_in(other: Inventory, one: Inventory, number: FieldNumber) -> FieldNumber {
  at = one.rank(number)
  if 0 <= at < other.finds.size { other.finds.key_at(at) } else { number }
}

proof fn new_numbers_part_no_bone(
  one: Quarry,
  mine: Specimen,
  a: FieldNumber,
  other: Quarry,
  theirs: Specimen,
  b: FieldNumber,
) {
  require differ_only_in_numbers(one.inventory, other.inventory)
  require one.specimens.has(mine), other.specimens.has(theirs)
  require mine.has(a), theirs.has(b), are_one_find(one, a, other, b)

  claim are_among(one, mine.pieces, other, theirs.pieces)

  group: List<FieldNumber> = one.inventory.finds.keys().filter(number => {
    theirs.has(number_in(other.inventory, one.inventory, number))
  })

  prove every number, _ in one.inventory.finds {
    group.has(number) == theirs.has(number_in(other.inventory, one.inventory, number))
  }

  prove every fit in one.inventory.fits {
    other.inventory.has_fit(
      number_in(other.inventory, one.inventory, fit.first),
      number_in(other.inventory, one.inventory, fit.second),
    )
  }

  prove not splits_a_fit(group, one.inventory.fits)
  prove group.has(a)
  prove every piece in mine.pieces { group.has(piece.number) }
  prove every piece in mine.pieces {
    number = number_in(other.inventory, one.inventory, piece.number)
    theirs.has(number)
      and are_one_find(one, piece.number, other, number)
      and other.inventory.finds.get(number) == piece.find
  }
}

proof fn same_pieces_same_evidence(one: Quarry, mine: Specimen, other: Quarry, theirs: Specimen) {
  require rests_on_sure_pieces(mine.evidence, mine.pieces),
    suits_sure_pieces(mine.evidence, mine.pieces)
  require rests_on_sure_pieces(theirs.evidence, theirs.pieces),
    suits_sure_pieces(theirs.evidence, theirs.pieces)
  require are_among(one, mine.pieces, other, theirs.pieces),
    are_among(other, theirs.pieces, one, mine.pieces)

  claim mine.evidence == theirs.evidence

  if mine.evidence is some(a) and theirs.evidence is some(b) {
    prove a.species == b.species and a.bone == b.bone and a.side == b.side
    prove a.size == b.size
    prove every part in 1..6 { a.parts.has(part) == b.parts.has(part) }
  }
}

proof fn lead_comes_first(inventory: Inventory, specimen: Specimen) {
  require are_in_order(inventory, specimen.pieces)

  claim if specimen.if_sure() is some(sure) {
    every piece in specimen.pieces {
      if piece.find.description.is_sure() {
        inventory.rank(sure.lead) <= inventory.rank(piece.number)
      }
    }
  }
}

// Returns the same specimen in a quarry that differs only in its numbers.
spec fn twin_of(one: Quarry, sure: SureSpecimen, other: Quarry) -> SureSpecimen {
  other.sure_specimens().first_where(twin => {
    are_one_find(one, sure.lead, other, twin.lead) and twin.evidence == sure.evidence
  }) else sure
}

proof fn has_a_twin(one: Quarry, sure: SureSpecimen, other: Quarry) {
  require differ_only_in_numbers(one.inventory, other.inventory),
    differ_only_in_numbers(other.inventory, one.inventory)
  require one.specimens.any(specimen => specimen.if_sure() == sure)

  claim one.inventory.finds.has(sure.lead)
  claim any twin in other.sure_specimens() {
    are_one_find(one, sure.lead, other, twin.lead) and twin.evidence == sure.evidence
  }

  mine = specimen_of(one, sure)
  number = number_in(other.inventory, one.inventory, sure.lead)
  prove one.inventory.sure_record(sure.lead) is not none
  prove other.inventory.sure_record(number) is not none
    and are_one_find(one, sure.lead, other, number)
  theirs = specimen_with(other, number)
  new_numbers_part_no_bone(one, mine, sure.lead, other, theirs, number)
  new_numbers_part_no_bone(other, theirs, number, one, mine, sure.lead)
  same_pieces_same_evidence(one, mine, other, theirs)
  lead_comes_first(one.inventory, mine)
  lead_comes_first(other.inventory, theirs)
  twin = sure_specimen_with(other, number)
  prove other.sure_specimens().has(twin) and twin.evidence == sure.evidence
  prove are_one_find(one, sure.lead, other, twin.lead)
}

proof fn new_numbers_never_lower(one: Quarry, other: Quarry) {
  require differ_only_in_numbers(one.inventory, other.inventory),
    differ_only_in_numbers(other.inventory, one.inventory)

  claim other.minimum.animals() >= one.minimum.animals()

  counted = one.minimum.specimens
  prove every sure in counted {
    twin = twin_of(one, sure, other)
    other.sure_specimens().has(twin)
      and one.inventory.finds.has(sure.lead)
      and are_one_find(one, sure.lead, other, twin.lead)
      and twin.evidence == sure.evidence
  } by {
    has_a_twin(one, sure, other)
  }

  twins: List<SureSpecimen> = counted.map(sure => twin_of(one, sure, other))
  prove are_apart(twins)
  prove twins.all(twin => other.sure_specimens().has(twin))
}

proof fn new_numbers_keep_a_bone(
  one: Quarry,
  a: FieldNumber,
  b: FieldNumber,
  other: Quarry,
  x: FieldNumber,
  y: FieldNumber,
) {
  require differ_only_in_numbers(one.inventory, other.inventory)
  require are_one_find(one, a, other, x), are_one_find(one, b, other, y)

  claim if are_one_bone(one, a, b) { are_one_bone(other, x, y) }

  some(mine) =
    one.specimens.first_where(specimen => specimen.has(a) and specimen.has(b)) else return
  prove one.inventory.finds.get(a) is some(find)
    and find.withdrawn is none
    and other.inventory.finds.get(x) == find
  prove other.specimens.any(specimen => specimen.has(x))
  some(theirs) = other.specimens.first_where(specimen => specimen.has(x)) else return
  new_numbers_part_no_bone(one, mine, a, other, theirs, x)
  prove theirs.has(y)
}

proof fn bones_are_renumbered(before: Quarry, after: Quarry) {
  require differ_only_in_numbers(before.inventory, after.inventory),
    differ_only_in_numbers(after.inventory, before.inventory)
  require keeps_numbers(before.inventory, after.inventory)

  claim has_same_bones_renumbered(before, after)

  prove every a, _ in before.inventory.finds {
    every b, _ in before.inventory.finds {
      are_one_bone(after, after.inventory.present_number(a), after.inventory.present_number(b))
        == are_one_bone(before, a, b)
    }
  } by {
    (x, y) = (after.inventory.present_number(a), after.inventory.present_number(b))
    new_numbers_keep_a_bone(before, a, b, after, x, y)
    new_numbers_keep_a_bone(after, x, y, before, a, b)
  }
}

proof fn members_are_renumbered(before: Quarry, after: Quarry) {
  require differ_only_in_numbers(before.inventory, after.inventory),
    differ_only_in_numbers(after.inventory, before.inventory)
  require keeps_numbers(before.inventory, after.inventory)

  claim every skeleton in before.skeletons {
    every member in skeleton.members {
      any twin in after.sure_specimens() { Member.of(twin) == member.renumbered(after.inventory) }
    }
  }

  prove every sure in before.sure_specimens() {
    any twin in after.sure_specimens() {
      Member.of(twin) == Member.of(sure).renumbered(after.inventory)
    }
  } by {
    has_a_twin(before, sure, after)
  }
}

// The twins of the listed specimens show the whole count, so by `keeps_listed` no other is listed.
proof fn listed_are_renumbered(before: Quarry, after: Quarry) {
  require differ_only_in_numbers(before.inventory, after.inventory),
    differ_only_in_numbers(after.inventory, before.inventory)
  require keeps_numbers(before.inventory, after.inventory)
  require after.minimum.animals() == before.minimum.animals()
  require keeps_listed(
    before.minimum.specimens.map(one => one.renumbered(after.inventory)),
    after.sure_specimens(),
    after.minimum,
  )

  claim every counted in after.minimum.specimens {
    any was in before.minimum.specimens { after.inventory.present_number(was.lead) == counted.lead }
  }

  listed = before.minimum.specimens.map(one => one.renumbered(after.inventory))
  sure = after.sure_specimens()
  prove every was in before.minimum.specimens {
    twin = twin_of(before, was, after)
    sure.has(twin)
      and before.inventory.finds.has(was.lead)
      and twin.lead == after.inventory.present_number(was.lead)
      and twin.evidence == was.evidence
  } by {
    has_a_twin(before, was, after)
  }

  twins: List<SureSpecimen> = before.minimum.specimens.map(was => twin_of(before, was, after))
  prove are_apart(twins) by { numbers_stay_apart(before.inventory, after.inventory) }
  prove twins.all(twin => sure.has(twin) and was_listed(twin, listed))
  prove after.minimum.specimens.all(counted => sure.has(counted))
  prove every counted in after.minimum.specimens { was_listed(counted, listed) } by {
    species = counted.evidence.species
    same = twins.filter(twin => twin.evidence.species == species)
    no_species_does_better(sure, after.minimum.specimens, twins, species)
    prove are_apart(same)
    prove same.all(twin => sure.has(twin) and was_listed(twin, listed))
    prove same.size >= count_of(species, after.minimum.specimens)
  }

  // No piece is in two specimens, so one that has a twin's lead is that twin.
  prove every counted in after.minimum.specimens { twins.has(counted) } by {
    prove any twin in twins { counted.numbers.has(twin.lead) }
  }
}
