// The lemmas behind the guarantees.
part of guarantees

// ### Finding a specimen

spec fn specimen_of(quarry: Quarry, sure: SureSpecimen) -> Specimen {
  require quarry.specimens.any(one => one.if_sure() == sure)
  claim quarry.specimens.has(result) and result.if_sure() == sure
  claim result.has(sure.lead) and result.evidence == sure.evidence

  quarry.specimens[quarry.specimens.find_where(one => one.if_sure() == sure) else 0]
}

spec fn specimen_with(quarry: Quarry, number: FieldNumber) -> Specimen {
  require quarry.inventory.sure_record(number) is not none
  claim quarry.specimens.has(result) and result.has(number) and result.if_sure() is not none

  quarry.specimens[quarry.specimens.find_where(one => one.has(number)) else 0]
}

spec fn sure_specimen_with(quarry: Quarry, number: FieldNumber) -> SureSpecimen {
  require quarry.inventory.sure_record(number) is not none
  claim specimen_with(quarry, number).if_sure() == result

  [specimen_with(quarry, number)].filter_map(one => one.if_sure())[0]
}

proof fn lead_is_sure(quarry: Quarry, counted: SureSpecimen) {
  require quarry.minimum.specimens.has(counted)

  claim quarry.inventory.sure_record(counted.lead) is not none
}

proof fn one_specimen_has_it(quarry: Quarry, a: Specimen, b: Specimen, number: FieldNumber) {
  require quarry.specimens.has(a), quarry.specimens.has(b)

  claim if a.has(number) and b.has(number) { a == b }
}

proof fn are_two_bones(quarry: Quarry, a: Specimen, b: Specimen, x: FieldNumber, y: FieldNumber) {
  require quarry.specimens.has(a), quarry.specimens.has(b), a != b, a.has(x), b.has(y)

  claim not are_one_bone(quarry, x, y)
}

// ### Telling specimens apart

spec fn are_told_apart(a: Evidence?, b: Evidence?) -> Bool {
  a is some(first) and b is some(second) and are_two_animals(first, second)
}

// Two specimens are from two animals exactly when a sure piece of each says so.
proof fn told_apart_by_pieces(a: Specimen, b: Specimen) {
  require rests_on_sure_pieces(a.evidence, a.pieces), suits_sure_pieces(a.evidence, a.pieces)
  require rests_on_sure_pieces(b.evidence, b.pieces), suits_sure_pieces(b.evidence, b.pieces)

  claim are_told_apart(a.evidence, b.evidence) == any mine in a.pieces {
    any theirs in b.pieces {
      are_told_apart(mine.find.description.evidence(), theirs.find.description.evidence())
    }
  }
}

// ### The true herd

spec fn owner(herd: [Carcass], number: FieldNumber) -> Int {
  herd.find_where(carcass => carcass.finds.has(number)) else -1
}

proof fn one_carcass_is_counted_once(quarry: Quarry, carcass: Carcass, i: Int, j: Int) {
  require could_be_one_animal(carcass, quarry.inventory)
  require 0 <= j < i < quarry.minimum.animals()

  claim not (carcass.finds.has(quarry.minimum.specimens[i].lead)
    and carcass.finds.has(quarry.minimum.specimens[j].lead))

  (first, second) = (quarry.minimum.specimens[i], quarry.minimum.specimens[j])
  (a, b) = (specimen_of(quarry, first), specimen_of(quarry, second))
  if carcass.finds.has(first.lead) and carcass.finds.has(second.lead) {
    prove every piece in a.pieces { carcass.finds.has(piece.number) }
    prove every piece in b.pieces { carcass.finds.has(piece.number) }
    prove every piece in a.pieces { not b.has(piece.number) }
    prove every mine in a.pieces {
      every theirs in b.pieces {
        not are_told_apart(mine.find.description.evidence(), theirs.find.description.evidence())
      }
    } by {
      prove quarry.inventory.sure_record(mine.number) == mine.find.description.evidence()
      prove quarry.inventory.sure_record(theirs.number) == theirs.find.description.evidence()
      prove mine.number != theirs.number
      if mine.find.description.evidence() is some(x)
          and theirs.find.description.evidence() is some(y) {
        prove could_leave_both(carcass.animal, x, y)
      }
    }

    told_apart_by_pieces(a, b)
  }
}

// ### Doubt

proof fn same_fits_keep_a_bone(one: Quarry, other: Quarry, a: FieldNumber, b: FieldNumber) {
  require one.inventory.fits == other.inventory.fits, other.inventory.sure_record(a) is not none

  claim if are_one_bone(one, a, b) { are_one_bone(other, a, b) }

  some(mine) =
    one.specimens.first_where(specimen => specimen.has(a) and specimen.has(b)) else return
  theirs = specimen_with(other, a)
  group: List<FieldNumber> = theirs.pieces.map(piece => piece.number)
  prove every number: FieldNumber { group.has(number) == theirs.has(number) }
  prove not splits_a_fit(group, one.inventory.fits)
}

proof fn same_fits_never_raise(before: Quarry, after: Quarry) {
  require after.inventory.is_no_surer_than(before.inventory)
  require after.inventory.fits == before.inventory.fits

  claim after.minimum.animals() <= before.minimum.animals()

  prove every a: FieldNumber {
    every b: FieldNumber {
      if after.inventory.sure_record(a) is not none and after.inventory.sure_record(b) is not none {
        are_one_bone(after, a, b) == are_one_bone(before, a, b)
      }
    }
  } by {
    // The fits are the same, so no bone is joined, and none is parted.
    same_fits_keep_a_bone(after, before, a, b)
    same_fits_keep_a_bone(before, after, a, b)
  }

  doubt_never_raises(before, after)
}

// Each sure piece of a specimen was in the specimen that had its lead, and had the same record.
proof fn pieces_were_together(before: Quarry, after: Quarry, counted: SureSpecimen) {
  require after.inventory.is_no_surer_than(before.inventory), has_same_bones(before, after)
  require after.minimum.specimens.has(counted),
    before.inventory.sure_record(counted.lead) is not none

  claim every piece in specimen_of(after, counted).pieces {
    if piece.find.description.is_sure() {
      any was in specimen_with(before, counted.lead).pieces {
        was.find.description.evidence() == piece.find.description.evidence()
      }
    }
  }

  (now, then) = (specimen_of(after, counted), specimen_with(before, counted.lead))
  lead_is_sure(after, counted)
  prove every piece in now.pieces {
    if piece.find.description.is_sure() {
      then.has(piece.number)
        and before.inventory.sure_record(piece.number) == piece.find.description.evidence()
    }
  } by {
    prove after.inventory.sure_record(piece.number) == piece.find.description.evidence()
    prove are_one_bone(after, counted.lead, piece.number)
    prove are_one_bone(before, counted.lead, piece.number)
  }
}

proof fn were_apart_before(
  before: Quarry,
  after: Quarry,
  first: SureSpecimen,
  second: SureSpecimen,
) {
  require after.inventory.is_no_surer_than(before.inventory), has_same_bones(before, after)
  require after.minimum.specimens.has(first), before.inventory.sure_record(first.lead) is not none
  require after.minimum.specimens.has(second), before.inventory.sure_record(second.lead) is not none
  require first.lead != second.lead, are_two_animals(first.evidence, second.evidence)

  claim sure_specimen_with(before, first.lead).lead != sure_specimen_with(before, second.lead).lead
  claim are_two_animals(
    sure_specimen_with(before, first.lead).evidence,
    sure_specimen_with(before, second.lead).evidence,
  )

  (a, b) = (specimen_of(after, first), specimen_of(after, second))
  (was_a, was_b) = (specimen_with(before, first.lead), specimen_with(before, second.lead))
  lead_is_sure(after, first)
  lead_is_sure(after, second)
  prove not are_one_bone(after, first.lead, second.lead)

  prove not are_one_bone(before, first.lead, second.lead)
  one_specimen_has_it(before, was_a, was_b, sure_specimen_with(before, first.lead).lead)
  prove are_told_apart(was_a.evidence, was_b.evidence) by {
    pieces_were_together(before, after, first)
    pieces_were_together(before, after, second)
    told_apart_by_pieces(a, b)

    // The two pieces that tell them apart now did so before.
    told_apart_by_pieces(was_a, was_b)
  }
}

// ### Fits

spec fn only_adds_fits(before: Quarry, after: Quarry) -> Bool {
  identical(after.inventory.finds, before.inventory.finds)
    and adds_none(before.specimens, after.specimens)
    and every fit in before.inventory.fits { after.inventory.has_fit(fit.first, fit.second) }
}

proof fn more_fits_never_lower(before: Quarry, after: Quarry) {
  require only_adds_fits(before, after)

  claim after.minimum.animals() >= before.minimum.animals()

  // The specimens that were counted are now in bones that are all from different animals.
  counted = before.minimum.specimens
  prove every one in counted { after.inventory.sure_record(one.lead) is not none } by {
    lead_is_sure(before, one)
  }

  later: List<SureSpecimen> = counted.map(one => sure_specimen_with(after, one.lead))
  prove every i in 0..counted.size {
    every j in 0..i {
      later[i].lead != later[j].lead and are_two_animals(later[i].evidence, later[j].evidence)
    }
  } by {
    are_still_apart(before, after, counted[i], counted[j])
  }

  prove are_apart(later)
  prove later.all(one => after.sure_specimens().has(one))
}

proof fn pieces_stay_together(before: Quarry, after: Quarry, counted: SureSpecimen) {
  require only_adds_fits(before, after)
  require before.minimum.specimens.has(counted),
    after.inventory.sure_record(counted.lead) is not none

  claim every piece in specimen_of(before, counted).pieces {
    specimen_with(after, counted.lead).pieces.has(piece)
  }

  (then, now) = (specimen_of(before, counted), specimen_with(after, counted.lead))
  group: List<FieldNumber> = now.pieces.map(piece => piece.number)
  prove every number: FieldNumber { group.has(number) == now.has(number) }
  prove not splits_a_fit(group, before.inventory.fits)
  prove every piece in then.pieces { now.has(piece.number) }
}

// Two pieces that have just become one bone share no part, and agree in all else.
proof fn joined_pieces_agree(before: Quarry, after: Quarry, bone: Specimen, a: Piece, b: Piece) {
  require adds_none(before.specimens, after.specimens), after.specimens.has(bone)
  require bone.pieces.has(a), bone.pieces.has(b)
  require a.number != b.number, not are_one_bone(before, a.number, b.number)

  claim not are_told_apart(a.find.description.evidence(), b.find.description.evidence())

  prove not have_a_part_in_common(a, b)
}

proof fn are_still_apart(before: Quarry, after: Quarry, first: SureSpecimen, second: SureSpecimen) {
  require only_adds_fits(before, after)
  require before.minimum.specimens.has(first), after.inventory.sure_record(first.lead) is not none
  require before.minimum.specimens.has(second), after.inventory.sure_record(second.lead) is not none
  require first.lead != second.lead, are_two_animals(first.evidence, second.evidence)

  claim sure_specimen_with(after, first.lead).lead != sure_specimen_with(after, second.lead).lead
  claim are_two_animals(
    sure_specimen_with(after, first.lead).evidence,
    sure_specimen_with(after, second.lead).evidence,
  )

  (was_a, was_b) = (specimen_of(before, first), specimen_of(before, second))
  (a, b) = (specimen_with(after, first.lead), specimen_with(after, second.lead))
  pieces_stay_together(before, after, first)
  pieces_stay_together(before, after, second)
  told_apart_by_pieces(was_a, was_b)
  prove are_told_apart(a.evidence, b.evidence) by { told_apart_by_pieces(a, b) }

  // The two pieces that told them apart can't have become one bone.
  prove every mine in was_a.pieces {
    every theirs in was_b.pieces {
      if are_told_apart(mine.find.description.evidence(), theirs.find.description.evidence()) {
        a != b
      }
    }
  } by {
    are_two_bones(before, was_a, was_b, mine.number, theirs.number)
    if a == b { joined_pieces_agree(before, after, a, mine, theirs) }
  }

  one_specimen_has_it(after, a, b, sure_specimen_with(after, first.lead).lead)
}

// ### Sheets that renumber nothing

proof fn pieces_keep_their_numbers(quarry: Quarry, later: Inventory) {
  require identical(later.finds, quarry.inventory.finds)

  claim quarry.specimens.map(one => one.renumbered(later)) == quarry.specimens

  prove every one in quarry.specimens { one.renumbered(later) == one } by {
    prove every piece in one.pieces { later.present_number(piece.number) == piece.number }
  }
}

proof fn members_keep_their_numbers(quarry: Quarry) {
  claim every skeleton in quarry.skeletons {
    every member in skeleton.members { member.renumbered(quarry.inventory) == member }
  }

  prove every one in quarry.sure_specimens() { quarry.inventory.finds.has(one.lead) } by {
    prove specimen_of(quarry, one).has(one.lead)
  }
}
