// What the count means for the crew, proved of every quarry from the records of its finds.
part proofs/guarantees

import ./changes { count_of, keeps_listed, no_species_does_better, was_listed }
import ./evidence { Animal, Evidence, are_two_animals, could_leave_both }
import ./inventory { Inventory, differ_only_in_numbers, keeps_numbers, numbers_stay_apart }
import ./minimum { are_apart }
import ./names { FieldNumber }
import ./quarry { Quarry }
import ./shared_parts { adds_none, have_a_part_in_common, share_a_part }
import ./sheet { Sheet }
import ./skeleton { Member }
import ./specimens {
  Piece, Specimen, SureSpecimen, are_in_order, rests_on_sure_pieces, splits_a_fit,
  suits_sure_pieces,
}

// Once a sheet is accepted, any quarry that still has it refuses the same text. No sheet makes a
// quarry forget an earlier one, and so that goes for every later evening.
pub proof fn no_sheet_is_accepted_twice(quarry: Quarry, first: Sheet, later: Quarry, next: Sheet) {
  claim if quarry.after(first) returns after { after.sheets.has(first.text) }
  claim if later.sheets.has(first.text) and later.after(next) returns after {
    next.text != first.text and after.sheets.has(first.text)
  }
}

// The counted specimens are different bones: no piece is in two of them.
pub proof fn counts_no_piece_twice(quarry: Quarry, i: Int, j: Int, number: FieldNumber) {
  require 0 <= j < i < quarry.minimum.animals()
  require quarry.minimum.specimens[i].numbers.has(number)

  claim not quarry.minimum.specimens[j].numbers.has(number)
}

// An animal that really lies in the quarry, and the finds that came from it.
pub data Carcass { animal: Animal, finds: List<FieldNumber> }

// The records are right about this herd. The uncertain finds may be described in any way at all.
pub spec fn could_have_left(herd: [Carcass], inventory: Inventory) -> Bool {
  (every number, _ in inventory.finds {
    if inventory.sure_record(number) is not none {
      any carcass in herd { carcass.finds.has(number) }
    }
  }) and every carcass in herd { could_be_one_animal(carcass, inventory) }
}

pub spec fn could_be_one_animal(carcass: Carcass, inventory: Inventory) -> Bool {
  not splits_a_fit(carcass.finds, inventory.fits) and every a in carcass.finds {
    every b in carcass.finds {
      if a != b
          and inventory.sure_record(a) is some(first)
          and inventory.sure_record(b) is some(second) {
        could_leave_both(carcass.animal, first, second)
      }
    }
  }
}

// If the records are right, the true number of animals is never below the minimum.
pub proof fn herd_is_never_smaller(quarry: Quarry, herd: [Carcass]) {
  require could_have_left(herd, quarry.inventory)

  claim herd.size >= quarry.minimum.animals()

  counted = quarry.minimum.specimens
  prove every one in counted { quarry.inventory.sure_record(one.lead) is not none }
  prove every one in counted {
    0 <= owner(herd, one.lead) < herd.size and herd[owner(herd, one.lead)].finds.has(one.lead)
  }

  prove every i in 0..counted.size {
    every j in 0..i { owner(herd, counted[i].lead) != owner(herd, counted[j].lead) }
  } by {
    if owner(herd, counted[i].lead) == owner(herd, counted[j].lead) {
      one_carcass_is_counted_once(quarry, herd[owner(herd, counted[i].lead)], i, j)
    }
  }

  pigeonhole_in_range(counted, one => owner(herd, one.lead), 0, herd.size)
}

// An uncertain identification never raises the minimum, whether it's a new find or a correction.
pub proof fn doubtful_sheet_never_raises(quarry: Quarry, sheet: Sheet) {
  require sheet.lines.all(line => line.entry.says_nothing_sure())

  claim if quarry.after(sheet) returns next { next.minimum.animals() <= quarry.minimum.animals() }

  if quarry.after(sheet) returns next { same_fits_never_raise(quarry, next) }
}

// The same goes for any two quarries. The second may have any uncertain finds at all, fitted to
// anything, as long as that doesn't change which sure finds are one bone.
pub proof fn doubt_never_raises(before: Quarry, after: Quarry) {
  require after.inventory.is_no_surer_than(before.inventory)
  require has_same_bones(before, after)

  claim after.minimum.animals() <= before.minimum.animals()

  // The specimens that are counted afterwards were all from different animals before.
  counted = after.minimum.specimens
  prove every one in counted { before.inventory.sure_record(one.lead) is not none } by {
    lead_is_sure(after, one)
  }

  earlier: List<SureSpecimen> = counted.map(one => sure_specimen_with(before, one.lead))
  prove every i in 0..counted.size {
    every j in 0..i {
      earlier[i].lead != earlier[j].lead
        and are_two_animals(earlier[i].evidence, earlier[j].evidence)
    }
  } by {
    were_apart_before(before, after, counted[i], counted[j])
  }

  prove are_apart(earlier)
  prove earlier.all(one => before.sure_specimens().has(one))
}

// Taking back species changes no find's record, no fit and not the minimum.
pub proof fn undeclaring_changes_no_count(quarry: Quarry, sheet: Sheet) {
  require sheet.lines.all(line => line.entry is :undeclare(_))

  claim if quarry.after(sheet) returns next {
    identical(next.inventory.finds, quarry.inventory.finds)
      and next.inventory.fits == quarry.inventory.fits
      and next.minimum.animals() == quarry.minimum.animals()
  }

  if quarry.after(sheet) returns next {
    same_fits_never_raise(quarry, next)
    same_fits_never_raise(next, quarry)
  }
}

// A fit can't hide an animal. However mistaken its fits are, a sheet that has nothing else is
// either refused or leaves the minimum at least as high.
pub proof fn fits_never_lower(quarry: Quarry, sheet: Sheet) {
  require sheet.lines.all(line => line.entry is :fit(_, _))

  claim if quarry.after(sheet) returns next { next.minimum.animals() >= quarry.minimum.animals() }

  if quarry.after(sheet) returns next {
    pieces_keep_their_numbers(quarry, next.inventory)
    more_fits_never_lower(quarry, next)
  }
}

// Two quarries that had the same records and count, and are left with the same records, have the
// same specimens in their minimum. Their maps and skeletons may differ in any way at all.
pub proof fn map_never_changes_the_count(a: Quarry, b: Quarry, a_sheet: Sheet, b_sheet: Sheet) {
  require identical(a.inventory, b.inventory), a.minimum == b.minimum

  claim if a.after(a_sheet) returns next_a and b.after(b_sheet) returns next_b {
    if identical(next_a.inventory, next_b.inventory) { next_a.minimum == next_b.minimum }
  }
}

// A sheet of only places and reaches changes no specimen and not the minimum number, and leaves
// each specimen in its skeleton.
pub proof fn mapping_moves_nothing(quarry: Quarry, sheet: Sheet) {
  require sheet.lines.all(line => line.entry.only_maps())

  claim if quarry.after(sheet) returns next {
    next.specimens == quarry.specimens and next.minimum.animals() == quarry.minimum.animals()
  }

  claim if quarry.after(sheet) returns next {
    next.skeletons.size >= quarry.skeletons.size and every at, skeleton in quarry.skeletons {
      every member in skeleton.members { next.skeletons[at].members.has(member) }
    }
  }

  if quarry.after(sheet) returns next {
    // Neither count is higher than the other.
    same_fits_never_raise(quarry, next)
    same_fits_never_raise(next, quarry)
    members_keep_their_numbers(quarry)

    // Each member is still a specimen, so it stays where it was.
    prove every skeleton in quarry.skeletons {
      every member in skeleton.members {
        any one in next.sure_specimens() { Member.of(one) == member }
      }
    }
  }
}

// A sheet of only renumberings changes neither which pieces are one bone, nor the minimum or
// the specimens that show it, and leaves each specimen in its skeleton.
pub proof fn renumbering_changes_only_numbers(quarry: Quarry, sheet: Sheet) {
  require sheet.lines.all(line => line.entry is :renumber(_, _))

  claim if quarry.after(sheet) returns next { has_same_bones_renumbered(quarry, next) }
  claim if quarry.after(sheet) returns next {
    next.minimum.animals() == quarry.minimum.animals() and every counted in next.minimum.specimens {
      any was in quarry.minimum.specimens {
        next.inventory.present_number(was.lead) == counted.lead
      }
    }
  }

  claim if quarry.after(sheet) returns next {
    next.skeletons.size >= quarry.skeletons.size and every at, skeleton in quarry.skeletons {
      every member in skeleton.members {
        next.skeletons[at].members.has(member.renumbered(next.inventory))
      }
    }
  }

  if quarry.after(sheet) returns next {
    bones_are_renumbered(quarry, next)
    members_are_renumbered(quarry, next)
    new_numbers_never_lower(quarry, next)
    new_numbers_never_lower(next, quarry)
    listed_are_renumbered(quarry, next)
  }
}

pub spec fn has_same_bones_renumbered(before: Quarry, after: Quarry) -> Bool {
  every a, _ in before.inventory.finds {
    every b, _ in before.inventory.finds {
      are_one_bone(after, after.inventory.present_number(a), after.inventory.present_number(b))
        == are_one_bone(before, a, b)
    }
  }
}

pub spec fn has_same_bones(before: Quarry, after: Quarry) -> Bool {
  every a: FieldNumber {
    every b: FieldNumber {
      if after.inventory.sure_record(a) is not none and after.inventory.sure_record(b) is not none {
        are_one_bone(after, a, b) == are_one_bone(before, a, b)
      }
    }
  }
}

pub spec fn are_one_bone(quarry: Quarry, a: FieldNumber, b: FieldNumber) -> Bool {
  any specimen in quarry.specimens { specimen.has(a) and specimen.has(b) }
}
