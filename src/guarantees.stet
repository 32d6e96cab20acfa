// What the count means for the crew, proved of every quarry from the records of its finds.
import ./evidence { Animal, Evidence, are_two_animals, could_leave_both }
import ./inventory { Inventory }
import ./minimum
import ./names { FieldNumber }
import ./quarry { Quarry }
import ./specimens { Specimen, SureSpecimen, rests_on_sure_pieces, splits_a_fit, suits_sure_pieces }

// The counted specimens are different bones: no piece is in two of them.
pub proof fn counts_no_piece_twice(quarry: Quarry, i: Int, j: Int, number: FieldNumber) {
  require 0 <= j < i < quarry.minimum.animals()
  require quarry.minimum.specimens[i].numbers.has(number)

  claim not quarry.minimum.specimens[j].numbers.has(number)
}

// An animal that really lies in the quarry, and the finds that came from it.
pub data Carcass { animal: Animal, finds: List<FieldNumber> }

// What's on record about a find, unless it's uncertain or withdrawn.
pub spec fn sure_record(inventory: Inventory, number: FieldNumber) -> Evidence? {
  find = try inventory.finds.get(number)
  if find.withdrawn is none { find.description.evidence() } else { none }
}

// The records are right about this herd. The uncertain finds may be described in any way at all.
pub spec fn could_have_left(herd: [Carcass], inventory: Inventory) -> Bool {
  (every number, _ in inventory.finds {
    if sure_record(inventory, number) is not none {
      any carcass in herd { carcass.finds.has(number) }
    }
  }) and every carcass in herd { could_be_one_animal(carcass, inventory) }
}

pub spec fn could_be_one_animal(carcass: Carcass, inventory: Inventory) -> Bool {
  not splits_a_fit(carcass.finds, inventory.fits) and every a in carcass.finds {
    every b in carcass.finds {
      if a != b
          and sure_record(inventory, a) is some(first)
          and sure_record(inventory, b) is some(second) {
        could_leave_both(carcass.animal, first, second)
      }
    }
  }
}

// If the records are right, the true number of animals is never below the minimum.
pub proof fn herd_is_never_smaller(quarry: Quarry, herd: [Carcass]) {
  require could_have_left(herd, quarry.inventory)

  claim herd.size >= quarry.minimum.animals()

  counted = quarry.minimum.specimens
  prove every one in counted { sure_record(quarry.inventory, one.lead) is not none }
  prove every one in counted {
    0 <= owner(herd, one.lead) < herd.size and herd[owner(herd, one.lead)].finds.has(one.lead)
  }

  prove every i in 0..counted.size {
    every j in 0..i { owner(herd, counted[i].lead) != owner(herd, counted[j].lead) }
  } by {
    if owner(herd, counted[i].lead) == owner(herd, counted[j].lead) {
      one_carcass_is_counted_once(quarry, herd[owner(herd, counted[i].lead)], i, j)
    }
  }

  pigeonhole_in_range(counted, one => owner(herd, one.lead), 0, herd.size)
}

spec fn owner(herd: [Carcass], number: FieldNumber) -> Int {
  herd.find_where(carcass => carcass.finds.has(number)) else -1
}

proof fn one_carcass_is_counted_once(quarry: Quarry, carcass: Carcass, i: Int, j: Int) {
  require could_be_one_animal(carcass, quarry.inventory)
  require 0 <= j < i < quarry.minimum.animals()

  claim not (carcass.finds.has(quarry.minimum.specimens[i].lead)
    and carcass.finds.has(quarry.minimum.specimens[j].lead))

  (first, second) = (quarry.minimum.specimens[i], quarry.minimum.specimens[j])
  (a, b) = (specimen_of(quarry, first), specimen_of(quarry, second))
  if carcass.finds.has(first.lead) and carcass.finds.has(second.lead) {
    prove every piece in a.pieces { carcass.finds.has(piece.number) }
    prove every piece in b.pieces { carcass.finds.has(piece.number) }
    prove every piece in a.pieces { not b.has(piece.number) }
    prove every mine in a.pieces {
      every theirs in b.pieces {
        not are_told_apart(mine.find.description.evidence(), theirs.find.description.evidence())
      }
    } by {
      prove sure_record(quarry.inventory, mine.number) == mine.find.description.evidence()
      prove sure_record(quarry.inventory, theirs.number) == theirs.find.description.evidence()
      prove mine.number != theirs.number
      if mine.find.description.evidence() is some(x)
          and theirs.find.description.evidence() is some(y) {
        prove could_leave_both(carcass.animal, x, y)
      }
    }

    told_apart_by_pieces(a, b)
  }
}

spec fn specimen_of(quarry: Quarry, sure: SureSpecimen) -> Specimen {
  require quarry.specimens.any(one => one.if_sure() == sure)
  claim quarry.specimens.has(result) and result.if_sure() == sure
  claim result.has(sure.lead) and result.evidence == sure.evidence

  quarry.specimens[quarry.specimens.find_where(one => one.if_sure() == sure) else 0]
}

spec fn are_told_apart(a: Evidence?, b: Evidence?) -> Bool {
  a is some(first) and b is some(second) and are_two_animals(first, second)
}

// Two specimens are from two animals exactly when a sure piece of each says so.
proof fn told_apart_by_pieces(a: Specimen, b: Specimen) {
  require rests_on_sure_pieces(a.evidence, a.pieces), suits_sure_pieces(a.evidence, a.pieces)
  require rests_on_sure_pieces(b.evidence, b.pieces), suits_sure_pieces(b.evidence, b.pieces)

  claim are_told_apart(a.evidence, b.evidence) == any mine in a.pieces {
    any theirs in b.pieces {
      are_told_apart(mine.find.description.evidence(), theirs.find.description.evidence())
    }
  }
}
