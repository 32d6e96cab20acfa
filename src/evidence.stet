// The rule that the count rests on: when two bones can't be from one animal.
import ./anatomy { Bone, Parts, Side }
import ./sizes { SizeRange }

// What's known for sure about one bone.
pub data Evidence { species: Text, bone: Bone, side: Side, size: SizeRange, parts: Parts }
  where bone.can_have(side)

// A bone and a side of which an animal has just one, such as its left femur.
pub data Slot { bone: Bone, side: Side }

// Returns none for a rib, a tooth or any other bone that an animal has many of.
pub fn Evidence.slot(self) -> Slot? {
  if @bone.kind is :many { none } else { Slot { bone: @bone, side: @side } }
}

pub type Conflict = species | size | same_part

// Returns why the two bones can't be from one animal, or none if they could be.
pub fn conflict(a: Evidence, b: Evidence) -> Conflict? {
  // Two bones are only told apart if no animal could have left both.
  claim every animal: Animal {
    if could_leave_both(animal, a, b) { result is none }
  }

  // And they always are, if none could.
  claim if result is none {
    could_leave_both(Animal { species: a.species, length: max(a.size.low, b.size.low) }, a, b)
  }

  if a.species != b.species { return :species }
  if not a.size.overlaps(b.size) { return :size }
  if a.slot() is some(slot) and b.slot() == slot and a.parts.overlaps(b.parts) { return :same_part }
  none
}

pub fn are_two_animals(a: Evidence, b: Evidence) -> Bool { conflict(a, b) is not none }

pub data Animal { species: Text, length: Int }

spec fn could_leave(animal: Animal, evidence: Evidence) -> Bool {
  evidence.species == animal.species and evidence.size.low <= animal.length <= evidence.size.high
}

// An animal has each part of each bone once, except for the bones that it has many of.
pub spec fn could_leave_both(animal: Animal, a: Evidence, b: Evidence) -> Bool {
  is_same_bone = a.bone == b.bone and a.side == b.side and a.bone.kind != :many
  has_part_twice = is_same_bone and any part in 1..6 { a.parts.has(part) and b.parts.has(part) }
  could_leave(animal, a) and could_leave(animal, b) and not has_part_twice
}
