// What the crew and the laboratory say of one find, doubts included.
import json { Json }
import ./anatomy { Bone, Parts, Side }
import ./evidence { Evidence }
import ./sizes { SizeRange }

// These are written as "femur", "femur?" and "?".
pub type Guess<T> = sure(T) | doubtful(T) | unknown

fn Guess.written(self, name: fn(T) -> Text) -> Text {
  match self {
    :sure(value) => name(value)
    :doubtful(value) => "{name(value)}?"
    :unknown => "?"
  }
}

fn Guess.certainty(self) -> Int {
  match self {
    :sure(_) => 2
    :doubtful(_) => 1
    :unknown => 0
  }
}

pub data Description {
  species: Guess<Text>,
  bone: Guess<Bone>,
  side: Guess<Side>,
  size: SizeRange,
  parts: Parts,
} where side_suits(bone, side)

pub Description is Json

pub fn side_suits(bone: Guess<Bone>, side: Guess<Side>) -> Bool {
  :sure(known) = bone else return true
  if side is :sure(given) { known.can_have(given) } else { known.kind != :single }
}

pub spec fn Description.is_sure(self) -> Bool {
  @species is :sure(_) and @bone is :sure(_) and @side is :sure(_)
}

// Higher means that more of the identification is known.
pub fn Description.certainty(self) -> Int {
  @species.certainty() + @bone.certainty() + @side.certainty()
}

// This is the only way from a description to the count, and any doubt closes it.
pub fn Description.evidence(self) -> Evidence? {
  claim (result is not none) == @is_sure()
  claim if result is some(known) { self == Description.of(known) }

  (:sure(species), :sure(bone), :sure(side)) = (@species, @bone, @side) else return none
  Evidence { species, bone, side, size: @size, parts: @parts }
}

pub fn Description.of(known: Evidence) -> Description {
  Description {
    species: :sure(known.species),
    bone: :sure(known.bone),
    side: :sure(known.side),
    size: known.size,
    parts: known.parts,
  }
}

// The five columns, as on a sheet.
pub fn Description.columns(self) -> List<Text> {
  [
    @species.written(species => species),
    @bone.written(bone => bone.name),
    @side.written(side => side.text),
    "{@size}",
    "{@parts}",
  ]
}

pub Description is Shown {
  fn text(self) -> Text { @columns().join(" ") }
}

pub type Field = species | bone | side | size

// Returns what rules out that two finds are pieces of one bone. A doubtful guess rules out nothing.
pub fn disagreement(a: Description, b: Description) -> Field? {
  if a.bone is :sure(mine) and b.bone is :sure(theirs) and mine != theirs { return :bone }
  if (a.side, b.side) is (:sure(:left), :sure(:right)) | (:sure(:right), :sure(:left)) {
    return :side
  }

  if a.species is :sure(mine) and b.species is :sure(theirs) and mine != theirs { return :species }
  if not a.size.overlaps(b.size) { return :size }
  none
}

// The values to replace in a description.
pub data Correction {
  species: Guess<Text>? = none,
  bone: Guess<Bone>? = none,
  side: Guess<Side>? = none,
  size: SizeRange? = none,
  parts: Parts? = none,
}

pub spec fn Correction.has_doubt(self) -> Bool {
  @species is some(:doubtful(_) | :unknown)
    or @bone is some(:doubtful(_) | :unknown)
    or @side is some(:doubtful(_) | :unknown)
}

pub data WrongSide { is_paired: Bool }

pub WrongSide is Shown {
  fn text(self) -> Text {
    if @is_paired {
      "that bone needs a side: left, right, or ? if you can't tell"
    } else {
      "that bone is on the midline, so its side is -"
    }
  }
}

pub fn Description.corrected(self, correction: Correction) -> Description {
  claim if succeeds and correction.has_doubt() { not result.is_sure() }

  bone = correction.bone else @bone
  side = correction.side else @side
  if not side_suits(bone, side) {
    fail WrongSide { is_paired: bone is :sure(known) and known.kind == :paired }
  }

  Description {
    species: correction.species else @species,
    bone,
    side,
    size: correction.size else @size,
    parts: correction.parts else @parts,
  }
}
