// The words for describing a bone: which one it is, its side, and which parts of it survive.

// How many of a bone one animal has. Two bones of a `many` kind can always be from one animal.
pub type Kind = paired | single | many

pub table Bone | kind: Kind {
  premaxilla   | :paired
  maxilla      | :paired
  nasal        | :paired
  lacrimal     | :paired
  jugal        | :paired
  postorbital  | :paired
  squamosal    | :paired
  quadrate     | :paired
  dentary      | :paired
  surangular   | :paired
  angular      | :paired
  scapula      | :paired
  coracoid     | :paired
  humerus      | :paired
  radius       | :paired
  ulna         | :paired
  metacarpal1  | :paired
  metacarpal2  | :paired
  metacarpal3  | :paired
  metacarpal4  | :paired
  metacarpal5  | :paired
  ilium        | :paired
  ischium      | :paired
  pubis        | :paired
  femur        | :paired
  tibia        | :paired
  fibula       | :paired
  astragalus   | :paired
  calcaneum    | :paired
  metatarsal1  | :paired
  metatarsal2  | :paired
  metatarsal3  | :paired
  metatarsal4  | :paired
  metatarsal5  | :paired
  braincase    | :single
  predentary   | :single
  atlas        | :single
  axis         | :single
  sacrum       | :single
  furcula      | :single
  tooth        | :many
  vertebra     | :many
  rib          | :many
  chevron      | :many
  gastralium   | :many
  phalanx      | :many
  claw         | :many
  osteoderm    | :many
  other        | :many
}

pub table Side | text: Str {
  left         | "left"
  right        | "right"
  unsided      | "-"
}

// Without a side, two femurs would look like the same bone twice.
pub fn Bone.can_have(self, side: Side) -> Bool {
  match @kind {
    :paired => side != :unsided
    :single => side == :unsided
    :many => true
  }
}

// A bone is divided into fifths along its length. A piece has a part if more than half of that
// fifth survives, so two pieces of one bone never have the same part.
pub type Part = Int where 1 <= it <= 5

type PartBits = u8 where it < 32

// Part 1 is the lowest bit.
pub data Parts { bits: PartBits }

pub const no_parts = Parts { bits: 0 }
pub const whole = Parts { bits: 31 }

pub fn Parts.has(self, part: Part) -> Bool { ((@bits >> (part - 1)) & 1) == 1 }

pub fn Parts.overlaps(self, other: Parts) -> Bool {
  claim result == any part in 1..6 { @has(part) and other.has(part) }

  (@bits & other.bits) != 0
}

pub fn Parts.first_shared(self, other: Parts) -> Part? {
  claim (result is not none) == @overlaps(other)
  claim if result is some(part) { @has(part) and other.has(part) }

  if not @overlaps(other) { return none }
  (@bits & other.bits).trailing_zeros() + 1
}

// Whether a part of one is next to a part of the other.
pub fn Parts.touches(self, other: Parts) -> Bool {
  (((@bits << 1) | (@bits >> 1)) & other.bits) != 0
}

pub spec fn Parts.includes(self, other: Parts) -> Bool {
  every part in 1..6 {
    if other.has(part) { @has(part) }
  }
}

pub fn Parts.union(self, other: Parts) -> Parts {
  claim every part in 1..6 { result.has(part) == (@has(part) or other.has(part)) }

  Parts { bits: @bits | other.bits }
}

pub Parts is Shown {
  fn text(self) -> Text {
    if self == whole { return "whole" }
    if self == no_parts { return "-" }

    var runs = List<Text>(), first = 1
    for part in 1..=5 {
      if not @has(part) {
        first = part + 1
      } else if part == 5 or not @has(part + 1) {
        runs.push(if first == part { "{part}" } else { "{first}-{part}" })
      }
    }

    runs.join(",")
  }
}

pub Parts is FromText {
  // Reads "whole", "-", or parts and runs of parts, such as "1-3,5".
  fn read(text: Str) -> Parts? {
    if text.equals_no_case_ascii("whole") { return whole }
    if text == "-" { return no_parts }

    var parts = no_parts
    for run in text.split(',') {
      (from, to) = run.cut('-')
      first = try read_part(from)
      last = try read_part(to else from)
      if first > last { return none }
      for part in first..=last { parts = parts.union(Parts { bits: u8(1) << (part - 1) }) }
    }

    parts
  }
}

fn read_part(text: Str) -> Part? { Part.of(try text.parse_digits(10)) }

test "parts read back as they're printed" {
  parts = Parts { bits: u8(each(0..32)) }
  expect Parts.read("{parts}") == parts
}

test "parts are printed as runs" {
  expect Parts.read("5,2,1,3").map(parts => "{parts}") == "1-3,5"
  expect Parts.read("1-5") == whole
}

test "what isn't a list of parts is refused" {
  expect Parts.read(each("", "0", "6", "3-1", "1,", "1-", "-2", "1-2-3", "shaft")) is none
}
