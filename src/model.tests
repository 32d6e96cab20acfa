// A slow, plain quarry, written from the spec's words. It uses none of the program's code.
import random

pub data ModelFind {
  species: Text,
  bone: Text,
  side: Text,
  low: Int,
  high: Int,
  parts: List<Int>,
  // Which of the species, the bone and the side has a question mark, if any.
  doubt: Int?,
  is_withdrawn: Bool = false,
}

// Few values are used, so that finds often duplicate or fit each other.
pub fn random_find(edit rng: random.Rng) -> ModelFind {
  bone: Text = ["femur", "femur", "femur", "femur", "sacrum", "rib"][rng.below(6)]
  low = 1 + rng.below(5)
  first = 1 + rng.below(5)
  ModelFind {
    species: if rng.below(8) == 0 { "B" } else { "A" },
    bone,
    side: if bone == "sacrum" { "-" } else if rng.below(6) == 0 { "right" } else { "left" },
    low,
    high: low + rng.below(6),
    parts: if rng.below(2) == 0 { [first] } else { [first, 1 + rng.below(5)] },
    doubt: if rng.below(5) == 0 {
      rng.below(if bone == "sacrum" { 2 } else { 3 })
    } else {
      none
    },
  }
}

// The five values, as they're written on a sheet.
pub fn ModelFind.words(self) -> List<Text> {
  var words: List<Text> = [
    @species,
    @bone,
    @side,
    "{@low}-{@high}m",
    @parts.map(part => "{part}").join(","),
  ]
  if @doubt is some(at) { words[at].add("?") }
  words
}

// A find's number is its position.
pub data Model { finds: List<ModelFind> = [], fits: List<(Int, Int)> = [] }

// The pieces of the bone that this one belongs to, in order.
pub fn Model.bone_of(self, piece: Int) -> List<Int> {
  var pieces: List<Int> = [piece]
  for _ in @fits {
    for (a, b) in @fits {
      if pieces.has(a) { pieces.push_unique(b) }
      if pieces.has(b) { pieces.push_unique(a) }
    }
  }

  pieces.sorted()
}

pub fn Model.has_contradiction(self) -> Bool {
  any a in 0..@finds.size { @bone_of(a).any(b => contradict(@finds[a], @finds[b])) }
}

fn contradict(a: ModelFind, b: ModelFind) -> Bool {
  differs = [
    a.species != b.species,
    a.bone != b.bone,
    a.side != b.side and a.side != "-" and b.side != "-",
  ]
  a.high < b.low
    or b.high < a.low
    or any at in 0..3 { differs[at] and a.doubt != at and b.doubt != at }
}

pub fn Model.sure_pieces(self, piece: Int) -> List<ModelFind> {
  @bone_of(piece).map(at => @finds[at]).filter(find => find.doubt is none and not find.is_withdrawn)
}

// Whether no animal could have left the bones that these two pieces belong to.
pub fn Model.are_two_animals(self, first: Int, second: Int) -> Bool {
  not @bone_of(first).has(second) and @sure_pieces(first).any(a => @sure_pieces(second).any(b => {
    a.species != b.species
      or a.high < b.low
      or b.high < a.low
      or (a.bone == b.bone
        and a.side == b.side
        and a.bone != "rib"
        and a.parts.any(part => b.parts.has(part)))
  }))
}

// The most specimens of which no two could be one animal, by trying every set.
pub fn Model.minimum(self) -> Int {
  @most_apart(List.filled_by(@finds.size, at => at).filter(at => not @sure_pieces(at).is_empty()))
}

fn Model.most_apart(self, pieces: [Int]) -> Int {
  var most = 0
  for at, piece in pieces {
    most =
      max(most, 1 + @most_apart(pieces[at + 1..].filter(other => @are_two_animals(piece, other))))
  }

  most
}
