// A slow, plain quarry, written from the spec's words. It uses none of the program's code.
import random

// How the species, the bone or the side is written: as "femur", "femur?" or "?".
pub type Mark = sure | doubted | unknown

pub data ModelFind {
  species: Text,
  bone: Text,
  side: Text,
  // The ends of the range in metres, if there's an estimate.
  size: (Int, Int)?,
  parts: List<Int>,
  // For the species, the bone and the side, in that order.
  marks: List<Mark> = [:sure, :sure, :sure],
  is_withdrawn: Bool = false,
}

// Few values are used, so that finds often duplicate or fit each other.
pub fn random_find(edit rng: random.Rng) -> ModelFind {
  bone: Text = ["femur", "femur", "femur", "femur", "sacrum", "rib"][rng.below(6)]
  has_no_side = bone == "sacrum" or (bone == "rib" and rng.below(2) == 0)
  low = 1 + rng.below(5)
  find = ModelFind {
    species: if rng.below(8) == 0 { "B" } else { "A" },
    bone,
    side: if has_no_side { "-" } else if rng.below(6) == 0 { "right" } else { "left" },
    size: if rng.below(8) == 0 { none } else { (low, low + rng.below(6)) },
    parts: random_parts(edit rng),
  }

  if rng.below(5) == 0 { find.with_doubts(edit rng) } else { find }
}

fn random_parts(edit rng: random.Rng) -> List<Int> {
  first = 1 + rng.below(5)
  match rng.below(10) {
    0 => []
    1 => [1, 2, 3, 4, 5]
    2 | 3 => List.filled_by(1 + rng.below(6 - first), at => first + at)
    4 | 5 | 6 => [first, 1 + rng.below(5)]
    else => [first]
  }
}

// Doubts one or two more of the species, the bone and the side.
pub fn ModelFind.with_doubts(self, edit rng: random.Rng) -> ModelFind {
  var find = copy self
  for _ in 0..=rng.below(2) {
    // A sure sacrum has no side to doubt.
    has_side = @bone != "sacrum" or find.marks[1] != :sure
    at = rng.below(if has_side { 3 } else { 2 })
    find.marks[at] = if rng.below(2) == 0 { :doubted } else { :unknown }
  }

  find
}

pub fn ModelFind.is_sure(self) -> Bool { @marks.all(mark => mark == :sure) }

// The five values, as they're written on a sheet.
pub fn ModelFind.words(self) -> List<Text> {
  var words: List<Text> = [@species, @bone, @side]
  for at, mark in @marks {
    if mark == :doubted { words[at].add("?") }
    if mark == :unknown { words[at] = "?" }
  }

  words.push(if @size is some((low, high)) { "{low}-{high}m" } else { "-" })
  words.push(written_parts(@parts))
  words
}

pub fn written_parts(parts: [Int]) -> Text {
  is_run = every at in 1..parts.size { parts[at] == parts[at - 1] + 1 }
  match parts {
    [] => "-"
    [1, 2, 3, 4, 5] => "whole"
    [first, _, ..] if is_run => "{first}-{first + parts.size - 1}"
    else => parts.map(part => "{part}").join(",")
  }
}

fn differ_in_size(a: ModelFind, b: ModelFind) -> Bool {
  (some((a_low, a_high)), some((b_low, b_high))) = (a.size, b.size) else return false
  a_high < b_low or b_high < a_low
}

test "the random finds are written in every way that a sheet allows" {
  var rng = random.new(1)
  drawn = List.filled_by(500, _ => random_find(edit rng).words())
  for (column, word) in [
    (0, "?"),
    (0, "A?"),
    (1, "?"),
    (1, "femur?"),
    (2, "?"),
    (2, "left?"),
    (2, "-?"),
    (3, "-"),
    (3, "2-2m"),
    (4, "-"),
    (4, "whole"),
    (4, "2-4"),
    (4, "3,1"),
  ] {
    expect drawn.any(words => words[column] == word)
  }

  for side in ["-", "left"] {
    expect drawn.any(words => words[1] == "rib" and words[2] == side)
  }
}

// A find's number is its position.
pub data Model { finds: List<ModelFind> = [], fits: List<(Int, Int)> = [] }

// The finds that stand in the way of taking back a species.
pub fn Model.finds_surely_of(self, species: Str) -> List<Int> {
  List.filled_by(@finds.size, at => at).filter(at => {
    not @finds[at].is_withdrawn and @finds[at].words()[0] == species
  })
}

// The pieces of the bone that this one belongs to, in order.
pub fn Model.bone_of(self, piece: Int) -> List<Int> {
  var pieces: List<Int> = [piece]
  for _ in @fits {
    for (a, b) in @fits {
      if pieces.has(a) { pieces.push_unique(b) }
      if pieces.has(b) { pieces.push_unique(a) }
    }
  }

  pieces.sorted()
}

pub fn Model.has_contradiction(self) -> Bool {
  any a in 0..@finds.size { @bone_of(a).any(b => contradict(@finds[a], @finds[b])) }
}

// Whether these are two pieces of one bone with a part in common.
fn Model.share_a_part(self, a: Int, b: Int) -> Bool {
  a != b and @bone_of(a).has(b) and @finds[a].parts.any(part => @finds[b].parts.has(part))
}

// Returns the pairs of pieces that share a part, and didn't in the other model.
pub fn Model.newly_sharing(self, was: Model) -> List<(Int, Int)> {
  var pairs = List<(Int, Int)>()
  for a in 0..@finds.size {
    for b in @bone_of(a) {
      if @share_a_part(a, b) and not was.share_a_part(a, b) { pairs.push((a, b)) }
    }
  }

  pairs
}

// Returns the parts that no piece of this one's bone has.
pub fn Model.missing_parts(self, piece: Int) -> List<Int> {
  [1, 2, 3, 4, 5].filter(part => not @bone_of(piece).any(at => @finds[at].parts.has(part)))
}

fn contradict(a: ModelFind, b: ModelFind) -> Bool {
  differs = [
    a.species != b.species,
    a.bone != b.bone,
    a.side != b.side and a.side != "-" and b.side != "-",
  ]
  differ_in_size(a, b) or any at in 0..3 {
    differs[at] and a.marks[at] == :sure and b.marks[at] == :sure
  }
}

pub fn Model.sure_pieces(self, piece: Int) -> List<ModelFind> {
  @bone_of(piece).map(at => @finds[at]).filter(find => find.is_sure() and not find.is_withdrawn)
}

// The uncertain finds that are fitted to a sure one, in the order of entry.
pub fn Model.left_out(self) -> List<Int> {
  List
    .filled_by(@finds.size, at => at)
    .filter(at => not @finds[at].is_sure() and not @sure_pieces(at).is_empty())
}

// Whether no animal could have left the bones that these two pieces belong to.
pub fn Model.are_two_animals(self, first: Int, second: Int) -> Bool {
  not @bone_of(first).has(second) and @sure_pieces(first).any(a => @sure_pieces(second).any(b => {
    a.species != b.species
      or differ_in_size(a, b)
      or (a.bone == b.bone
        and a.side == b.side
        and a.bone != "rib"
        and a.parts.any(part => b.parts.has(part)))
  }))
}

// Whether the bones that these two pieces belong to could be fragments of one bone.
pub fn Model.might_join(self, first: Int, second: Int) -> Bool {
  (mine, theirs) = (@bone_of(first), @bone_of(second))
  my_parts = Set.of(mine.flat_map(at => @finds[at].parts))
  their_parts = Set.of(theirs.flat_map(at => @finds[at].parts))
  mine != theirs
    and my_parts.size < 5
    and their_parts.size < 5
    and not my_parts.has_any(their_parts)
    and not mine.any(a => theirs.any(b => contradict(@finds[a], @finds[b])))
}

// The most specimens of which no two could be one animal, by trying every set.
pub fn Model.minimum(self) -> Int {
  @most_apart(List.filled_by(@finds.size, at => at).filter(at => not @sure_pieces(at).is_empty()))
}

pub fn Model.most_apart(self, pieces: [Int]) -> Int {
  var most = 0
  for at, piece in pieces {
    most =
      max(most, 1 + @most_apart(pieces[at + 1..].filter(other => @are_two_animals(piece, other))))
  }

  most
}

// A quarry before and after a sheet. Each bone is given by one of its pieces.
pub data ModelEvening { was: Model, now: Model }

pub fn ModelEvening.has_new_find(self, bone: Int) -> Bool {
  @now.bone_of(bone).any(piece => piece >= @was.finds.size)
}

// The earlier finds and then the later ones, so that bones from the two times can be compared.
fn ModelEvening.side_by_side(self) -> Model {
  shift = @was.finds.size
  Model {
    finds: @was.finds + @now.finds,
    fits: @was.fits + @now.fits.map(((a, b)) => (a + shift, b + shift)),
  }
}

// The pieces of this bone that were in a sure bone of its species before the sheet.
fn ModelEvening.as_it_was(self, bone: Int) -> List<Int> {
  species = @now.sure_pieces(bone)[0].species
  @now.bone_of(bone).filter(piece => {
    piece < @was.finds.size and @was.sure_pieces(piece).any(find => find.species == species)
  })
}

// How many animals are shown by these bones as they are, along with those as they were. A bone that
// was split is only put together again if none of it is among these.
pub fn ModelEvening.show(self, these: [Int], those: [Int]) -> Int {
  earlier = those.flat_map(bone => @as_it_was(bone)).filter(piece => {
    not these.any(bone => @was.bone_of(piece).any(other => @now.bone_of(bone).has(other)))
  })

  @side_by_side().most_apart(these.map(bone => bone + @was.finds.size) + earlier)
}

// The same, but a bone that was split may stand beside its own pieces.
pub fn ModelEvening.show_at_best(self, these: [Int], those: [Int]) -> Int {
  earlier = those.flat_map(bone => @as_it_was(bone))
  @side_by_side().most_apart(these.map(bone => bone + @was.finds.size) + earlier)
}

// A sure fragment with a narrow size, so that a small change to it often matters.
pub fn random_fragment(edit rng: random.Rng) -> ModelFind {
  low = 1 + rng.below(7)
  ModelFind {
    species: if rng.below(12) == 0 { "B" } else { "A" },
    bone: if rng.below(3) == 0 { "rib" } else { "femur" },
    side: "left",
    size: (low, low + rng.below(3)),
    parts: [1 + rng.below(3)],
  }
}

// Places and the reach are in whole metres, on a grid that's small enough for many ties.
pub data ModelMap { places: Map<Int, (Int, Int)> = Map(), reach: Int = 5 }

// The square of the distance between two sets of pieces.
pub fn ModelMap.between(self, these: [Int], those: [Int]) -> Int? {
  var squares = List<Int>()
  for (x, y) in these.filter_map(piece => @places.get(piece)) {
    for (u, v) in those.filter_map(piece => @places.get(piece)) {
      squares.push((x - u).pow(2) + (y - v).pow(2))
    }
  }

  squares.min()
}

// Returns the positions of the groups that are within reach of these pieces, nearest first.
pub fn ModelMap.within_reach(self, pieces: [Int], groups: [List<Int>]) -> List<Int> {
  var found = List<Int>()
  for square in 0..=@reach * @reach {
    for at, group in groups {
      if @between(pieces, group) == square { found.push(at) }
    }
  }

  found
}

// The ends of the range of sizes that suits all these pieces, in metres.
pub fn Model.size_of(self, pieces: [Int]) -> (Int, Int) {
  sizes = pieces.filter(at => @finds[at].is_sure()).filter_map(at => @finds[at].size)
  (sizes.map(size => size.0).max() else 0, sizes.map(size => size.1).min() else 1_000_000)
}

// Returns the position of the skeleton that a new find joins, given the pieces that each one has.
pub fn Model.skeleton_for(self, find: Int, skeletons: [List<Int>], map: ModelMap) -> Int? {
  var able = List.filled_by(skeletons.size, at => at).filter(at => {
    not skeletons[at].is_empty() and not skeletons[at].any(piece => @are_two_animals(find, piece))
  })

  if map.places.has(find) {
    if map.within_reach([find], skeletons).first_where(at => able.has(at)) is some(at) { return at }
    able.retain(at => not skeletons[at].any(piece => map.places.has(piece)))
  }

  able.min_by(at => {
    (was, now) = (@size_of(skeletons[at]), @size_of(skeletons[at] + [find]))
    (now.0 - was.0 + was.1 - now.1, at)
  })
}

// The numbers that each find has had, by its position in the order of entry. The last is its own.
pub data ModelNumbers { had: List<List<Text>> = [] }

pub fn ModelNumbers.of(self, find: Int) -> Text { @had[find].last() else panic("it has a number") }

pub fn ModelNumbers.may_give(self, find: Int, number: Str) -> Bool {
  number != @of(find)
    and every other in 0..@had.size { other == find or not @had[other].has(number) }
}
