// Suggests fragments that are worth trying against each other. A suggestion changes no count.
import ./anatomy { whole }
import ./description { Description, Guess, disagreement }
import ./quarry_map { Neighbour, QuarryMap }
import ./sizes { any_size }
import ./species_names { might_be_one_species }
import ./specimens { Specimen }

// Whether the two could be fragments of one bone, going by all that's sure about their pieces.
fn might_join(a: Specimen, b: Specimen) -> Bool {
  if a.parts.overlaps(b.parts) or a.parts == whole or b.parts == whole { return false }

  a.pieces.all(mine => b.pieces.all(theirs => {
    disagreement(mine.find.description, theirs.find.description) is none
      and mine.number != theirs.number
  }))
}

// Returns the stored specimens that might join this one. Those within reach come first, nearest
// first, and otherwise the likeliest do.
pub fn candidates(specimen: Specimen, stored: [Specimen], map: QuarryMap) -> List<Neighbour> {
  // The map has no say in which they are.
  claim every one in result {
    one.at < stored.size and might_join(specimen, stored[one.at])
  }

  claim every at, other in stored {
    if might_join(specimen, other) { result.any(one => one.at == at) }
  }

  here = map.places_of(specimen)
  all = likeliest_first(specimen, stored)
    .map(at => { Neighbour { at, distance: map.distance(here, stored[at]) } })

  map.within_reach(all) + all.filter(one => not map.reaches(one.distance))
}

// Returns the positions of the stored specimens that might join this one.
fn likeliest_first(specimen: Specimen, stored: [Specimen]) -> List<Size> {
  claim every at in result { at < stored.size and might_join(specimen, stored[at]) }
  claim every at, other in stored {
    if might_join(specimen, other) { result.has(at) }
  }

  var ranked = List<(Rank, Size)>()
  for at, other in stored {
    invariant every done in 0..at {
      if might_join(specimen, stored[done]) { ranked.any(one => one.1 == done) }
    }

    if might_join(specimen, other) { ranked.push((rank(specimen, other), at)) }
  }

  ranked.sorted().map(((_, at)) => at)
}

// Lower is likelier. It goes by the identifications, then by whether the breaks are side by side,
// and then by size.
type Rank = (Int, Bool, Int)

fn rank(a: Specimen, b: Specimen) -> Rank {
  (mine, theirs) = (a.best_description(), b.best_description())
  likeness = agreement(mine.species, theirs.species, (x, y) => might_be_one_species(x, y))
    + agreement(mine.bone, theirs.bone, (x, y) => x == y)
    + side_agreement(mine, theirs)
  (-likeness, not a.parts.touches(b.parts), size_gap(mine, theirs))
}

// Returns 1 if the guesses agree, -1 if they don't, and 0 if either is unknown.
fn agreement<T>(a: Guess<T>, b: Guess<T>, are_alike: fn(T, T) -> Bool) -> Int {
  (:sure(mine) | :doubtful(mine), :sure(theirs) | :doubtful(theirs)) = (a, b) else return 0
  if are_alike(mine, theirs) { 1 } else { -1 }
}

fn side_agreement(a: Description, b: Description) -> Int {
  score = agreement(a.side, b.side, (x, y) => x == y)
  if omits_side(a) or omits_side(b) { max(score, 0) } else { score }
}

// A rib or the like whose side is - may still be a left or a right one.
fn omits_side(description: Description) -> Bool {
  description.side is :sure(:unsided) | :doubtful(:unsided)
    and description.bone is :sure(bone) | :doubtful(bone)
    and bone.kind == :many
}

fn size_gap(a: Description, b: Description) -> Int {
  if a.size == any_size or b.size == any_size { return Int.max_value() }
  (a.size.middle() - b.size.middle()).abs()
}
