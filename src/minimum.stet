// The minimum number of animals. It's never a bare number, but always the specimens that show it.
import ./evidence { are_two_animals }
import ./search
import ./specimens { SureSpecimen }

pub type Minimum { pub readonly specimens: List<SureSpecimen> }
  claim are_apart(@specimens)

// No two of the specimens could be from one animal. The evidence alone doesn't settle that, since a
// femur has the same parts as itself, so they also have to be different bones.
pub spec fn are_apart(specimens: [SureSpecimen]) -> Bool {
  every i in 0..specimens.size {
    every j in 0..i {
      specimens[i].lead != specimens[j].lead
        and are_two_animals(specimens[i].evidence, specimens[j].evidence)
    }
  }
}

// Returns none if two of the specimens could be from one animal.
pub fn Minimum.of(specimens: [SureSpecimen]) -> Minimum? {
  claim (result is not none) == are_apart(specimens)
  claim if result is some(minimum) { minimum.specimens == specimens }

  is_valid = every i in 0..specimens.size {
    every j in 0..i {
      specimens[i].lead != specimens[j].lead
        and are_two_animals(specimens[i].evidence, specimens[j].evidence)
    }
  }

  if is_valid { Minimum { specimens } } else { none }
}

pub fn Minimum.animals(self) -> Size { @specimens.size }

pub fn Minimum.of_species(self, species: Str) -> List<SureSpecimen> {
  specimens.of_species(@specimens, species)
}

// No set of these specimens that are all from different animals has more than this many.
pub spec fn show_at_most(specimens: [SureSpecimen], animals: Int) -> Bool {
  every others: List<SureSpecimen> {
    if are_apart(others) and others.all(one => specimens.has(one)) { others.size <= animals }
  }
}

// Finds the highest minimum that the specimens show, with as many preferred ones as it can have.
pub fn highest(specimens: [SureSpecimen], is_preferred: fn(SureSpecimen) -> Bool) -> Minimum {
  claim every counted in result.specimens { specimens.has(counted) }
  claim show_at_most(specimens, result.animals())

  bones = specimens.map(one => one.evidence)
  chosen = search.largest_apart(bones, at => is_preferred(specimens[at]))
  prove every others: List<SureSpecimen> {
    if are_apart(others) and others.all(one => specimens.has(one)) { others.size <= chosen.size }
  } by {
    picks: List<Size> = others.map(one => Size(specimens.find(one) else 0))
    prove every at, pick in picks { pick < specimens.size and specimens[pick] == others[at] }
    prove search.are_apart_at(bones, picks)
  }

  Minimum.of(chosen.map(at => specimens[at])) else panic("the search keeps its specimens apart")
}
