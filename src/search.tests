import random
import ./anatomy { Bone, Parts, Side }
import ./helpers { bone }
import ./sizes { SizeRange }

fn chosen_from(lines: [Str]) -> List<Size> {
  largest_apart(lines.map(line => bone(line)), _ => false)
}

expect chosen_from([]) == []

test "three pieces that overlap in pairs are three animals, though no part is in all of them" {
  expect chosen_from(["A femur left - 1,2", "A femur left - 2,3", "A femur left - 1,3"]).size == 3
}

test "small animals are counted by one bone, and large ones by another" {
  expect chosen_from([
    "A femur left 2-3m whole",
    "A rib - 1-12m whole",
    "A femur left 2-4m whole",
    "A tibia right 8-9m whole",
    "A tibia right 7-9m whole",
    "A tooth - 5-6m whole",
    "B tooth - 5-6m whole",
  ]) == [0, 2, 3, 4, 5, 6]
}

// The size and the number of preferred bones of the best set that extends `chosen`, by trying all.
fn best_by_trying(bones: [Evidence], from: Int, chosen: [Int]) -> (Int, Int) {
  var best: (Int, Int) = (chosen.size, chosen.count(at => at % 2 == 0))
  for next in from..bones.size {
    if chosen.all(at => are_two_animals(bones[at], bones[next])) {
      found = best_by_trying(bones, next + 1, chosen + [next])
      if found > best { best = found }
    }
  }

  best
}

// Most of the bones share a slot, since that's where the search has to choose.
fn random_bone(edit rng: random.Rng) -> Evidence {
  low = rng.below(10)
  Evidence {
    species: if rng.below(12) == 0 { "B" } else { "A" },
    bone: [Bone.femur, :femur, :femur, :femur, :femur, :tibia, :rib][rng.below(7)],
    side: if rng.below(8) == 0 { Side.right } else { Side.left },
    size: SizeRange { low, high: low + rng.below(8) },
    parts: Parts { bits: u8([1, 2, 3, 4, 5, 6, 12, 16, 24, rng.below(32)][rng.below(10)]) },
  }
}

test "the search does as well as trying every set" {
  var rng = random.new(u64(each(0..20)))
  for round in 0..100 {
    bones = List.filled_by(round % 25, _ => random_bone(edit rng))
    chosen = largest_apart(bones, at => at % 2 == 0)
    expect chosen.all(a => chosen.all(b => a == b or are_two_animals(bones[a], bones[b])))
    expect Set.of(chosen).size == chosen.size
    expect (chosen.size, chosen.count(at => at % 2 == 0)) == best_by_trying(bones, 0, [])
  }
}
