import random
import ./helpers { specimen }

// Takes the specimens as they stand on each evening, and returns each skeleton's members at the
// end.
fn grouped(evenings: [List<SureSpecimen>], map: QuarryMap = QuarryMap {}) -> List<Text> {
  var skeletons = List<Skeleton>(), before = Snapshot.of([])
  for specimens in evenings {
    skeletons = regroup(skeletons, before, specimens, map)
    before = Snapshot.of(specimens)
  }

  skeletons.map(skeleton => skeleton.members.map(member => member.lead).sorted().join(" "))
}

const small_femur = specimen("Q1", "A femur left 3-5m 1-3")
const large_femur = specimen("Q2", "A femur left 7-9m 1-3")
const small_tibia = specimen("Q3", "A tibia left 3-5m whole")
const large_tibia = specimen("Q4", "A tibia left 7-9m whole")
const four: List<SureSpecimen> = [small_femur, large_femur, small_tibia, large_tibia]

expect grouped([four]) == ["Q1 Q3", "Q2 Q4"]

test "a new find joins the skeleton that its size suits best" {
  expect grouped([four, four + [specimen("Q5", "A rib - 5-9m -")]]) == ["Q1 Q3", "Q2 Q4 Q5"]
}

test "a corrected specimen stays if it can, ahead of a new find" {
  vague = specimen("Q4", "A tibia left 1-9m whole")
  rival = specimen("Q5", "A tibia left 7-8m whole")
  expect grouped([four, [small_femur, large_femur, small_tibia, rival, vague]])
    == ["Q1 Q3", "Q2 Q4", "Q5"]
}

test "a corrected specimen that no longer suits moves, and the others stay" {
  shrunk = specimen("Q2", "A femur right 3-5m 1-3")
  expect grouped([four, [small_femur, shrunk, small_tibia, large_tibia]]) == ["Q1 Q2 Q3", "Q4"]
}

test "a refitted bone isn't judged against its own pieces" {
  shaft = specimen("Q5", "A tibia left 7-9m 1-2")
  end = specimen("Q6", "A tibia left 7-9m 3")
  refitted = SureSpecimen { ..specimen("Q5", "A tibia left 7-9m 1-3"), numbers: ["Q5", "Q6"] }
  expect grouped([[large_femur, shaft, end], [specimen("Q2", "B femur left 7-9m 1-3"), refitted]])
    == ["Q5", "Q2"]
}

test "a skeleton whose specimens all change species keeps its number" {
  renamed =
    four.map(one => SureSpecimen { ..one, evidence: Evidence { ..one.evidence, species: "B" } })
  expect grouped([four, renamed]) == ["Q1 Q3", "Q2 Q4"]
}

test "a specimen on its own keeps its number until it can join another" {
  both: List<SureSpecimen> = [small_femur, large_femur]
  expect grouped([both, [small_femur, specimen("Q2", "B femur left 7-9m 1-3")]]) == ["Q1", "Q2"]
  expect grouped([both, [small_femur, specimen("Q2", "A femur right 3-9m 1-3")]]) == ["Q1 Q2", ""]
}

test "an emptied skeleton's number isn't given to another animal" {
  expect grouped([[small_femur], [], [large_femur]]) == ["", "Q2"]
}

// A map with the default reach, of finds that lay so many centimetres east of the datum.
fn in_a_row(finds: [(FieldNumber, Int)]) -> QuarryMap {
  QuarryMap { places: Map.of(finds, ((number, east)) => (number, Place { east, north: 0 })) }
}

// The rib could go with either femur, and the second one's size suits it better.
const vague_femur = specimen("Q1", "A femur left 5-9m 1-3")
const rib = specimen("Q3", "A rib - 7-9m -")
const femurs: List<SureSpecimen> = [vague_femur, large_femur]

test "a placed find joins the nearest skeleton within reach, or the oldest of the nearest" {
  (east, skeletons) =
    each((-501, "Q1, Q2, Q3"), (-500, "Q1 Q3, Q2"), (300, "Q1 Q3, Q2"), (301, "Q1, Q2 Q3"))

  map = in_a_row([("Q1", 0), ("Q2", 600), ("Q3", east)])
  expect grouped([femurs, femurs + [rib]], map).join(", ") == skeletons
}

test "a nearer skeleton is passed over if it can't take the find" {
  map = in_a_row([("Q1", 0), ("Q2", 400), ("Q3", 400)])
  expect grouped([femurs, femurs + [specimen("Q3", "A rib - 5-6m -")]], map) == ["Q1 Q3", "Q2"]
}

test "a placed find only joins a skeleton with no place if none is within reach" {
  evenings: List<List<SureSpecimen>> = [femurs, femurs + [rib]]
  expect grouped(evenings, in_a_row([("Q1", 0), ("Q3", 500)])) == ["Q1 Q3", "Q2"]
  expect grouped(evenings, in_a_row([("Q2", 0), ("Q3", 501)])) == ["Q1 Q3", "Q2"]
  expect grouped(evenings, in_a_row([("Q3", 0)])) == ["Q1", "Q2 Q3"]
}

test "a find with no place chooses among all the skeletons" {
  expect grouped([femurs, femurs + [rib]], in_a_row([("Q2", 0)])) == ["Q1", "Q2 Q3"]
}

test "each specimen's place counts for those after it, from small to large" {
  map = in_a_row([("Q1", 0), ("Q3", 800), ("Q4", 400)])
  (size, skeletons) = each(("7-8m", "Q1 Q3 Q4"), ("7-10m", "Q1 Q4, Q3"))
  tonight: List<SureSpecimen> = [vague_femur, rib, specimen("Q4", "A rib - {size} -")]
  expect grouped([[vague_femur], tonight], map).join(", ") == skeletons
}

test "every piece of a bone counts towards its distance" {
  map = in_a_row([("Q1", 0), ("Q8", 2000), ("Q3", 4000), ("Q9", 2500)])
  femur = SureSpecimen { ..vague_femur, numbers: ["Q1", "Q8"] }
  expect grouped([[femur], [femur, SureSpecimen { ..rib, numbers: ["Q3", "Q9"] }]], map)
    == ["Q1 Q3"]
}

test "a changed specimen stays with its companions, however far away they are" {
  before: List<SureSpecimen> = femurs + [rib]
  earlier = regroup([], Snapshot.of([]), before, QuarryMap {})
  expect homes(earlier)["Q3"] == 1

  // It's back before the new find chooses, and so its place counts.
  after = femurs + [specimen("Q3", "A rib - 7-8m -"), specimen("Q4", "A rib - 7-7.5m -")]
  map = in_a_row([("Q1", 0), ("Q2", 9000), ("Q3", 100), ("Q4", 100)])
  later = homes(regroup(earlier, Snapshot.of(before), after, map))
  expect later["Q3"] == 1 and later["Q4"] == 1
}

test "a changed specimen on its own keeps its number if no other is within reach" {
  evenings: List<List<SureSpecimen>> = [femurs, [vague_femur, specimen("Q2", "A rib - 7-9m -")]]
  expect grouped(evenings, in_a_row([("Q1", 0), ("Q2", 501)])) == ["Q1", "Q2"]
  expect grouped(evenings, in_a_row([("Q1", 0), ("Q2", 500)])) == ["Q1 Q2", ""]
}

// Few values are used, so that a change often sets a specimen against its companions.
fn random_specimen(number: FieldNumber, edit rng: random.Rng) -> SureSpecimen {
  species = if rng.below(6) == 0 { "B" } else { "A" }
  bone = ["femur", "tibia", "rib"][rng.below(3)]
  low = rng.below(6)
  specimen(number, "{species} {bone} left {low}-{low + rng.below(6)}m {1 + rng.below(3)}")
}

// Whether the member could be from one animal with each of the skeleton's others.
fn is_at_home(member: Member, skeleton: Skeleton) -> Bool {
  skeleton.members.all(other => {
    other.lead == member.lead or not are_two_animals(other.evidence, member.evidence)
  })
}

test "a specimen that still suits its skeleton only gives way to another that does" {
  var rng = random.new(u64(each(0..20)))
  for _ in 0..50 {
    before = List.filled_by(8, at => random_specimen("Q{at}", edit rng))
    after =
      before.map(one => if rng.below(3) == 0 { one } else { random_specimen(one.lead, edit rng) })
    earlier = regroup([], Snapshot.of([]), before, QuarryMap {})
    later = regroup(earlier, Snapshot.of(before), after, QuarryMap {})
    for at, skeleton in earlier {
      if skeleton.members.size == 1 { continue }

      entitled = after.map(one => Member.of(one)).filter(member => {
        skeleton.members.any(was => was.lead == member.lead) and is_at_home(member, skeleton)
      })

      stayed = entitled.filter(member => later[at].members.has(member))
      for member in entitled {
        expect stayed.has(member)
          or stayed.any(other => are_two_animals(other.evidence, member.evidence))
      }
    }
  }
}
