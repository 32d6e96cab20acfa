import ./helpers { specimen }

// Takes the specimens as they stand on each evening, and returns each skeleton's members at the
// end.
fn grouped(evenings: [List<SureSpecimen>]) -> List<Text> {
  var skeletons = List<Skeleton>(), before = Snapshot.of([])
  for specimens in evenings {
    skeletons = regroup(skeletons, before, specimens)
    before = Snapshot.of(specimens)
  }

  skeletons.map(skeleton => skeleton.members.map(member => member.lead).sorted().join(" "))
}

const small_femur = specimen("Q1", "A femur left 3-5m 1-3")
const large_femur = specimen("Q2", "A femur left 7-9m 1-3")
const small_tibia = specimen("Q3", "A tibia left 3-5m whole")
const large_tibia = specimen("Q4", "A tibia left 7-9m whole")
const four: List<SureSpecimen> = [small_femur, large_femur, small_tibia, large_tibia]

expect grouped([four]) == ["Q1 Q3", "Q2 Q4"]

test "a new find joins the skeleton that its size suits best" {
  expect grouped([four, four + [specimen("Q5", "A rib - 5-9m -")]]) == ["Q1 Q3", "Q2 Q4 Q5"]
}

test "a corrected specimen stays if it can, ahead of a new find" {
  vague = specimen("Q4", "A tibia left 1-9m whole")
  rival = specimen("Q5", "A tibia left 7-8m whole")
  expect grouped([four, [small_femur, large_femur, small_tibia, rival, vague]])
    == ["Q1 Q3", "Q2 Q4", "Q5"]
}

test "a corrected specimen that no longer suits moves, and the others stay" {
  shrunk = specimen("Q2", "A femur right 3-5m 1-3")
  expect grouped([four, [small_femur, shrunk, small_tibia, large_tibia]]) == ["Q1 Q2 Q3", "Q4"]
}

test "a specimen on its own keeps its number until it can join another" {
  both: List<SureSpecimen> = [small_femur, large_femur]
  expect grouped([both, [small_femur, specimen("Q2", "B femur left 7-9m 1-3")]]) == ["Q1", "Q2"]
  expect grouped([both, [small_femur, specimen("Q2", "A femur right 3-9m 1-3")]]) == ["Q1 Q2", ""]
}

test "an emptied skeleton's number isn't given to another animal" {
  expect grouped([[small_femur], [], [large_femur]]) == ["", "Q2"]
}
