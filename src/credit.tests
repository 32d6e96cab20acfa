import ./changes { recount }
import ./helpers { specimen }
import ./minimum

// Returns the names of the specimens that are counted, and of those that raised the count.
fn evening(before: [SureSpecimen], after: [SureSpecimen]) -> (List<Text>, List<Text>) {
  snapshot = Snapshot.of(before)
  counted = recount(after, snapshot, minimum.highest(before, _ => false).specimens).specimens
  new = after.filter(one => snapshot.lead_of(one.lead) is none)
  new_finds = Map.of(new, one => (one.lead, some(one.evidence)))
  (counted.map(one => one.name()), raisers(counted, snapshot, new_finds).map(one => one.name()))
}

const femur = specimen("Q1", "A femur left 7-9m 1-3")
const tibia = specimen("Q2", "A tibia left 7-9m whole")

test "a new find is only credited if older ones won't do" {
  new_femur = specimen("Q3", "A femur right 7-9m whole")
  new_tibia = specimen("Q4", "A tibia left 7-9m whole")
  another = specimen("Q5", "A femur right 7-9m whole")
  expect evening([femur, tibia], [femur, tibia, new_femur, new_tibia, another])
    == (["Q2", "Q4"], ["Q4"])
}

test "a correction that made no difference isn't credited" {
  resized = specimen("Q1", "A femur left 7-8m 1-3")
  second = specimen("Q3", "A femur left 7-9m 1")
  expect evening([femur], [resized, second]) == (["Q1", "Q3"], ["Q3"])
}

test "a correction that tells two animals apart is credited" {
  smaller = specimen("Q1", "A femur left 2-3m 1-3")
  expect evening([femur, tibia], [smaller, tibia]) == (["Q1", "Q2"], ["Q1"])
}

test "a specimen that moves to another species is credited there" {
  expect evening([femur], [specimen("Q1", "B femur left 7-9m 1-3")]) == (["Q1"], ["Q1"])
}

test "undoing a fit is credited, even if the evidence looks the same" {
  twin = SureSpecimen { ..femur, lead: "Q3", numbers: ["Q3"] }
  joined = SureSpecimen { ..femur, numbers: ["Q1", "Q3"] }
  expect evening([joined], [femur, twin]) == (["Q1", "Q3"], ["Q3"])
}
