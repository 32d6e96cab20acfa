import ./helpers { specimen }

const femur = specimen("Q1", "A femur left 7-9m 1-3")
const tibia = specimen("Q2", "A tibia left 7-9m whole")

test "the same specimens show the count until it changes" {
  counted = each(femur, tibia)
  expect recount([femur, tibia], Snapshot.of([femur, tibia]), [counted]).specimens == [counted]
}
