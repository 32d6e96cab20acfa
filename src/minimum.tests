import ./helpers { specimen }

const left = specimen("Q1", "A femur left 7-9m whole")
const right = specimen("Q2", "A femur right 7-9m whole")
const second_left = specimen("Q3", "A femur left 7-9m 1")

test "specimens that could be one animal don't make a minimum" {
  expect Minimum.of([left, second_left]).map(minimum => minimum.animals()) == 2
  expect Minimum.of([left, second_left, right]) is none
}

test "a bone isn't two animals, though it has the same parts as itself" {
  expect Minimum.of([left, left]) is none
  expect Minimum.of([left, second_left, left]) is none
}

test "a preference breaks a tie, but never costs an animal" {
  expect highest([left, right], one => one == right).specimens == [right]
  expect highest([left, right], one => one == left).specimens == [left]
  expect highest([left, right, second_left], one => one == right).specimens == [left, second_left]
}
