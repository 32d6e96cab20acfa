import ./helpers { bone }

const femur = Description.of(bone("Allosaurus femur left 7-9m 1-3"))

test "any doubt leaves a find without evidence" {
  expect femur.evidence() == bone("Allosaurus femur left 7-9m 1-3")
  doubt = each(
    Correction { species: :doubtful("Allosaurus") },
    Correction { bone: :unknown },
    Correction { side: :doubtful(:left) },
  )

  expect femur.corrected(doubt).evidence() is none
}

test "a correction changes only what it names" {
  corrected = femur.corrected(Correction { bone: :doubtful(:tibia), side: :unknown })
  expect "{corrected}" == "Allosaurus tibia? ? 7-9m 1-3"
}

test "the side has to suit the bone" {
  expect femur.corrected(Correction { side: :sure(:unsided) }) fails WrongSide { is_paired: true }
  expect femur.corrected(Correction { bone: :sure(:sacrum) }) fails WrongSide { is_paired: false }
}
