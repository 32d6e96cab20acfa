import ./helpers { bone }

fn against_femur(other: Str) -> Conflict? {
  conflict(bone("Allosaurus femur left 7-9m 1-3"), bone(other))
}

test "another species, another size or the same part again is another animal" {
  expect against_femur("Stegosaurus rib - - -") == :species
  expect against_femur("Allosaurus tooth - 9.01-12m whole") == :size
  expect against_femur("Allosaurus femur left - 3-5") == :same_part
}

test "another side, bone or part could be the same animal, even if the sizes only touch" {
  expect against_femur("Allosaurus femur right 7-9m 1-3") is none
  expect against_femur("Allosaurus tibia left 9-12m 1-3") is none
  expect against_femur("Allosaurus femur left 7-9m 4-5") is none
  expect against_femur("Allosaurus femur left 7-9m -") is none
}

test "an animal has many ribs, but one sacrum" {
  rib = bone("Allosaurus rib left 7-9m whole")
  sacrum = bone("Allosaurus sacrum - 7-9m whole")
  expect conflict(rib, rib) is none
  expect conflict(sacrum, sacrum) == :same_part
}
