import ./helpers { bone }

table Sample    | text: Str {
  upper_femur   | "A femur left 5-9m 1-2"
  lower_femur   | "A femur left 7-12m 3-5"
  mid_femur     | "A femur left - 2-3"
  right_femur   | "A femur right 4-6m whole"
  rib           | "A rib left 6-7m whole"
  other_species | "B rib - - -"
}

test "a skeleton accepts just the bones that conflict with none of its members" (
  samples: List<Sample>,
) {
  var skeleton = Skeleton.new()
  for sample in samples {
    newcomer = bone(sample.text)
    fits = skeleton.members.all(member => not are_two_animals(member.evidence, newcomer))
    expect skeleton.accepts(newcomer) == fits
    if fits { skeleton.add(Member { lead: "Q1", evidence: newcomer }) }
  }
}
