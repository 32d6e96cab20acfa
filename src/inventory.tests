import ./helpers { described, july }

const femur = described("Allosaurus femur left 7-9m 1-3")

fn with_one_femur() -> Inventory {
  var inventory = Inventory.new()
  inventory.declare_species("Allosaurus")
  inventory.add("Q1", femur, july(1))
  inventory
}

test "a number isn't reused, even after its find is withdrawn" {
  var inventory = with_one_femur()
  expect inventory.add("Q1", femur, july(2)) fails Refusal.number_taken("Q1", july(1))
  inventory.withdraw("Q1", july(2))
  expect inventory.add("Q1", femur, july(3)) fails Refusal.number_taken("Q1", july(1))
  expect inventory.correct("Q1", Correction {}, july(3)) fails Refusal.withdrawn("Q1")
}

test "a species keeps the spelling that it was declared with" {
  var inventory = with_one_femur()
  inventory.declare_species("ALLOSAURUS")
  inventory.add("Q2", described("allosaurus femur left 7-9m 1-3"), july(2))
  expect inventory.species == ["Allosaurus"]
  expect inventory.current("Q2").description == femur
}

test "a misspelled or narrower name can't become another species" {
  var inventory = with_one_femur()
  expect inventory.add(
    "Q2",
    described("Alosaurus rib - - -"),
    july(2),
  ) fails Refusal.no_such_species("Alosaurus")
  expect inventory.correct(
    "Q1",
    Correction { species: :sure("Alosaurus") },
    july(2),
  ) fails Refusal.no_such_species("Alosaurus")
  expect inventory.declare_species("Allosaurus fragilis") fails Refusal.nested_species(_, _)
}

test "a correction keeps what it replaced" {
  var inventory = with_one_femur()
  for day in [2, 3] {
    inventory.correct("Q1", Correction { side: :sure(:right) }, july(day))
  }

  expect inventory.current("Q1") == Find {
    found: july(1),
    description: described("Allosaurus femur right 7-9m 1-3"),
    earlier: [Superseded { until: july(2), description: femur }],
  }
}

test "a fit is recorded once, whichever piece is named first" {
  var inventory = with_one_femur()
  inventory.add("Q2", femur, july(2))
  inventory.fit("Q2", "Q1")
  inventory.fit("Q1", "Q2")
  fit = Fit { first: "Q1", second: "Q2" }
  expect inventory.fits == [fit]
  expect inventory.withdraw("Q2", july(3)) fails Refusal.still_fitted(fit)

  inventory.unfit("Q2", "Q1")
  expect inventory.unfit("Q1", "Q2") fails Refusal.no_such_fit(fit)
  inventory.withdraw("Q2", july(3))
}

test "a fit takes two finds that are on record" {
  var inventory = with_one_femur()
  expect inventory.fit("Q1", "Q1") fails Refusal.fits_itself("Q1")
  expect inventory.fit("Q1", "Q2") fails Refusal.no_such_find("Q2")
}
