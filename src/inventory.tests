import ./helpers { described, july }
import ./species_names { BadName }

const femur = described("Allosaurus femur left 7-9m 1-3")

fn with_one_femur() -> Inventory {
  var inventory = Inventory.new()
  inventory.declare_species("Allosaurus")
  inventory.add("Q1", femur, july(1))
  inventory
}

test "a number isn't reused, even after its find is withdrawn" {
  var inventory = with_one_femur()
  expect inventory.add("Q1", femur, july(2)) fails Refusal.number_taken("Q1", july(1))
  inventory.withdraw("Q1", july(2))
  expect inventory.add("Q1", femur, july(3)) fails Refusal.number_taken("Q1", july(1))
  expect inventory.correct("Q1", Correction {}, july(3)) fails Refusal.withdrawn("Q1")
}

test "a species keeps the spelling that it was declared with" {
  var inventory = with_one_femur()
  inventory.declare_species("ALLOSAURUS")
  inventory.add("Q2", described("allosaurus femur left 7-9m 1-3"), july(2))
  expect inventory.species == ["Allosaurus"]
  expect inventory.current("Q2").description == femur
}

test "a misspelled or narrower name can't become another species" {
  var inventory = with_one_femur()
  expect inventory.add("Q2", described("Alosaurus rib - - -"), july(2)) fails BadName.undeclared(
    "Alosaurus"
  )
  expect inventory.correct(
    "Q1",
    Correction { species: :sure("Alosaurus") },
    july(2),
  ) fails BadName.undeclared("Alosaurus")
  expect inventory.declare_species("Allosaurus fragilis") fails BadName.nested(_, _)
}

test "a correction keeps what it replaced" {
  var inventory = with_one_femur()
  for day in [2, 3] {
    inventory.correct("Q1", Correction { side: :sure(:right) }, july(day))
  }

  expect inventory.current("Q1") == Find {
    found: july(1),
    description: described("Allosaurus femur right 7-9m 1-3"),
    earlier: [Superseded { until: july(2), description: femur }],
  }
}

test "a fit is recorded once, whichever piece is named first" {
  var inventory = with_one_femur()
  inventory.add("Q2", femur, july(2))
  inventory.fit("Q2", "Q1")
  inventory.fit("Q1", "Q2")
  fit = Fit { first: "Q1", second: "Q2" }
  expect inventory.fits == [fit]
  expect inventory.withdraw("Q2", july(3)) fails Refusal.still_fitted(fit)

  inventory.unfit("Q2", "Q1")
  expect inventory.unfit("Q1", "Q2") fails Refusal.no_such_fit(fit)
  inventory.withdraw("Q2", july(3))
}

test "a fit takes two finds that are on record" {
  var inventory = with_one_femur()
  expect inventory.fit("Q1", "Q1") fails Refusal.fits_itself("Q1")
  expect inventory.fit("Q1", "Q2") fails Refusal.no_such_find("Q2")
}

fn with_three_femurs() -> Inventory {
  var inventory = with_one_femur()
  inventory.add("Q2", femur, july(2))
  inventory.add("Q3", femur, july(2))
  inventory
}

test "a renumbered find keeps its record, its position and its fits" {
  var inventory = with_three_femurs()
  inventory.correct("Q1", Correction { side: :unknown }, july(3))
  inventory.fit("Q1", "Q2")
  inventory.fit("Q2", "Q3")
  records = inventory.finds.values()

  inventory.renumber("Q1", "Q9", july(4))
  expect inventory.finds.keys() == ["Q9", "Q2", "Q3"] and inventory.finds.values() == records
  expect inventory.fits == [Fit { first: "Q2", second: "Q9" }, Fit { first: "Q2", second: "Q3" }]
  expect inventory.current("Q1") fails Refusal.no_such_find("Q1")
}

test "an old find isn't taken for a new one when it's renumbered or withdrawn" {
  earlier = with_three_femurs()
  var inventory = copy earlier
  inventory.add("Q4", femur, july(3))
  inventory.renumber("Q1", "Q9", july(3))
  inventory.withdraw("Q2", july(3))
  inventory.add("Q5", femur, july(3))
  inventory.renumber("Q4", "Q0", july(3))
  expect inventory.numbers_since(earlier) == ["Q0", "Q5"]
}

test "only a current find is renumbered, and not to its own number or another's" {
  var inventory = with_three_femurs()
  inventory.withdraw("Q3", july(3))
  expect inventory.renumber("Q8", "Q9", july(4)) fails Refusal.no_such_find("Q8")
  expect inventory.renumber("Q3", "Q9", july(4)) fails Refusal.withdrawn("Q3")
  expect inventory.renumber("Q1", "Q1", july(4)) fails Refusal.same_number("Q1")
  expect inventory.renumber("Q1", "Q2", july(4)) fails Refusal.number_taken("Q2", july(2))
  expect inventory.renumber("Q1", "Q3", july(4)) fails Refusal.number_taken("Q3", july(2))
}

test "a former number is never another find's, but its own find may take it back" {
  var inventory = with_three_femurs()
  inventory.renumber("Q1", "Q8", july(3))
  inventory.renumber("Q8", "Q9", july(4))
  former: FieldNumber = each("Q1", "Q8")
  expect inventory.add(former, femur, july(5)) fails Refusal.former_number(former, "Q9")
  expect inventory.renumber("Q2", former, july(5)) fails Refusal.former_number(former, "Q9")

  inventory.renumber("Q9", former, july(5))
  expect inventory.finds.keys() == [former, "Q2", "Q3"]
  expect inventory.earlier_numbers_of("Q2").is_empty()
  expect inventory.earlier_numbers_of(former) == [
    EarlierNumber { until: july(3), number: "Q1" },
    EarlierNumber { until: july(4), number: "Q8" },
    EarlierNumber { until: july(5), number: "Q9" },
  ]
}
