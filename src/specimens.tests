import ./description { Correction }
import ./helpers { bone, described, july }
import ./quarry { Quarry }
import ./sheet

// The finds are numbered Q1, Q2 and so on.
fn inventory_of(finds: [Str]) -> Inventory {
  var inventory = Inventory.new()
  for species in ["A", "B"] { inventory.declare_species(species) }
  for at, find in finds { inventory.add("Q{at + 1}", described(find), july(1)) }
  inventory
}

test "pieces that fit through another piece are one bone" {
  var inventory = inventory_of([
    "A femur left 5-9m 1",
    "A rib - - -",
    "A femur left 7-12m 4",
    "A femur left - 2-3",
    "A rib - - -",
  ])

  inventory.fit("Q1", "Q4")
  inventory.fit("Q3", "Q4")
  inventory.withdraw("Q5", july(2))
  specimens = specimens_in(inventory)
  expect specimens.map(specimen => specimen.name()) == ["Q1+Q3+Q4", "Q2"]
  expect specimens[0].evidence == bone("A femur left 7-9m 1-4")
}

test "an uncertain piece adds nothing to its bone's evidence" {
  var inventory = inventory_of(["B femur left 7-8m 1", "A femur left 5-9m 2"])
  inventory.fit("Q1", "Q2")
  inventory.correct("Q1", Correction { species: :doubtful("B") }, july(2))
  expect specimens_in(inventory)[0].evidence == bone("A femur left 5-9m 2")

  inventory.correct("Q2", Correction { side: :unknown }, july(2))
  expect specimens_in(inventory)[0].evidence is none
}

test "pieces that contradict each other can't be one bone" {
  (other, field) = each(
    ("B femur left 5-9m 2", Field.species),
    ("A tibia left 5-9m 2", Field.bone),
    ("A femur right 5-9m 2", Field.side),
    ("A femur left 1-2m 2", Field.size),
  )

  var inventory = inventory_of(["A femur left 5-9m 1", other])
  inventory.fit("Q1", "Q2")
  expect specimens_in(inventory) fails Contradiction { first: "Q1", second: "Q2", field }
}

test "a bone's description has what its pieces say, whichever was found first" {
  // In each pair, the second knows at least as much of the identification.
  (vague, clear) = each(
    ("? ? ?", "A? femur left"),
    ("? ? ?", "? rib? ?"),
    ("A ? ?", "A femur ?"),
    ("A? femur? left?", "A femur left?"),
    ("B? rib? -", "A? sacrum -"),
    ("A rib -", "A rib left"),
  )

  (first_size, second_size) = each(("-", "7-8m"), ("7-8m", "-"), ("5-8m", "7-9m"))
  var finds: List<Text> = ["find Q1 {vague} {first_size} 1", "find Q2 {clear} {second_size} 2-3"]
  if each(false, true) { finds.reverse() }

  entries = sheet.read_sheet("date {july(1)}\nspecies A\n{finds.join("\n")}\nfit Q1 Q2")
  expect "{Quarry.new().after(entries).specimens[0].best_description()}" == "{clear} 7-8m 1-3"
}
