// The commands that look up particular finds.
import ./evidence { Conflict }
import ./inventory { Refusal }
import ./joins
import ./names { FieldNumber }
import ./quarry { Quarry }
import ./quarry_map { Neighbour }
import ./report { indented_table, join_row, piece_rows, section, skeleton_name }
import ./specimens { Specimen }

fn specimen_with(quarry: Quarry, number: FieldNumber) -> Specimen {
  _ = quarry.inventory.current(number)
  quarry.specimens.first_where(specimen => specimen.has(number))
    else panic("each find is in a specimen")
}

// A find's record, its standing in the count, and all that might join it.
pub fn show(quarry: Quarry, number: FieldNumber) -> Text {
  find = quarry.inventory.finds.get(number) else fail Refusal.no_such_find(number)
  heading = "{number}: {find.description}, found {find.found}.\n"
    + (if quarry.map.places.get(number) is some(place) { "It lay at {place}.\n" } else { "" })
  history = section("Earlier descriptions", find.earlier.map(was => {
    was.description.columns() + ["until {was.until}"]
  }))
    + earlier_places(quarry, number)
    + earlier_numbers(quarry, number)

  if find.withdrawn is some(date) { return "{heading}It was withdrawn on {date}.\n{history}" }

  specimen = specimen_with(quarry, number)
  candidates = joins.candidates(specimen, quarry.specimens, quarry.map)
  heading
    + standing(quarry, number)
    + history
    + (if specimen.pieces.size > 1 {
      section("Its bone's pieces", piece_rows(specimen.pieces))
    } else {
      ""
    })
    + section("It might join", neighbour_rows(quarry, candidates))
}

fn neighbour_rows(quarry: Quarry, neighbours: [Neighbour]) -> List<List<Text>> {
  neighbours.map(one => join_row(quarry.specimens[one.at], one.distance))
}

fn earlier_places(quarry: Quarry, number: FieldNumber) -> Text {
  earlier = quarry.map.earlier.get(number) else return ""
  section("Earlier places", earlier.map(was => ["{was.place}", "until {was.until}"]))
}

fn earlier_numbers(quarry: Quarry, number: FieldNumber) -> Text {
  earlier = quarry.inventory.earlier_numbers_of(number)
  section("Earlier numbers", earlier.map(was => ["{was.number}", "until {was.until}"]))
}

fn standing(quarry: Quarry, number: FieldNumber) -> Text {
  at = quarry.skeleton_of_pieces().get(number) else return "It's uncertain, so it isn't counted.\n"
  is_counted = quarry.minimum.specimens.any(specimen => specimen.numbers.has(number))
  "It's in skeleton {skeleton_name(at)}{if is_counted { ", and is one of the specimens that show the minimum" } else { "" }}.\n"
}

pub data NoPlace { specimen: Text }

// The other specimens that lay within reach of a find's bone.
pub fn near(quarry: Quarry, number: FieldNumber) -> Text {
  specimen = specimen_with(quarry, number)
  if quarry.map.places_of(specimen).is_empty() { fail NoPlace { specimen: specimen.name() } }

  neighbours = quarry.map.near(specimen, quarry.specimens)
  area = "{quarry.map.reach} of {specimen.name()}"
  if neighbours.is_empty() { return "Nothing within {area}.\n" }

  "Within {area}:\n{indented_table(neighbour_rows(quarry, neighbours))}"
}

// Whether two finds could be from one animal, and if not, why.
pub fn compare(quarry: Quarry, first: FieldNumber, second: FieldNumber) -> Text {
  (a, b) = (specimen_with(quarry, first), specimen_with(quarry, second))
  if a.has(second) { return "{first} and {second} are one bone.\n" }

  verdict = if (a.evidence, b.evidence) is (some(mine), some(theirs)) {
    conflict = evidence.conflict(mine, theirs)
    explanation(conflict) + if conflict is none { caveat(quarry, [a, b]) } else { "" }
  } else {
    "They aren't told apart, since an identification is uncertain."
  }

  "{a.name()}: {a.best_description()}\n{b.name()}: {b.best_description()}\n{verdict}\n"
}

// An uncertain piece might have told the two bones apart.
fn caveat(quarry: Quarry, bones: [Specimen]) -> Text {
  numbers = specimens.left_out(bones, quarry.inventory).map(piece => piece.number)
  if numbers.is_empty() { "" } else { "\nUncertain, so left out: {numbers.join(", ")}." }
}

table explanation(conflict: Conflict?) -> Str {
  none             => "They could be from one animal."
  some(:species)   => "They're from two animals, since the species differ."
  some(:size)      => "They're from two animals, since the size ranges don't overlap."
  some(:same_part) => "They're from two animals, since both have the same part of the same bone."
}
