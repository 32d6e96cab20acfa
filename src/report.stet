// The text that the commands print.
import time { Date }
import unicode
import ./anatomy { Bone, Kind }
import ./changes { Snapshot }
import ./credit
import ./description { Description }
import ./joins
import ./names { FieldNumber }
import ./places { Distance }
import ./quarry { Quarry }
import ./sheet { Sheet }
import ./sizes { any_size }
import ./specimens { Piece, Specimen, SureSpecimen }

pub fn indented_table(rows: [List<Text>]) -> Text {
  unicode.format_table(rows, []).lines().map(line => "  {line}\n").join("")
}

// The heading above it names the species.
fn specimen_row(specimen: SureSpecimen) -> List<Text> {
  [specimen.name()] + Description.of(specimen.evidence).columns()[1..]
}

// The minimum, with the specimens that show it.
pub fn count(quarry: Quarry) -> Text { headline(quarry) + counted_specimens(quarry) }

fn headline(quarry: Quarry) -> Text {
  "At least {quarry.minimum.animals().with_noun("animal", "animals")} so far.\n"
}

fn counted_specimens(quarry: Quarry) -> Text {
  var text = ""
  for species in quarry.inventory.species {
    counted = quarry.minimum.of_species(species)
    if counted.is_empty() { continue }
    text.add("\n{species}: {counted.size}\n{indented_table(counted.map(one => specimen_row(one)))}")
  }

  uncertain = quarry.specimens.count(specimen => specimen.evidence is none)
  if uncertain > 0 {
    text.add("\nNot counted: {uncertain.with_noun("uncertain specimen", "uncertain specimens")}.\n")
  }

  text
}

// What a sheet changed. The finds from before it go by the numbers that they have after it.
pub fn evening(sheet: Sheet, before: Quarry, after: Quarry) -> Text {
  finds = sheet.lines.count(line => line.entry is :find(_, _, _))
  others = (sheet.lines.size - finds).with_noun("other entry", "other entries")
  "{sheet.date}: {finds.with_noun("find", "finds")} and {others}.\n\n"
    + headline(after)
    + count_changes(before, after)
    + counted_specimens(after)
    + skeleton_changes(before, after)
    + possible_joins(before, after)
    + renumberings(sheet)
}

pub fn section(title: Str, rows: [List<Text>]) -> Text {
  if rows.is_empty() { "" } else { "\n{title}:\n{indented_table(rows)}" }
}

fn name_list(specimens: [SureSpecimen]) -> Text { specimens.map(one => one.name()).join(", ") }

fn count_changes(before: Quarry, after: Quarry) -> Text {
  earlier = before.renumbered(after.inventory).sure
  later = Snapshot.of(after.sure_specimens())
  finds = after.inventory.finds
  new_finds = Map.of(
    finds.keys()[before.inventory.finds.size..],
    number => (number, finds[number].description.evidence()),
  )

  var raised = List<List<Text>>(), lowered = List<List<Text>>()
  for species in after.inventory.species {
    (was, now) = (before.minimum.of_species(species), after.minimum.of_species(species))
    if now.size > was.size {
      raisers = credit.raisers(now, earlier, new_finds)
      raised.push([species, "{was.size} to {now.size}", "by {name_list(raisers)}"])
    }
  }

  // A species whose count fell may have been taken back on the same sheet.
  for species in before.inventory.species {
    (was, now) = (before.minimum.of_species(species), after.minimum.of_species(species))
    if now.size < was.size {
      changed = was
        .map(specimen => specimen.renumbered(after.inventory))
        .filter(specimen => not later.has_unchanged(specimen))
      lowered.push([species, "{was.size} to {now.size}", "by changes to {name_list(changed)}"])
    }
  }

  if raised.is_empty() and lowered.is_empty() { return "\nThe count is unchanged.\n" }
  section("Raised the count", raised) + section("Lowered the count", lowered)
}

pub fn skeleton_name(position: Size) -> Text { "S{position + 1}" }

// For each skeleton, the pieces that are in it by `these` and not by `those`.
fn pieces_only_in(
  these: Map<FieldNumber, Size>,
  those: Map<FieldNumber, Size>,
) -> Map<Size, List<FieldNumber>> {
  these.keys()
    .filter(number => those.get(number) != these[number])
    .group_by(number => these[number])
}

fn skeleton_changes(before: Quarry, after: Quarry) -> Text {
  was_in = Map.of_pairs(before.skeleton_of_pieces()
    .map((number, at) => { (after.inventory.present_number(number), at) }))

  now_in = after.skeleton_of_pieces()
  (gained, lost) = (pieces_only_in(now_in, was_in), pieces_only_in(was_in, now_in))

  var rows = List<List<Text>>()
  for at, skeleton in after.skeletons {
    if lost.get(at) is some(numbers) {
      verb = if skeleton.members.is_empty() { "is empty without" } else { "loses" }
      rows.push([skeleton_name(at), before.skeletons[at].species, "{verb} {numbers.join(", ")}"])
    }

    if gained.get(at) is some(numbers) {
      verb = if at < before.skeletons.size { "gains" } else { "begins with" }
      rows.push([skeleton_name(at), skeleton.species, "{verb} {numbers.join(", ")}"])
    }
  }

  section("Provisional skeletons", rows)
}

// Every skeleton with its specimens, and then the uncertain finds, which had no say in them.
pub fn skeletons(quarry: Quarry) -> Text {
  in_use = quarry.skeletons.count(skeleton => not skeleton.members.is_empty())
  var text = "{in_use.with_noun("provisional skeleton", "provisional skeletons")}.\n"
  if in_use > quarry.minimum.animals() {
    text.add("That's more than the minimum, so don't take it for a count of animals.\n")
  }

  by_lead = Map.of(quarry.sure_specimens(), specimen => (specimen.lead, specimen))
  for at, skeleton in quarry.skeletons {
    size = if skeleton.size == any_size { "size unknown" } else { "{skeleton.size}" }
    rows = skeleton.members.map(member => specimen_row(by_lead[member.lead]))
    text.add(section("{skeleton_name(at)}, {skeleton.species}, {size}", rows))
  }

  uncertain = quarry.specimens.filter(specimen => specimen.evidence is none)
  fitted = specimens.left_out(quarry.specimens, quarry.inventory)
  text
    + section("Uncertain, so in no skeleton", uncertain.flat_map(one => piece_rows(one.pieces)))
    + section("Fitted but uncertain, so left out of the grouping", piece_rows(fitted))
}

pub fn piece_rows(pieces: [Piece]) -> List<List<Text>> {
  pieces.map(piece => [piece.number] + piece.find.description.columns())
}

const joins_shown = 3

// Matches each specimen that's new, corrected or refitted with those that were already in storage.
fn possible_joins(before: Quarry, after: Quarry) -> Text {
  earlier = Map.of(before.specimens, specimen => {
    was = specimen.renumbered(after.inventory)
    (copy was.pieces[0].number, was)
  })

  older = Set.of(after.inventory.finds.keys()[..before.inventory.finds.size])
  stored = after.specimens.filter(specimen => specimen.pieces.any(piece => older.has(piece.number)))

  var text = ""
  for specimen in after.specimens {
    first = specimen.pieces[0].number
    if earlier.get(first) == specimen { continue }

    found = joins.candidates(specimen, stored, after.map)
    rows = found.first_items(joins_shown).map(one => join_row(stored[one.at], one.distance))
    text.add(section("{specimen.name()} ({as_matched(specimen)}) might join", rows))
    if found.size > joins_shown {
      text.add("  and {found.size - joins_shown} more, which `dinos show {first}` lists\n")
    }
  }

  text
}

// Joins go by all of a bone's parts, even those of its uncertain pieces.
fn as_matched(specimen: Specimen) -> Description {
  Description { ..specimen.best_description(), parts: specimen.parts }
}

pub fn join_row(specimen: Specimen, distance: Distance?) -> List<Text> {
  var row: List<Text> = [specimen.name()] + as_matched(specimen).columns()
  row.push("found {specimen.pieces[0].find.found}")
  if distance is some(known) { row.push("{known} away") }
  row
}

fn renumberings(sheet: Sheet) -> Text {
  var rows = List<List<Text>>()
  for line in sheet.lines {
    if line.entry is :renumber(from, to) { rows.push(["{from} is now {to}"]) }
  }

  section("Renumbered", rows)
}

pub fn log(quarry: Quarry, date: Date?) -> Text {
  evenings = quarry.log.filter(one => date is none or date == one.date)
  if evenings.is_empty() {
    "No reports.\n"
  } else {
    evenings.map(one => one.report).join("\n----\n\n")
  }
}

table heading(kind: Kind) -> Str {
  :paired => "One on each side (left or right):"
  :single => "One on the midline (the side is -):"
  :many   => "Many in each animal (the side may be -):"
}

pub fn bones() -> Text {
  Kind.all
    .map(kind => {
      names = Bone.all.filter(bone => bone.kind == kind).map(bone => "{bone.name}")
      "{heading(kind)}\n{indented_table(names.chunks(6).map(row => copy row))}"
    })
    .join("\n")
}
