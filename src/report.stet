// The text that the commands print.
import time { Date }
import unicode
import ./anatomy { Bone, Kind }
import ./description { Description }
import ./joins
import ./outcome { CountChange, Move, MoveKind, Outcome }
import ./places { Distance }
import ./quarry { Quarry }
import ./quarry_map { QuarryMap }
import ./sheet { Sheet }
import ./sizes { any_size }
import ./specimens { Piece, Specimen, SureSpecimen }

pub fn indented_table(rows: [List<Text>]) -> Text {
  unicode.format_table(rows, []).lines().map(line => "  {line}\n").join("")
}

// The heading above it names the species.
fn specimen_row(specimen: SureSpecimen) -> List<Text> {
  [specimen.name()] + Description.of(specimen.evidence).columns()[1..]
}

// The minimum, with the specimens that show it.
pub fn count(quarry: Quarry) -> Text { headline(quarry) + counted_specimens(quarry) }

fn headline(quarry: Quarry) -> Text {
  "At least {quarry.minimum.animals().with_noun("animal", "animals")} so far.\n"
}

fn counted_specimens(quarry: Quarry) -> Text {
  var text = ""
  for species in quarry.inventory.species {
    counted = quarry.minimum.of_species(species)
    if counted.is_empty() { continue }
    text.add("\n{species}: {counted.size}\n{indented_table(counted.map(one => specimen_row(one)))}")
  }

  uncertain = quarry.specimens.count(specimen => specimen.evidence is none)
  if uncertain > 0 {
    text.add("\nNot counted: {uncertain.with_noun("uncertain specimen", "uncertain specimens")}.\n")
  }

  text
}

// The report on a sheet, given the quarry before and after it.
pub fn evening(sheet: Sheet, before: Quarry, after: Quarry) -> Text {
  outcome = Outcome.between(before, after)
  finds = sheet.lines.count(line => line.entry is :find(_, _, _))
  others = (sheet.lines.size - finds).with_noun("other entry", "other entries")
  "{sheet.date}: {finds.with_noun("find", "finds")} and {others}.\n\n"
    + headline(after)
    + count_changes(outcome)
    + counted_specimens(after)
    + section("Provisional skeletons", outcome.moves.map(move => move_row(move)))
    + possible_joins(outcome, after.map)
    + renumberings(sheet)
}

pub fn section(title: Str, rows: [List<Text>]) -> Text {
  if rows.is_empty() { "" } else { "\n{title}:\n{indented_table(rows)}" }
}

fn count_changes(outcome: Outcome) -> Text {
  if outcome.rises.is_empty() and outcome.falls.is_empty() { return "\nThe count is unchanged.\n" }

  section("Raised the count", outcome.rises.map(rise => count_row(rise, "by")))
    + section("Lowered the count", outcome.falls.map(fall => count_row(fall, "by changes to")))
}

fn count_row(change: CountChange, lead_in: Str) -> List<Text> {
  causes = change.causes.map(one => one.name()).join(", ")
  [change.species, "{change.was} to {change.now}", "{lead_in} {causes}"]
}

pub fn skeleton_name(position: Size) -> Text { "S{position + 1}" }

table verb(kind: MoveKind) -> Str {
  :lost    => "loses"
  :emptied => "is empty without"
  :gained  => "gains"
  :begun   => "begins with"
}

fn move_row(move: Move) -> List<Text> {
  [skeleton_name(move.skeleton), move.species, "{verb(move.kind)} {move.pieces.join(", ")}"]
}

// Every skeleton with its specimens, and then the uncertain finds, which had no say in them.
pub fn skeletons(quarry: Quarry) -> Text {
  in_use = quarry.skeletons.count(skeleton => not skeleton.members.is_empty())
  var text = "{in_use.with_noun("provisional skeleton", "provisional skeletons")}.\n"
  if in_use > quarry.minimum.animals() {
    text.add("That's more than the minimum, so don't take it for a count of animals.\n")
  }

  by_lead = Map.of(quarry.sure_specimens(), specimen => (specimen.lead, specimen))
  for at, skeleton in quarry.skeletons {
    size = if skeleton.size == any_size { "size unknown" } else { "{skeleton.size}" }
    rows = skeleton.members.map(member => specimen_row(by_lead[member.lead]))
    text.add(section("{skeleton_name(at)}, {skeleton.species}, {size}", rows))
  }

  uncertain = quarry.specimens.filter(specimen => specimen.evidence is none)
  fitted = specimens.left_out(quarry.specimens, quarry.inventory)
  text
    + section("Uncertain, so in no skeleton", uncertain.flat_map(one => piece_rows(one.pieces)))
    + section("Fitted but uncertain, so left out of the grouping", piece_rows(fitted))
}

pub fn piece_rows(pieces: [Piece]) -> List<List<Text>> {
  pieces.map(piece => [piece.number] + piece.find.description.columns())
}

const joins_shown = 3

// Matches each specimen that's new, corrected or refitted with those that were already in storage.
fn possible_joins(outcome: Outcome, map: QuarryMap) -> Text {
  var text = ""
  for specimen in outcome.changed {
    found = joins.candidates(specimen, outcome.stored, map)
    rows = found.first_items(joins_shown).map(one => join_row(outcome.stored[one.at], one.distance))
    text.add(section("{specimen.name()} ({as_matched(specimen)}) might join", rows))
    if found.size > joins_shown {
      first = specimen.pieces[0].number
      text.add("  and {found.size - joins_shown} more, which `dinos show {first}` lists\n")
    }
  }

  text
}

// Joins go by all of a bone's parts, even those of its uncertain pieces.
fn as_matched(specimen: Specimen) -> Description {
  Description { ..specimen.best_description(), parts: specimen.parts }
}

pub fn join_row(specimen: Specimen, distance: Distance?) -> List<Text> {
  var row: List<Text> = [specimen.name()] + as_matched(specimen).columns()
  row.push("found {specimen.pieces[0].find.found}")
  if distance is some(known) { row.push("{known} away") }
  row
}

fn renumberings(sheet: Sheet) -> Text {
  var rows = List<List<Text>>()
  for line in sheet.lines {
    if line.entry is :renumber(from, to) { rows.push(["{from} is now {to}"]) }
  }

  section("Renumbered", rows)
}

pub fn log(quarry: Quarry, date: Date?) -> Text {
  logged = quarry.log.filter(one => date is none or date == one.date)
  if logged.is_empty() { "No reports.\n" } else { logged.map(one => one.report).join("\n----\n\n") }
}

table heading(kind: Kind) -> Str {
  :paired => "One on each side (left or right):"
  :single => "One on the midline (the side is -):"
  :many   => "Many in each animal (the side may be -):"
}

pub fn bones() -> Text {
  Kind.all
    .map(kind => {
      names = Bone.all.filter(bone => bone.kind == kind).map(bone => "{bone.name}")
      "{heading(kind)}\n{indented_table(names.chunks(6).map(row => copy row))}"
    })
    .join("\n")
}
