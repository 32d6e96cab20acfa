// A quarry, and how an evening's sheet changes it.
part quarry_file, proofs/quarry

import time { Date }
import ./changes { Snapshot, keeps_listed }
import ./grouping
import ./inventory { Inventory, differ_only_in_numbers, keeps_numbers, numbers_stay_apart, swapped }
import ./minimum { Minimum, show_at_most }
import ./names { FieldNumber }
import ./quarry_map { QuarryMap }
import ./shared_parts
import ./sheet { Entry, Line, Mistakes, Sheet }
import ./skeleton { Member, Skeleton, hold_just }
import ./specimens {
  Specimen, SureSpecimen, are_in_order, are_linked, have_own_leads, is_on_record, repeat_no_lead,
  rests_on_sure_pieces, share_no_piece, suits_sure_pieces,
}

// The inventory and the map, and what has been worked out from them.
pub type Quarry {
  pub readonly inventory: Inventory,
  pub readonly map: QuarryMap = QuarryMap {},
  pub readonly specimens: List<Specimen>,
  pub readonly minimum: Minimum,
  pub readonly skeletons: List<Skeleton> = [],
  // The text of each sheet that has been accepted.
  pub readonly sheets: List<Text> = [],
  pub log: List<LoggedReport> = [],
}
  // These hold for a quarry that's loaded, as well as for one that has just had a sheet.
  claim @specimens == specimens.specimens_in(@inventory)
  claim every specimen in @specimens {
    every fit in @inventory.fits { specimen.has(fit.first) == specimen.has(fit.second) }
  }

  claim every specimen in @specimens { are_linked(specimen.pieces, @inventory.fits) }
  claim share_no_piece(@specimens)
  claim every specimen in @specimens { are_in_order(@inventory, specimen.pieces) }
  claim every specimen in @specimens { rests_on_sure_pieces(specimen.evidence, specimen.pieces) }
  claim every specimen in @specimens { suits_sure_pieces(specimen.evidence, specimen.pieces) }
  claim every specimen in @specimens {
    every piece in specimen.pieces { is_on_record(@inventory, piece) }
  }

  claim every number, find in @inventory.finds {
    if find.withdrawn is none {
      any specimen in @specimens { specimen.has(number) }
    }
  }

  claim every counted in @minimum.specimens {
    any specimen in @specimens { specimen.if_sure() == counted }
  }

  claim show_at_most(sure_among(@specimens), @minimum.animals())
  claim hold_just(@skeletons, sure_among(@specimens))

// A report as it was printed, since what a sheet changed can't be worked out again later.
pub data LoggedReport { date: Date, report: Text }

pub fn Quarry.new() -> Quarry {
  inventory = Inventory.new()
  all = specimens.specimens_in(inventory) catch _ { panic("there are no pieces to disagree") }
  Quarry { inventory, specimens: all, minimum: minimum.highest([], _ => false) }
}

pub spec fn Quarry.has_all_but_log_of(self, other: Quarry) -> Bool {
  identical(@inventory, other.inventory)
    and identical(@map, other.map)
    and @minimum == other.minimum
    and identical(@skeletons, other.skeletons)
    and @sheets == other.sheets
}

pub fn Quarry.sure_specimens(self) -> List<SureSpecimen> {
  claim have_own_leads(result) and repeat_no_lead(result)

  sure_among(@specimens)
}

fn sure_among(all: [Specimen]) -> List<SureSpecimen> {
  claim if share_no_piece(all) { have_own_leads(result) and repeat_no_lead(result) }

  proof leads_are_not_repeated(all)
  all.filter_map(specimen => specimen.if_sure())
}

// What a quarry had before a sheet, under the numbers that its finds have after it. Whatever
// compares the two times goes by this, so that renumbering isn't taken for a change.
pub data Earlier {
  specimens: List<Specimen>,
  sure: Snapshot,
  // The specimens that showed the minimum.
  listed: List<SureSpecimen>,
  skeletons: List<Skeleton>,
}

pub fn Quarry.renumbered(self, later: Inventory) -> Earlier {
  claim result.specimens == @specimens.map(one => one.renumbered(later))
  claim identical(result.sure, Snapshot.of(@sure_specimens().map(one => one.renumbered(later))))
  claim result.listed == @minimum.specimens.map(one => one.renumbered(later))
  claim if keeps_numbers(@inventory, later) {
    have_own_leads(result.sure.specimens) and repeat_no_lead(result.listed)
  }

  claim hold_just(result.skeletons, result.sure.specimens)
  claim result.skeletons.size == @skeletons.size and every at, skeleton in @skeletons {
    every member in skeleton.members { result.skeletons[at].members.has(member.renumbered(later)) }
  }

  sure = @sure_specimens()
  proof sure_pieces_are_on_record(@specimens, @inventory)
  proof leads_stay_their_own(sure, @inventory, later)
  proof leads_stay_apart(@minimum.specimens, @inventory, later)
  renumbered = sure.map(one => one.renumbered(later))
  skeletons = @skeletons.map(one => one.renumbered(later))
  prove hold_just(skeletons, renumbered)

  Earlier {
    specimens: @specimens.map(one => one.renumbered(later)),
    sure: Snapshot.of(renumbered),
    listed: @minimum.specimens.map(one => one.renumbered(later)),
    skeletons,
  }
}

// Returns the position of each piece's skeleton. Uncertain specimens aren't in any.
pub fn Quarry.skeleton_of_pieces(self) -> Map<FieldNumber, Size> {
  grouping.homes_of_pieces(@skeletons, @sure_specimens())
}

const already_entered =
  "it was already entered in this quarry: if you mean to repeat it, add a comment"

// Returns the quarry as it stands after the sheet. Pieces only have to agree once the whole sheet
// is in, so that the pieces of one bone can be corrected a line at a time.
// guarantees.stet builds on these claims, to say what each kind of sheet can do to the count.
pub fn Quarry.after(self, sheet: Sheet) -> Quarry {
  claim if succeeds {
    not @sheets.has(sheet.text) and result.sheets == @sheets + [sheet.text]
  }

  claim if succeeds { keeps_numbers(@inventory, result.inventory) }

  // Only a `renumber` line changes a find's number.
  claim if succeeds and sheet.lines.all(line => line.entry is not :renumber(_, _)) {
    renumbers_nothing(@inventory, result.inventory)
  }

  // A sheet that uses an old number for a find is refused.
  claim if succeeds {
    every line in sheet.lines {
      if line.entry is :find(number, _, _) { not @inventory.is_taken(number) }
    }
  }

  // Each find on the sheet goes on record, under a number that no other has.
  claim if succeeds { are_entered(@inventory, sheet.lines, result.inventory) }

  // The fits are just what the sheet makes of the old ones.
  claim if succeeds { follows_fits(@inventory, sheet.lines, result.inventory) }

  // Two pieces of one bone only have a part in common if they were one bone and had one before.
  claim if succeeds {
    shared_parts.adds_none(
      @specimens.map(one => one.renumbered(result.inventory)),
      result.specimens,
    )
  }

  // A sheet that says nothing sure makes no record surer, and leaves the fits alone.
  claim if succeeds and sheet.lines.all(line => line.entry.says_nothing_sure()) {
    result.inventory.is_no_surer_than(@inventory) and result.inventory.fits == @inventory.fits
  }

  // Taking back a species and fitting pieces change no find's record.
  claim if succeeds and sheet.lines.all(line => line.entry is :undeclare(_) | :fit(_, _)) {
    identical(result.inventory.finds, @inventory.finds)
  }

  // Renumbering changes nothing in the records but the numbers.
  claim if succeeds and sheet.lines.all(line => line.entry is :renumber(_, _)) {
    differ_only_in_numbers(@inventory, result.inventory)
  }

  // Places and the reach change nothing in the inventory.
  claim if succeeds and sheet.lines.all(line => line.entry.only_maps()) {
    identical(result.inventory, @inventory)
  }

  // The count is worked out from the specimens and the earlier count, so the map has no say in it.
  claim if succeeds {
    result.minimum == changes.recount(
      result.sure_specimens(),
      Snapshot.of(@sure_specimens().map(one => one.renumbered(result.inventory))),
      @minimum.specimens.map(one => one.renumbered(result.inventory)),
    )
  }

  // A species keeps its listed specimens, corrected or refitted, while they still show its count.
  claim if succeeds {
    keeps_listed(
      @minimum.specimens.map(one => one.renumbered(result.inventory)),
      result.sure_specimens(),
      result.minimum,
    )
  }

  // A specimen stays in its skeleton while it has the same evidence and the same lead piece, under
  // whatever number.
  claim if succeeds {
    result.skeletons.size >= @skeletons.size and every at, skeleton in @skeletons {
      every specimen in result.sure_specimens() {
        if skeleton.members.any(
          member => member.renumbered(result.inventory) == Member.of(specimen)
        ) {
          result.skeletons[at].members.has(Member.of(specimen))
        }
      }
    }
  }

  if @sheets.has(sheet.text) { fail Mistakes { messages: [already_entered] } }

  var inventory = copy @inventory, map = copy @map, messages = List<Text>()
  for at, line in sheet.lines {
    invariant keeps_numbers(@inventory, inventory)
    invariant if messages.is_empty() { are_entered(@inventory, sheet.lines[..at], inventory) }
    invariant if messages.is_empty() { follows_fits(@inventory, sheet.lines[..at], inventory) }

    enter(edit inventory, edit map, line.entry, sheet.date) catch e {
      messages.push("line {line.number}: {e}")
    }
  }

  if not messages.is_empty() { fail Mistakes { messages } }
  all = specimens.specimens_in(inventory) catch e { fail Mistakes { messages: ["{e}"] } }

  earlier = @renumbered(inventory)
  shared_parts.check_none_added(earlier.specimens, all) catch e {
    fail Mistakes { messages: ["{e}"] }
  }

  sure = sure_among(all)
  prove every skeleton in earlier.skeletons {
    every specimen in sure {
      if skeleton.members.has(Member.of(specimen)) { earlier.sure.has_unchanged(specimen) }
    }
  }

  Quarry {
    inventory,
    map,
    specimens: all,
    minimum: changes.recount(sure, earlier.sure, earlier.listed),
    skeletons: grouping.regroup(earlier.skeletons, earlier.sure, sure, map),
    sheets: @sheets + [sheet.text],
    log: @log,
  }
}

spec fn renumbers_nothing(before: Inventory, after: Inventory) -> Bool {
  every number: FieldNumber {
    after.present_number(number) == before.present_number(number)
  }
}

spec fn are_entered(before: Inventory, lines: [Line], after: Inventory) -> Bool {
  every at, line in lines {
    if line.entry is :find(number, _, _) {
      after.is_taken(number) and not before.is_taken(number) and every earlier in lines[..at] {
        if earlier.entry is :find(other, _, _) { other != number }
      }
    }
  }
}

spec fn follows_fits(before: Inventory, lines: [Line], after: Inventory) -> Bool {
  every a: FieldNumber {
    every b: FieldNumber { after.has_fit(a, b) == should_fit(before, lines, a, b) }
  }
}

// The last line that fits or unfits two pieces decides, whichever it names first. A renumbered
// piece has the fits that it had under its old number.
spec fn should_fit(before: Inventory, lines: [Line], a: FieldNumber, b: FieldNumber) -> Bool {
  claim if before.has_fit(a, b) and lines.all(line => line.entry is :fit(_, _)) { result }

  line = lines.last() else return before.has_fit(a, b)
  (was_a, was_b) = (number_before(line.entry, a), number_before(line.entry, b))
  verdict_on_fit(line.entry, a, b) else should_fit(before, lines[..lines.size - 1], was_a, was_b)
}

spec fn number_before(entry: Entry, number: FieldNumber) -> FieldNumber {
  if entry is :renumber(from, to) { swapped(number, from, to) } else { number }
}

// Whether the entry says that the two pieces fit, or none if it doesn't say.
spec fn verdict_on_fit(entry: Entry, a: FieldNumber, b: FieldNumber) -> Bool? {
  match entry {
    :fit(x, y) if (x, y) == (a, b) or (y, x) == (a, b) => true
    :unfit(x, y) if (x, y) == (a, b) or (y, x) == (a, b) => false
    else => none
  }
}

fn enter(edit inventory: Inventory, edit map: QuarryMap, entry: Entry, today: Date) {
  claim keeps_numbers(old inventory, inventory)
  claim if entry is not :renumber(_, _) { renumbers_nothing(old inventory, inventory) }

  claim if succeeds and entry is :find(number, _, _) {
    inventory.finds.has(number) and not (old inventory).is_taken(number)
  }

  claim if succeeds {
    every a: FieldNumber {
      every b: FieldNumber {
        inventory.has_fit(a, b)
          == (verdict_on_fit(entry, a, b)
            else (old inventory).has_fit(number_before(entry, a), number_before(entry, b)))
      }
    }
  }

  claim if entry.says_nothing_sure() {
    inventory.is_no_surer_than(old inventory) and inventory.fits == (old inventory).fits
  }

  claim if entry is :undeclare(_) | :fit(_, _) { identical(inventory.finds, (old inventory).finds) }
  claim if entry is :renumber(_, _) { differ_only_in_numbers(old inventory, inventory) }
  claim if entry.only_maps() { identical(inventory, old inventory) }

  match entry {
    :species(name) => inventory.declare_species(name)
    :undeclare(name) => inventory.undeclare_species(name)
    :find(number, description, place) => {
      inventory.add(number, description, today)
      map.set_place(number, place, today)
    }
    :correct(number, correction) => inventory.correct(number, correction, today)
    :fit(a, b) => inventory.fit(a, b)
    :unfit(a, b) => inventory.unfit(a, b)
    :withdraw(number) => inventory.withdraw(number, today)
    :renumber(from, to) => {
      inventory.renumber(from, to, today)
      map.renumber(from, to)
    }
    :place(number, place) => {
      _ = inventory.current(number)
      map.set_place(number, place, today)
    }
    :reach(reach) => map.reach = reach
  }
}
