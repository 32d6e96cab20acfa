// All that's saved about a quarry, and how an evening's sheet changes it.
import json { Json }
import time { Date }
import ./changes { Snapshot }
import ./inventory { Inventory }
import ./minimum { Minimum }
import ./names { FieldNumber }
import ./sheet { Entry, Mistakes, Sheet }
import ./specimens { Specimen, SureSpecimen }

// The inventory, and what has been worked out from it.
pub type Quarry {
  pub readonly inventory: Inventory,
  pub readonly specimens: List<Specimen>,
  pub readonly minimum: Minimum,
}

pub fn Quarry.new() -> Quarry {
  Quarry { inventory: Inventory.new(), specimens: [], minimum: minimum.highest([], _ => false) }
}

pub fn Quarry.sure_specimens(self) -> List<SureSpecimen> { sure_among(@specimens) }

fn sure_among(all: [Specimen]) -> List<SureSpecimen> {
  all.filter_map(specimen => specimen.if_sure())
}

// Returns the quarry as it stands after the sheet. Pieces only have to agree once the whole sheet
// is in, so that the pieces of one bone can be corrected a line at a time.
pub fn Quarry.after(self, sheet: Sheet) -> Quarry {
  var inventory = copy @inventory, messages = List<Text>()
  for line in sheet.lines {
    enter(edit inventory, line.entry, sheet.date) catch e {
      messages.push("line {line.number}: {e}")
    }
  }

  if not messages.is_empty() { fail Mistakes { messages } }
  all = specimens.specimens_in(inventory) catch e { fail Mistakes { messages: ["{e}"] } }
  minimum = changes.recount(sure_among(all), Snapshot.of(@sure_specimens()), @minimum)
  Quarry { inventory, specimens: all, minimum }
}

fn enter(edit inventory: Inventory, entry: Entry, today: Date) {
  match entry {
    :species(name) => inventory.declare_species(name)
    :find(number, description) => inventory.add(number, description, today)
    :correct(number, correction) => inventory.correct(number, correction, today)
    :fit(a, b) => inventory.fit(a, b)
    :unfit(a, b) => inventory.unfit(a, b)
    :withdraw(number) => inventory.withdraw(number, today)
  }
}

// `counted` has the lead piece of each specimen in the minimum.
data Saved { inventory: Inventory, counted: List<FieldNumber> }
Saved is Json { is_saved = true }

pub data Damaged { reason: Text }

pub fn Quarry.encode(self) -> Text {
  counted = @minimum.specimens.map(specimen => specimen.lead)
  json.pretty(json.encode(Saved { inventory: @inventory, counted })) + "\n"
}

// The saved minimum is checked against the inventory, in case somebody has edited the file.
pub fn Quarry.decode(contents: [u8]) -> Quarry {
  saved = json.decode_saved<Saved>(contents) catch e { fail Damaged { reason: "{e}" } }
  all = specimens.specimens_in(saved.inventory) catch e { fail Damaged { reason: "{e}" } }
  by_lead = Map.of(sure_among(all), specimen => (specimen.lead, specimen))

  var counted = List<SureSpecimen>()
  for lead in saved.counted {
    counted.push(by_lead.get(lead) else fail Damaged { reason: "{lead} can't be counted" })
  }

  minimum = Minimum.of(counted) else fail Damaged { reason: "its count has one animal twice" }
  Quarry { inventory: saved.inventory, specimens: all, minimum }
}
