// The quarry's file: what it holds, and how it's checked when it's read back.
part of quarry

import json { Json }

// Specimens are named by their lead pieces.
data Saved {
  inventory: Inventory,
  map: QuarryMap = QuarryMap {},
  counted: List<FieldNumber>,
  skeletons: List<List<FieldNumber>>,
  log: List<LoggedReport>,
  sheets: List<Text> = [],
}

Saved is Json { is_saved = true }

pub data Damaged { reason: Text }

pub fn Quarry.encode(self) -> Text {
  claim any json.encode<Saved>(saved) returned text {
    identical(saved.inventory, @inventory)
      and identical(saved.map, @map)
      and saved.sheets == @sheets
      and result == json.pretty(text) + "\n"
  }

  saved = Saved {
    inventory: @inventory,
    map: @map,
    counted: @minimum.specimens.map(specimen => specimen.lead),
    skeletons: @skeletons.map(skeleton => skeleton.members.map(member => member.lead)),
    log: @log,
    sheets: @sheets,
  }

  json.pretty(json.encode(saved)) + "\n"
}

// What was worked out is checked against the inventory, in case somebody has edited the file.
pub fn Quarry.decode(contents: [u8]) -> Quarry {
  claim if succeeds {
    identical(result.inventory, json.decode_saved<Saved>(contents).inventory)
      and identical(result.map, json.decode_saved<Saved>(contents).map)
      and result.sheets == json.decode_saved<Saved>(contents).sheets
  }

  saved = json.decode_saved<Saved>(contents) catch e { fail Damaged { reason: "{e}" } }
  for number in saved.map.places.keys() + saved.map.earlier.keys() {
    if not saved.inventory.finds.has(number) {
      fail Damaged { reason: "its map has {number}, which isn't on record" }
    }
  }

  all = specimens.specimens_in(saved.inventory) catch e { fail Damaged { reason: "{e}" } }
  sure = sure_among(all)
  by_lead = Map.of(sure, specimen => (specimen.lead, specimen))
  counted = restore_minimum(saved.counted, by_lead)

  // Only a new search can show that no animal was left out.
  if counted.animals() < minimum.highest(sure, _ => false).animals() {
    fail Damaged { reason: "its count is lower than its finds show" }
  }

  Quarry {
    inventory: saved.inventory,
    map: saved.map,
    specimens: all,
    minimum: counted,
    skeletons: restore_skeletons(saved.skeletons, by_lead),
    sheets: saved.sheets,
    log: saved.log,
  }
}

fn restore_minimum(leads: [FieldNumber], by_lead: Map<FieldNumber, SureSpecimen>) -> Minimum {
  claim if succeeds {
    every counted in result.specimens {
      any _, specimen in by_lead { specimen == counted }
    }
  }

  var counted = List<SureSpecimen>()
  for lead in leads {
    counted.push(by_lead.get(lead) else fail Damaged { reason: "{lead} can't be counted" })
  }

  Minimum.of(counted) else fail Damaged { reason: "its count has one animal twice" }
}

fn restore_skeletons(
  groups: [List<FieldNumber>],
  by_lead: Map<FieldNumber, SureSpecimen>,
) -> List<Skeleton> {
  proved require every lead, specimen in by_lead { specimen.lead == lead }
  claim if succeeds { hold_just(result, by_lead.values()) }

  if groups.flat_map(leads => leads).sorted() != by_lead.keys().sorted() {
    fail Damaged { reason: "its skeletons don't have each sure specimen once" }
  }

  prove every lead, _ in by_lead { groups.flat_map(leads => leads).has(lead) }
  prove every lead, _ in by_lead {
    any leads in groups { leads.has(lead) }
  }

  skeletons = groups.map(leads => {
    Skeleton.of(leads.map(lead => Member { lead, evidence: by_lead[lead].evidence }))
      else fail Damaged { reason: "one of its skeletons can't be one animal" }
  })

  prove every at, leads in groups {
    every lead in leads {
      by_lead.get(lead) is some(specimen) and skeletons[at].members.has(Member.of(specimen))
    }
  }

  skeletons
}
