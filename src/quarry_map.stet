// Where the finds lay. It's kept apart from the inventory, which is all that the count goes by.
import json { Json }
import time { Date }
import ./names { FieldNumber }
import ./places { Place, Reach, default_reach }

pub data QuarryMap {
  reach: Reach = default_reach,
  places: Map<FieldNumber, Place> = Map(),
  earlier: Map<FieldNumber, List<EarlierPlace>> = Map(),
}

pub data EarlierPlace { until: Date, place: Place }

pub QuarryMap is Json

// Gives, changes or removes a find's place, and keeps the one that it had.
pub fn QuarryMap.set_place(edit self, number: FieldNumber, place: Place?, today: Date) {
  if @places.get(number) == place { return }
  if @places.get(number) is some(was) {
    @earlier.get_or_insert(number, []).push(EarlierPlace { until: today, place: was })
  }

  if place is some(given) { @places[number] = given } else { _ = @places.swap_remove(number) }
}
