// Where the finds lay. It's kept apart from the inventory, which is all that the count goes by.
import json { Json }
import time { Date }
import ./names { FieldNumber }
import ./places { Distance, Place, Reach, default_reach, shortest_distance }
import ./specimens { Specimen }

pub data QuarryMap {
  reach: Reach = default_reach,
  places: Map<FieldNumber, Place> = Map(),
  earlier: Map<FieldNumber, List<EarlierPlace>> = Map(),
}

pub data EarlierPlace { until: Date, place: Place }

pub QuarryMap is Json

// Gives, changes or removes a find's place, and keeps the one that it had.
pub fn QuarryMap.set_place(edit self, number: FieldNumber, place: Place?, today: Date) {
  if @places.get(number) == place { return }
  if @places.get(number) is some(was) {
    @earlier.get_or_insert(number, []).push(EarlierPlace { until: today, place: was })
  }

  if place is some(given) { @places[number] = given } else { _ = @places.swap_remove(number) }
}

// A find takes its place and its earlier ones to its new number.
pub fn QuarryMap.renumber(edit self, from: FieldNumber, to: FieldNumber) {
  if @places.swap_remove(from) is some(place) { @places[to] = place }
  if @earlier.swap_remove(from) is some(earlier) { @earlier[to] = earlier }
}

// Where a specimen's pieces lay, sure or not.
pub fn QuarryMap.places_of(self, specimen: Specimen) -> List<Place> {
  specimen.pieces.filter_map(piece => @places.get(piece.number))
}

pub fn QuarryMap.distance(self, here: [Place], specimen: Specimen) -> Distance? {
  // This spares a quarry that has no places from looking each piece up.
  if here.is_empty() { none } else { shortest_distance(here, @places_of(specimen)) }
}

// A specimen, by its position in a list, and how far away it lay.
pub data Neighbour { at: Size, distance: Distance? }

// Returns the other specimens within reach of this one, nearest first. Ties stay in order.
pub fn QuarryMap.near(self, specimen: Specimen, all: [Specimen]) -> List<Neighbour> {
  here = @places_of(specimen)
  var others = List<Neighbour>()
  for at, other in all {
    if other != specimen {
      others.push(Neighbour { at, distance: @distance(here, other) })
    }
  }

  @within_reach(others)
}

// Returns those within reach, nearest first. Ties stay in order.
pub fn QuarryMap.within_reach(self, neighbours: [Neighbour]) -> List<Neighbour> {
  var reached = neighbours.filter(one => @reaches(one.distance))
  reached.sort_by_int(one => one.distance?.squared else panic("what's in reach has a distance"))
  reached
}

pub fn QuarryMap.reaches(self, distance: Distance?) -> Bool {
  distance is some(known) and known.is_within(@reach)
}
