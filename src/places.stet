// Where a find lay, and how far that is from another. All lengths are in centimetres.
import ./metres { Metres, metres_text }

pub type Offset = Int where -999_999 <= it <= 999_999

// Measured from the quarry's datum.
pub data Place { east: Offset, north: Offset }

pub Place is Shown {
  fn text(self) -> Text { "{metres_text(@east)},{metres_text(@north)}" }
}

pub Place is FromText {
  // Reads "12.5,-3".
  fn read(text: Str) -> Place? {
    (east, north) = text.cut(',')
    Place {
      east: try Offset.of(try read_centimetres(east)),
      north: try Offset.of(try read_centimetres(try north)),
    }
  }
}

// How far a quarry's bones drifted.
pub data Reach { centimetres: Int } where 1 <= centimetres <= 100_000

pub const default_reach = Reach { centimetres: 500 }

pub Reach is Shown {
  fn text(self) -> Text { "{metres_text(@centimetres)}m" }
}

pub Reach is FromText {
  // Reads "3.5m".
  fn read(text: Str) -> Reach? {
    centimetres = try read_centimetres(try text.strip_suffix("m"))
    if 1 <= centimetres <= 100_000 { Reach { centimetres } } else { none }
  }
}

// A Decimal would also take an exponent, or a third decimal that's 0.
fn read_centimetres(metres: Str) -> Int? {
  if metres.bytes.any(c => c.is_letter()) { return none }
  if metres.cut('.').1 is some(decimals) and decimals.size > 2 { return none }
  (try Metres.read(metres)).units
}

// It's kept as its square, which is a whole number, so that distances compare exactly.
pub data Distance { squared: Size }

pub fn Distance.is_within(self, reach: Reach) -> Bool {
  @squared <= reach.centimetres * reach.centimetres
}

// Rounds to the nearest. The root of a whole number is never just halfway.
fn Distance.centimetres(self) -> Int {
  claim result >= 0 and 4 * @squared < (2 * result + 1) * (2 * result + 1)
  claim result == 0 or 4 * @squared > (2 * result - 1) * (2 * result - 1)

  below = @squared.isqrt()
  if @squared - below * below > below { below + 1 } else { below }
}

pub Distance is Shown {
  fn text(self) -> Text { "{Metres.units(@centimetres())}m" }
}

pub fn Place.distance_to(self, other: Place) -> Distance {
  (east, north) = (@east - other.east, @north - other.north)
  Distance { squared: east * east + north * north }
}

// The shortest straight line from one of these places to one of those, if there are any.
pub fn shortest_distance(these: [Place], those: [Place]) -> Distance? {
  claim (result is none) == (these.is_empty() or those.is_empty())
  claim if result is some(least) {
    any here in these {
      any there in those { here.distance_to(there) == least }
    }
  }

  claim if result is some(least) {
    every here in these {
      every there in those { least.squared <= here.distance_to(there).squared }
    }
  }

  var shortest: Distance? = none
  for here in these {
    for there in those {
      distance = here.distance_to(there)
      if shortest is not some(least) or distance.squared < least.squared { shortest = distance }
    }
  }

  shortest
}
