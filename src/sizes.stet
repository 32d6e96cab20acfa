// A size range says how long the whole animal was, so any two bones can be compared by it.
import ./metres { Metres, metres_text }

// The ends are in centimetres, and both are included.
pub data SizeRange { low: Int, high: Int } where 0 <= low <= high

// The size of a find that nobody has estimated.
pub const any_size = SizeRange { low: 0, high: Int.max_value() }

pub fn SizeRange.overlaps(self, other: SizeRange) -> Bool {
  @low <= other.high and other.low <= @high
}

pub spec fn SizeRange.includes(self, other: SizeRange) -> Bool {
  @low <= other.low and other.high <= @high
}

pub fn SizeRange.width(self) -> Int { @high - @low }

pub fn SizeRange.middle(self) -> Int { @low + @width() / 2 }

// The sizes that are in both ranges.
pub fn SizeRange.narrowed(self, other: SizeRange) -> SizeRange {
  require @overlaps(other)

  SizeRange { low: max(@low, other.low), high: min(@high, other.high) }
}

pub SizeRange is Shown {
  fn text(self) -> Text {
    if self == any_size { "-" } else { "{metres_text(@low)}-{metres_text(@high)}m" }
  }
}

pub SizeRange is FromText {
  // Reads "7.5-9m" or "-". The unit is required, so that nobody enters a bone's millimetres.
  fn read(text: Str) -> SizeRange? {
    if text == "-" { return any_size }

    (from, to) = (try text.strip_suffix("m")).cut('-')
    low = (try Metres.read(from)).units
    high = (try Metres.read(try to)).units
    if 0 <= low <= high { SizeRange { low, high } } else { none }
  }
}

test "a size range reads back as it's printed" (size: SizeRange) {
  expect SizeRange.read("{size}") == size
}

expect SizeRange.read("7.5-10m") == SizeRange { low: 750, high: 1000 }

test "a size may have an exponent or a third decimal that's 0, though a place can't" {
  expect SizeRange.read(each("7.500-10m", "7.5-1e1m")) == SizeRange { low: 750, high: 1000 }
}

test "what isn't a size range is refused" {
  text = each("", "m", "8m", "7-9", "700-900mm", "9-7m", "-1-2m", "1--2m", "1.001-2m", "?")
  expect SizeRange.read(text) is none
}
