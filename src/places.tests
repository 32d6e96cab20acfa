fn at(text: Str) -> Place { Place.read(text) else panic("a place") }

fn from_datum(text: Str) -> Distance { at("0,0").distance_to(at(text)) }

test "a place reads back as it's printed" (place: Place) { expect Place.read("{place}") == place }

test "a reach reads back as it's printed" (reach: Reach) { expect Reach.read("{reach}") == reach }

test "places and the reach print without trailing zeros" {
  expect "{at("20.50,-3.00")}" == "20.5,-3"
  expect "{at("-0,100")}" == "0,100"
  expect "{at("-0.05,+.5")}" == "-0.05,0.5"
  expect "{at("-9999.99,9999.99")}" == "-9999.99,9999.99"
  for (written, printed) in [("5.80m", "5.8m"), ("0.01m", "0.01m"), ("1000.00m", "1000m")] {
    expect Reach.read(written).map(reach => "{reach}") == printed
  }
}

test "what isn't a place is refused" {
  bad = each("", "-", ".", "--1", "10000", "-10000", "1.234", "1.230", "1e2", "1m", " 1", "1,2")
  expect Place.read(each("{bad},0", "0,{bad}")) is none
  expect Place.read("12") is none
}

test "what isn't a reach is refused" {
  text = each("", "m", "5", "0m", "-1m", "1000.01m", "0.005m", "1.500m", "1e2m", "50cm", "1-2m")
  expect Reach.read(text) is none
}

test "a distance prints to the nearest centimetre" {
  (place, printed) = each(
    ("0,0", "0.00m"),
    ("-0.3,0.4", "0.50m"),
    ("1,1", "1.41m"),
    ("0.02,0.04", "0.04m"),
    ("0.02,0.03", "0.04m"),
    ("1,0.1", "1.00m"),
    ("1,0.11", "1.01m"),
  )

  expect "{from_datum(place)}" == printed
}

expect "{at("-9999.99,-9999.99").distance_to(at("9999.99,9999.99"))}" == "28284.24m"

test "exactly the reach is within reach, and what only rounds to it isn't" {
  expect from_datum("-3,4").is_within(default_reach)
  expect "{from_datum("5,0.01")}" == "5.00m" and not from_datum("5,0.01").is_within(default_reach)
}

test "the distance between two sets of places is their shortest" {
  these: List<Place> = [at("9,9"), at("0,0"), at("-9,9")]
  expect shortest_distance(these, [at("0,30"), at("0,-2"), at("0,3")]) == from_datum("0,2")
  expect shortest_distance(these, []) is none and shortest_distance([], these) is none
}
