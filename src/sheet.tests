import ./helpers { described, july }

const sample = """
  # The east wall
  date 2026-07-14

  species Allosaurus fragilis
  Find q1 "Allosaurus fragilis" Femur LEFT 7-9m 1-3  # Ann's find
  find Q2 ? tibia? ? - - at=12.5,-3
  correct Q2 species=Stegosaurus? side=right parts=whole
  fit Q1 Q2
  unfit Q1 Q2
  withdraw Q2
  undeclare cf. Allosaurus
  place Q1 -0.25,0
  place Q1 -
  reach 3.5m
  renumber Q1 Q10
  """

test "each kind of entry is read" {
  sheet = read_sheet(each(sample, "\u{feff}{sample.replace("\n", "\r\n")}"))
  femur = Description {
    ..described("A femur left 7-9m 1-3"),
    species: :sure("Allosaurus fragilis"),
  }

  scrap = Description {
    ..described("A rib - - -"),
    species: :unknown,
    bone: :doubtful(:tibia),
    side: :unknown,
  }

  correction = Correction {
    species: :doubtful("Stegosaurus"),
    side: :sure(:right),
    parts: Parts.read("1-5"),
  }

  expect sheet.date == july(14)
  expect sheet.lines.map(line => line.number) == [4, 5, 6, 7, 8, 9, 10, 11, 12, 13, 14, 15]
  expect sheet.lines.map(line => line.entry) == [
    :species("Allosaurus fragilis"),
    :find("Q1", femur, none),
    :find("Q2", scrap, Place { east: 1250, north: -300 }),
    :correct("Q2", correction),
    :fit("Q1", "Q2"),
    :unfit("Q1", "Q2"),
    :withdraw("Q2"),
    :undeclare("cf. Allosaurus"),
    :place("Q1", Place { east: -25, north: 0 }),
    :place("Q1", none),
    :reach(Reach { centimetres: 350 }),
    :renumber("Q1", "Q10"),
  ]
}

fn contents_of(text: Str) -> (Date, List<Line>) {
  sheet = read_sheet(text)
  expect sheet.text == text
  (sheet.date, sheet.lines)
}

test "a sheet reads the same however each of its lines ends" {
  lines: List<Str> = [
    "date 2026-07-14 # dry",
    "species A",
    "withdraw Q1 # a rock",
    "# end",
    "fit Q2 Q3",
  ]
  var text = ""
  for line in lines { text.add("{line}{each("\n", "\r\n", "\r")}") }
  expect contents_of(text) == contents_of(lines.join("\n"))
}

test "every word of a sheet ignores case" {
  // A species keeps its spelling until the inventory looks it up, so this one is in capitals.
  text = """
    date 2026-07-14
    species A
    find q1 A femur left 7-9m whole
    correct q1 species=A? bone=tibia? side=right? size=7.5-8m parts=whole
    fit q1 q2
    unfit q1 q2
    withdraw q1
    undeclare A
    find q3 A rib - - - at=1,2
    place q3 3,4
    reach 3.5m
    renumber q3 q4
    """

  expect contents_of(text.upper_ascii()) == contents_of(text)
}

fn mistakes_in(text: Str) -> List<Text> {
  _ = read_sheet(text) catch e { return e.messages }
  []
}

test "a sheet needs a date" {
  expect mistakes_in("# nothing\n") == [date_usage]
  expect mistakes_in(each("fit Q1 Q2", "date 2026-02-30", "date")) == ["line 1: {date_usage}"]
}

test "a bad line is explained" {
  (line, reason) = each(
    ("date 2026-07-15", "only one date"),
    ("found Q1", "an entry begins with"),
    ("undeclare", "expected: undeclare NAME"),
    ("find Q1 A femur left 7-9m", "expected: find"),
    ("find Q+1 A femur left - -", "isn't a field number"),
    ("find Q1 'cf. A' femur left - -", "isn't a species' name"),
    ("find Q1 A?? femur left - -", "isn't a species' name"),
    ("find Q1 A fmur left - -", "isn't a bone"),
    ("find Q1 A femur up - -", "isn't a side"),
    ("find Q1 A femur - - -", "needs a side"),
    ("find Q1 A sacrum left - -", "on the midline"),
    ("find Q1 A femur left 700-900 -", "isn't a size"),
    ("find Q1 A femur left - 6", "isn't a list of parts"),
    ("find Q1 'A femur left - -", "quote is left open"),
    ("correct Q1", "expected: correct"),
    ("correct Q1 colour=red", "isn't a correction"),
    ("correct Q1 side=left side=right", "corrected twice"),
    ("find Q1 A b femur left - -", "with quotes around a name of two words"),
    ("find Q1 A femur left - - 1,2", "expected: find"),
    ("find Q1 A femur left - - at=1.234,1.2", `"1.234,1.2" isn't a place`),
    ("find Q1 A femur left - - at=-", `"-" isn't a place`),
    ("find Q1 A femur left - - at=1,2 at=3,4", `"1,2 at=3,4" isn't a place`),
    ("place Q1", "expected: place"),
    ("place Q1 10000,0", `"10000,0" isn't a place`),
    ("place Q1 1, 2", `"1, 2" isn't a place`),
    ("renumber Q1", "expected: renumber OLD NEW"),
    ("renumber Q1 Q2 Q3", "expected: renumber OLD NEW"),
    ("renumber Q1 Q+2", `"Q+2" isn't a field number`),
    ("reach", "expected: reach"),
    ("reach 3.5", `"3.5" isn't a reach`),
    ("reach 0M", `"0M" isn't a reach`),
  )

  [message] = mistakes_in("date 2026-07-14\n{line}") else panic("one mistake")
  expect message.starts_with("line 2: ") and message.contains(reason)
}

expect mistakes_in("date 2026-07-14\nfit Q1\n\nwithdraw").size == 2

test "a damaged sheet is read or refused, and never panics" (position: u16, new_byte: u8?) {
  var input = copy sample.bytes
  index = Int(position) % input.size
  if new_byte is some(byte) { input[index] = byte } else { input.truncate(index) }
  _ = mistakes_in(input.utf8_lossy())
}
