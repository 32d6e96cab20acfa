// Reads an evening's sheet, which has a date and then one entry on each line.
import shlex
import time { Date }
import ./anatomy { Bone, Parts, Side }
import ./description { Correction, Description, Guess, WrongSide }
import ./names { FieldNumber }
import ./places { Place, Reach }
import ./sizes { SizeRange }
import ./species_names { BadName }

// `text` is exactly as it was given, with its comments and line endings.
pub data Sheet { text: Text, date: Date, lines: List<Line> }
pub data Line { number: Int, entry: Entry }

pub type Entry =
  | species(Text)
  | undeclare(Text)
  | find(FieldNumber, Description, Place?)
  | correct(FieldNumber, Correction)
  | fit(FieldNumber, FieldNumber)
  | unfit(FieldNumber, FieldNumber)
  | withdraw(FieldNumber)
  | renumber(from: FieldNumber, to: FieldNumber)
  | place(FieldNumber, Place?)
  | reach(Reach)

// Whether the entry leaves the fits and the numbers alone, and any identification that it gives is
// uncertain.
pub spec fn Entry.says_nothing_sure(self) -> Bool {
  match self {
    :find(_, description, _) => not description.is_sure()
    :correct(_, correction) => correction.has_doubt()
    :species(_) | :undeclare(_) | :withdraw(_) | :place(_, _) | :reach(_) => true
    :fit(_, _) | :unfit(_, _) | :renumber(_, _) => false
  }
}

pub spec fn Entry.only_maps(self) -> Bool { self is :place(_, _) | :reach(_) }

// A message for each bad line, so that they can be mended together.
pub data Mistakes { messages: List<Text> }

type Misread { message: Text }

const date_usage = "a sheet begins with its date, as in: date 2026-07-14"

pub fn read_sheet(text: Str) -> Sheet {
  claim if succeeds { result.text == text }

  var date: Date? = none, is_first = true, lines = List<Line>(), messages = List<Text>()
  plain = text.trim_prefix("\u{feff}").replace("\r\n", "\n").replace("\r", "\n")
  for index, line in plain.lines() {
    number = index + 1
    {
      words = shlex.split(line, skip_comments: true)
        else fail Misread { message: "a quote is left open" }
      if words.is_empty() { continue }

      if replace(edit is_first, false) {
        date = read_date(words) else fail Misread { message: date_usage }
      } else {
        lines.push(Line { number, entry: read_entry(words) })
      }
    } catch e {
      messages.push(match e {
        Misread(misread) => "line {number}: {misread.message}"
        BadName(bad) => "line {number}: {bad}"
        WrongSide(wrong) => "line {number}: {wrong}"
      })
    }
  }

  if not messages.is_empty() { fail Mistakes { messages } }
  Sheet { text, date: date else fail Mistakes { messages: [date_usage] }, lines }
}

fn read_date(words: [Text]) -> Date? {
  [keyword, day] = words else return none
  if keyword.equals_no_case_ascii("date") { Date.read(day) } else { none }
}

fn read_entry(words: [Text]) -> Entry {
  keyword = words[0].lower_ascii()
  match (keyword[..], words[1..]) {
    ("species", [_, ..]) => :species(species_names.read(words[1..].join(" ")))
    // The name isn't checked, since a saved quarry may have one that can no longer be declared.
    ("undeclare", [_, ..]) => :undeclare(words[1..].join(" "))
    ("find", [number, species, bone, side, size, parts, ..]) => {
      place = read_find_place(words[7..])
      blank = Description {
        species: :unknown,
        bone: :unknown,
        side: :unknown,
        size: read_size(size),
        parts: read_parts(parts),
      }

      :find(
        read_number(number),
        blank.corrected(Correction {
          species: read_guess(species, name => species_names.read(name)),
          bone: read_guess(bone, name => read_bone(name)),
          side: read_guess(side, name => read_side(name)),
        }),
        place,
      )
    }
    ("correct", [number, _, ..]) => :correct(read_number(number), read_correction(words[2..]))
    ("fit", [a, b]) => :fit(read_number(a), read_number(b))
    ("unfit", [a, b]) => :unfit(read_number(a), read_number(b))
    ("withdraw", [number]) => :withdraw(read_number(number))
    ("renumber", [from, to]) => :renumber(read_number(from), read_number(to))
    ("place", [number, "-"]) => :place(read_number(number), none)
    ("place", [number, _, ..]) => :place(read_number(number), read_place(words[2..].join(" ")))
    ("reach", [_, ..]) => :reach(read_reach(words[1..].join(" ")))
    else => fail Misread { message: usage(keyword) }
  }
}

table usage(keyword: Str) -> Str {
  "date"      => "a sheet has only one date"
  "species"   => "expected: species NAME"
  "undeclare" => "expected: undeclare NAME"
  "find"      => "expected: find NUMBER SPECIES BONE SIDE SIZE PARTS, with quotes around a name of two words, and then at=EAST,NORTH if it was mapped"
  "correct"   => "expected: correct NUMBER FIELD=VALUE..."
  "fit"       => "expected: fit NUMBER NUMBER"
  "unfit"     => "expected: unfit NUMBER NUMBER"
  "withdraw"  => "expected: withdraw NUMBER"
  "renumber"  => "expected: renumber OLD NEW"
  "place"     => "expected: place NUMBER EAST,NORTH or place NUMBER -"
  "reach"     => "expected: reach DISTANCE"
  else        => "an entry begins with species, undeclare, find, correct, fit, unfit, withdraw, renumber, place or reach"
}

// Reads the words that follow a find's parts.
fn read_find_place(words: [Text]) -> Place? {
  if words.is_empty() { return none }

  ending = words.join(" ")
  if ending.cut('=') is (field, some(value)) and field.equals_no_case_ascii("at") {
    return read_place(value)
  }

  fail Misread { message: usage("find") }
}

fn read_correction(words: [Text]) -> Correction {
  var correction = Correction {}, seen = Set<Text>()
  for word in words {
    (written, rest) = word.cut('=')
    field = written.lower_ascii()
    match (field[..], rest) {
      ("species", some(value)) =>
        correction.species = read_guess(value, name => species_names.read(name))
      ("bone", some(value)) => correction.bone = read_guess(value, name => read_bone(name))
      ("side", some(value)) => correction.side = read_guess(value, name => read_side(name))
      ("size", some(value)) => correction.size = read_size(value)
      ("parts", some(value)) => correction.parts = read_parts(value)
      else => fail misread(
        word,
        "a correction: write species=, bone=, side=, size= or parts=, and a value",
      )
    }

    if not seen.add(field) { fail Misread { message: "{field} is corrected twice" } }
  }

  correction
}

fn misread(word: Str, expected: Str) -> Misread {
  Misread { message: "\"{word}\" isn't {expected}" }
}

fn read_guess<T, E>(word: Str, read_value: fn(Str) -> T fails E) -> Guess<T> {
  if word == "?" { return :unknown }
  if word.strip_suffix("?") is some(guess) {
    :doubtful(read_value(guess))
  } else {
    :sure(read_value(word))
  }
}

fn read_number(word: Str) -> FieldNumber {
  names.field_number(word)
    else fail misread(word, "a field number: use letters, digits and - . / _")
}

fn read_bone(word: Str) -> Bone {
  Bone.from_name(word.lower_ascii()) else fail misread(word, "a bone that `dinos bones` lists")
}

fn read_side(word: Str) -> Side {
  Side.all.first_where(side => side.text.equals_no_case_ascii(word))
    else fail misread(word, "a side: write left, right, - or ?")
}

fn read_size(word: Str) -> SizeRange {
  SizeRange.read(word.lower_ascii()) else fail misread(
    word,
    "a size: write the whole animal's length, as in 7-8.5m, or - if it's unknown",
  )
}

fn read_parts(word: Str) -> Parts {
  Parts.read(word)
    else fail misread(word, "a list of parts from 1 to 5: write 1-3, 2,4, whole or -")
}

fn read_place(word: Str) -> Place {
  Place.read(word) else fail misread(
    word,
    "a place: write metres east and north, as in 12.5,-3, each from -9999.99 to 9999.99 with two decimals at most",
  )
}

fn read_reach(word: Str) -> Reach {
  Reach.read(word.lower_ascii())
    else fail misread(word, "a reach: write 0.01m to 1000m, with two decimals at most")
}
