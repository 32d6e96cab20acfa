// These tests run the real main on a simulated machine.
import random
import server/scenarios {
  CommandResult, check_all_or_nothing, check_concurrent, read_file, run_command, write_file,
}

// ### Samples

const first_sheet = """
  date 2026-07-01
  species Allosaurus
  species Stegosaurus
  find Q1 Allosaurus femur left 7-9m 1-3
  find Q2 Allosaurus femur left 6-8m 3-5
  find Q3 Allosaurus tibia right 7-9m 1-2
  find Q4 Stegosaurus? osteoderm - - -
  """

pub const first_count = """
  At least 2 animals so far.

  Allosaurus: 2
    Q1  femur  left  7-9m  1-3
    Q2  femur  left  6-8m  3-5

  Not counted: 1 uncertain specimen.

  """

// The first sheet's femurs both have part 3, which has to be corrected if they're one bone.
pub const refit = "correct Q2 parts=4-5\nfit Q1 Q2"

// Each rib could go with one of those femurs, but neither with the bone of 7-8 m that they make.
pub const two_ribs = "find Q5 Allosaurus rib - 6-6.5m -\nfind Q6 Allosaurus rib - 8.5-9m -"

// A find's description as it's saved.
pub const whole_femur = `{"species": {"sure": "Allosaurus"}, "bone": {"sure": "femur"}, `
  + `"side": {"sure": "left"}, "size": "7-9m", "parts": "whole"}`

// A version from before the map saved this, which didn't keep sheets or former numbers either.
pub const empty_without_map = `{"inventory": {"species": [], "finds": {}, "fits": []}, `
  + `"counted": [], "skeletons": [], "log": []}`

// ### The machine that a test starts with

fn with_no_quarry(scene: fn()) { scenarios.run(main, autostart: false, () => scene()) }

pub fn with_empty_quarry(scene: fn()) {
  with_no_quarry(() => {
    expect run_command("new").exit_code == 0
    scene()
  })
}

// The quarry has had `first_sheet`, which is in first.txt.
pub fn with_quarry(scene: fn()) {
  scenarios.run(main, autostart: false, files: [("first.txt", first_sheet)], () => {
    expect run_command("new").exit_code == 0
    expect run_command("add first.txt").exit_code == 0
    scene()
  })
}

// This is for a file that an earlier version saved.
pub fn with_saved_quarry(saved: Str, scene: fn()) {
  scenarios.run(main, autostart: false, files: [("quarry.json", saved)], () => scene())
}

// ### Entering sheets

// Every such sheet has the same date, which is the day after `first_sheet`.
fn dated_sheet(entries: Str) -> Text { "date 2026-07-02\n{entries}\n" }

pub fn add_entries(entries: Str) -> CommandResult {
  run_command("add -", input: dated_sheet(entries))
}

// The sheet is refused for a reason that begins with these words, and nothing is saved.
pub fn expect_sheet_refused(entries: Str, reason: Str) {
  saved = saved_quarry()
  result = add_entries(entries)
  expect result.exit_code == 1 and result.stdout == ""
  expect result.stderr.starts_with("dinos: nothing on the sheet was entered:\n  {reason}")
  expect saved_quarry() == saved
}

const already_entered = CommandResult {
  exit_code: 1,
  stderr: "dinos: nothing on the sheet was entered:\n"
    + "  it was already entered in this quarry: if you mean to repeat it, add a comment\n",
}

// ### The quarry's file

pub fn saved_quarry() -> Text { read_file("quarry.json") else panic("it was saved") }

// Returns the saved file with another value for one of its lists, which has no lists inside it.
pub fn replacing_list(saved: Str, name: Str, value: Str) -> Text {
  (before, some(rest)) = saved.cut_text("\"{name}\": [") else panic("the list is there")
  (_, some(after)) = rest.cut(']') else panic("the list ends")
  "{before}\"{name}\": {value}{after}"
}

// With this in the quarry's file, commands refuse it for this reason, and leave it alone.
fn expect_file_refused(damaged: Str, reason: Str) {
  write_file("quarry.json", damaged)
  refusal = CommandResult {
    exit_code: 2,
    stderr: "dinos: the quarry's file is damaged: {reason}\n",
  }

  expect run_command("count") == refusal
  expect add_entries("") == refusal
  expect saved_quarry() == damaged
}

test "a sheet with mistakes changes nothing" with scenarios {
  with_quarry(() => {
    saved = saved_quarry()
    expect add_entries("withdraw Q1\nfind q1 Allosaurus rib - - -\nfit Q2 Q9") == CommandResult {
      exit_code: 1,
      stderr: """
        dinos: nothing on the sheet was entered:
          line 3: Q1 was used on 2026-07-01, and numbers are never reused
          line 4: there's no find Q9

        """,
    }

    expect run_command("add -", input: [255]).stderr.contains("isn't UTF-8")
    expect saved_quarry() == saved
  })
}

test "an entry that the records rule out is explained" with scenarios {
  (entries, reason) = each(
    ("withdraw Q3\nfit Q1 Q3", "Q3 has been withdrawn"),
    ("withdraw Q3\nplace Q3 1,2", "Q3 has been withdrawn"),
    ("withdraw Q3\nplace Q3 -", "Q3 has been withdrawn"),
    ("\nplace Q5 1,2\nfind Q5 ? ? ? - -", "there's no find Q5"),
    ("withdraw Q3\nrenumber Q3 Q5", "Q3 has been withdrawn"),
    ("\nrenumber Q5 Q6\nfind Q5 ? ? ? - -", "there's no find Q5"),
    ("renumber Q3 Q5\nplace Q3 1,2", "there's no find Q3"),
    ("\nplace Q5 1,2\nrenumber Q3 Q5", "there's no find Q5"),
    ("\nrenumber Q3 q3", "Q3 already has that number"),
    ("\nrenumber Q3 Q1", "Q1 was used on 2026-07-01, and numbers are never reused"),
    (
      "renumber Q3 Q5\nrenumber Q1 Q3",
      "Q3 was used for the find that's now Q5, and numbers are never reused",
    ),
    ("\nfit Q1 Q1", "Q1 can't fit itself"),
    ("\nunfit Q2 Q1", "no fit of Q1 and Q2 is on record"),
    ("fit Q1 Q2\nwithdraw Q2", "Q1 and Q2 fit together, so unfit them first"),
    (
      "find Q5 ? ? ? - -\nfind q5 ? ? ? - -",
      "Q5 was used on 2026-07-02, and numbers are never reused",
    ),
    (
      "\ncorrect Q1 species=Alosaurus",
      "Alosaurus isn't one of this quarry's species: check the spelling, or add a species line",
    ),
    (
      "\nspecies allosaurus fragilis",
      "allosaurus fragilis could be the same species as Allosaurus, which would count one animal twice",
    ),
    ("\nundeclare Allo", "Allo isn't one of this quarry's species, so it can't be taken back"),
    (
      "undeclare Stegosaurus\nundeclare Stegosaurus",
      "Stegosaurus isn't one of this quarry's species, so it can't be taken back",
    ),
    ("\nundeclare allosaurus", "Q1 is identified as Allosaurus, so correct or withdraw it first"),
    (
      "find Q5 Stegosaurus ? ? - -\nundeclare Stegosaurus\nwithdraw Q5",
      "Q5 is identified as Stegosaurus, so correct or withdraw it first",
    ),
    (
      "undeclare Stegosaurus\ncorrect Q4 species=Stegosaurus",
      "Stegosaurus isn't one of this quarry's species: check the spelling, or add a species line",
    ),
  )

  with_quarry(() => {
    saved = saved_quarry()
    expect add_entries(entries) == CommandResult {
      exit_code: 1,
      stderr: "dinos: nothing on the sheet was entered:\n  line 3: {reason}\n",
    }

    expect saved_quarry() == saved
  })
}

test "a comment doesn't swallow the entries after a lone carriage return" with scenarios {
  with_quarry(() => {
    sheet = "date 2026-07-02  # The east wall\rfind Q5 Stegosaurus rib - - -\r"
    expect run_command("add -", input: sheet).exit_code == 0
    expect run_command("count").stdout.starts_with("At least 3 animals")
  })
}

test "an old sheet can't undo a later correction" with scenarios {
  july_2 = "date 2026-07-02\ncorrect Q1 size=3-4m\n"
  with_empty_quarry(() => {
    for sheet in [
      """
        date 2026-07-01
        species Allosaurus
        find Q1 Allosaurus femur left 7-9m 1-2
        find Q2 Allosaurus femur left 7-9m 3-5
        """,
      july_2,
      "date 2026-07-03\ncorrect Q1 size=7-9m\n",
    ] {
      expect run_command("add -", input: sheet).exit_code == 0
    }

    expect run_command(each("add -", "add - --dry-run"), input: july_2) == already_entered
    expect run_command("count").stdout.starts_with("At least 1 animal so far.")
  })
}

test "a sheet is already entered just when its exact text has been saved" with scenarios {
  resize = dated_sheet("correct Q1 size=3-4m")
  (fit, unfit) = (dated_sheet(refit), dated_sheet("unfit Q1 Q2"))
  sheets: List<Text> = [
    first_sheet,
    dated_sheet(""),
    resize,
    "\u{feff}{resize}",
    "{resize}\n",
    "{resize}# \"Ö\" \\ \u{1}",
    resize.trim_end(),
    resize.replace("\n", "\r\n"),
    resize.replace("07-02", "07-03"),
    resize.replace(" size", "  size"),
    resize.upper_ascii(),
    // The records rule these out on some evenings, and not on others.
    fit,
    unfit,
    dated_sheet("correct Q1 size=7-9m"),
  ]

  var rng = random.new(u64(each(0..6)))
  with_quarry(() => {
    var accepted: List<Text> = [first_sheet]
    for _ in 0..50 {
      (sheet, is_dry_run) = (sheets[rng.below(sheets.size)], rng.below(3) == 0)
      saved = saved_quarry()
      result = run_command(if is_dry_run { "add - --dry-run" } else { "add -" }, input: sheet)
      expect (result == already_entered) == accepted.has(sheet)
      if result.exit_code == 0 and not is_dry_run {
        accepted.push(sheet)
      } else {
        expect saved_quarry() == saved
      }
    }
  })
}

test "each quarry remembers its own sheets, whether from a file or a pipe" with scenarios {
  with_quarry(() => {
    expect run_command("--quarry other.json new").exit_code == 0
    expect run_command("--quarry other.json add -", input: first_sheet).exit_code == 0
    expect run_command("--quarry other.json add first.txt") == already_entered
  })
}

test "four evenings have a needless fit, a doubtful piece and a repeated sheet" with scenarios {
  with_empty_quarry(() => {
    expect_sheet_refused(
      "species Allosaurus\nspecies Theropod incertae sedis",
      `line 3: "Theropod incertae`,
    )

    first = """
      date 2026-07-14
      species Allosaurus
      find Q1 Allosaurus femur left 7-9m 4-5
      find Q2 Allosaurus femur left 7-9m 1-3
      find Q3 Allosaurus femur left 7-9m 1-3
      """

    expect run_command("add -", input: first).stdout == """
      2026-07-14: 3 finds and 1 other entry.

      At least 2 animals so far.

      Raised the count:
        Allosaurus  0 to 2  by Q2, Q3

      Allosaurus: 2
        Q2  femur  left  7-9m  1-3
        Q3  femur  left  7-9m  1-3

      Provisional skeletons:
        S1  Allosaurus  begins with Q1, Q2
        S2  Allosaurus  begins with Q3

      """

    second = """
      date 2026-07-15
      fit Q1 Q2
      find Q4 Allosaurus femur left 7-9m 1-3
      """

    expect run_command("add -", input: second).stdout == """
      2026-07-15: 1 find and 1 other entry.

      At least 3 animals so far.

      Raised the count:
        Allosaurus  2 to 3  by Q4

      Allosaurus: 3
        Q1+Q2  femur  left  7-9m  whole
        Q3     femur  left  7-9m  1-3
        Q4     femur  left  7-9m  1-3

      Provisional skeletons:
        S3  Allosaurus  begins with Q4

      """

    third = """
      date 2026-07-16
      find Q5 Allosaurus tibia left 7-9m 1-2
      find Q6 Allosaurus? tibia left 7-9m 3-5
      fit Q5 Q6
      find Q7 Allosaurus tibia left 7-9m 3-5
      find Q8 Allosaurus tibia left 7-9m whole
      find Q9 Allosaurus tibia left 7-9m whole
      find Q10 ? rib - - whole
      """

    expect run_command("add -", input: third).stdout == """
      2026-07-16: 6 finds and 1 other entry.

      At least 3 animals so far.

      The count is unchanged.

      Allosaurus: 3
        Q1+Q2  femur  left  7-9m  whole
        Q3     femur  left  7-9m  1-3
        Q4     femur  left  7-9m  1-3

      Not counted: 1 uncertain specimen.

      Provisional skeletons:
        S1  Allosaurus  gains Q5, Q6, Q7
        S2  Allosaurus  gains Q8
        S3  Allosaurus  gains Q9

      """

    expect run_command("compare Q6 Q7").stdout == """
      Q5+Q6: Allosaurus tibia left 7-9m 1-2
      Q7: Allosaurus tibia left 7-9m 3-5
      They could be from one animal.
      Uncertain, so left out: Q6.

      """

    expect run_command("skeletons").stdout == """
      3 provisional skeletons.

      S1, Allosaurus, 7-9m:
        Q1+Q2  femur  left  7-9m  whole
        Q5+Q6  tibia  left  7-9m  1-2
        Q7     tibia  left  7-9m  3-5

      S2, Allosaurus, 7-9m:
        Q3  femur  left  7-9m  1-3
        Q8  tibia  left  7-9m  whole

      S3, Allosaurus, 7-9m:
        Q4  femur  left  7-9m  1-3
        Q9  tibia  left  7-9m  whole

      Uncertain, so in no skeleton:
        Q10  ?  rib  -  -  whole

      Fitted but uncertain, so left out of the grouping:
        Q6  Allosaurus?  tibia  left  7-9m  3-5

      """

    fourth = """
      date 2026-07-17
      correct Q3 size=7-8.5m
      """

    expect run_command("add -", input: fourth).stdout == """
      2026-07-17: 0 finds and 1 other entry.

      At least 3 animals so far.

      The count is unchanged.

      Allosaurus: 3
        Q1+Q2  femur  left  7-9m    whole
        Q3     femur  left  7-8.5m  1-3
        Q4     femur  left  7-9m    1-3

      Not counted: 1 uncertain specimen.

      """

    expect run_command("add -", input: fourth) == already_entered
  })
}

test "a dry run saves nothing" with scenarios {
  with_quarry(() => {
    saved = saved_quarry()
    expect run_command("add - --dry-run", input: dated_sheet(refit)).stdout.contains("At least 1 ")
    expect saved_quarry() == saved
  })
}

test "a quarry is never replaced, or started by accident" with scenarios {
  with_quarry(() => {
    expect run_command("new").exit_code == 2
    expect run_command("count").stdout == first_count
    expect run_command("--quarry other.json add first.txt").stderr.contains("there's no quarry")
    expect read_file("other.json") is none
    expect run_command("--quarry other.json new").exit_code == 0
    expect run_command("--quarry other.json count").stdout == "At least 0 animals so far.\n"
  })
}

test "a saved count is checked against the finds" with scenarios {
  (counted, reason) = each(
    (`["Q1", "Q1"]`, "its count has one animal twice"),
    (`["Q1", "Q2", "Q1"]`, "its count has one animal twice"),
    (`["Q1", "Q3"]`, "its count has one animal twice"),
    (`["Q1", "Q2", "Q4"]`, "Q4 can't be counted"),
    (`["Q1", "Q9"]`, "Q9 can't be counted"),
    (`[]`, "its count is lower than its finds show"),
    (`["Q1"]`, "its count is lower than its finds show"),
    // No specimen can be added to this one, and yet it isn't the largest.
    (`["Q3"]`, "its count is lower than its finds show"),
  )

  with_quarry(() => expect_file_refused(replacing_list(saved_quarry(), "counted", counted), reason))
}

fn broken_rule(fields: Str) -> Text { "\"inventory\": breaks a rule on {fields}" }

test "the saved records are checked against each other" with scenarios {
  contradiction =
    "Q1 and Q3 would be one bone, but they differ in bone: correct one of them, or undo the fit"
  (name, value, reason) = each(
    ("species", `["allosaurus", "Stegosaurus"]`, broken_rule(`"species" and "finds"`)),
    ("species", `["Allosaurus", "Allosaurus"]`, broken_rule(`"species"`)),
    ("species", `["Allosaurus", "ALLOSAURUS"]`, broken_rule(`"species"`)),
    ("species", `["Allosaurus", "Allosaurus fragilis"]`, broken_rule(`"species"`)),
    ("fits", `[{"first": "Q4", "second": "Q4"}]`, broken_rule(`"fits"`)),
    ("fits", `[{"first": "Q2", "second": "Q1"}]`, broken_rule(`"fits"`)),
    ("fits", `[{"first": "Q1", "second": "Q9"}]`, broken_rule(`"finds" and "fits"`)),
    ("fits", `[{"first": "Q1", "second": "Q3"}]`, contradiction),
    ("fits", `[{"first": "Q1", "second": "Q2"}]`, "Q2 can't be counted"),
  )

  with_quarry(() => expect_file_refused(replacing_list(saved_quarry(), name, value), reason))
}

test "a saved map is checked" with scenarios {
  (was, now, reason) = each(
    (`"Q1": "1,2"`, `"Q9": "1,2"`, "its map has Q9, which isn't on record"),
    (`"Q2": [`, `"Q9": [`, "its map has Q9, which isn't on record"),
    (`"1,2"`, `"10000,2"`, `"map.places.*, line 85": isn't valid`),
    (`"5m"`, `"0m"`, `"map.reach": isn't valid`),
  )

  with_quarry(() => {
    expect add_entries("place Q1 1,2\nplace Q2 3,4\nplace Q2 -").exit_code == 0
    expect_file_refused(saved_quarry().replace(was, now), reason)
  })
}

test "saved former numbers are checked" with scenarios {
  (was, now, fields) = each(
    (`"Q3": "Q5"`, `"Q3": "Q9"`, `"finds" and "present_numbers"`),
    (`"Q3": "Q5"`, `"Q3": "Q5", "Q1": "Q5"`, `"finds" and "present_numbers"`),
    (`"Q3": "Q5"`, "", `"present_numbers" and "earlier_numbers"`),
  )

  with_quarry(() => {
    expect add_entries("renumber Q3 Q5").exit_code == 0
    expect_file_refused(saved_quarry().replace(was, now), broken_rule(fields))
  })
}

test "a saved file can't have a number twice" with scenarios {
  with_quarry(
    () => expect_file_refused(
      saved_quarry().replace(`"Q4": {`, `"Q3": {`),
      `"inventory.finds.*, line 76": appears twice`,
    )
  )
}

test "a saved count may use any specimens that show the minimum" with scenarios {
  with_quarry(() => {
    write_file("quarry.json", replacing_list(saved_quarry(), "counted", `["Q2", "Q1"]`))
    expect run_command("count").stdout.starts_with("At least 2 animals so far.")
  })
}

test "a damaged file is refused and left alone" with scenarios {
  with_quarry(() => {
    saved = saved_quarry()
    damaged = each(
      "",
      saved.first_bytes(200),
      saved.replace("3-5", "4-5"),
      saved.replace("6-8m", "7-8m").replace("tibia", "femur").replace("right", "left"),
    )
    write_file("quarry.json", damaged)
    for result in [run_command("count"), add_entries("withdraw Q3")] {
      expect result.exit_code == 2 and result.stderr.contains("damaged")
    }

    expect saved_quarry() == damaged
  })
}

test "whatever fails, a sheet is saved whole or not at all" with scenarios {
  with_quarry(
    () => check_all_or_nothing(
      "add -",
      input: dated_sheet("find Q5 Stegosaurus rib - - -\n{refit}"),
      reads: ["count"],
    )
  )
}

test "two sheets at once act as if one came after the other" with scenarios {
  number = each("Q5", "Q6")
  with_quarry(
    () => check_concurrent(
      "add -",
      "add -",
      reads: ["count"],
      first_input: dated_sheet("find Q5 Stegosaurus rib - - -"),
      second_input: dated_sheet("find {number} Allosaurus rib - 1-2m -"),
    )
  )
}

test "a number that two sheets ask for at once goes to one find" with scenarios {
  rival = each("renumber Q2 Q5", "renumber Q1 Q6", "find Q5 Stegosaurus rib - - -")
  with_quarry(
    () => check_concurrent(
      "add -",
      "add -",
      reads: ["skeletons"],
      first_input: dated_sheet("renumber Q1 Q5"),
      second_input: dated_sheet(rival),
    )
  )
}

test "a named quarry is followed through a dry run, an unfit and a withdrawal" with scenarios {
  with_no_quarry(() => {
    expect run_command("new --quarry east.json")
      == CommandResult { stdout: "Started an empty quarry.\n" }

    first = """
      date 2026-08-01
      species Allosaurus
      find Q1 Allosaurus femur left 7-9m 1-2
      find Q2 Allosaurus femur left 7-9m 3
      fit Q1 Q2
      find Q3 Allosaurus femur left 3-4m whole
      find Q4 ? femur ? - 4
      find Q5 ? ? ? - 5
      find Q6 Allosaurus? femur ? 7-9m 4
      """

    expect run_command("add - --quarry east.json", input: first) == CommandResult {
      stdout: """
        2026-08-01: 6 finds and 2 other entries.

        At least 2 animals so far.

        Raised the count:
          Allosaurus  0 to 2  by Q1+Q2, Q3

        Allosaurus: 2
          Q1+Q2  femur  left  7-9m  1-3
          Q3     femur  left  3-4m  whole

        Not counted: 3 uncertain specimens.

        Provisional skeletons:
          S1  Allosaurus  begins with Q3
          S2  Allosaurus  begins with Q1, Q2

        """,
    }

    dry_run = """
      date 2026-08-02
      withdraw Q3
      find Q7 Allosaurus femur left 7-9m -
      """

    expect run_command("add - --dry-run --quarry east.json", input: dry_run) == CommandResult {
      stdout: """
        2026-08-02: 1 find and 1 other entry.

        At least 1 animal so far.

        Lowered the count:
          Allosaurus  2 to 1  by changes to Q3

        Allosaurus: 1
          Q1+Q2  femur  left  7-9m  1-3

        Not counted: 3 uncertain specimens.

        Provisional skeletons:
          S1  Allosaurus  is empty without Q3
          S2  Allosaurus  gains Q7

        Q7 (Allosaurus femur left 7-9m -) might join:
          Q1+Q2  Allosaurus   femur  left  7-9m  1-3  found 2026-08-01
          Q6     Allosaurus?  femur  ?     7-9m  4    found 2026-08-01
          Q4     ?            femur  ?     -     4    found 2026-08-01
          and 1 more, which `dinos show Q7` lists

        Nothing was saved.

        """,
    }

    expect run_command("count --quarry east.json") == CommandResult {
      stdout: """
        At least 2 animals so far.

        Allosaurus: 2
          Q1+Q2  femur  left  7-9m  1-3
          Q3     femur  left  3-4m  whole

        Not counted: 3 uncertain specimens.

        """,
    }

    expect run_command("compare Q2 Q3 --quarry east.json") == CommandResult {
      stdout: """
        Q1+Q2: Allosaurus femur left 7-9m 1-3
        Q3: Allosaurus femur left 3-4m whole
        They're from two animals, since the size ranges don't overlap.

        """,
    }

    second = """
      date 2026-08-03
      unfit Q1 Q2
      correct Q2 parts=2-3
      withdraw Q4
      """

    expect run_command("add - --quarry east.json", input: second) == CommandResult {
      stdout: """
        2026-08-03: 0 finds and 3 other entries.

        At least 3 animals so far.

        Raised the count:
          Allosaurus  2 to 3  by Q2

        Allosaurus: 3
          Q1  femur  left  7-9m  1-2
          Q2  femur  left  7-9m  2-3
          Q3  femur  left  3-4m  whole

        Not counted: 2 uncertain specimens.

        Provisional skeletons:
          S2  Allosaurus  loses Q2
          S3  Allosaurus  begins with Q2

        Q1 (Allosaurus femur left 7-9m 1-2) might join:
          Q6  Allosaurus?  femur  ?  7-9m  4  found 2026-08-01
          Q5  ?            ?      ?  -     5  found 2026-08-01

        Q2 (Allosaurus femur left 7-9m 2-3) might join:
          Q6  Allosaurus?  femur  ?  7-9m  4  found 2026-08-01
          Q5  ?            ?      ?  -     5  found 2026-08-01

        """,
    }

    expect run_command("show Q4 --quarry east.json") == CommandResult {
      stdout: """
        Q4: ? femur ? - 4, found 2026-08-01.
        It was withdrawn on 2026-08-03.

        """,
    }
  })
}

test "an earlier version's file is refused if its count is too low" with scenarios {
  uncounted = """
    \{"inventory": \{"species": ["Allosaurus"], "finds": \{
      "Q1": \{"found": "2026-07-01", "description": {whole_femur}, "earlier": []}}, "fits": []},
    "counted": [], "skeletons": [["Q1"]], "log": []}
    """

  with_quarry(() => expect_file_refused(uncounted, "its count is lower than its finds show"))
}

test "an empty quarry from an earlier version takes a sheet as a new one does" with scenarios {
  with_saved_quarry(empty_without_map, () => {
    expect run_command("--quarry new.json new").exit_code == 0
    result = run_command("add -", input: first_sheet)
    expect result.exit_code == 0
    expect run_command("--quarry new.json add -", input: first_sheet) == result
    expect read_file("new.json") == saved_quarry()
  })
}
