// These tests run the real main on a simulated machine.
import server/scenarios { CommandResult, read_file, run_command }

// ### Samples

pub const first_sheet = """
  date 2026-07-01
  species Allosaurus
  species Stegosaurus
  find Q1 Allosaurus femur left 7-9m 1-3
  find Q2 Allosaurus femur left 6-8m 3-5
  find Q3 Allosaurus tibia right 7-9m 1-2
  find Q4 Stegosaurus? osteoderm - - -
  """

pub const first_count = """
  At least 2 animals so far.

  Allosaurus: 2
    Q1  femur  left  7-9m  1-3
    Q2  femur  left  6-8m  3-5

  Not counted: 1 uncertain specimen.

  """

// The first sheet's femurs both have part 3, which has to be corrected if they're one bone.
pub const refit = "correct Q2 parts=4-5\nfit Q1 Q2"

// Each rib could go with one of those femurs, but neither with the bone of 7-8 m that they make.
pub const two_ribs = "find Q5 Allosaurus rib - 6-6.5m -\nfind Q6 Allosaurus rib - 8.5-9m -"

// A find's description as it's saved.
pub const whole_femur = `{"species": {"sure": "Allosaurus"}, "bone": {"sure": "femur"}, `
  + `"side": {"sure": "left"}, "size": "7-9m", "parts": "whole"}`

// A version from before the map saved this, which didn't keep sheets or former numbers either.
pub const empty_without_map = `{"inventory": {"species": [], "finds": {}, "fits": []}, `
  + `"counted": [], "skeletons": [], "log": []}`

// ### The machine that a test starts with

fn with_no_quarry(scene: fn()) { scenarios.run(main, autostart: false, () => scene()) }

pub fn with_empty_quarry(scene: fn()) {
  with_no_quarry(() => {
    expect run_command("new").exit_code == 0
    scene()
  })
}

// The quarry has had `first_sheet`, which is in first.txt.
pub fn with_quarry(scene: fn()) {
  scenarios.run(main, autostart: false, files: [("first.txt", first_sheet)], () => {
    expect run_command("new").exit_code == 0
    expect run_command("add first.txt").exit_code == 0
    scene()
  })
}

// This is for a file that an earlier version saved.
pub fn with_saved_quarry(saved: Str, scene: fn()) {
  scenarios.run(main, autostart: false, files: [("quarry.json", saved)], () => scene())
}

// ### Entering sheets

// Every such sheet has the same date, which is the day after `first_sheet`.
pub fn dated_sheet(entries: Str) -> Text { "date 2026-07-02\n{entries}\n" }

pub fn add_entries(entries: Str) -> CommandResult {
  run_command("add -", input: dated_sheet(entries))
}

// The sheet is refused for a reason that begins with these words, and nothing is saved.
pub fn expect_sheet_refused(entries: Str, reason: Str) {
  saved = saved_quarry()
  result = add_entries(entries)
  expect result.exit_code == 1 and result.stdout == ""
  expect result.stderr.starts_with("dinos: nothing on the sheet was entered:\n  {reason}")
  expect saved_quarry() == saved
}

pub const already_entered = CommandResult {
  exit_code: 1,
  stderr: "dinos: nothing on the sheet was entered:\n"
    + "  it was already entered in this quarry: if you mean to repeat it, add a comment\n",
}

// ### The quarry's file

pub fn saved_quarry() -> Text { read_file("quarry.json") else panic("it was saved") }

// Returns the saved file with another value for one of its lists, which has no lists inside it.
pub fn replacing_list(saved: Str, name: Str, value: Str) -> Text {
  (before, some(rest)) = saved.cut_text("\"{name}\": [") else panic("the list is there")
  (_, some(after)) = rest.cut(']') else panic("the list ends")
  "{before}\"{name}\": {value}{after}"
}

test "four evenings have a needless fit, a doubtful piece and a repeated sheet" with scenarios {
  with_empty_quarry(() => {
    expect_sheet_refused(
      "species Allosaurus\nspecies Theropod incertae sedis",
      `line 3: "Theropod incertae`,
    )

    first = """
      date 2026-07-14
      species Allosaurus
      find Q1 Allosaurus femur left 7-9m 4-5
      find Q2 Allosaurus femur left 7-9m 1-3
      find Q3 Allosaurus femur left 7-9m 1-3
      """

    expect run_command("add -", input: first).stdout == """
      2026-07-14: 3 finds and 1 other entry.

      At least 2 animals so far.

      Raised the count:
        Allosaurus  0 to 2  by Q2, Q3

      Allosaurus: 2
        Q2  femur  left  7-9m  1-3
        Q3  femur  left  7-9m  1-3

      Provisional skeletons:
        S1  Allosaurus  begins with Q1, Q2
        S2  Allosaurus  begins with Q3

      """

    second = """
      date 2026-07-15
      fit Q1 Q2
      find Q4 Allosaurus femur left 7-9m 1-3
      """

    expect run_command("add -", input: second).stdout == """
      2026-07-15: 1 find and 1 other entry.

      At least 3 animals so far.

      Raised the count:
        Allosaurus  2 to 3  by Q4

      Allosaurus: 3
        Q1+Q2  femur  left  7-9m  whole
        Q3     femur  left  7-9m  1-3
        Q4     femur  left  7-9m  1-3

      Provisional skeletons:
        S3  Allosaurus  begins with Q4

      """

    third = """
      date 2026-07-16
      find Q5 Allosaurus tibia left 7-9m 1-2
      find Q6 Allosaurus? tibia left 7-9m 3-5
      fit Q5 Q6
      find Q7 Allosaurus tibia left 7-9m 3-5
      find Q8 Allosaurus tibia left 7-9m whole
      find Q9 Allosaurus tibia left 7-9m whole
      find Q10 ? rib - - whole
      """

    expect run_command("add -", input: third).stdout == """
      2026-07-16: 6 finds and 1 other entry.

      At least 3 animals so far.

      The count is unchanged.

      Allosaurus: 3
        Q1+Q2  femur  left  7-9m  whole
        Q3     femur  left  7-9m  1-3
        Q4     femur  left  7-9m  1-3

      Not counted: 1 uncertain specimen.

      Provisional skeletons:
        S1  Allosaurus  gains Q5, Q6, Q7
        S2  Allosaurus  gains Q8
        S3  Allosaurus  gains Q9

      """

    expect run_command("compare Q6 Q7").stdout == """
      Q5+Q6: Allosaurus tibia left 7-9m 1-2
      Q7: Allosaurus tibia left 7-9m 3-5
      They could be from one animal.
      Uncertain, so left out: Q6.

      """

    expect run_command("skeletons").stdout == """
      3 provisional skeletons.

      S1, Allosaurus, 7-9m:
        Q1+Q2  femur  left  7-9m  whole
        Q5+Q6  tibia  left  7-9m  1-2
        Q7     tibia  left  7-9m  3-5

      S2, Allosaurus, 7-9m:
        Q3  femur  left  7-9m  1-3
        Q8  tibia  left  7-9m  whole

      S3, Allosaurus, 7-9m:
        Q4  femur  left  7-9m  1-3
        Q9  tibia  left  7-9m  whole

      Uncertain, so in no skeleton:
        Q10  ?  rib  -  -  whole

      Fitted but uncertain, so left out of the grouping:
        Q6  Allosaurus?  tibia  left  7-9m  3-5

      """

    fourth = """
      date 2026-07-17
      correct Q3 size=7-8.5m
      """

    expect run_command("add -", input: fourth).stdout == """
      2026-07-17: 0 finds and 1 other entry.

      At least 3 animals so far.

      The count is unchanged.

      Allosaurus: 3
        Q1+Q2  femur  left  7-9m    whole
        Q3     femur  left  7-8.5m  1-3
        Q4     femur  left  7-9m    1-3

      Not counted: 1 uncertain specimen.

      """

    expect run_command("add -", input: fourth) == already_entered
  })
}

test "a named quarry is followed through a dry run, an unfit and a withdrawal" with scenarios {
  with_no_quarry(() => {
    expect run_command("new --quarry east.json")
      == CommandResult { stdout: "Started an empty quarry.\n" }

    first = """
      date 2026-08-01
      species Allosaurus
      find Q1 Allosaurus femur left 7-9m 1-2
      find Q2 Allosaurus femur left 7-9m 3
      fit Q1 Q2
      find Q3 Allosaurus femur left 3-4m whole
      find Q4 ? femur ? - 4
      find Q5 ? ? ? - 5
      find Q6 Allosaurus? femur ? 7-9m 4
      """

    expect run_command("add - --quarry east.json", input: first) == CommandResult {
      stdout: """
        2026-08-01: 6 finds and 2 other entries.

        At least 2 animals so far.

        Raised the count:
          Allosaurus  0 to 2  by Q1+Q2, Q3

        Allosaurus: 2
          Q1+Q2  femur  left  7-9m  1-3
          Q3     femur  left  3-4m  whole

        Not counted: 3 uncertain specimens.

        Provisional skeletons:
          S1  Allosaurus  begins with Q3
          S2  Allosaurus  begins with Q1, Q2

        """,
    }

    dry_run = """
      date 2026-08-02
      withdraw Q3
      find Q7 Allosaurus femur left 7-9m -
      """

    expect run_command("add - --dry-run --quarry east.json", input: dry_run) == CommandResult {
      stdout: """
        2026-08-02: 1 find and 1 other entry.

        At least 1 animal so far.

        Lowered the count:
          Allosaurus  2 to 1  by changes to Q3

        Allosaurus: 1
          Q1+Q2  femur  left  7-9m  1-3

        Not counted: 3 uncertain specimens.

        Provisional skeletons:
          S1  Allosaurus  is empty without Q3
          S2  Allosaurus  gains Q7

        Q7 (Allosaurus femur left 7-9m -) might join:
          Q1+Q2  Allosaurus   femur  left  7-9m  1-3  found 2026-08-01
          Q6     Allosaurus?  femur  ?     7-9m  4    found 2026-08-01
          Q4     ?            femur  ?     -     4    found 2026-08-01
          and 1 more, which `dinos show Q7` lists

        Nothing was saved.

        """,
    }

    expect run_command("count --quarry east.json") == CommandResult {
      stdout: """
        At least 2 animals so far.

        Allosaurus: 2
          Q1+Q2  femur  left  7-9m  1-3
          Q3     femur  left  3-4m  whole

        Not counted: 3 uncertain specimens.

        """,
    }

    expect run_command("compare Q2 Q3 --quarry east.json") == CommandResult {
      stdout: """
        Q1+Q2: Allosaurus femur left 7-9m 1-3
        Q3: Allosaurus femur left 3-4m whole
        They're from two animals, since the size ranges don't overlap.

        """,
    }

    second = """
      date 2026-08-03
      unfit Q1 Q2
      correct Q2 parts=2-3
      withdraw Q4
      """

    expect run_command("add - --quarry east.json", input: second) == CommandResult {
      stdout: """
        2026-08-03: 0 finds and 3 other entries.

        At least 3 animals so far.

        Raised the count:
          Allosaurus  2 to 3  by Q2

        Allosaurus: 3
          Q1  femur  left  7-9m  1-2
          Q2  femur  left  7-9m  2-3
          Q3  femur  left  3-4m  whole

        Not counted: 2 uncertain specimens.

        Provisional skeletons:
          S2  Allosaurus  loses Q2
          S3  Allosaurus  begins with Q2

        Q1 (Allosaurus femur left 7-9m 1-2) might join:
          Q6  Allosaurus?  femur  ?  7-9m  4  found 2026-08-01
          Q5  ?            ?      ?  -     5  found 2026-08-01

        Q2 (Allosaurus femur left 7-9m 2-3) might join:
          Q6  Allosaurus?  femur  ?  7-9m  4  found 2026-08-01
          Q5  ?            ?      ?  -     5  found 2026-08-01

        """,
    }

    expect run_command("show Q4 --quarry east.json") == CommandResult {
      stdout: """
        Q4: ? femur ? - 4, found 2026-08-01.
        It was withdrawn on 2026-08-03.

        """,
    }
  })
}
