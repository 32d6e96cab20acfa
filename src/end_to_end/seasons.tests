// Several evenings in a row, which cross the other files' topics.
import server/scenarios { CommandResult, run_command }
import ../main { already_entered, expect_sheet_refused, with_empty_quarry, with_no_quarry }

test "four evenings have a needless fit, a doubtful piece and a repeated sheet" with scenarios {
  with_empty_quarry(() => {
    expect_sheet_refused(
      "species Allosaurus\nspecies Theropod incertae sedis",
      `line 3: "Theropod incertae`,
    )

    first = """
      date 2026-07-14
      species Allosaurus
      find Q1 Allosaurus femur left 7-9m 4-5
      find Q2 Allosaurus femur left 7-9m 1-3
      find Q3 Allosaurus femur left 7-9m 1-3
      """

    expect run_command("add -", input: first).stdout == """
      2026-07-14: 3 finds and 1 other entry.

      At least 2 animals so far.

      Raised the count:
        Allosaurus  0 to 2  by Q2, Q3

      Allosaurus: 2
        Q2  femur  left  7-9m  1-3
        Q3  femur  left  7-9m  1-3

      Provisional skeletons:
        S1  Allosaurus  begins with Q1, Q2
        S2  Allosaurus  begins with Q3

      """

    second = """
      date 2026-07-15
      fit Q1 Q2
      find Q4 Allosaurus femur left 7-9m 1-3
      """

    expect run_command("add -", input: second).stdout == """
      2026-07-15: 1 find and 1 other entry.

      At least 3 animals so far.

      Raised the count:
        Allosaurus  2 to 3  by Q4

      Allosaurus: 3
        Q1+Q2  femur  left  7-9m  whole
        Q3     femur  left  7-9m  1-3
        Q4     femur  left  7-9m  1-3

      Provisional skeletons:
        S3  Allosaurus  begins with Q4

      """

    third = """
      date 2026-07-16
      find Q5 Allosaurus tibia left 7-9m 1-2
      find Q6 Allosaurus? tibia left 7-9m 3-5
      fit Q5 Q6
      find Q7 Allosaurus tibia left 7-9m 3-5
      find Q8 Allosaurus tibia left 7-9m whole
      find Q9 Allosaurus tibia left 7-9m whole
      find Q10 ? rib - - whole
      """

    expect run_command("add -", input: third).stdout == """
      2026-07-16: 6 finds and 1 other entry.

      At least 3 animals so far.

      The count is unchanged.

      Allosaurus: 3
        Q1+Q2  femur  left  7-9m  whole
        Q3     femur  left  7-9m  1-3
        Q4     femur  left  7-9m  1-3

      Not counted: 1 uncertain specimen.

      Provisional skeletons:
        S1  Allosaurus  gains Q5, Q6, Q7
        S2  Allosaurus  gains Q8
        S3  Allosaurus  gains Q9

      """

    expect run_command("compare Q6 Q7").stdout == """
      Q5+Q6: Allosaurus tibia left 7-9m 1-2
      Q7: Allosaurus tibia left 7-9m 3-5
      They could be from one animal.
      Uncertain, so left out: Q6.

      """

    expect run_command("skeletons").stdout == """
      3 provisional skeletons.

      S1, Allosaurus, 7-9m:
        Q1+Q2  femur  left  7-9m  whole
        Q5+Q6  tibia  left  7-9m  1-2
        Q7     tibia  left  7-9m  3-5

      S2, Allosaurus, 7-9m:
        Q3  femur  left  7-9m  1-3
        Q8  tibia  left  7-9m  whole

      S3, Allosaurus, 7-9m:
        Q4  femur  left  7-9m  1-3
        Q9  tibia  left  7-9m  whole

      Uncertain, so in no skeleton:
        Q10  ?  rib  -  -  whole

      Fitted but uncertain, so left out of the grouping:
        Q6  Allosaurus?  tibia  left  7-9m  3-5

      """

    fourth = """
      date 2026-07-17
      correct Q3 size=7-8.5m
      """

    expect run_command("add -", input: fourth).stdout == """
      2026-07-17: 0 finds and 1 other entry.

      At least 3 animals so far.

      The count is unchanged.

      Allosaurus: 3
        Q1+Q2  femur  left  7-9m    whole
        Q3     femur  left  7-8.5m  1-3
        Q4     femur  left  7-9m    1-3

      Not counted: 1 uncertain specimen.

      """

    expect run_command("add -", input: fourth) == already_entered
  })
}

test "a named quarry is followed through a dry run, an unfit and a withdrawal" with scenarios {
  with_no_quarry(() => {
    expect run_command("new --quarry east.json")
      == CommandResult { stdout: "Started an empty quarry.\n" }

    first = """
      date 2026-08-01
      species Allosaurus
      find Q1 Allosaurus femur left 7-9m 1-2
      find Q2 Allosaurus femur left 7-9m 3
      fit Q1 Q2
      find Q3 Allosaurus femur left 3-4m whole
      find Q4 ? femur ? - 4
      find Q5 ? ? ? - 5
      find Q6 Allosaurus? femur ? 7-9m 4
      """

    expect run_command("add - --quarry east.json", input: first) == CommandResult {
      stdout: """
        2026-08-01: 6 finds and 2 other entries.

        At least 2 animals so far.

        Raised the count:
          Allosaurus  0 to 2  by Q1+Q2, Q3

        Allosaurus: 2
          Q1+Q2  femur  left  7-9m  1-3
          Q3     femur  left  3-4m  whole

        Not counted: 3 uncertain specimens.

        Provisional skeletons:
          S1  Allosaurus  begins with Q3
          S2  Allosaurus  begins with Q1, Q2

        """,
    }

    dry_run = """
      date 2026-08-02
      withdraw Q3
      find Q7 Allosaurus femur left 7-9m -
      """

    expect run_command("add - --dry-run --quarry east.json", input: dry_run) == CommandResult {
      stdout: """
        2026-08-02: 1 find and 1 other entry.

        At least 1 animal so far.

        Lowered the count:
          Allosaurus  2 to 1  by changes to Q3

        Allosaurus: 1
          Q1+Q2  femur  left  7-9m  1-3

        Not counted: 3 uncertain specimens.

        Provisional skeletons:
          S1  Allosaurus  is empty without Q3
          S2  Allosaurus  gains Q7

        Q7 (Allosaurus femur left 7-9m -) might join:
          Q1+Q2  Allosaurus   femur  left  7-9m  1-3  found 2026-08-01
          Q6     Allosaurus?  femur  ?     7-9m  4    found 2026-08-01
          Q4     ?            femur  ?     -     4    found 2026-08-01
          and 1 more, which `dinos show Q7` lists

        Nothing was saved.

        """,
    }

    expect run_command("count --quarry east.json") == CommandResult {
      stdout: """
        At least 2 animals so far.

        Allosaurus: 2
          Q1+Q2  femur  left  7-9m  1-3
          Q3     femur  left  3-4m  whole

        Not counted: 3 uncertain specimens.

        """,
    }

    expect run_command("compare Q2 Q3 --quarry east.json") == CommandResult {
      stdout: """
        Q1+Q2: Allosaurus femur left 7-9m 1-3
        Q3: Allosaurus femur left 3-4m whole
        They're from two animals, since the size ranges don't overlap.

        """,
    }

    second = """
      date 2026-08-03
      unfit Q1 Q2
      correct Q2 parts=2-3
      withdraw Q4
      """

    expect run_command("add - --quarry east.json", input: second) == CommandResult {
      stdout: """
        2026-08-03: 0 finds and 3 other entries.

        At least 3 animals so far.

        Raised the count:
          Allosaurus  2 to 3  by Q2

        Allosaurus: 3
          Q1  femur  left  7-9m  1-2
          Q2  femur  left  7-9m  2-3
          Q3  femur  left  3-4m  whole

        Not counted: 2 uncertain specimens.

        Provisional skeletons:
          S2  Allosaurus  loses Q2
          S3  Allosaurus  begins with Q2

        Q1 (Allosaurus femur left 7-9m 1-2) might join:
          Q6  Allosaurus?  femur  ?  7-9m  4  found 2026-08-01
          Q5  ?            ?      ?  -     5  found 2026-08-01

        Q2 (Allosaurus femur left 7-9m 2-3) might join:
          Q6  Allosaurus?  femur  ?  7-9m  4  found 2026-08-01
          Q5  ?            ?      ?  -     5  found 2026-08-01

        """,
    }

    expect run_command("show Q4 --quarry east.json") == CommandResult {
      stdout: """
        Q4: ? femur ? - 4, found 2026-08-01.
        It was withdrawn on 2026-08-03.

        """,
    }
  })
}
