// Field numbers, which can be put right but are never reused.
import server/scenarios { CommandResult, run_command }
import ../main { add_entries, expect_sheet_refused, with_empty_quarry, with_quarry }

test "a withdrawn number is still taken on a later evening" with scenarios {
  with_quarry(() => {
    expect add_entries("withdraw Q3").exit_code == 0
    expect add_entries("find Q3 Allosaurus rib - - -").stderr.contains("numbers are never reused")
  })
}

test "a former number is still taken on a later evening, except for its own find" with scenarios {
  with_quarry(() => {
    expect add_entries("renumber Q3 Q5\nfind Q6 ? ? ? - -\nrenumber Q6 Q7").exit_code == 0
    expect_sheet_refused("find Q3 ? ? ? - -", "line 2: Q3 was used for the find that's now Q5")
    expect_sheet_refused("renumber Q5 Q6", "line 2: Q6 was used for the find that's now Q7")
    expect add_entries("renumber Q5 Q3").exit_code == 0
    expect_sheet_refused("find Q5 ? ? ? - -", "line 2: Q5 was used for the find that's now Q3")
  })
}

test "a renumbered find isn't new or corrected, and is only known by its new number"
    with scenarios {
  with_quarry(() => {
    expect add_entries("find Q5 Allosaurus tibia right - 3").exit_code == 0
    skeletons = run_command("skeletons").stdout
    expect add_entries("renumber q2 q7\nrenumber Q3 Q8\nrenumber Q4 Q9").stdout == """
      2026-07-02: 0 finds and 3 other entries.

      At least 2 animals so far.

      The count is unchanged.

      Allosaurus: 2
        Q1  femur  left  7-9m  1-3
        Q7  femur  left  6-8m  3-5

      Not counted: 1 uncertain specimen.

      Renumbered:
        Q2 is now Q7
        Q3 is now Q8
        Q4 is now Q9

      """

    expect run_command("skeletons").stdout
      == skeletons.replace("Q2", "Q7").replace("Q3", "Q8").replace("Q4", "Q9")
    expect run_command(each("show Q2", "near Q2", "compare Q1 Q2"))
      == CommandResult { exit_code: 1, stderr: "dinos: there's no find Q2\n" }
  })
}

test "a find that's renumbered and changed on one sheet is reported by its new number"
    with scenarios {
  with_quarry(() => {
    report = add_entries("renumber Q2 Q7\nwithdraw Q7").stdout
    expect report.contains("2 to 1  by changes to Q7\n")
      and report.contains("is empty without Q7\n")
  })
}

test "each renumbering is reported, and is shown even once the find is withdrawn" with scenarios {
  with_quarry(() => {
    expect add_entries("place Q3 1,2\nplace Q3 3,4\nrenumber Q3 Q300\nrenumber Q300 Q3").stdout
      .ends_with("specimen.\n\nRenumbered:\n  Q3 is now Q300\n  Q300 is now Q3\n")

    sheet = "date 2026-06-30\nrenumber Q3 Q5\nrenumber Q4 Q6\ncorrect Q5 parts=1\nwithdraw Q5"
    expect run_command("add -", input: sheet).exit_code == 0
    expect run_command("show Q5").stdout == """
      Q5: Allosaurus tibia right 7-9m 1, found 2026-07-01.
      It lay at 3,4.
      It was withdrawn on 2026-06-30.

      Earlier descriptions:
        Allosaurus  tibia  right  7-9m  1-2  until 2026-06-30

      Earlier places:
        1,2  until 2026-07-02

      Earlier numbers:
        Q3    until 2026-07-02
        Q300  until 2026-07-02
        Q3    until 2026-06-30

      """
  })
}

test "mistyped numbers are put right over three evenings" with scenarios {
  with_empty_quarry(() => {
    first_report = """
      2026-07-14: 5 finds and 2 other entries.

      At least 2 animals so far.

      Raised the count:
        Allosaurus  0 to 2  by Q1, Q20+Q3

      Allosaurus: 2
        Q1      femur  left  7-9m  1-2
        Q20+Q3  femur  left  7-9m  1-3

      Not counted: 1 uncertain specimen.

      Provisional skeletons:
        S1  Allosaurus  begins with Q1, Q40
        S2  Allosaurus  begins with Q20, Q3

      """

    expect run_command("add -", input: """
      date 2026-07-14
      species Allosaurus
      find Q1 Allosaurus femur left 7-9m 1-2 at=0,0
      find Q20 Allosaurus femur left 7-9m 1-2 at=6,0
      find Q3 Allosaurus femur left 7-9m 3 at=6,1
      find Q40 Allosaurus tibia left 7-9m whole at=0,1
      find Q50 Allosaurus? femur left 7-9m 4-5
      fit Q20 Q3
      """).stdout
      == first_report

    expect run_command("add -", input: """
      date 2026-07-15
      place Q20 6,0.5
      renumber q20 q2
      renumber Q50 Q5
      """).stdout
      == """
        2026-07-15: 0 finds and 3 other entries.

        At least 2 animals so far.

        The count is unchanged.

        Allosaurus: 2
          Q1     femur  left  7-9m  1-2
          Q2+Q3  femur  left  7-9m  1-3

        Not counted: 1 uncertain specimen.

        Renumbered:
          Q20 is now Q2
          Q50 is now Q5

        """

    expect run_command("show Q2").stdout == """
      Q2: Allosaurus femur left 7-9m 1-2, found 2026-07-14.
      It lay at 6,0.5.
      It's in skeleton S2, and is one of the specimens that show the minimum.

      Earlier places:
        6,0  until 2026-07-15

      Earlier numbers:
        Q20  until 2026-07-15

      Its bone's pieces:
        Q2  Allosaurus  femur  left  7-9m  1-2
        Q3  Allosaurus  femur  left  7-9m  3

      It might join:
        Q5  Allosaurus?  femur  left  7-9m  4-5  found 2026-07-14

      """

    expect_sheet_refused("renumber Q40 Q3", "line 2: Q3 was used on 2026-07-14")
    expect_sheet_refused("renumber Q40 Q4\nrenumber Q9 Q10", "line 3: there's no find Q9")

    expect run_command("add -", input: """
      date 2026-07-16
      renumber Q40 Q4
      find Q60 Allosaurus femur left 7-9m 2 at=20,0
      renumber Q60 Q6
      place Q6 21,0
      """).stdout
      == """
        2026-07-16: 1 find and 3 other entries.

        At least 3 animals so far.

        Raised the count:
          Allosaurus  2 to 3  by Q6

        Allosaurus: 3
          Q1     femur  left  7-9m  1-2
          Q2+Q3  femur  left  7-9m  1-3
          Q6     femur  left  7-9m  2

        Not counted: 1 uncertain specimen.

        Provisional skeletons:
          S3  Allosaurus  begins with Q6

        Q6 (Allosaurus femur left 7-9m 2) might join:
          Q5  Allosaurus?  femur  left  7-9m  4-5  found 2026-07-14

        Renumbered:
          Q40 is now Q4
          Q60 is now Q6

        """

    expect run_command("skeletons").stdout == """
      3 provisional skeletons.

      S1, Allosaurus, 7-9m:
        Q1  femur  left  7-9m  1-2
        Q4  tibia  left  7-9m  whole

      S2, Allosaurus, 7-9m:
        Q2+Q3  femur  left  7-9m  1-3

      S3, Allosaurus, 7-9m:
        Q6  femur  left  7-9m  2

      Uncertain, so in no skeleton:
        Q5  Allosaurus?  femur  left  7-9m  4-5

      """

    expect run_command("log 2026-07-14").stdout == first_report
  })
}
