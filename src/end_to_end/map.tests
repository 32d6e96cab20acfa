// Places, the reach and `near`.
import server/scenarios { CommandResult, run_command }
import ../main {
  add_entries, empty_without_map, expect_sheet_refused, refit, with_quarry, with_saved_quarry,
}

test "a find is shown with its place and its earlier ones, even once withdrawn" with scenarios {
  with_quarry(() => {
    expect add_entries("find Q5 ? rib - - whole at=12.0,3\nplace Q5 12,3.00\nplace Q1 -").exit_code
      == 0
    expect run_command("show Q5").stdout
      == "Q5: ? rib - - whole, found 2026-07-02.\nIt lay at 12,3.\nIt's uncertain, so it isn't counted.\n"
    expect not run_command("show Q1").stdout.contains("place")

    expect add_entries("place Q5 -\nplace Q5 -").exit_code == 0
    expect run_command("show Q5").stdout.ends_with(
      "2026-07-02.\nIt's uncertain, so it isn't counted.\n\nEarlier places:\n  12,3  until 2026-07-02\n"
    )

    sheet =
      "date 2026-07-03\nplace Q5 -7.25,0\nplace Q5 12.50,-3\ncorrect Q5 side=left\nwithdraw Q5"
    expect run_command("add -", input: sheet).stdout.contains("0 finds and 4 other entries")
    expect run_command("show Q5").stdout == """
      Q5: ? rib left - whole, found 2026-07-02.
      It lay at 12.5,-3.
      It was withdrawn on 2026-07-03.

      Earlier descriptions:
        ?  rib  -  -  whole  until 2026-07-03

      Earlier places:
        12,3     until 2026-07-02
        -7.25,0  until 2026-07-03

      """
  })
}

test "what lay within reach of any piece is listed, nearest first" with scenarios {
  with_quarry(() => {
    expect add_entries("""
      find Q5 ? ? ? - 5 at=20,0
      fit Q3 Q5
      find Q10 Allosaurus rib - - 1 at=0,-1
      find Q6 Allosaurus rib - - 1 at=21,0
      find Q7 Allosaurus rib - - 1 at=5,0.01
      find Q8 Allosaurus rib - - 1 at=0,0
      withdraw Q8
      place Q3 0,0
      place Q1 -3,4
      place Q4 20,0
      """).exit_code
      == 0

    expect run_command("near {each("Q3", "q5")}") == CommandResult {
      stdout: """
        Within 5m of Q3+Q5:
          Q4   Stegosaurus?  osteoderm  -     -     -    found 2026-07-01  0.00m away
          Q10  Allosaurus    rib        -     -     1    found 2026-07-02  1.00m away
          Q6   Allosaurus    rib        -     -     1    found 2026-07-02  1.00m away
          Q1   Allosaurus    femur      left  7-9m  1-3  found 2026-07-01  5.00m away

        """,
    }

    // A piece with no place of its own goes by the rest of its bone.
    expect add_entries("place Q5 -\nreach 0.990m").exit_code == 1
    expect add_entries("place Q5 -\nreach 0.90m").exit_code == 0
    expect run_command("near Q5") == CommandResult { stdout: "Nothing within 0.9m of Q3+Q5.\n" }
  })
}

test "nothing is near a find that's missing, withdrawn or has no place" with scenarios {
  (number, reason) = each(
    ("Q9", "there's no find Q9"),
    ("Q3", "Q3 has been withdrawn"),
    ("Q2", "Q1+Q2 has no place on the map"),
  )

  with_quarry(() => {
    expect add_entries("{refit}\nplace Q3 0,0\nplace Q4 0,0\nwithdraw Q3").exit_code == 0
    expect run_command("near {number}")
      == CommandResult { exit_code: 1, stderr: "dinos: {reason}\n" }
  })
}

test "a mapped quarry is followed through four evenings" with scenarios {
  with_saved_quarry(empty_without_map, () => {
    first = """
      date 2026-07-14
      species Allosaurus
      find Q1 Allosaurus femur left 7-9m 1-2 at=0,0
      find Q2 Allosaurus femur left 7-9m 1-2 at=6,0
      find Q3 Allosaurus femur left 7-9m 1-2
      find Q4 Allosaurus tibia left 7-9m whole at=20.50,-3
      find Q5 Allosaurus ulna left 7-9m whole at=40,0
      """

    expect run_command("add -", input: first).stdout == """
      2026-07-14: 5 finds and 1 other entry.

      At least 3 animals so far.

      Raised the count:
        Allosaurus  0 to 3  by Q1, Q2, Q3

      Allosaurus: 3
        Q1  femur  left  7-9m  1-2
        Q2  femur  left  7-9m  1-2
        Q3  femur  left  7-9m  1-2

      Provisional skeletons:
        S1  Allosaurus  begins with Q1
        S2  Allosaurus  begins with Q2
        S3  Allosaurus  begins with Q3, Q4
        S4  Allosaurus  begins with Q5

      """

    second = """
      date 2026-07-15
      find Q6 Allosaurus femur left 7-9m 3-5 at=5.7,0.4
      find Q7 Allosaurus rib - 7-9m whole at=-3,4
      """

    expect run_command("add -", input: second).stdout == """
      2026-07-15: 2 finds and 0 other entries.

      At least 3 animals so far.

      The count is unchanged.

      Allosaurus: 3
        Q1  femur  left  7-9m  1-2
        Q2  femur  left  7-9m  1-2
        Q3  femur  left  7-9m  1-2

      Provisional skeletons:
        S1  Allosaurus  gains Q7
        S2  Allosaurus  gains Q6

      Q6 (Allosaurus femur left 7-9m 3-5) might join:
        Q2  Allosaurus  femur  left  7-9m  1-2  found 2026-07-14  0.50m away
        Q1  Allosaurus  femur  left  7-9m  1-2  found 2026-07-14  5.71m away
        Q3  Allosaurus  femur  left  7-9m  1-2  found 2026-07-14

      """

    third = """
      date 2026-07-16
      fit Q2 Q6
      place Q4 1,1
      place Q5 -
      place Q1 0,0
      reach 5.80m
      """

    expect run_command("add -", input: third).stdout == """
      2026-07-16: 0 finds and 5 other entries.

      At least 3 animals so far.

      The count is unchanged.

      Allosaurus: 3
        Q1     femur  left  7-9m  1-2
        Q2+Q6  femur  left  7-9m  whole
        Q3     femur  left  7-9m  1-2

      """

    expect run_command("near q1").stdout == """
      Within 5.8m of Q1:
        Q4     Allosaurus  tibia  left  7-9m  whole  found 2026-07-14  1.41m away
        Q7     Allosaurus  rib    -     7-9m  whole  found 2026-07-15  5.00m away
        Q2+Q6  Allosaurus  femur  left  7-9m  whole  found 2026-07-14  5.71m away

      """

    expect run_command("show Q4").stdout == """
      Q4: Allosaurus tibia left 7-9m whole, found 2026-07-14.
      It lay at 1,1.
      It's in skeleton S3.

      Earlier places:
        20.5,-3  until 2026-07-16

      """

    expect run_command("near Q5")
      == CommandResult { exit_code: 1, stderr: "dinos: Q5 has no place on the map\n" }
    expect_sheet_refused(
      "find Q8 Allosaurus tibia left 7-9m 1 at=1.234,1.2",
      `line 2: "1.234,1.2" isn't`,
    )
    fourth = "date 2026-07-17\nfind Q8 Allosaurus tibia left 7-9m 1 at=1,1.2\n"
    expect run_command("add -", input: fourth).stdout == """
      2026-07-17: 1 find and 0 other entries.

      At least 3 animals so far.

      The count is unchanged.

      Allosaurus: 3
        Q1     femur  left  7-9m  1-2
        Q2+Q6  femur  left  7-9m  whole
        Q3     femur  left  7-9m  1-2

      Provisional skeletons:
        S1  Allosaurus  gains Q8

      """
  })
}
