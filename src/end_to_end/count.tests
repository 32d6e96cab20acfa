// The count, the specimens that show it, and what's said to have raised or lowered it.
import server/scenarios { CommandResult, run_command }
import ../main { add_entries, first_count, refit, two_ribs, with_empty_quarry, with_quarry }

test "the count comes with its specimens" with scenarios {
  with_quarry(() => expect run_command("count") == CommandResult { stdout: first_count })
}

test "the count follows a refit and a changed identification" with scenarios {
  with_quarry(() => {
    expect add_entries(refit).stdout.contains("At least 1 animal so far.")
    expect add_entries(two_ribs).stdout.contains("At least 3 animals so far.")
    expect add_entries("correct Q4 species=Stegosaurus").stdout.contains("Stegosaurus: 1\n  Q4 ")
  })
}

test "the evening's report says what raised or lowered the count" with scenarios {
  with_quarry(() => {
    expect add_entries("find Q5 Stegosaurus rib - - -\n{refit}").stdout == """
      2026-07-02: 1 find and 2 other entries.

      At least 2 animals so far.

      Raised the count:
        Stegosaurus  0 to 1  by Q5

      Lowered the count:
        Allosaurus  2 to 1  by changes to Q1, Q2

      Allosaurus: 1
        Q1+Q2  femur  left  7-8m  whole

      Stegosaurus: 1
        Q5  rib  -  -  -

      Not counted: 1 uncertain specimen.

      Provisional skeletons:
        S1  Allosaurus   is empty without Q2
        S2  Allosaurus   gains Q2
        S3  Stegosaurus  begins with Q5

      """

    expect add_entries("find Q6 Allosaurus tibia right? 7-9m whole").stdout
      .contains("count is unchanged")
  })
}

test "the listed specimens stay when one is corrected or refitted" with scenarios {
  (entries, rows) = each(
    ("correct Q1 size=7-8.5m", "  Q1  femur  left  7-8.5m  1-2\n  Q2  femur  left  7-9m    1-2\n"),
    (
      "find Q5 Allosaurus femur left 7-9m 3\nfit Q5 Q1",
      "  Q1+Q5  femur  left  7-9m  1-3\n  Q2     femur  left  7-9m  1-2\n",
    ),
  )

  with_empty_quarry(() => {
    for earlier in [
      "species Allosaurus\nfind Q1 Allosaurus femur left 7-9m 1-2\nfind Q2 Allosaurus femur left 7-9m 1-2",
      "find Q3 Allosaurus tibia left 7-9m whole\nfind Q4 Allosaurus tibia left 7-9m whole",
    ] {
      expect add_entries(earlier).exit_code == 0
    }

    expect add_entries(entries).stdout.contains("unchanged.\n\nAllosaurus: 2\n{rows}")
  })
}

// The second evening's report has this text, whatever the order of the first evening's finds.
fn expect_in_report(take finds: List<Str>, entries: Str, expected: Str, fits: Str = "") {
  var left = finds, first = "date 2026-07-01\nspecies Allosaurus\n"
  while not left.is_empty() { first.add("find {left.remove(each(0..left.size))}\n") }

  with_empty_quarry(() => {
    expect run_command("add -", input: first + fits).exit_code == 0
    expect add_entries(entries).stdout.contains(expected)
  })
}

test "a fit that made no difference gets no credit for a rise" with scenarios {
  expect_in_report(
    [
      "Q1 Allosaurus femur left 7-9m 4-5",
      "Q2 Allosaurus femur left 7-9m 1-3",
      "Q3 Allosaurus femur left 7-9m 1-3",
    ],
    "fit Q1 Q2\nfind Q4 Allosaurus femur left 7-9m 1-3",
    "  Allosaurus  2 to 3  by Q4\n",
  )
}

test "corrections that made no difference get no credit for a rise" with scenarios {
  expect_in_report(
    ["Q1 Allosaurus femur left 5-6m whole", "Q2 Allosaurus tibia left 7-8m whole"],
    "correct Q1 size=4-5m\ncorrect Q2 size=5.5-6.5m\nfind Q3 Allosaurus ulna left 10-11m whole",
    "  Allosaurus  2 to 3  by Q3\n",
  )
}

test "a change that was needed is named, and the needless ones beside it aren't" with scenarios {
  expect_in_report(
    [
      "Q1 Allosaurus rib - 1-2m -",
      "Q2 Allosaurus rib - 3-4m -",
      "Q3 Allosaurus rib - 7-9m -",
      "Q4 Allosaurus rib - 7-9m -",
    ],
    "correct Q1 size=3-4m\ncorrect Q2 size=1-2m\ncorrect Q4 size=10-11m",
    "  Allosaurus  3 to 4  by Q4\n",
  )
}

test "a new find that takes an old piece's place in a bone gets the credit" with scenarios {
  expect_in_report(
    ["Q1 Allosaurus femur left 7-9m 1-2", "Q2 Allosaurus femur left 7-9m 3-5"],
    "unfit Q1 Q2\nfind Q3 Allosaurus femur left 7-9m 3-5\nfit Q1 Q3",
    "  Allosaurus  1 to 2  by Q1+Q3\n",
    fits: "fit Q1 Q2",
  )
}

test "declaring a species again in another case gets no credit for a rise" with scenarios {
  expect_in_report(
    ["Q1 Allosaurus femur left 7-9m whole"],
    """
      correct Q1 species=?
      undeclare Allosaurus
      species ALLOSAURUS
      correct Q1 species=Allosaurus
      find Q2 Allosaurus femur left 7-9m whole
      """,
    "  ALLOSAURUS  1 to 2  by Q2\n",
  )
}
