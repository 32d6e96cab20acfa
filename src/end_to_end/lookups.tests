// `show`, `compare`, `log` and `bones`.
import server/scenarios { CommandResult, run_command }
import ../main { add_entries, refit, with_empty_quarry, with_quarry }

test "a find is shown with its history and its possible joins" with scenarios {
  with_quarry(() => {
    expect add_entries("correct Q2 parts=4\nfind Q5 ? ? ? - 5\nfit Q2 Q5\nwithdraw Q3").exit_code
      == 0
    expect run_command("show q2").stdout == """
      Q2: Allosaurus femur left 6-8m 4, found 2026-07-01.
      It's in skeleton S2.

      Earlier descriptions:
        Allosaurus  femur  left  6-8m  3-5  until 2026-07-02

      Its bone's pieces:
        Q2  Allosaurus  femur  left  6-8m  4
        Q5  ?           ?      ?     -     5

      It might join:
        Q1  Allosaurus  femur  left  7-9m  1-3  found 2026-07-01

      """

    expect run_command("show Q1").stdout.contains("one of the specimens that show the minimum")
    expect run_command("show Q3").stdout.contains("withdrawn on 2026-07-02")
    expect run_command("show Q4").stdout.contains("isn't counted")
    expect run_command("show Q9")
      == CommandResult { exit_code: 1, stderr: "dinos: there's no find Q9\n" }
    expect run_command("show Q1+Q2").exit_code == 2
  })
}

test "two finds are compared" with scenarios {
  with_quarry(() => {
    expect run_command("compare Q1 Q2").stdout == """
      Q1: Allosaurus femur left 7-9m 1-3
      Q2: Allosaurus femur left 6-8m 3-5
      They're from two animals, since both have the same part of the same bone.

      """

    expect run_command("compare Q1 Q3").stdout.contains("could be from one animal")
    expect run_command("compare Q1 Q4").stdout.contains("uncertain")
    expect add_entries(refit).exit_code == 0
    expect run_command("compare Q1 Q2").stdout == "Q1 and Q2 are one bone.\n"
  })
}

test "we're told when a fitted piece was left out" with scenarios {
  with_empty_quarry(() => {
    expect add_entries("""
      species Allosaurus
      find Q1 Allosaurus femur left 7-9m 1-2
      find Q2 Allosaurus? femur left 7-9m 3-5
      find Q3 Allosaurus femur left 7-9m 3-5
      find Q4 ? rib - - whole
      fit Q1 Q2
      """).stdout
      .contains("At least 1 animal so far.")

    expect run_command("compare Q2 Q3").stdout == """
      Q1+Q2: Allosaurus femur left 7-9m 1-2
      Q3: Allosaurus femur left 7-9m 3-5
      They could be from one animal.
      Uncertain, so left out: Q2.

      """

    expect run_command("skeletons").stdout == """
      1 provisional skeleton.

      S1, Allosaurus, 7-9m:
        Q1+Q2  femur  left  7-9m  1-2
        Q3     femur  left  7-9m  3-5

      Uncertain, so in no skeleton:
        Q4  ?  rib  -  -  whole

      Fitted but uncertain, so left out of the grouping:
        Q2  Allosaurus?  femur  left  7-9m  3-5

      """
  })
}

test "a report can be printed again" with scenarios {
  with_quarry(() => {
    report = add_entries(refit).stdout
    expect run_command("log 2026-07-02").stdout == report
    expect run_command("log").stdout == run_command("log 2026-07-01").stdout + "\n----\n\n" + report
    expect run_command("log 2026-07-03").stdout == "No reports.\n"
  })
}

test "the bones are listed" with scenarios {
  with_quarry(() => expect run_command("bones").stdout.contains("femur"))
}
