// The older fragments that might join a specimen.
import server/scenarios { run_command }
import ../main { add_entries, with_quarry }

test "today's fragments are matched with older ones only" with scenarios {
  with_quarry(() => {
    report =
      add_entries("find Q5 Allosaurus tibia ? 8-9m 3\nfind Q6 Allosaurus tibia left - 4").stdout
    expect report.ends_with("""
      gains Q6

      Q5 (Allosaurus tibia ? 8-9m 3) might join:
        Q3  Allosaurus  tibia  right  7-9m  1-2  found 2026-07-01

      """)

    expect add_entries("correct Q6 side=right").stdout
      .contains("Q6 (Allosaurus tibia right - 4) might join:\n  Q3 ")
    expect not add_entries("").stdout.contains("might join")
  })
}

test "joins go by the places and the reach at the end of the sheet" with scenarios {
  with_quarry(() => {
    expect add_entries("""
      find Q5 ? ? ? - 4
      find Q6 ? ? ? - 4 at=0,30
      find Q7 ? ? ? - 4 at=0,12
      place Q3 100,0
      """).exit_code
      == 0

    expect add_entries("""
      find Q8 Allosaurus tibia right - 3 at=100,0
      place Q8 0,0
      reach 12m
      """).stdout
      .ends_with("""
        Q8 (Allosaurus tibia right - 3) might join:
          Q7  ?           ?      ?      -     4    found 2026-07-02  12.00m away
          Q3  Allosaurus  tibia  right  7-9m  1-2  found 2026-07-01  100.00m away
          Q5  ?           ?      ?      -     4    found 2026-07-02
          and 1 more, which `dinos show Q8` lists

        """)

    expect not add_entries("place Q8 0,29.5").stdout.contains("might join")
    expect run_command("show Q8").stdout.ends_with("""
      It might join:
        Q6  ?           ?      ?      -     4    found 2026-07-02  0.50m away
        Q3  Allosaurus  tibia  right  7-9m  1-2  found 2026-07-01  104.26m away
        Q5  ?           ?      ?      -     4    found 2026-07-02
        Q7  ?           ?      ?      -     4    found 2026-07-02  17.50m away

      """)
  })
}

test "a refitted bone is described by what's known of it, and not by its first piece"
    with scenarios {
  with_quarry(() => {
    report = add_entries("""
      find Q5 ? ? ? - 3
      find Q6 Allosaurus? tibia right 7-9m 4
      fit Q5 Q6
      """).stdout

    expect report.contains("Q5+Q6 (Allosaurus? tibia right 7-9m 3-4) might join:\n  Q3 ")
    expect run_command("show Q3").stdout.contains("Q5+Q6  Allosaurus?  tibia  right  7-9m  3-4")
    expect add_entries("find Q7 Allosaurus tibia right - 5\nfit Q6 Q7").stdout
      .contains("Q5+Q6+Q7 (Allosaurus tibia right - 3-5) might join:")
  })
}
