// The provisional skeletons.
import server/scenarios { run_command }
import ../main { add_entries, with_quarry }

test "the skeletons are listed" with scenarios {
  with_quarry(() => {
    expect run_command("skeletons").stdout == """
      2 provisional skeletons.

      S1, Allosaurus, 6-8m:
        Q2  femur  left  6-8m  3-5

      S2, Allosaurus, 7-9m:
        Q1  femur  left   7-9m  1-3
        Q3  tibia  right  7-9m  1-2

      Uncertain, so in no skeleton:
        Q4  Stegosaurus?  osteoderm  -  -  -

      """
  })
}

test "skeletons that outnumber the minimum come with a warning" with scenarios {
  with_quarry(() => {
    expect add_entries("find Q5 Allosaurus rib - 6-6.5m -").exit_code == 0
    expect add_entries("correct Q5 size=6-8m\ncorrect Q2 parts=4-5").stdout
      .contains("At least 1 animal so far.")
    expect run_command("skeletons").stdout.starts_with(
      "2 provisional skeletons.\nThat's more than the minimum, so don't take it for a count of animals.\n"
    )
  })
}

test "a specimen keeps its skeleton on the evening that its companion leaves" with scenarios {
  correction = each("species=Stegosaurus", "size=2-3m")
  with_quarry(() => {
    entries = "correct Q1 {correction}\nfind Q5 Allosaurus tibia right 7-9m 3\nfit Q3 Q5"
    expect add_entries(entries).exit_code == 0
    expect run_command("show Q3").stdout.contains("It's in skeleton S2")
    expect run_command("show Q1").stdout.contains("It's in skeleton S3")
  })
}
