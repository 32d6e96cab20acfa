// Pieces that fit, and the parts that they can't share.
import server/scenarios { run_command }
import ../main {
  add_entries, expect_sheet_refused, refit, two_ribs, whole_femur, with_quarry, with_saved_quarry,
}

// An earlier version saved this, with two whole femurs as one bone.
const mistaken_fit = """
  \{"inventory": \{"species": ["Allosaurus"], "finds": \{
    "Q1": \{"found": "2026-07-01", "description": {whole_femur}, "earlier": []},
    "Q2": \{"found": "2026-07-01", "description": {whole_femur}, "earlier": []}},
    "fits": [\{"first": "Q1", "second": "Q2"}]},
  "counted": ["Q1"], "skeletons": [["Q1"]], "log": []}
  """

fn both_have(pieces: Str, part: Int) -> Text {
  "{pieces} would be one bone, but both have part {part}: correct one of them, or undo the fit\n"
}

test "pieces of one bone are corrected together" with scenarios {
  with_quarry(() => {
    expect add_entries(refit).exit_code == 0
    expect add_entries("correct Q1 side=right").stderr.contains("Q1 and Q2 would be one bone")
    expect add_entries("correct Q1 side=right\ncorrect Q2 side=right").exit_code == 0
  })
}

test "a sheet's last word on a fit is what's saved" with scenarios {
  (entries, is_one_bone) = each(
    ("fit Q2 Q1", true),
    ("fit Q1 Q2\nunfit Q2 Q1", false),
    ("fit Q1 Q2\nunfit Q1 Q2\nfit Q2 Q1", true),
  )

  with_quarry(() => {
    expect add_entries("correct Q2 parts=4-5\n{two_ribs}\n{entries}").exit_code == 0
    expect run_command("compare Q1 Q2").stdout.contains("are one bone") == is_one_bone
    expect run_command("count").stdout
      .starts_with(if is_one_bone { "At least 3 " } else { "At least 2 " })
  })
}

test "a sheet can't leave two pieces of one bone with a part in common" with scenarios {
  (entries, reason) = each(
    ("fit Q2 Q1", both_have("Q1 and Q2", 3)),
    ("find Q5 ? ? ? - 2,5\nfit Q5 Q3", both_have("Q3 and Q5", 2)),
    ("find Q5 ? ? ? - -\nfit Q1 Q5\nfit Q5 Q2", both_have("Q1 and Q2", 3)),
    ("{refit}\ncorrect Q1 parts=whole", both_have("Q1 and Q2", 4)),
    (
      "find Q5 Allosaurus rib - - 5\nfind Q6 Allosaurus rib - - 5\nfit Q5 Q6",
      both_have("Q5 and Q6", 5),
    ),
    (
      "find Q5 Allosaurus tibia left 10-12m 1-3\nfind Q6 Allosaurus tibia left 12-15m 3-5\nfit Q5 Q6",
      both_have("Q5 and Q6", 3),
    ),
  )

  with_quarry(() => expect_sheet_refused(entries, reason))
}

test "parts are judged at the end of the sheet, and again on later evenings" with scenarios {
  entries = each("fit Q1 Q2\ncorrect Q1 parts=1-2", "correct Q1 parts=1-2\nfit Q1 Q2")
  with_quarry(() => {
    expect add_entries("fit Q1 Q2\nunfit Q1 Q2").exit_code == 0
    expect add_entries("withdraw Q3\n{entries}").stdout
      .contains("Allosaurus: 1\n  Q1+Q2  femur  left  7-8m  whole\n")
    expect_sheet_refused("find Q5 Allosaurus? femur left - 1\nfit Q2 Q5", both_have("Q1 and Q5", 1))
    expect_sheet_refused("correct Q2 parts=2-5", both_have("Q1 and Q2", 2))
  })
}

test "a saved bone whose pieces share a part counts as it did" with scenarios {
  with_saved_quarry(mistaken_fit, () => {
    expect add_entries("find Q3 Allosaurus tibia left 7-9m whole").stdout == """
      2026-07-02: 1 find and 0 other entries.

      At least 1 animal so far.

      The count is unchanged.

      Allosaurus: 1
        Q1+Q2  femur  left  7-9m  whole

      Provisional skeletons:
        S1  Allosaurus  gains Q3

      """
  })
}

test "only pieces that were one bone and shared a part just before are let off" with scenarios {
  (mend, relapse) = each(("unfit Q1 Q2", "fit Q1 Q2"), ("correct Q1 parts=1", "correct Q1 parts=2"))
  with_saved_quarry(mistaken_fit, () => {
    expect_sheet_refused("find Q3 ? ? ? - 4\nfit Q2 Q3", both_have("Q1 and Q3", 4))
    for entries in [
      "correct Q1 parts=5",
      "correct Q1 parts=2\ncorrect Q2 parts=2",
      "find Q3 ? ? ? - 4\nfit Q2 Q3",
      "{mend}\n{relapse}",
    ] {
      expect add_entries(entries).exit_code == 0
    }

    expect_sheet_refused("correct Q3 parts=2", both_have("Q1 and Q3", 2))
    expect add_entries(mend).exit_code == 0
    expect_sheet_refused(relapse, both_have("Q1 and Q2", 2))
  })
}

test "pieces that shared a part are still let off once they're renumbered" with scenarios {
  with_saved_quarry(mistaken_fit, () => {
    expect add_entries("renumber Q1 Q9").stdout.contains("  Q9+Q2  femur")
    expect_sheet_refused("find Q3 ? ? ? - 4\nfit Q9 Q3\nrenumber Q9 Q8", both_have("Q8 and Q3", 4))
    expect add_entries("unfit Q9 Q2").stdout.contains("At least 2 animals")
  })
}
