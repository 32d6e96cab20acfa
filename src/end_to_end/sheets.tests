// Sheets that are refused, repeated or only tried.
import random
import server/scenarios { CommandResult, run_command }
import ../main {
  add_entries, already_entered, dated_sheet, first_sheet, refit, saved_quarry, with_empty_quarry,
  with_quarry,
}

test "a sheet with mistakes changes nothing" with scenarios {
  with_quarry(() => {
    saved = saved_quarry()
    expect add_entries("withdraw Q1\nfind q1 Allosaurus rib - - -\nfit Q2 Q9") == CommandResult {
      exit_code: 1,
      stderr: """
        dinos: nothing on the sheet was entered:
          line 3: Q1 was used on 2026-07-01, and numbers are never reused
          line 4: there's no find Q9

        """,
    }

    expect run_command("add -", input: [255]).stderr.contains("isn't UTF-8")
    expect saved_quarry() == saved
  })
}

test "an entry that the records rule out is explained" with scenarios {
  (entries, reason) = each(
    ("withdraw Q3\nfit Q1 Q3", "Q3 has been withdrawn"),
    ("withdraw Q3\nplace Q3 1,2", "Q3 has been withdrawn"),
    ("withdraw Q3\nplace Q3 -", "Q3 has been withdrawn"),
    ("\nplace Q5 1,2\nfind Q5 ? ? ? - -", "there's no find Q5"),
    ("withdraw Q3\nrenumber Q3 Q5", "Q3 has been withdrawn"),
    ("\nrenumber Q5 Q6\nfind Q5 ? ? ? - -", "there's no find Q5"),
    ("renumber Q3 Q5\nplace Q3 1,2", "there's no find Q3"),
    ("\nplace Q5 1,2\nrenumber Q3 Q5", "there's no find Q5"),
    ("\nrenumber Q3 q3", "Q3 already has that number"),
    ("\nrenumber Q3 Q1", "Q1 was used on 2026-07-01, and numbers are never reused"),
    (
      "renumber Q3 Q5\nrenumber Q1 Q3",
      "Q3 was used for the find that's now Q5, and numbers are never reused",
    ),
    ("\nfit Q1 Q1", "Q1 can't fit itself"),
    ("\nunfit Q2 Q1", "no fit of Q1 and Q2 is on record"),
    ("fit Q1 Q2\nwithdraw Q2", "Q1 and Q2 fit together, so unfit them first"),
    (
      "find Q5 ? ? ? - -\nfind q5 ? ? ? - -",
      "Q5 was used on 2026-07-02, and numbers are never reused",
    ),
    (
      "\ncorrect Q1 species=Alosaurus",
      "Alosaurus isn't one of this quarry's species: check the spelling, or add a species line",
    ),
    (
      "\nspecies allosaurus fragilis",
      "allosaurus fragilis could be the same species as Allosaurus, which would count one animal twice",
    ),
    ("\nundeclare Allo", "Allo isn't one of this quarry's species, so it can't be taken back"),
    (
      "undeclare Stegosaurus\nundeclare Stegosaurus",
      "Stegosaurus isn't one of this quarry's species, so it can't be taken back",
    ),
    ("\nundeclare allosaurus", "Q1 is identified as Allosaurus, so correct or withdraw it first"),
    (
      "find Q5 Stegosaurus ? ? - -\nundeclare Stegosaurus\nwithdraw Q5",
      "Q5 is identified as Stegosaurus, so correct or withdraw it first",
    ),
    (
      "undeclare Stegosaurus\ncorrect Q4 species=Stegosaurus",
      "Stegosaurus isn't one of this quarry's species: check the spelling, or add a species line",
    ),
  )

  with_quarry(() => {
    saved = saved_quarry()
    expect add_entries(entries) == CommandResult {
      exit_code: 1,
      stderr: "dinos: nothing on the sheet was entered:\n  line 3: {reason}\n",
    }

    expect saved_quarry() == saved
  })
}

test "a comment doesn't swallow the entries after a lone carriage return" with scenarios {
  with_quarry(() => {
    sheet = "date 2026-07-02  # The east wall\rfind Q5 Stegosaurus rib - - -\r"
    expect run_command("add -", input: sheet).exit_code == 0
    expect run_command("count").stdout.starts_with("At least 3 animals")
  })
}

test "a dry run saves nothing" with scenarios {
  with_quarry(() => {
    saved = saved_quarry()
    expect run_command("add - --dry-run", input: dated_sheet(refit)).stdout.contains("At least 1 ")
    expect saved_quarry() == saved
  })
}

test "an old sheet can't undo a later correction" with scenarios {
  july_2 = "date 2026-07-02\ncorrect Q1 size=3-4m\n"
  with_empty_quarry(() => {
    for sheet in [
      """
        date 2026-07-01
        species Allosaurus
        find Q1 Allosaurus femur left 7-9m 1-2
        find Q2 Allosaurus femur left 7-9m 3-5
        """,
      july_2,
      "date 2026-07-03\ncorrect Q1 size=7-9m\n",
    ] {
      expect run_command("add -", input: sheet).exit_code == 0
    }

    expect run_command(each("add -", "add - --dry-run"), input: july_2) == already_entered
    expect run_command("count").stdout.starts_with("At least 1 animal so far.")
  })
}

test "a sheet is already entered just when its exact text has been saved" with scenarios {
  resize = dated_sheet("correct Q1 size=3-4m")
  (fit, unfit) = (dated_sheet(refit), dated_sheet("unfit Q1 Q2"))
  sheets: List<Text> = [
    first_sheet,
    dated_sheet(""),
    resize,
    "\u{feff}{resize}",
    "{resize}\n",
    "{resize}# \"Ö\" \\ \u{1}",
    resize.trim_end(),
    resize.replace("\n", "\r\n"),
    resize.replace("07-02", "07-03"),
    resize.replace(" size", "  size"),
    resize.upper_ascii(),
    // The records rule these out on some evenings, and not on others.
    fit,
    unfit,
    dated_sheet("correct Q1 size=7-9m"),
  ]

  var rng = random.new(u64(each(0..6)))
  with_quarry(() => {
    var accepted: List<Text> = [first_sheet]
    for _ in 0..50 {
      (sheet, is_dry_run) = (sheets[rng.below(sheets.size)], rng.below(3) == 0)
      saved = saved_quarry()
      result = run_command(if is_dry_run { "add - --dry-run" } else { "add -" }, input: sheet)
      expect (result == already_entered) == accepted.has(sheet)
      if result.exit_code == 0 and not is_dry_run {
        accepted.push(sheet)
      } else {
        expect saved_quarry() == saved
      }
    }
  })
}

test "each quarry remembers its own sheets, whether from a file or a pipe" with scenarios {
  with_quarry(() => {
    expect run_command("--quarry other.json new").exit_code == 0
    expect run_command("--quarry other.json add -", input: first_sheet).exit_code == 0
    expect run_command("--quarry other.json add first.txt") == already_entered
  })
}
