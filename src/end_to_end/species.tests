// Species' names: which are refused, and how one is taken back.
import server/scenarios { run_command, write_file }
import ../main {
  add_entries, expect_sheet_refused, first_count, replacing_list, saved_quarry, with_empty_quarry,
  with_quarry,
}
import ../quarry { Quarry }

test "a hedged or narrower name can't add an animal, however it's written" with scenarios {
  name = each("cf-Allosaurus", "Theropoda-indet", "Theropoda indeterminate", "Allosaurus-fragilis")
  with_quarry(() => {
    expect add_entries("species {name}\nfind Q5 '{name}' rib - 7-9m 1").exit_code == 1
    expect run_command("count").stdout == first_count
  })
}

test "a doubt can't be declared as a species" with scenarios {
  (name, reason) = each(
    ("maybe Allosaurus", `"maybe Allosaurus" isn't a species' name`),
    ("Theropod incertae sedis", `"Theropod incertae sedis" isn't a species' name`),
    ("juvenile Allosaurus", "juvenile Allosaurus could be the same species as Allosaurus"),
  )

  with_empty_quarry(() => {
    expect_sheet_refused("species Allosaurus\nspecies {name}", "line 3: {reason}")
  })
}

test "a hedge is refused wherever a sheet gives a new name" with scenarios {
  name = each("cf-Allosaurus", "Allosaurus perhaps")
  entry = each(
    "species {name}",
    "find Q5 '{name}' rib - - -",
    "find Q5 '{name}?' rib - - -",
    "correct Q1 'species={name}'",
    "correct Q1 'species={name}?'",
  )

  with_quarry(() => expect_sheet_refused(entry, "line 2: \"{name}\" isn't a species' name"))
}

test "a line's first mistake is a hedge, then its number or side, then an undeclared name"
    with scenarios {
  (entries, reason) = each(
    ("find Q1 cf-Allosaurus rib - - -", `line 2: "cf-Allosaurus" isn't a species' name`),
    ("find Q1 Alosaurus rib - - -", "line 2: Q1 was used on"),
    ("correct Q9 species=cf-Allosaurus?", `line 2: "cf-Allosaurus" isn't a species' name`),
    ("correct Q9 species=Alosaurus", "line 2: there's no find Q9"),
    ("correct Q1 species=cf-Allosaurus side=-", `line 2: "cf-Allosaurus" isn't a species' name`),
    ("correct Q1 species=Alosaurus side=-", "line 2: that bone needs a side"),
    // A line that can't be read comes before all of those, wherever it is.
    ("species cf-Allosaurus\nspecies cf. Allosaurus", `line 3: "cf. Allosaurus" isn't a species'`),
  )

  with_quarry(() => expect_sheet_refused(entries, reason))
}

test "any correction gives a doubtful name the spelling that has been declared since"
    with scenarios {
  with_quarry(() => {
    expect add_entries("find Q5 diplodocus? rib - - -\nspecies Diplodocus").exit_code == 0
    expect run_command("show Q5").stdout.starts_with("Q5: diplodocus? rib")
    expect add_entries("correct Q5 parts=1").exit_code == 0
    expect run_command("show Q5").stdout.starts_with("Q5: Diplodocus? rib")
  })
}

test "finds that aren't surely of a species keep its name when it's taken back" with scenarios {
  with_quarry(() => {
    expect add_entries("""
      find Q5 Stegosaurus rib - - -
      find Q6 Stegosaurus rib - - -
      withdraw Q5
      correct Q6 species=Allosaurus
      """).exit_code
      == 0

    commands: List<Str> = ["show Q4", "show Q5", "show Q6", "count", "skeletons", "log 2026-07-01"]
    printed = commands.map(command => run_command(command))
    expect printed[..3].all(result => result.stdout.contains("Stegosaurus"))
    expect add_entries("undeclare STEGOSAURUS").stdout
      == "2026-07-02: 0 finds and 1 other entry.\n\n"
        + first_count.replace("so far.\n", "so far.\n\nThe count is unchanged.\n")
    expect commands.map(command => run_command(command)) == printed
  })
}

test "a name that was taken back bars no other, and may be declared again" with scenarios {
  name = each("Stegosaurus", "STEGOSAURUS", "Stegosaurus stenops")
  entries = "species {name}\ncorrect Q4 'species={name}'"
  is_one_sheet = each(false, true)
  with_quarry(() => {
    if not is_one_sheet { expect add_entries("undeclare Stegosaurus").exit_code == 0 }
    expect add_entries(
      if is_one_sheet { "undeclare Stegosaurus\n{entries}" } else { entries }
    ).exit_code == 0
    expect run_command("count").stdout.contains("\n{name}: 1\n  Q4 ")
  })
}

test "two names that were declared as one are mended, and one is then taken back" with scenarios {
  with_empty_quarry(() => {
    expect add_entries("species Allosaurus Stegosaurus").exit_code == 0
    expect add_entries("""
      undeclare allosaurus stegosaurus
      species Allosaurus
      species Stegosaurus
      find Q1 Allosaurus femur left 7-9m 1-3
      find Q2 Stegosaurus ulna left 5-6m whole
      find Q3 Stegosaurus? tibia left 5-6m whole
      """).stdout
      == """
        2026-07-02: 3 finds and 3 other entries.

        At least 2 animals so far.

        Raised the count:
          Allosaurus   0 to 1  by Q1
          Stegosaurus  0 to 1  by Q2

        Allosaurus: 1
          Q1  femur  left  7-9m  1-3

        Stegosaurus: 1
          Q2  ulna  left  5-6m  whole

        Not counted: 1 uncertain specimen.

        Provisional skeletons:
          S1  Stegosaurus  begins with Q2
          S2  Allosaurus   begins with Q1

        """

    expect_sheet_refused("undeclare Stegosaurus", "line 2: Q2 is identified as Stegosaurus")
    expect add_entries("withdraw Q2\nundeclare Stegosaurus").stdout == """
      2026-07-02: 0 finds and 2 other entries.

      At least 1 animal so far.

      Lowered the count:
        Stegosaurus  1 to 0  by changes to Q2

      Allosaurus: 1
        Q1  femur  left  7-9m  1-3

      Not counted: 1 uncertain specimen.

      Provisional skeletons:
        S1  Stegosaurus  is empty without Q2

      """

    expect_sheet_refused("correct Q3 species=Stegosaurus", "line 2: Stegosaurus isn't one of")
  })
}

test "a species that one sheet declares again is reported as one, in any case" with scenarios {
  name = each("Stegosaurus", "STEGOSAURUS")
  (last_entry, change) = each(
    ("correct Q4 species=Stegosaurus", "The count is unchanged."),
    ("", "Lowered the count:\n  Stegosaurus  1 to 0  by changes to Q4"),
  )

  with_quarry(() => {
    expect add_entries("correct Q4 species=Stegosaurus").exit_code == 0
    expect add_entries(
      "correct Q4 species=?\nundeclare {name}\nspecies {name}\n{last_entry}"
    ).stdout.contains("so far.\n\n{change}\n\nAllosaurus: 2\n")
  })
}

test "a saved quarry that has a name that's now refused can be corrected" with scenarios {
  name = each("cf-Allosaurus", "Allosaurus-fragilis")
  with_quarry(() => {
    expect add_entries("find Q5 Stegosaurus rib - - -").exit_code == 0
    write_file("quarry.json", saved_quarry().replace("Stegosaurus", name))
    expect run_command("count").stdout.starts_with("At least 3 animals")
    expect add_entries("correct Q5 species=Allosaurus?").stdout.contains("At least 2 animals")
  })
}

test "a name that's now refused serves a quarry that has it, until it's taken back" with scenarios {
  name = each("maybe Allosaurus", "Theropod-incertae-sedis", "juvenile Allosaurus", "cf-Allosaurus")
  with_quarry(() => {
    skeletons = run_command("skeletons").stdout
    write_file(
      "quarry.json",
      replacing_list(saved_quarry(), "species", "[\"Allosaurus\", \"{name}\"]"),
    )
    expect run_command("count").stdout == first_count
    expect run_command("skeletons").stdout == skeletons

    expect add_entries("""
      species {name}
      find Q5 '{name.upper_ascii()}' rib - - -
      find Q6 '{name}?' rib - - -
      correct Q4 'species={name}'
      """).stdout
      .contains("\n{name}: 1\n")

    expect add_entries("withdraw Q4\nwithdraw Q5\nundeclare {name}\ncorrect Q6 parts=1").stdout
      .contains("At least 2 animals")
    expect_sheet_refused("species {name}", "line 2: ")
    expect_sheet_refused("correct Q6 'species={name}'", "line 2: ")
  })
}

test "any name that a saved quarry has declared can be taken back" with scenarios {
  name = each("cf-Allosaurus", "Allosaurus-fragilis", "cf. Allosaurus", "A?", "A  b", "#1", "Ö", "")
  with_quarry(() => {
    saved = replacing_list(saved_quarry(), "species", "[\"{name}\", \"Allosaurus\"]")
    write_file("quarry.json", saved)
    expect add_entries("undeclare '{name}'").exit_code == 0
    expect Quarry.decode(saved_quarry()).inventory.species == ["Allosaurus"]
  })
}
