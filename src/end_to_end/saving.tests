// The quarry's file: starting one, old and damaged ones, crashes, and two sheets at once.
import server/scenarios {
  CommandResult, check_all_or_nothing, check_concurrent, read_file, run_command, write_file,
}
import ../main {
  add_entries, dated_sheet, empty_without_map, first_count, first_sheet, refit, replacing_list,
  saved_quarry, whole_femur, with_quarry, with_saved_quarry,
}

// With this in the quarry's file, commands refuse it for this reason, and leave it alone.
fn expect_file_refused(damaged: Str, reason: Str) {
  write_file("quarry.json", damaged)
  refusal = CommandResult {
    exit_code: 2,
    stderr: "dinos: the quarry's file is damaged: {reason}\n",
  }

  expect run_command("count") == refusal
  expect add_entries("") == refusal
  expect saved_quarry() == damaged
}

fn broken_rule(fields: Str) -> Text { "\"inventory\": breaks a rule on {fields}" }

test "a quarry is never replaced, or started by accident" with scenarios {
  with_quarry(() => {
    expect run_command("new").exit_code == 2
    expect run_command("count").stdout == first_count
    expect run_command("--quarry other.json add first.txt").stderr.contains("there's no quarry")
    expect read_file("other.json") is none
    expect run_command("--quarry other.json new").exit_code == 0
    expect run_command("--quarry other.json count").stdout == "At least 0 animals so far.\n"
  })
}

test "an empty quarry from an earlier version takes a sheet as a new one does" with scenarios {
  with_saved_quarry(empty_without_map, () => {
    expect run_command("--quarry new.json new").exit_code == 0
    result = run_command("add -", input: first_sheet)
    expect result.exit_code == 0
    expect run_command("--quarry new.json add -", input: first_sheet) == result
    expect read_file("new.json") == saved_quarry()
  })
}

test "a saved count is checked against the finds" with scenarios {
  (counted, reason) = each(
    (`["Q1", "Q1"]`, "its count has one animal twice"),
    (`["Q1", "Q2", "Q1"]`, "its count has one animal twice"),
    (`["Q1", "Q3"]`, "its count has one animal twice"),
    (`["Q1", "Q2", "Q4"]`, "Q4 can't be counted"),
    (`["Q1", "Q9"]`, "Q9 can't be counted"),
    (`[]`, "its count is lower than its finds show"),
    (`["Q1"]`, "its count is lower than its finds show"),
    // No specimen can be added to this one, and yet it isn't the largest.
    (`["Q3"]`, "its count is lower than its finds show"),
  )

  with_quarry(() => expect_file_refused(replacing_list(saved_quarry(), "counted", counted), reason))
}

test "an earlier version's file is refused if its count is too low" with scenarios {
  uncounted = """
    \{"inventory": \{"species": ["Allosaurus"], "finds": \{
      "Q1": \{"found": "2026-07-01", "description": {whole_femur}, "earlier": []}}, "fits": []},
    "counted": [], "skeletons": [["Q1"]], "log": []}
    """

  with_quarry(() => expect_file_refused(uncounted, "its count is lower than its finds show"))
}

test "a saved count may use any specimens that show the minimum" with scenarios {
  with_quarry(() => {
    write_file("quarry.json", replacing_list(saved_quarry(), "counted", `["Q2", "Q1"]`))
    expect run_command("count").stdout.starts_with("At least 2 animals so far.")
  })
}

test "the saved records are checked against each other" with scenarios {
  contradiction =
    "Q1 and Q3 would be one bone, but they differ in bone: correct one of them, or undo the fit"
  (name, value, reason) = each(
    ("species", `["allosaurus", "Stegosaurus"]`, broken_rule(`"species" and "finds"`)),
    ("species", `["Allosaurus", "Allosaurus"]`, broken_rule(`"species"`)),
    ("species", `["Allosaurus", "ALLOSAURUS"]`, broken_rule(`"species"`)),
    ("species", `["Allosaurus", "Allosaurus fragilis"]`, broken_rule(`"species"`)),
    ("fits", `[{"first": "Q4", "second": "Q4"}]`, broken_rule(`"fits"`)),
    ("fits", `[{"first": "Q2", "second": "Q1"}]`, broken_rule(`"fits"`)),
    ("fits", `[{"first": "Q1", "second": "Q9"}]`, broken_rule(`"finds" and "fits"`)),
    ("fits", `[{"first": "Q1", "second": "Q3"}]`, contradiction),
    ("fits", `[{"first": "Q1", "second": "Q2"}]`, "Q2 can't be counted"),
  )

  with_quarry(() => expect_file_refused(replacing_list(saved_quarry(), name, value), reason))
}

test "a saved map is checked" with scenarios {
  (was, now, reason) = each(
    (`"Q1": "1,2"`, `"Q9": "1,2"`, "its map has Q9, which isn't on record"),
    (`"Q2": [`, `"Q9": [`, "its map has Q9, which isn't on record"),
    (`"1,2"`, `"10000,2"`, `"map.places.*, line 85": isn't valid`),
    (`"5m"`, `"0m"`, `"map.reach": isn't valid`),
  )

  with_quarry(() => {
    expect add_entries("place Q1 1,2\nplace Q2 3,4\nplace Q2 -").exit_code == 0
    expect_file_refused(saved_quarry().replace(was, now), reason)
  })
}

test "saved former numbers are checked" with scenarios {
  (was, now, fields) = each(
    (`"Q3": "Q5"`, `"Q3": "Q9"`, `"finds" and "present_numbers"`),
    (`"Q3": "Q5"`, `"Q3": "Q5", "Q1": "Q5"`, `"finds" and "present_numbers"`),
    (`"Q3": "Q5"`, "", `"present_numbers" and "earlier_numbers"`),
  )

  with_quarry(() => {
    expect add_entries("renumber Q3 Q5").exit_code == 0
    expect_file_refused(saved_quarry().replace(was, now), broken_rule(fields))
  })
}

test "a saved file can't have a number twice" with scenarios {
  with_quarry(
    () => expect_file_refused(
      saved_quarry().replace(`"Q4": {`, `"Q3": {`),
      `"inventory.finds.*, line 76": appears twice`,
    )
  )
}

test "a damaged file is refused and left alone" with scenarios {
  with_quarry(() => {
    saved = saved_quarry()
    damaged = each(
      "",
      saved.first_bytes(200),
      saved.replace("3-5", "4-5"),
      saved.replace("6-8m", "7-8m").replace("tibia", "femur").replace("right", "left"),
    )
    write_file("quarry.json", damaged)
    for result in [run_command("count"), add_entries("withdraw Q3")] {
      expect result.exit_code == 2 and result.stderr.contains("damaged")
    }

    expect saved_quarry() == damaged
  })
}

test "whatever fails, a sheet is saved whole or not at all" with scenarios {
  with_quarry(
    () => check_all_or_nothing(
      "add -",
      input: dated_sheet("find Q5 Stegosaurus rib - - -\n{refit}"),
      reads: ["count"],
    )
  )
}

test "two sheets at once act as if one came after the other" with scenarios {
  number = each("Q5", "Q6")
  with_quarry(
    () => check_concurrent(
      "add -",
      "add -",
      reads: ["count"],
      first_input: dated_sheet("find Q5 Stegosaurus rib - - -"),
      second_input: dated_sheet("find {number} Allosaurus rib - 1-2m -"),
    )
  )
}

test "a number that two sheets ask for at once goes to one find" with scenarios {
  rival = each("renumber Q2 Q5", "renumber Q1 Q6", "find Q5 Stegosaurus rib - - -")
  with_quarry(
    () => check_concurrent(
      "add -",
      "add -",
      reads: ["skeletons"],
      first_input: dated_sheet("renumber Q1 Q5"),
      second_input: dated_sheet(rival),
    )
  )
}
