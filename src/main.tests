// Helpers for the tests in end_to_end/, which run the real main on a simulated machine. Each file
// there has one topic, and the helpers that only it uses.
import server/scenarios { CommandResult, read_file, run_command }

// ### Samples

pub const first_sheet = """
  date 2026-07-01
  species Allosaurus
  species Stegosaurus
  find Q1 Allosaurus femur left 7-9m 1-3
  find Q2 Allosaurus femur left 6-8m 3-5
  find Q3 Allosaurus tibia right 7-9m 1-2
  find Q4 Stegosaurus? osteoderm - - -
  """

pub const first_count = """
  At least 2 animals so far.

  Allosaurus: 2
    Q1  femur  left  7-9m  1-3
    Q2  femur  left  6-8m  3-5

  Not counted: 1 uncertain specimen.

  """

// The first sheet's femurs both have part 3, which has to be corrected if they're one bone.
pub const refit = "correct Q2 parts=4-5\nfit Q1 Q2"

// Each rib could go with one of those femurs, but neither with the bone of 7-8 m that they make.
pub const two_ribs = "find Q5 Allosaurus rib - 6-6.5m -\nfind Q6 Allosaurus rib - 8.5-9m -"

// A find's description as it's saved.
pub const whole_femur = `{"species": {"sure": "Allosaurus"}, "bone": {"sure": "femur"}, `
  + `"side": {"sure": "left"}, "size": "7-9m", "parts": "whole"}`

// A version from before the map saved this, which didn't keep sheets or former numbers either.
pub const empty_without_map = `{"inventory": {"species": [], "finds": {}, "fits": []}, `
  + `"counted": [], "skeletons": [], "log": []}`

// ### The machine that a test starts with

pub fn with_no_quarry(scene: fn()) { scenarios.run(main, autostart: false, () => scene()) }

pub fn with_empty_quarry(scene: fn()) {
  with_no_quarry(() => {
    expect run_command("new").exit_code == 0
    scene()
  })
}

// The quarry has had `first_sheet`, which is in first.txt.
pub fn with_quarry(scene: fn()) {
  scenarios.run(main, autostart: false, files: [("first.txt", first_sheet)], () => {
    expect run_command("new").exit_code == 0
    expect run_command("add first.txt").exit_code == 0
    scene()
  })
}

// This is for a file that an earlier version saved.
pub fn with_saved_quarry(saved: Str, scene: fn()) {
  scenarios.run(main, autostart: false, files: [("quarry.json", saved)], () => scene())
}

// ### Entering sheets

// Every such sheet has the same date, which is the day after `first_sheet`.
pub fn dated_sheet(entries: Str) -> Text { "date 2026-07-02\n{entries}\n" }

pub fn add_entries(entries: Str) -> CommandResult {
  run_command("add -", input: dated_sheet(entries))
}

// The sheet is refused for a reason that begins with these words, and nothing is saved.
pub fn expect_sheet_refused(entries: Str, reason: Str) {
  saved = saved_quarry()
  result = add_entries(entries)
  expect result.exit_code == 1 and result.stdout == ""
  expect result.stderr.starts_with("dinos: nothing on the sheet was entered:\n  {reason}")
  expect saved_quarry() == saved
}

pub const already_entered = CommandResult {
  exit_code: 1,
  stderr: "dinos: nothing on the sheet was entered:\n"
    + "  it was already entered in this quarry: if you mean to repeat it, add a comment\n",
}

// ### The quarry's file

pub fn saved_quarry() -> Text { read_file("quarry.json") else panic("it was saved") }

// Returns the saved file with another value for one of its lists, which has no lists inside it.
pub fn replacing_list(saved: Str, name: Str, value: Str) -> Text {
  (before, some(rest)) = saved.cut_text("\"{name}\": [") else panic("the list is there")
  (_, some(after)) = rest.cut(']') else panic("the list ends")
  "{before}\"{name}\": {value}{after}"
}
