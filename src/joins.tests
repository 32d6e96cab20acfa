import ./helpers { july }
import ./quarry { Quarry }
import ./sheet

// Returns the names of the specimens that might join the first find.
fn suggested(entries: Str) -> List<Text> {
  quarry = Quarry.new().after(sheet.read_sheet("date {july(1)}\nspecies A\nspecies B\n{entries}"))
  all = quarry.specimens
  candidates(all[0], all, quarry.map).map(one => all[one.at].name())
}

test "what can't be the same bone isn't suggested" {
  other = each(
    "B femur left 7-9m 3",
    "A tibia left 7-9m 3",
    "A femur right 7-9m 3",
    "A femur left 2-3m 3",
    "A femur left 7-9m 2-3",
    "B femur? ? - -",
  )

  expect suggested("find Q1 A femur left 7-9m 1-2\nfind Q2 {other}") == []
}

test "a scrap joins neither itself nor a whole bone" {
  expect suggested("find Q1 A rib - - -\nfind Q2 A rib - - whole\nfind Q3 A rib left - 1") == ["Q3"]
}

test "the likeliest come first" {
  expect suggested("""
    find Q1 A femur left 7-9m 1-2
    find Q2 B? tibia? left - -
    find Q3 ? ? ? - -
    find Q4 A femur ? 7-9m 3
    find Q5 A femur left 7-9m 5
    find Q6 A femur left - 3
    find Q7 A femur left 8-12m 3
    find Q8 A femur left 7-9m 3-4
    """)
    == ["Q8", "Q7", "Q6", "Q5", "Q4", "Q3", "Q2"]
}

test "those within reach come first, and ties and the rest stay in order of likeness" {
  expect suggested("""
    find Q1 A femur left 7-9m 1-2 at=0,0
    find Q2 B? tibia? left - - at=3,4
    find Q3 ? ? ? - - at=1,0
    find Q4 A femur ? 7-9m 3 at=5,0.01
    find Q5 A femur left 7-9m 5 at=0,-1
    find Q6 A femur left - 3
    find Q7 A femur left 8-12m 3 at=90,0
    find Q8 A femur left 7-9m 3-4 at=1,0.01
    find Q9 A tibia left 7-9m 3 at=0,0
    """)
    == ["Q5", "Q3", "Q8", "Q2", "Q7", "Q6", "Q4"]
}

test "a refitted bone is matched as a whole, uncertain pieces included" {
  expect suggested("""
    find Q1 A femur left 7-9m 1
    find Q2 ? ? ? - 2
    find Q3 A femur left 7-9m 2
    find Q4 A femur left 7-9m 3
    find Q5 A femur left 7-9m 4
    fit Q1 Q2
    fit Q4 Q5
    """)
    == ["Q4+Q5"]
}

test "the best match comes first, however its species and side are written" {
  (mine, theirs) = each(
    ("Torvosaurus? femur left", "torvosaurus? femur left"),
    ("'A fragilis?' femur left", "A femur left"),
    ("A rib left", "A rib -"),
  )

  vague = if mine.contains("rib") { "A rib ?" } else { "? femur left" }
  expect suggested("find Q1 {mine} 7-9m 1-2\nfind Q2 {vague} 1-9m 5\nfind Q3 {theirs} 7-9m 3")
    == ["Q3", "Q2"]
}

// Whether a stored fragment is suggested ahead of one that's the same but for a `?`, and is later.
// `template` has a * in place of the word that differs.
fn beats_unknown(template: Str, mine: Str, theirs: Str) -> Bool {
  order = suggested("""
    find Q1 {template.replace("*", mine)} - 1
    find Q2 {template.replace("*", theirs)} - 2
    find Q3 {template.replace("*", "?")} - 2
    """)

  order.first() == "Q2"
}

test "a species only counts against a join if it's another species" {
  // Each begins with its genus, in either case. A is declared, and C isn't.
  forms: List<Str> = ["A", "a", "a?", "A x?", "A-x?", "B", "B?", "C?", "c?", "C X?"]
  (mine, theirs) = (forms[each(0..forms.size)], forms[each(0..forms.size)])
  is_one_genus = mine[0].lower_ascii() == theirs[0].lower_ascii()
  expect beats_unknown("'*' femur left", mine, theirs) == is_one_genus
}

test "a rib's side only counts against a join if it's the other side" {
  forms: List<Str> = ["left", "left?", "right", "right?", "-", "-?"]
  (mine, theirs) = (forms[each(0..forms.size)], forms[each(0..forms.size)])
  both = "{mine} {theirs}"
  are_opposite = both.contains("left") and both.contains("right")
  expect beats_unknown("A {each("rib", "rib?")} *", mine, theirs) == not are_opposite
}
