import random
import ./joins
import ./lookup
import ./model {
  Model, ModelEvening, ModelFind, ModelMap, ModelNumbers, random_find, random_fragment,
  written_parts,
}
import ./report
import ./sheet

fn sheet_of(entries: [Text]) -> Sheet {
  sheet.read_sheet("date 2026-07-01\nspecies A\nspecies B\n{entries.join("\n")}")
}

// The comment lets a season repeat an evening's entries.
fn after_entries(quarry: Quarry, entries: [Text]) -> Quarry {
  quarry.after(sheet_of(entries + ["# Sheet {quarry.sheets.size + 1}"]))
}

// Enters finds and fits as earlier versions did, which let the pieces of one bone share a part.
fn after_unchecked(quarry: Quarry, entries: [Text]) -> Quarry {
  evening = sheet_of(entries)
  var inventory = copy quarry.inventory, map = copy quarry.map
  for line in evening.lines { enter(edit inventory, edit map, line.entry, evening.date) }

  all = specimens.specimens_in(inventory)
  before = Snapshot.of(quarry.sure_specimens())
  Quarry {
    inventory,
    map,
    specimens: all,
    minimum: changes.recount(sure_among(all), before, quarry.minimum.specimens),
    skeletons: grouping.regroup(quarry.skeletons, before, sure_among(all), map),
    sheets: quarry.sheets,
  }
}

fn correction(piece: Int, find: ModelFind) -> Text {
  [species, bone, side, size, parts] = find.words() else panic("five words")
  "correct {piece} species={species} bone={bone} side={side} size={size} parts={parts}"
}

// Makes one change to the model, and returns the entry that makes it in the quarry.
fn random_entry(edit model: Model, edit rng: random.Rng) -> Text {
  current =
    List.filled_by(model.finds.size, at => at).filter(at => not model.finds[at].is_withdrawn)
  find = random_find(edit rng)
  if current.size >= 2 {
    (a, b) = (current[rng.below(current.size)], current[rng.below(current.size)])
    pair = (min(a, b), max(a, b))
    match rng.below(9) {
      0 | 1 => {
        model.finds[a] = find
        return correction(a, find)
      }
      2 | 3 | 4 if a != b => {
        model.fits.push_unique(pair)
        return "fit {a} {b}"
      }
      5 if model.fits.pop() is some((first, second)) => return "unfit {second} {first}"
      6 if model.bone_of(a).size == 1 => {
        model.finds[a].is_withdrawn = true
        return "withdraw {a}"
      }
      else => {}
    }
  }

  model.finds.push(find)
  "find {model.finds.size - 1} {find.words().join(" ")}"
}

fn piece(number: FieldNumber) -> Int { number.to_int() else panic("the tests' numbers are digits") }

fn check_minimum(quarry: Quarry, model: Model) {
  counted = quarry.minimum.specimens
  expect counted.size == model.minimum()
  for at, specimen in counted {
    expect specimen.numbers.map(number => piece(number)) == model.bone_of(piece(specimen.lead))
    expect not model.sure_pieces(piece(specimen.lead)).is_empty()
    expect counted[..at].all(
      other => model.are_two_animals(piece(specimen.lead), piece(other.lead))
    )
  }
}

// The printed number is the minimum, and it comes with a row for each specimen.
fn check_printed_count(quarry: Quarry, model: Model) {
  lines = report.count(quarry).lines().map(line => "{line}")
  expect lines[0].starts_with("At least {model.minimum()} animal")

  rows = lines.filter(line => line.starts_with("  "))
  printed = rows.map(row => "{row.trim().cut(' ').0}")
  expect printed.sorted() == quarry.minimum.specimens.map(one => one.numbers.join("+")).sorted()
}

fn check_joins(quarry: Quarry, model: Model) {
  firsts = quarry.specimens.map(specimen => piece(specimen.pieces[0].number))
  for at, specimen in quarry.specimens {
    suggested =
      joins.candidates(specimen, quarry.specimens, quarry.map).map(other => firsts[other.at])
    expect suggested.sorted() == firsts.filter(other => model.might_join(firsts[at], other))
  }
}

fn check_skeletons(before: Quarry, was: Model, after: Quarry, model: Model) {
  (was_in, now_in) = (before.skeleton_of_pieces(), after.skeleton_of_pieces())
  for at in 0..model.finds.size {
    home = now_in.get("{at}")
    expect (home is none) == model.sure_pieces(at).is_empty()
    for other in 0..at {
      if home is not none and now_in.get("{other}") == home {
        expect not model.are_two_animals(at, other)
      }
    }

    is_untouched = at < was.finds.size
      and was.bone_of(at) == model.bone_of(at)
      and was.bone_of(at).all(one => was.finds[one] == model.finds[one])
    if is_untouched { expect home == was_in.get("{at}") }
  }

  for at, skeleton in before.skeletons {
    if skeleton.members.is_empty() { expect after.skeletons[at].members.is_empty() }
  }
}

// A fall always has changes to blame.
fn check_causes(before: Quarry, after: Quarry) {
  later = Snapshot.of(after.sure_specimens())
  for species in ["A", "B"] {
    (was, now) = (before.minimum.of_species(species), after.minimum.of_species(species))
    if now.size < was.size {
      expect was.any(specimen => not later.has_unchanged(specimen))
    }
  }
}

// While the listed specimens still show a species' count, no others take their place.
fn check_kept(before: Quarry, after: Quarry, model: Model) {
  for species in ["A", "B"] {
    firsts = before.minimum.of_species(species)
      .map(one => piece(one.lead))
      .filter(first => model.sure_pieces(first).any(find => find.species == species))
    listed = after.minimum.of_species(species)
    if model.most_apart(firsts) == listed.size {
      expect listed.all(one => model.bone_of(piece(one.lead)).any(at => firsts.has(at)))
    }
  }
}

fn check_credit(before: Quarry, evening: ModelEvening, after: Quarry) {
  text = report.evening(sheet_of([]), before, after)
  for species in ["A", "B"] {
    (was, now) = (before.minimum.of_species(species), after.minimum.of_species(species))
    if now.size <= was.size { continue }

    (_, some(rest)) =
      text.cut_text("  {species}  {was.size} to {now.size}  by ") else panic("a row")
    listed = now.map(one => piece(one.lead))
    named = rest.cut('\n').0.split_text(", ").map(name => {
      piece((now.first_where(one => one.name() == name) else panic("it's listed")).lead)
    })

    // No change is missing, and the older finds aren't named if the new ones would have done.
    expect named.size >= now.size - was.size
    expect not now.any(one => named.has(piece(one.lead)) and before.sure_specimens().has(one))
    expect evening.show_at_best(named, listed.filter(bone => not named.has(bone))) >= now.size
    new = listed.filter(bone => evening.has_new_find(bone))
    if evening.show(new, listed.filter(bone => not new.has(bone))) >= now.size {
      expect named.all(bone => new.has(bone))
    }

    // Where the fits are as they were, no fewer of those that are named would do.
    if evening.was.fits != evening.now.fits { continue }
    for choice in 0..(1 << named.size) - 1 {
      fewer = named.filter(bone => ((choice >> (named.find(bone) else 0)) & 1) == 1)
      expect evening.show(fewer, listed.filter(bone => not fewer.has(bone))) < now.size
    }
  }
}

// Neither a new uncertain find, nor fitting it to a bone, nor doubting an old find, adds an animal.
fn check_doubt(quarry: Quarry, model: Model, edit rng: random.Rng) {
  animals = quarry.minimum.animals()
  entry = "find new {random_find(edit rng).with_doubts(edit rng).words().join(" ")}"
  expect after_entries(quarry, [entry]).minimum.animals() == animals

  at = rng.below(model.finds.size)
  if model.finds[at].is_withdrawn { return }
  missing = model.missing_parts(at)
  scrap = "find new ? ? ? - {written_parts(missing)}"
  expect after_entries(quarry, [scrap, "fit new {at}"]).minimum.animals() == animals
  expect after_entries(quarry, ["correct {at} species=B?"]).minimum.animals() <= animals

  doubted = model.finds[at].with_doubts(edit rng)
  expect after_entries(quarry, [correction(at, doubted)]).minimum.animals() <= animals

  // Once it's doubted, it makes no difference which parts it has.
  entry_with_parts = correction(at, ModelFind { ..doubted, parts: doubted.parts + missing })
  expect after_entries(quarry, [entry_with_parts]).minimum.animals()
    == after_entries(quarry, [correction(at, doubted)]).minimum.animals()
}

// A species can be taken back just when no find is surely of it, and nothing else changes.
fn check_undeclare(quarry: Quarry, model: Model) {
  for (species, other) in [("A", "B"), ("B", "A")] {
    in_the_way = model.finds_surely_of(species)
    after = after_entries(quarry, ["undeclare {species.lower_ascii()}"]) catch e {
      expect in_the_way.any(at => e.messages[0].starts_with("line 4: {at} is identified as"))
      continue
    }

    expect in_the_way.is_empty() and after.inventory.species == [other]
    expect after.inventory.finds == quarry.inventory.finds
    expect after.inventory.fits == quarry.inventory.fits
    expect after.minimum == quarry.minimum and after.skeletons == quarry.skeletons
    expect Quarry.decode(after.encode()) == after
  }
}

// The sheet is refused, and the message names a part that two pieces have come to share.
fn check_refused(quarry: Quarry, entries: [Text], model: Model, sharing: [(Int, Int)]) {
  _ = after_entries(quarry, entries) catch e {
    expect sharing.any(((a, b)) => model.finds[a].parts.any(part => {
      model.finds[b].parts.has(part)
        and e.messages[0].starts_with("{a} and {b} would be one bone, but both have part {part}:")
    }))

    return
  }

  panic("the sheet was accepted")
}

test "a confirmed fit counts even if it passes through an uncertain piece" {
  quarry = after_entries(Quarry.new(), [
    "find 1 A rib - 1-5m -",
    "find 2 A rib - 4-9m -",
    "find 3 A tooth - 1-2m -",
    "find 4 A tooth - 7-8m -",
    "find 5 B? ? ? - whole",
    "fit 1 5",
  ])

  // It's the two sure ribs, as one bone, that can only be from an animal of 4 to 5 m.
  expect quarry.minimum.animals() == 2
  expect after_entries(quarry, ["fit 5 2"]).minimum.animals() == 3
}

test "a season of random evenings agrees with the model" {
  var rng = random.new(u64(each(0..60))), quarry = Quarry.new(), model = Model {}

  // The crew may have begun the season with a version that accepted shared parts.
  unchecked_evenings = each(0, 10, 20)
  for evening in 0..20 {
    var next = copy model
    entries = List.filled_by(1 + rng.below(3), _ => random_entry(edit next, edit rng))
    if next.has_contradiction() {
      expect after_entries(quarry, entries) fails Mistakes { .. }
      continue
    }

    sharing = next.newly_sharing(model)
    if not sharing.is_empty() {
      check_refused(quarry, entries, next, sharing)
      if evening >= unchecked_evenings { continue }
    }

    after = if sharing.is_empty() {
      after_entries(quarry, entries)
    } else {
      after_unchecked(quarry, entries)
    }

    check_minimum(after, next)
    check_printed_count(after, next)
    check_joins(after, next)
    check_skeletons(quarry, model, after, next)
    check_causes(quarry, after)
    check_kept(quarry, after, next)
    check_credit(quarry, ModelEvening { was: model, now: next }, after)
    check_doubt(after, next, edit rng)
    check_undeclare(after, next)

    quarry = Quarry.decode(after.encode())
    expect quarry == after
    model = next
  }
}

// Makes several changes to the model, none of which has it refused, and returns their entries.
fn busy_evening(edit model: Model, changes: Int, edit rng: random.Rng) -> List<Text> {
  var entries = List<Text>()
  while entries.size < changes {
    var next = copy model
    find = random_fragment(edit rng)
    (a, b) = (rng.below(max(model.finds.size, 1)), rng.below(max(model.finds.size, 1)))
    entry = match if model.finds.size < 5 { 0 } else { rng.below(12) } {
      0 | 1 => {
        next.finds.push(find)
        "find {model.finds.size} {find.words().join(" ")}"
      }
      2..=7 if a < b => {
        next.fits.push_unique((a, b))
        "fit {a} {b}"
      }
      8 if next.fits.pop() is some((first, second)) => "unfit {first} {second}"
      else => {
        next.finds[a] = if rng.below(10) == 0 { find.with_doubts(edit rng) } else { find }
        correction(a, next.finds[a])
      }
    }

    if next.has_contradiction() or not next.newly_sharing(model).is_empty() { continue }
    model = next
    entries.push(entry)
  }

  entries
}

test "evenings with many changes at once agree with the model" {
  var rng = random.new(u64(each(0..1500))), model = Model {}, quarry = Quarry.new()
  for _ in 0..3 {
    was = copy model
    after = after_entries(quarry, busy_evening(edit model, 7, edit rng))
    check_kept(quarry, after, model)
    check_credit(quarry, ModelEvening { was, now: model }, after)
    quarry = after
  }
}

fn random_place(find: Int, edit map: ModelMap, edit rng: random.Rng) -> Text {
  (east, north) = (rng.below(9) - 4, rng.below(5) - 2)
  map.places[find] = (east, north)
  "{east},{north}"
}

// Returns the entry, with a place on it if it's one of the finds that get one.
fn mapped(entry: Str, edit map: ModelMap, edit rng: random.Rng) -> Text {
  ["find", number, ..] = entry.words().list() else return entry
  if rng.below(4) == 0 {
    entry
  } else {
    "{entry} at={random_place(piece(number), edit map, edit rng)}"
  }
}

// Makes one change to the model's map, and returns the entry that makes it in the quarry.
fn random_map_entry(model: Model, edit map: ModelMap, edit rng: random.Rng) -> Text {
  find = rng.below(model.finds.size)
  if model.finds[find].is_withdrawn or rng.below(4) == 0 {
    map.reach = 1 + rng.below(5)
    "reach {map.reach}m"
  } else if rng.below(3) == 0 {
    _ = map.places.swap_remove(find)
    "place {find} -"
  } else {
    "place {find} {random_place(find, edit map, edit rng)}"
  }
}

fn check_distances(quarry: Quarry, model: Model, map: ModelMap) {
  all = quarry.specimens
  bones = all.map(specimen => model.bone_of(piece(specimen.pieces[0].number)))
  for at, specimen in all {
    near = map.within_reach(bones[at], bones).filter(other => other != at)
    expect quarry.map.near(specimen, all).map(one => Int(one.at)) == near

    unmapped = joins.candidates(specimen, all, QuarryMap {}).map(one => Int(one.at))
    first = map.within_reach(bones[at], unmapped.map(other => bones[other])).map(i => unmapped[i])
    suggested = joins.candidates(specimen, all, quarry.map)
    expect suggested.map(one => Int(one.at)) == first + unmapped.filter(one => not first.has(one))
    for one in suggested {
      expect one.distance.map(distance => Int(distance.squared))
        == map.between(bones[at], bones[one.at]).map(square => square * 100 * 100)
    }
  }
}

fn pieces_by_skeleton(quarry: Quarry) -> List<List<Int>> {
  var skeletons = List.filled(quarry.skeletons.size, List<Int>())
  for number, at in quarry.skeleton_of_pieces() { skeletons[at].push(piece(number)) }
  skeletons
}

// Enters a few more finds, and then changes the map on the same sheet.
fn check_new_homes(quarry: Quarry, take model: Model, take map: ModelMap, edit rng: random.Rng) {
  var entries = List<Text>(), added = List<Int>()
  for _ in 0..3 {
    (number, find) = (model.finds.size, random_find(edit rng))
    entries.push(mapped("find {number} {find.words().join(" ")}", edit map, edit rng))
    if find.is_sure() { added.push(number) }
    model.finds.push(find)
  }

  entries.push(random_map_entry(model, edit map, edit rng))
  var expected = pieces_by_skeleton(quarry)
  for find in added.sorted_by(one => model.size_of([one]).1) {
    if model.skeleton_for(find, expected, map) is some(at) {
      expected[at].push(find)
    } else {
      expected.push([find])
    }
  }

  expect pieces_by_skeleton(after_entries(quarry, entries)).map(pieces => pieces.sorted())
    == expected.map(pieces => pieces.sorted())
}

test "a mapped season agrees with the model, and has the count of an unmapped one" {
  var rng = random.new(u64(each(0..60))), model = Model {}, map = ModelMap {}
  var quarry = Quarry.new(), unmapped = Quarry.new()
  for _ in 0..20 {
    var next = copy model
    plain = List.filled_by(1 + rng.below(3), _ => random_entry(edit next, edit rng))
    if next.has_contradiction() or not next.newly_sharing(model).is_empty() { continue }

    var entries = plain.map(entry => mapped(entry, edit map, edit rng))
    entries.push(random_map_entry(next, edit map, edit rng))
    after = after_entries(quarry, entries)
    unmapped = after_entries(unmapped, plain)
    expect after.specimens == unmapped.specimens and after.minimum == unmapped.minimum
    check_joins(after, next)
    check_distances(after, next, map)
    check_skeletons(quarry, model, after, next)
    check_new_homes(after, next, map, edit rng)

    remapping = List.filled_by(3, _ => random_map_entry(next, edit map, edit rng))
    remapped = after_entries(after, remapping)
    expect remapped.skeletons == after.skeletons
    expect remapped.minimum == after_entries(after, []).minimum

    // Any sheet may reorder the species inside the minimum, which is only ever listed by species.
    expect report.count(remapped) == report.count(after)

    quarry = Quarry.decode(remapped.encode())
    expect quarry == remapped
    model = next
  }
}

// Returns the entry with the finds' present numbers in place of their positions.
fn numbered(entry: Str, numbers: ModelNumbers) -> Text {
  var words: List<Text> = entry.words().map(word => "{word}")
  named = match words[0][..] {
    "reach" => 0
    "fit" | "unfit" => 2
    else => 1
  }

  for edit word in words[1..1 + named] { word = numbers.of(piece(word)) }
  words.join(" ")
}

// Adds a renumbering to the entries, or else checks that the model is right to refuse it.
fn try_renumbering(
  quarry: Quarry,
  edit entries: List<Text>,
  model: Model,
  edit numbers: ModelNumbers,
  edit rng: random.Rng,
) {
  find = rng.below(model.finds.size)
  owner = numbers.had[if rng.below(2) == 0 { find } else { rng.below(model.finds.size) }]
  to: Text = if rng.below(3) == 0 { owner[rng.below(owner.size)] } else { "N{rng.below(60)}" }
  entry = "renumber {numbers.of(find)} {to}"
  if not model.finds[find].is_withdrawn and numbers.may_give(find, to) {
    entries.push(entry)
    numbers.had[find].push(to)
    return
  }

  at_fault = if model.finds[find].is_withdrawn { numbers.of(find) } else { to }
  _ = after_entries(quarry, entries + [entry]) catch e {
    expect e.messages.size == 1
    expect e.messages[0].starts_with("line {entries.size + 4}: {at_fault} ")
    return
  }

  panic("the sheet was accepted")
}

fn without_section(text: Str, title: Str) -> Text {
  paragraphs = text.trim_end().split_text("\n\n").map(paragraph => "{paragraph}")
  paragraphs.filter(paragraph => not paragraph.starts_with("{title}:")).join("\n\n")
}

// Enters the season again with the numbers that its finds have now, which has to read the same.
fn check_as_if_always(
  before: Quarry,
  evening: Sheet,
  after: Quarry,
  season: [List<Text>],
  numbers: ModelNumbers,
) {
  var was = Quarry.new(), twin = Quarry.new()
  for entries in season {
    was = twin
    twin = after_entries(was, entries.map(entry => numbered(entry, numbers)))
  }

  expect report.evening(evening, before, after) == report.evening(evening, was, twin)
  expect report.skeletons(after) == report.skeletons(twin)
  expect after.specimens == twin.specimens and after.minimum == twin.minimum
  expect after.inventory.fits == twin.inventory.fits and after.map == twin.map

  for find, had in numbers.had {
    number = FieldNumber(numbers.of(find))
    expect without_section(lookup.show(after, number), "Earlier numbers")
      == lookup.show(twin, number).trim_end()
    expect after.inventory.earlier_numbers_of(number).map(earlier => "{earlier.number}")
      == had[..had.size - 1]
  }
}

test "a season with renumberings reads as if each find had always had its number" {
  var rng = random.new(u64(each(0..40))), model = Model {}, map = ModelMap {}
  var quarry = Quarry.new(), numbers = ModelNumbers {}, season = List<List<Text>>()
  for _ in 0..15 {
    var next = copy model, next_numbers = copy numbers
    var plain = List<Text>(), entries = List<Text>()
    for _ in 0..1 + rng.below(4) {
      entry = if next.finds.is_empty() or rng.below(4) > 0 {
        mapped(random_entry(edit next, edit rng), edit map, edit rng)
      } else {
        random_map_entry(next, edit map, edit rng)
      }

      if next_numbers.had.size < next.finds.size {
        next_numbers.had.push(["{next.finds.size - 1}"])
      }

      entries.push(numbered(entry, next_numbers))
      plain.push(entry)
      for _ in 0..rng.below(3) {
        try_renumbering(quarry, edit entries, next, edit next_numbers, edit rng)
      }
    }

    if next.has_contradiction() or not next.newly_sharing(model).is_empty() {
      expect after_entries(quarry, entries) fails Mistakes { .. }
      continue
    }

    after = after_entries(quarry, entries)
    season.push(plain)
    check_as_if_always(quarry, sheet_of(entries), after, season, next_numbers)

    quarry = Quarry.decode(after.encode())
    expect quarry == after
    model = next
    numbers = next_numbers
  }
}

// Each piece that `compare` or the grouping ignored is named, and no other is.
fn check_left_out(quarry: Quarry, model: Model) {
  left_out = model.left_out()
  (_, rest) =
    report.skeletons(quarry).cut_text("\nFitted but uncertain, so left out of the grouping:\n")
  expect (rest is none) == left_out.is_empty()
  expect (rest else "").lines().map(row => row.words().list().join(" "))
    == left_out.map(at => "{at} {quarry.inventory.current(FieldNumber("{at}")).description}")

  for a in 0..model.finds.size {
    for b in 0..model.finds.size {
      could_be_one = not model.sure_pieces(a).is_empty()
        and not model.sure_pieces(b).is_empty()
        and not model.bone_of(a).has(b)
        and not model.are_two_animals(a, b)
      ignored = left_out.filter(at => model.bone_of(a).has(at) or model.bone_of(b).has(at))
      printed = lookup.compare(quarry, FieldNumber("{a}"), FieldNumber("{b}"))
      if could_be_one and not ignored.is_empty() {
        listed = ignored.map(at => "{at}").join(", ")
        expect printed.ends_with("one animal.\nUncertain, so left out: {listed}.\n")
      } else {
        expect not printed.contains("left out")
      }
    }
  }
}

test "the uncertain pieces that were left out are named in the order of entry" {
  var rng = random.new(u64(each(0..40))), model = Model {}

  // There are enough finds for "10" to sort before "2".
  var entries = List<Text>()
  for at in 0..12 {
    find = ModelFind { ..random_find(edit rng), parts: [] }
    model.finds.push(if rng.below(3) == 0 { find.with_doubts(edit rng) } else { find })
    entries.push("find {at} {model.finds[at].words().join(" ")}")
  }

  for _ in 0..12 {
    (a, b) = (rng.below(12), rng.below(12))
    next = Model { ..model, fits: model.fits + [(a, b)] }
    if a == b or next.has_contradiction() { continue }
    model = next
    entries.push("fit {a} {b}")
  }

  check_left_out(after_entries(Quarry.new(), entries), model)
}
