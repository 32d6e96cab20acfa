// Says which specimens raised or lowered a species' count. A specimen's *forms* are what its pieces
// were part of before the sheet, and it gets no credit if one of those would have served as well.
import ./changes { Snapshot }
import ./evidence { Evidence, are_two_animals }
import ./minimum
import ./names { FieldNumber }
import ./specimens { SureSpecimen }

// The sheet's own finds, with what's known for sure of each.
pub type NewFinds = Map<FieldNumber, Evidence?>

// Returns those of the listed specimens that have changed or gone, whether or not that mattered.
pub fn lowerers(listed: [SureSpecimen], after: Snapshot) -> List<SureSpecimen> {
  listed.filter(specimen => not after.has_unchanged(specimen))
}

// Returns those of the counted specimens that the higher count depends on.
pub fn raisers(
  counted: [SureSpecimen],
  before: Snapshot,
  new_finds: NewFinds,
) -> List<SureSpecimen> {
  needed = needed_among(counted, before)
  if needed.all(one => has_new_find(one, new_finds)) { return needed }

  // A refitted bone has several forms, and only a search is sure to find a choice that will do.
  newer = counted.filter(one => has_new_find(one, new_finds))
  forms =
    counted.filter(one => not has_new_find(one, new_finds)).flat_map(one => before.forms_of(one))
  older = Map.of(forms, was => (was.lead, was)).values()

  // No piece can stand twice. So if a bone was split and a new find fitted to one half, either the
  // old bone is left out, or the new finds stand by themselves.
  pieces = Set.of(newer.flat_map(one => one.numbers))
  for choice in [
    older.filter(was => not was.numbers.any(number => pieces.has(number))) + newer,
    older + newer.flat_map(one => by_new_finds(one, new_finds)),
  ] {
    shown = minimum.highest(choice, one => not has_new_find(one, new_finds)).specimens
    if shown.size >= counted.size { return needed_among(shown, before) }
  }

  needed
}

fn has_new_find(specimen: SureSpecimen, new_finds: NewFinds) -> Bool {
  specimen.numbers.any(number => new_finds.has(number))
}

// The specimen as each of its sure new finds alone describes it.
fn by_new_finds(specimen: SureSpecimen, new_finds: NewFinds) -> List<SureSpecimen> {
  specimen.numbers.filter_map(lead => {
    SureSpecimen { ..specimen, lead, evidence: try (try new_finds.get(lead)) }
  })
}

// Puts back as many of the specimens as it can, while they all stay apart, and returns the rest.
fn needed_among(shown: [SureSpecimen], before: Snapshot) -> List<SureSpecimen> {
  var standing = copy shown, forms = shown.map(one => before.forms_of(one))
  for at, specimen in shown {
    if forms[at].all(form => is_same(form, specimen)) { hold(at, shown, edit forms) }
  }

  for at in 0..shown.size {
    if forms[at].is_empty() or forms[at].any(form => is_same(form, standing[at])) { continue }

    if put_back(at, standing, forms) is some(moved) {
      for other, form in moved { standing[other] = form }
    } else {
      forms[at].clear()
      hold(at, shown, edit forms)
    }
  }

  List.filled_by(shown.size, at => at).filter(at => forms[at].is_empty()).map(at => shown[at])
}

fn is_same(a: SureSpecimen, b: SureSpecimen) -> Bool {
  a.lead == b.lead and a.evidence == b.evidence
}

// One specimen has to stay as it is. So the forms that clash with it are no use, and a specimen
// that's left with none has to stay as well.
fn hold(first: Int, shown: [SureSpecimen], edit forms: List<List<SureSpecimen>>) {
  var staying: List<Int> = [first]
  while staying.pop() is some(held) {
    for at in 0..forms.size {
      if at == held or forms[at].is_empty() { continue }
      forms[at].retain(form => not clash(form, shown[held]))
      if forms[at].is_empty() { staying.push(at) }
    }
  }
}

// Returns the forms, by position, that let one specimen be put back. Others may have to go with it.
fn put_back(
  at: Int,
  standing: [SureSpecimen],
  forms: [List<SureSpecimen>],
) -> Map<Int, SureSpecimen>? {
  for form in forms[at] {
    if with_clashes(Map.of_pairs([(at, form)]), standing, forms) is some(moved) { return moved }
  }

  none
}

// Also moves each specimen that a moved one clashes with, or returns none if it has no form that's
// apart from those that were moved before it.
fn with_clashes(
  take moved: Map<Int, SureSpecimen>,
  standing: [SureSpecimen],
  forms: [List<SureSpecimen>],
) -> Map<Int, SureSpecimen>? {
  var done = 0
  while done < moved.size {
    latest = copy moved.value_at(done)
    for at, specimen in standing {
      if not clash(specimen, latest) or moved.has(at) { continue }
      next = try forms[at].first_where(one => not moved.any((_, other) => clash(one, other)))
      moved[at] = next
    }

    done += 1
  }

  moved
}

fn clash(a: SureSpecimen, b: SureSpecimen) -> Bool {
  a.lead == b.lead or not are_two_animals(a.evidence, b.evidence)
}
