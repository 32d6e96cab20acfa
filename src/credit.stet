// Says which specimens raised or lowered a species' count.
//
// A specimen gets no credit for a rise if it can be *put back* to a form that it had before the
// sheet, and the specimens still show the new count.
import ./changes { Snapshot }
import ./evidence { Evidence, are_two_animals }
import ./names { FieldNumber }
import ./search
import ./specimens { SureSpecimen }

// The sheet's own finds, with what's known for sure of each.
pub type NewFinds = Map<FieldNumber, Evidence?>

// One description of a bone: as it is, as it was, or by a new find alone. `piece` is one of its
// sure pieces, so two forms with the same one can't both be counted.
type Form { piece: FieldNumber, evidence: Evidence }

fn Form.of(specimen: SureSpecimen) -> Form {
  Form { piece: specimen.lead, evidence: specimen.evidence }
}

fn clash(a: Form, b: Form) -> Bool {
  a.piece == b.piece or not are_two_animals(a.evidence, b.evidence)
}

// A specimen, and the form in which it helps to show a count.
type Witness { specimen: SureSpecimen, form: Form }

fn Witness.of(specimen: SureSpecimen) -> Witness { Witness { specimen, form: Form.of(specimen) } }

// Returns those of the listed specimens that have changed or gone, whether or not that mattered.
pub fn lowerers(listed: [SureSpecimen], after: Snapshot) -> List<SureSpecimen> {
  listed.filter(specimen => not after.has_unchanged(specimen))
}

// Returns those of the counted specimens that the higher count depends on.
pub fn raisers(
  counted: [SureSpecimen],
  before: Snapshot,
  new_finds: NewFinds,
) -> List<SureSpecimen> {
  needed = needed_among(counted.map(one => Witness.of(one)), before)
  if needed.all(one => has_new_find(one, new_finds)) { return needed }

  // An older change was named. But a refitted bone has several earlier forms, and only a search is
  // sure to find a mix that would have done without it.
  witnesses = shown_without_older_changes(counted, before, new_finds) else return needed
  needed_among(witnesses, before)
}

fn has_new_find(specimen: SureSpecimen, new_finds: NewFinds) -> Bool {
  specimen.numbers.any(number => new_finds.has(number))
}

// Returns witnesses that show the count though each specimen with no new find is as it was, or none
// if that can't be done.
fn shown_without_older_changes(
  counted: [SureSpecimen],
  before: Snapshot,
  new_finds: NewFinds,
) -> List<Witness>? {
  newer = counted.filter(one => has_new_find(one, new_finds))
  were =
    counted.filter(one => not has_new_find(one, new_finds)).flat_map(one => before.forms_of(one))
  older = Map.of(were, was => (was.lead, Witness.of(was))).values()

  // No piece can stand twice. So if a bone was split and a new find fitted to one half, either the
  // old bone is left out, or the new finds stand by themselves.
  taken = Set.of(newer.flat_map(one => one.numbers))
  without_split_bones = older.filter(was => not was.specimen.numbers.any(one => taken.has(one)))
    + newer.map(one => Witness.of(one))
  if showing(counted.size, without_split_bones, new_finds) is some(found) { return found }

  with_new_finds_alone = older + newer.flat_map(one => by_each_new_find(one, new_finds))
  showing(counted.size, with_new_finds_alone, new_finds)
}

// The specimen as each of its sure new finds alone describes it.
fn by_each_new_find(specimen: SureSpecimen, new_finds: NewFinds) -> List<Witness> {
  specimen.numbers.filter_map(piece => {
    Witness { specimen, form: Form { piece, evidence: try (try new_finds.get(piece)) } }
  })
}

// Returns the most witnesses that are apart, with as few new finds as it can, if they're enough.
fn showing(animals: Size, witnesses: [Witness], new_finds: NewFinds) -> List<Witness>? {
  chosen = search.largest_apart(witnesses.map(one => one.form.evidence), at => {
    not has_new_find(witnesses[at].specimen, new_finds)
  })

  if chosen.size >= animals { chosen.map(at => witnesses[at]) } else { none }
}

// Whether a witness can be put back.
type WayBack =
  | never_there       // none of its pieces was in a sure bone of its species
  | ruled_out         // it had earlier forms, but the count can't be shown with any of them
  | open(List<Form>)  // the earlier forms that may still do, of which there's at least one

// The witnesses are put back one at a time. Each list has an item for each witness.
type Trial {
  // The forms that they began with.
  given: List<Form>,
  // The forms that they have so far, no two of which clash.
  standing: List<Form>,
  ways_back: List<WayBack>,
}

// Puts back as many of the witnesses as it can, while they all stay apart, and returns the rest.
fn needed_among(witnesses: [Witness], before: Snapshot) -> List<SureSpecimen> {
  given = witnesses.map(one => one.form)
  ways_back = witnesses.map(one => way_back(one.specimen, before))
  var trial = Trial { given, standing: given, ways_back }
  for at in 0..witnesses.size {
    if not trial.has_another_form(at) { trial.rule_out_clashes_with(at) }
  }

  for at in 0..witnesses.size { trial.try_to_put_back(at) }

  List
    .filled_by(witnesses.size, at => at)
    .filter(at => trial.ways_back[at] is :never_there | :ruled_out)
    .map(at => witnesses[at].specimen)
}

fn way_back(specimen: SureSpecimen, before: Snapshot) -> WayBack {
  forms = before.forms_of(specimen).map(was => Form.of(was))
  if forms.is_empty() { :never_there } else { :open(forms) }
}

fn Trial.has_another_form(self, at: Int) -> Bool {
  @ways_back[at] is :open(forms) and forms.any(form => form != @given[at])
}

// This witness will keep the form that it began with, so no other can go back to one that clashes
// with that. Any that's left with no way back keeps its form too, which may rule out more.
fn Trial.rule_out_clashes_with(edit self, first: Int) {
  var staying: List<Int> = [first]
  while staying.pop() is some(stayer) {
    for at, edit way in @ways_back {
      if at == stayer { continue }
      :open(forms) = edit way else continue
      forms.retain(form => not clash(form, @given[stayer]))
      if forms.is_empty() {
        way = :ruled_out
        staying.push(at)
      }
    }
  }
}

// Gives a witness the first of its earlier forms that there's room for, or else rules them all out.
fn Trial.try_to_put_back(edit self, at: Int) {
  :open(forms) = @ways_back[at] else return
  if forms.has(@standing[at]) { return }

  for form in copy forms {
    if @making_room_for(at, form) is some(moves) {
      for moved, earlier in moves { @standing[moved] = earlier }
      return
    }
  }

  @ways_back[at] = :ruled_out
  @rule_out_clashes_with(at)
}

// Returns the earlier forms, by position, that have to be taken together for one witness to take
// this form. Each witness that's in the way goes back too, so it's none if one of them can't.
fn Trial.making_room_for(self, first: Int, form: Form) -> Map<Int, Form>? {
  var moves = Map.of_pairs([(first, form)]), done = 0
  while done < moves.size {
    latest = copy moves.value_at(done)
    for at, standing in @standing {
      if not clash(standing, latest) or moves.has(at) { continue }
      :open(forms) = @ways_back[at] else return none
      moves[at] = try forms.first_where(one => not moves.any((_, other) => clash(one, other)))
    }

    done += 1
  }

  moves
}
