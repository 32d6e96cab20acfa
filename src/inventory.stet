// The quarry's records: its species, its finds, and which of those fit together.
import json { Json }
import time { Date }
import ./description { Correction, Description }
import ./evidence { Evidence }
import ./names { FieldNumber }
import ./species_names { spelling_of }

pub data Find {
  found: Date,
  description: Description,
  earlier: List<Superseded> = [],
  // A withdrawn find stays on record, which is what keeps its number taken.
  withdrawn: Date? = none,
}

pub data Superseded { until: Date, description: Description }

pub data EarlierNumber { until: Date, number: FieldNumber }

// Two pieces that are confirmed to fit. They're in order, so that each pair has one form.
pub data Fit { first: FieldNumber, second: FieldNumber }

fn Fit.of(a: FieldNumber, b: FieldNumber) -> Fit {
  if a < b { Fit { first: a, second: b } } else { Fit { first: b, second: a } }
}

fn Fit.has(self, number: FieldNumber) -> Bool { @first == number or @second == number }

fn Fit.renumbered(self, from: FieldNumber, to: FieldNumber) -> Fit {
  Fit.of(if @first == from { to } else { @first }, if @second == from { to } else { @second })
}

pub type Inventory {
  pub readonly species: List<Text> = [],
  pub readonly finds: Map<FieldNumber, Find> = Map(),
  pub readonly fits: List<Fit> = [],
  // Each number that a find has given up, with the one that the find has now.
  present_numbers: Map<FieldNumber, FieldNumber> = Map(),
  // When they were given up, oldest first. A find may take one back, and give it up again.
  earlier_numbers: List<EarlierNumber> = [],
}
  claim every fit in @fits {
    is_current(@finds, fit.first) and is_current(@finds, fit.second)
  }

  // A fit that was saved the other way round could never be undone.
  claim every fit in @fits { fit.first < fit.second }

  // The count is listed by species, so a stray or repeated name would hide or repeat specimens.
  // A withdrawn find isn't counted, and keeps its species even if that has been taken back.
  claim every _, find in @finds {
    if find.withdrawn is none { is_declared(@species, find.description) }
  }

  // allow(slow-guard): a quarry has only a few species.
  claim every i in 0..@species.size {
    every j in 0..i {
      not species_names.are_nested_as_written(@species[i], @species[j])
    }
  }

  // A number that was given up leads to a find, and no other find has it.
  claim every former, present in @present_numbers {
    @finds.has(present) and (former == present or not @finds.has(former))
  }

  claim every earlier in @earlier_numbers { @present_numbers.has(earlier.number) }

  claim every method { keeps_numbers(old self, self) }

pub Inventory is Json

fn is_current(finds: Map<FieldNumber, Find>, number: FieldNumber) -> Bool {
  finds.get(number) is some(find) and find.withdrawn is none
}

fn is_declared(species: [Text], description: Description) -> Bool {
  if description.species is :sure(name) { species.has(name) } else { true }
}

pub fn Inventory.new() -> Inventory { Inventory {} }

// Returns the number of the find that has or once had this one. An unused number is left as it is.
pub fn Inventory.present_number(self, number: FieldNumber) -> FieldNumber {
  @present_numbers.get(number) else number
}

pub spec fn Inventory.is_taken(self, number: FieldNumber) -> Bool {
  @finds.has(@present_number(number))
}

// A find's position in the order of entry, or -1 if no find has the number.
pub spec fn Inventory.rank(self, number: FieldNumber) -> Int { @finds.position(number) else -1 }

// A number that has been given out stays taken, and by the same find, which keeps its position in
// the order of entry and its date.
pub spec fn keeps_numbers(before: Inventory, after: Inventory) -> Bool {
  every number: FieldNumber {
    (was, now) = (before.present_number(number), after.present_number(number))
    if before.finds.get(was) is some(find) {
      after.rank(now) == before.rank(was) and after.finds.get(now)?.found == find.found
    }
  }
}

// Returns the numbers of the finds that have been entered since. They're the last ones, because a
// find keeps its position even if it's renumbered or withdrawn, as `keeps_numbers` says.
pub fn Inventory.numbers_since(self, earlier: Inventory) -> List<FieldNumber> {
  List.filled_by(@finds.size - earlier.finds.size, at => @finds.key_at(earlier.finds.size + at))
}

// The inventories have the same finds in the same order, with the same fits.
pub spec fn differ_only_in_numbers(a: Inventory, b: Inventory) -> Bool {
  a.finds.size == b.finds.size and every i in 0..a.finds.size {
    a.finds.value_at(i) == b.finds.value_at(i) and every j in 0..a.finds.size {
      a.has_fit(a.finds.key_at(i), a.finds.key_at(j))
        == b.has_fit(b.finds.key_at(i), b.finds.key_at(j))
    }
  }
}

// Two finds never come to have one number.
pub proof fn numbers_stay_apart(before: Inventory, after: Inventory) {
  claim if keeps_numbers(before, after) {
    every a, _ in before.finds {
      every b, _ in before.finds {
        if a != b { after.present_number(a) != after.present_number(b) }
      }
    }
  }
}

// What's on record about a find, unless it's uncertain or withdrawn.
pub spec fn Inventory.sure_record(self, number: FieldNumber) -> Evidence? {
  find = try @finds.get(number)
  if find.withdrawn is none { find.description.evidence() } else { none }
}

// Each sure find is in the other inventory too, and is described there in the same way.
pub spec fn Inventory.is_no_surer_than(self, other: Inventory) -> Bool {
  every number, _ in @finds {
    if @sure_record(number) is some(record) { other.sure_record(number) == record }
  }
}

pub type Refusal =
  | number_taken(FieldNumber, Date)
  | former_number(FieldNumber, FieldNumber)
  | same_number(FieldNumber)
  | no_such_find(FieldNumber)
  | withdrawn(FieldNumber)
  | fits_itself(FieldNumber)
  | no_such_fit(Fit)
  | still_fitted(Fit)
  | not_declared(Text)
  | species_in_use(Text, FieldNumber)

pub Refusal is Shown {
  fn text(self) -> Text {
    match self {
      :number_taken(number, date) => "{number} was used on {date}, and numbers are never reused"
      :former_number(former, present) =>
        "{former} was used for the find that's now {present}, and numbers are never reused"
      :same_number(number) => "{number} already has that number"
      :no_such_find(number) => "there's no find {number}"
      :withdrawn(number) => "{number} has been withdrawn"
      :fits_itself(number) => "{number} can't fit itself"
      :no_such_fit(fit) => "no fit of {fit.first} and {fit.second} is on record"
      :still_fitted(fit) => "{fit.first} and {fit.second} fit together, so unfit them first"
      :not_declared(name) => "{name} isn't one of this quarry's species, so it can't be taken back"
      :species_in_use(name, number) =>
        "{number} is identified as {name}, so correct or withdraw it first"
    }
  }
}

// Species have to be declared, or else each misspelling would be one more animal.
pub fn Inventory.declare_species(edit self, name: Str) {
  if spelling_of(@species, name) is not none { return }
  species_names.check_new(@species, name)
  @species.push(name)
}

pub fn Inventory.undeclare_species(edit self, name: Str) {
  claim succeeds == any declared in old @species {
    declared.equals_no_case_ascii(name) and every _, find in @finds {
      find.withdrawn is not none or find.description.species != :sure(declared)
    }
  }

  claim if succeeds {
    every other: Text {
      @species.has(other) == ((old @species).has(other) and not other.equals_no_case_ascii(name))
    }
  }

  claim identical(@finds, old @finds) and @fits == old @fits

  declared = spelling_of(@species, name) else fail Refusal.not_declared(name)
  for number, find in @finds {
    if find.withdrawn is none and find.description.species == :sure(declared) {
      fail Refusal.species_in_use(declared, number)
    }
  }

  @species.retain(other => other != declared)
}

fn Inventory.check_unused(self, number: FieldNumber) {
  if @finds.get(number) is some(find) { fail Refusal.number_taken(number, find.found) }
  if @present_numbers.get(number) is some(present) { fail Refusal.former_number(number, present) }
}

pub fn Inventory.add(edit self, number: FieldNumber, description: Description, today: Date) {
  claim if (old self).is_taken(number) { fails }
  claim if succeeds { @finds.has(number) }
  claim every other, find in old @finds { @finds.get(other) == find }

  checked = species_names.checked(@species, description.species, () => {
    @check_unused(number)
    description
  })

  @finds[number] = Find { found: today, description: checked }
}

// Returns a find that hasn't been withdrawn.
pub fn Inventory.current(self, number: FieldNumber) -> Find {
  find = @finds.get(number) else fail Refusal.no_such_find(number)
  if find.withdrawn is not none { fail Refusal.withdrawn(number) }
  find
}

pub fn Inventory.correct(edit self, number: FieldNumber, correction: Correction, today: Date) {
  description = species_names.checked(@species, correction.species, () => {
    @current(number).description.corrected(correction)
  })

  edit find = @finds[number]
  if description == find.description { return }

  find.earlier.push(Superseded { until: today, description: find.description })
  find.description = description
}

pub fn Inventory.withdraw(edit self, number: FieldNumber, today: Date) {
  find = @current(number)

  // The piece may be all that links two others, so the crew has to say what's left of the bone.
  if @fits.first_where(fit => fit.has(number)) is some(fit) { fail Refusal.still_fitted(fit) }

  @finds[number] = Find { ..find, withdrawn: today }
}

// Only one of the two numbers is ever a find's, so this works both ways across a renumbering.
pub spec fn swapped(number: FieldNumber, from: FieldNumber, to: FieldNumber) -> FieldNumber {
  if number == from { to } else if number == to { from } else { number }
}

// The old number stays taken, since old reports have it. Only this find can have it again.
pub fn Inventory.renumber(edit self, from: FieldNumber, to: FieldNumber, today: Date) {
  claim succeeds
    == (is_current(old @finds, from)
      and to != from
      and (not (old self).is_taken(to) or (old self).present_number(to) == from))

  claim if fails { identical(self, old self) }
  claim differ_only_in_numbers(old self, self)
  claim if succeeds {
    @finds.get(to) == (old @finds).get(from) and not @finds.has(from)
  }

  claim if succeeds {
    every a: FieldNumber {
      every b: FieldNumber {
        @has_fit(a, b) == (old self).has_fit(swapped(a, from, to), swapped(b, from, to))
      }
    }
  }

  find = @current(from)
  if to == from { fail Refusal.same_number(to) }
  if @present_number(to) != from { @check_unused(to) }

  // The last entry moves into the gap, so the find keeps its position.
  @finds[to] = find
  _ = @finds.swap_remove(from)

  for edit fit in @fits {
    if fit.has(from) { fit = fit.renumbered(from, to) }
  }

  for _, edit present in @present_numbers {
    if present == from { present = to }
  }

  @present_numbers[from] = to
  @earlier_numbers.push(EarlierNumber { until: today, number: from })
}

pub fn Inventory.earlier_numbers_of(self, number: FieldNumber) -> List<EarlierNumber> {
  @earlier_numbers.filter(earlier => @present_number(earlier.number) == number)
}

pub spec fn Inventory.has_fit(self, a: FieldNumber, b: FieldNumber) -> Bool {
  @fits.has(Fit { first: a, second: b }) or @fits.has(Fit { first: b, second: a })
}

pub fn Inventory.fit(edit self, a: FieldNumber, b: FieldNumber) {
  claim succeeds == (a != b and is_current(@finds, a) and is_current(@finds, b))
  claim if succeeds { @has_fit(a, b) }
  claim every fit in old @fits { @fits.has(fit) }

  _ = @current(a)
  _ = @current(b)
  if a == b { fail Refusal.fits_itself(a) }
  @fits.push_unique(Fit.of(a, b))
}

pub fn Inventory.unfit(edit self, a: FieldNumber, b: FieldNumber) {
  mistaken = Fit.of(a, b)
  if not @fits.has(mistaken) { fail Refusal.no_such_fit(mistaken) }
  @fits.retain(fit => fit != mistaken)
}
