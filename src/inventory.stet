// The quarry's records: its species and its finds.
import time { Date }
import ./description { Correction, Description }
import ./names { FieldNumber }

pub data Find {
  found: Date,
  description: Description,
  earlier: List<Superseded> = [],
  // A withdrawn find stays on record, which is what keeps its number taken.
  withdrawn: Date? = none,
}

pub data Superseded { until: Date, description: Description }

pub type Inventory {
  pub readonly species: List<Text> = [],
  pub readonly finds: Map<FieldNumber, Find> = Map(),
}
  // A number that has been given out stays taken, and its find keeps its date.
  claim every method {
    every number, find in old @finds { @finds.get(number)?.found == find.found }
  }

pub fn Inventory.new() -> Inventory { Inventory {} }

pub type Refusal =
  | number_taken(FieldNumber, Date)
  | no_such_find(FieldNumber)
  | withdrawn(FieldNumber)
  | no_such_species(Text)
  | nested_species(Text, Text)

pub Refusal is Shown {
  fn text(self) -> Text {
    match self {
      :number_taken(number, date) => "{number} was used on {date}, and numbers are never reused"
      :no_such_find(number) => "there's no find {number}"
      :withdrawn(number) => "{number} has been withdrawn"
      :no_such_species(name) =>
        "{name} isn't one of this quarry's species: check the spelling, or add a species line"
      :nested_species(name, other) =>
        "{name} could be the same species as {other}, which would count one animal twice"
    }
  }
}

// Species have to be declared, or else each misspelling would be one more animal.
pub fn Inventory.declare_species(edit self, name: Str) {
  if @species.first_where(other => names.are_nested(name, other)) is some(other) {
    fail Refusal.nested_species(name, other)
  }

  if @spelling_of(name) is none { @species.push(name) }
}

fn Inventory.spelling_of(self, name: Str) -> Text? {
  @species.first_where(declared => declared.equals_no_case_ascii(name))
}

// A doubtful name isn't counted, so it needn't be declared.
fn Inventory.respelled(self, take description: Description) -> Description {
  match description.species {
    :sure(name) =>
      description.species = :sure(@spelling_of(name) else fail Refusal.no_such_species(name))
    :doubtful(name) => description.species = :doubtful(@spelling_of(name) else name)
    :unknown => {}
  }

  description
}

pub fn Inventory.add(edit self, number: FieldNumber, description: Description, today: Date) {
  claim if (old @finds).has(number) { fails }
  claim if succeeds { @finds.has(number) }
  claim every other, find in old @finds { @finds.get(other) == find }

  if @finds.get(number) is some(find) { fail Refusal.number_taken(number, find.found) }
  @finds[number] = Find { found: today, description: @respelled(description) }
}

// Returns a find that hasn't been withdrawn.
pub fn Inventory.current(self, number: FieldNumber) -> Find {
  find = @finds.get(number) else fail Refusal.no_such_find(number)
  if find.withdrawn is not none { fail Refusal.withdrawn(number) }
  find
}

pub fn Inventory.correct(edit self, number: FieldNumber, correction: Correction, today: Date) {
  var find = @current(number)
  description = @respelled(find.description.corrected(correction))
  if description == find.description { return }

  find.earlier.push(Superseded { until: today, description: find.description })
  find.description = description
  @finds[number] = find
}

pub fn Inventory.withdraw(edit self, number: FieldNumber, today: Date) {
  find = @current(number)
  @finds[number] = Find { ..find, withdrawn: today }
}
