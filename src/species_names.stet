// The rules for a species' name. A sheet's mistakes are reported in this order:
//
// 1. A name that's badly written, which is found as the sheet is read.
// 2. A hedged name, unless the quarry has already declared it.
// 3. Anything else that's wrong with the line, such as its number.
// 4. A sure name that isn't declared, or a new one that might be a declared species.
import ./description { Description, Guess }

pub type BadName =
  | badly_written(Text)
  | hedged(Text)
  | undeclared(Text)
  | nested(name: Text, declared: Text)

pub BadName is Shown {
  fn text(self) -> Text {
    match self {
      :badly_written(name) | :hedged(name) =>
        "\"{name}\" isn't a species' name: for an uncertain find, write Allosaurus? or just ?"
      :undeclared(name) =>
        "{name} isn't one of this quarry's species: check the spelling, or add a species line"
      :nested(name, other) =>
        "{name} could be the same species as {other}, which would count one animal twice"
    }
  }
}

// Reads a name on a sheet. Whether it may be used depends on the quarry, and is judged later.
pub fn read(text: Str) -> Text {
  if not is_written_as_a_name(text) { fail BadName.badly_written(text) }
  text
}

// Fails if a name that isn't yet declared can't be.
pub fn check_new(declared: [Text], name: Str) {
  check_no_hedge(declared, name)
  if declared.first_where(other => might_be_one_species(name, other)) is some(other) {
    fail BadName.nested(name, other)
  }
}

// Returns the description that a line makes, with its species checked and spelled as it's declared.
// `given` is the species on the line, if it has one. `describe` makes the line's other checks,
// which come between the two on its species.
pub fn checked<E>(
  declared: [Text],
  given: Guess<Text>?,
  describe: fn() -> Description fails E,
) -> Description {
  if given is some(:sure(name) | :doubtful(name)) { check_no_hedge(declared, name) }

  var description = describe()
  match description.species {
    :sure(name) =>
      description.species = :sure(spelling_of(declared, name) else fail BadName.undeclared(name))
    // A doubtful name isn't counted, so it needn't be declared.
    :doubtful(name) => description.species = :doubtful(spelling_of(declared, name) else name)
    :unknown => {}
  }

  description
}

pub fn spelling_of(declared: [Text], name: Str) -> Text? {
  declared.first_where(other => other.equals_no_case_ascii(name))
}

// A quarry may have a name from before one of its words was refused, and can go on using it.
fn check_no_hedge(declared: [Text], name: Str) {
  if spelling_of(declared, name) is none and not is_species_name(name) { fail BadName.hedged(name) }
}

// A name with one of these is an uncertain identification, which mustn't pass for a species.
const hedges: List<Text> = [
  "cf", "aff", "sp", "spp", "indet", "indeterminate", "undetermined", "unknown", "unidentified",
  "uncertain", "possible", "possibly", "probable", "probably", "maybe", "perhaps", "likely",
  "incertae", "sedis",
]

// A hyphen parts words as a space does, since it's the easy way to write a name without quotes.
const word_breaks = ascii_set(" -")

fn words_in(name: Str) -> List<Text> {
  name.split_in(word_breaks).filter(word => not word.is_empty()).map(word => word.lower_ascii())
}

fn is_written_as_a_name(text: Str) -> Bool {
  text.split(' ').all(word => {
    word.bytes.any(c => c.is_letter())
      and word.bytes.all(c => c.is_letter() or c.is_digit() or c == '-')
  })
}

fn is_species_name(text: Str) -> Bool {
  is_written_as_a_name(text) and not words_in(text).any(word => hedges.has(word))
}

// Whether one name has the other's words in a row, as "Allosaurus fragilis" and "juvenile
// Allosaurus" have those of "Allosaurus".
pub fn might_be_one_species(a: Str, b: Str) -> Bool {
  // This is the test that a saved file is held to, so no sheet can declare what a file can't have.
  // It also matches a saved name that has no words, such as "-", with itself.
  if are_nested_as_written(a, b) { return true }

  (these, those) = (words_in(a), words_in(b))
  has_in_a_row(these, those) or has_in_a_row(those, these)
}

fn has_in_a_row(name: [Text], words: [Text]) -> Bool {
  not words.is_empty() and any at in 0..name.size { name[at..].first_items(words.size) == words }
}

// Whether one name begins the other, taking a hyphen for a letter. Saved files are only held to
// this much, so that a quarry that already has Allosaurus-fragilis or "juvenile Allosaurus" beside
// Allosaurus can be opened and corrected.
pub fn are_nested_as_written(a: Str, b: Str) -> Bool {
  claim if a == b { result }

  begins_with_words(a, b) or begins_with_words(b, a)
}

fn begins_with_words(name: [u8], words: [u8]) -> Bool {
  words.size <= name.size
    and name[..words.size].equals_no_case_ascii(words)
    and (words.size == name.size or name[words.size] == ' ')
}

test "a hedged name isn't a species" {
  expect is_species_name("Allosaurus fragilis") and is_species_name("Diplodocid A")
  expect not is_species_name(each("", "-", "cf. Allosaurus", "Theropoda indet", "A  b", "A?"))
}

test "a name might be the species that it narrows or widens" {
  expect might_be_one_species("allosaurus", each("Allosaurus", "Allosaurus fragilis"))
  expect might_be_one_species("Allosaurus fragilis", "allosaurus")
  expect not might_be_one_species("Allo", "Allosaurus")
}
