// Field numbers and species' names, in forms that can be compared.

// It's kept in capitals, so that q-12 can't be given out beside Q-12.
pub type FieldNumber = Text where is_field_number(it)

fn is_field_number(text: Str) -> Bool {
  not text.is_empty()
    and text.bytes.all(c => c is 'A'..='Z' | '0'..='9' | '-' | '.' | '/' | '_')
    and not text.starts_with("-")
}

pub fn field_number(text: Str) -> FieldNumber? { FieldNumber.of(text.upper_ascii()) }

// A name with one of these is an uncertain identification, which mustn't pass for a species.
const hedges: List<Text> = [
  "cf", "aff", "sp", "spp", "indet", "indeterminate", "undetermined", "unknown", "unidentified",
  "uncertain", "possible", "possibly", "probable", "probably", "maybe", "perhaps", "likely",
  "incertae", "sedis",
]

// A hyphen parts words as a space does, since it's the easy way to write a name without quotes.
const word_breaks = ascii_set(" -")

fn words_in(name: Str) -> List<Text> {
  name.split_in(word_breaks).filter(word => not word.is_empty()).map(word => word.lower_ascii())
}

pub fn is_written_as_a_name(text: Str) -> Bool {
  text.split(' ').all(word => {
    word.bytes.any(c => c.is_letter())
      and word.bytes.all(c => c.is_letter() or c.is_digit() or c == '-')
  })
}

pub fn is_species_name(text: Str) -> Bool {
  is_written_as_a_name(text) and not words_in(text).any(word => hedges.has(word))
}

pub fn not_a_name(text: Str) -> Text {
  "\"{text}\" isn't a species' name: for an uncertain find, write Allosaurus? or just ?"
}

// Whether one name has the other's words in a row, as "Allosaurus fragilis" and "juvenile
// Allosaurus" have those of "Allosaurus".
pub fn might_be_one_species(a: Str, b: Str) -> Bool {
  (these, those) = (words_in(a), words_in(b))
  are_nested_as_written(a, b) or has_in_a_row(these, those) or has_in_a_row(those, these)
}

fn has_in_a_row(name: [Text], words: [Text]) -> Bool {
  not words.is_empty() and any at in 0..name.size { name[at..].first_items(words.size) == words }
}

// Whether one name begins the other, taking a hyphen for a letter. Saved files are only held to
// this much, so that a quarry that already has Allosaurus-fragilis or "juvenile Allosaurus" beside
// Allosaurus can be opened and corrected.
pub fn are_nested_as_written(a: Str, b: Str) -> Bool {
  claim if a == b { result }

  begins_with_words(a, b) or begins_with_words(b, a)
}

fn begins_with_words(name: [u8], words: [u8]) -> Bool {
  words.size <= name.size
    and name[..words.size].equals_no_case_ascii(words)
    and (words.size == name.size or name[words.size] == ' ')
}

expect field_number("q-26/1.a") == "Q-26/1.A"

test "what isn't a field number is refused" {
  expect field_number(each("", "-1", "Q 1", "Q1+Q2", "Ö1")) is none
}

test "a hedged name isn't a species" {
  expect is_species_name("Allosaurus fragilis") and is_species_name("Diplodocid A")
  expect not is_species_name(each("", "-", "cf. Allosaurus", "Theropoda indet", "A  b", "A?"))
}

test "a name might be the species that it narrows or widens" {
  expect might_be_one_species("allosaurus", each("Allosaurus", "Allosaurus fragilis"))
  expect might_be_one_species("Allosaurus fragilis", "allosaurus")
  expect not might_be_one_species("Allo", "Allosaurus")
}
