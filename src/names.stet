// Field numbers and species' names, in forms that can be compared.

// It's kept in capitals, so that q-12 can't be given out beside Q-12.
pub type FieldNumber = Text where is_field_number(it)

fn is_field_number(text: Str) -> Bool {
  not text.is_empty()
    and text.bytes.all(c => c is 'A'..='Z' | '0'..='9' | '-' | '.' | '/' | '_')
    and not text.starts_with("-")
}

pub fn field_number(text: Str) -> FieldNumber? { FieldNumber.of(text.upper_ascii()) }

// A name with one of these is an uncertain identification, which mustn't pass for a species.
const hedges: List<Text> = [
  "cf", "aff", "sp", "spp", "indet", "indeterminate", "undetermined", "unknown", "unidentified",
  "uncertain", "possible", "possibly", "probable", "probably",
]

// A hyphen parts words as a space does, since it's the easy way to write a name without quotes.
const word_breaks = ascii_set(" -")

pub fn is_species_name(text: Str) -> Bool {
  text.split(' ').all(word => {
    word.bytes.any(c => c.is_letter())
      and word.bytes.all(c => c.is_letter() or c.is_digit() or c == '-')
  }) and not text.split_in(word_breaks).any(word => hedges.has(word.lower_ascii()))
}

// Whether the names have the same words, or one is a narrower form of the other, as "Allosaurus
// fragilis" is of "Allosaurus".
pub fn might_be_one_species(a: Str, b: Str) -> Bool {
  are_nested_as_written(a, b) or are_nested_as_written(a.replace("-", " "), b.replace("-", " "))
}

// This takes a hyphen for a letter. Saved files are only held to this much, so that a quarry that
// already has Allosaurus-fragilis beside Allosaurus can be opened and corrected.
pub fn are_nested_as_written(a: Str, b: Str) -> Bool {
  claim if a == b { result }

  begins_with_words(a, b) or begins_with_words(b, a)
}

fn begins_with_words(name: [u8], words: [u8]) -> Bool {
  words.size <= name.size
    and name[..words.size].equals_no_case_ascii(words)
    and (words.size == name.size or name[words.size] == ' ')
}

expect field_number("q-26/1.a") == "Q-26/1.A"

test "what isn't a field number is refused" {
  expect field_number(each("", "-1", "Q 1", "Q1+Q2", "Ö1")) is none
}

test "a hedged name isn't a species" {
  expect is_species_name("Allosaurus fragilis") and is_species_name("Diplodocid A")
  expect not is_species_name(each("", "-", "cf. Allosaurus", "Theropoda indet", "A  b", "A?"))
}

test "a name might be the species that it narrows or widens" {
  expect might_be_one_species("allosaurus", each("Allosaurus", "Allosaurus fragilis"))
  expect might_be_one_species("Allosaurus fragilis", "allosaurus")
  expect not might_be_one_species("Allo", "Allosaurus")
}
