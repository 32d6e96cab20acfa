// Field numbers, in a form that can be compared.

// It's kept in capitals, so that q-12 can't be given out beside Q-12.
pub type FieldNumber = Text where is_field_number(it)

fn is_field_number(text: Str) -> Bool {
  not text.is_empty()
    and text.bytes.all(c => c is 'A'..='Z' | '0'..='9' | '-' | '.' | '/' | '_')
    and not text.starts_with("-")
}

pub fn field_number(text: Str) -> FieldNumber? { FieldNumber.of(text.upper_ascii()) }

expect field_number("q-26/1.a") == "Q-26/1.A"

test "what isn't a field number is refused" {
  expect field_number(each("", "-1", "Q 1", "Q1+Q2", "Ö1")) is none
}
