// A name is made of words, and neither their case nor what's between them changes what it means.

fn written(words: [Str]) -> Text {
  var name = ""
  for word in words {
    if not name.is_empty() { name.add(each(" ", "-")) }
    name.add(word)
  }

  if each(false, true) { name.upper_ascii() } else { name }
}

test "a name is refused just when one of its words is a hedge" {
  (word, is_hedge) = each(
    ("fragilis", false),
    ("spinosus", false),
    ("affinis", false),
    ("cf", true),
    ("aff", true),
    ("sp", true),
    ("indet", true),
    ("indeterminate", true),
    ("undetermined", true),
    ("uncertain", true),
    ("probably", true),
    ("possible", true),
    ("maybe", true),
    ("perhaps", true),
    ("likely", true),
    ("incertae", true),
    ("sedis", true),
    ("sedisi", false),
  )

  var words: List<Str> = ["Allosaurus", "A"]
  words.insert(each(0..3), word)
  expect is_species_name(written(words)) == not is_hedge
}

// Whether taking words off the ends of the name can leave the other.
fn trims_to(name: [Str], other: [Str]) -> Bool {
  name == other
    or (name.size > 1 and (trims_to(name[1..], other) or trims_to(name[..name.size - 1], other)))
}

test "a name might be a species whose words it has in a row, however each is joined" {
  lists: List<List<Str>> = [
    ["Allo"],
    ["Allosaurus"],
    ["Allosaurus", "fragilis"],
    ["Allosaurus", "fragilis", "B"],
    ["Allosaurus", "jimmadseni"],
    ["Diplodocid", "A"],
    ["Diplodocid", "A1"],
    ["fragilis"],
    ["juvenile", "Allosaurus"],
  ]

  (a, b) = (lists[each(0..lists.size)], lists[each(0..lists.size)])
  are_nested = trims_to(a, b) or trims_to(b, a)
  expect might_be_one_species(written(a), written(b)) == are_nested
}

// Every list of one to three of these words.
fn word_lists() -> List<List<Str>> {
  words: List<Str> = ["Allo", "Allosaurus", "saurus"]
  var lists = words.map(word => List.filled(1, word))
  for at in 0..12 {
    for word in words { lists.push(lists[at] + [word]) }
  }

  lists
}

test "two names might be one species just when one has the other's words in a row" {
  (between, is_in_capitals) = (each(" ", "-", "--"), each(false, true))
  for a in word_lists() {
    name = if is_in_capitals { a.join(between).upper_ascii() } else { a.join(between) }
    for b in word_lists() {
      are_nested = trims_to(a, b) or trims_to(b, a)
      expect might_be_one_species(name, b.join(" ")) == are_nested
      expect might_be_one_species(b.join("-"), name) == are_nested
    }
  }
}

test "a saved name with no words might be itself, and no other" {
  name = each("", "-")
  expect might_be_one_species(name, name) and not might_be_one_species(name, "Allosaurus")
}
