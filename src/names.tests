// A name is made of words, and neither their case nor what's between them changes what it means.

fn written(words: [Str]) -> Text {
  var name = ""
  for word in words {
    if not name.is_empty() { name.add(each(" ", "-")) }
    name.add(word)
  }

  if each(false, true) { name.upper_ascii() } else { name }
}

test "a name is refused just when one of its words is a hedge" {
  (word, is_hedge) = each(
    ("fragilis", false),
    ("spinosus", false),
    ("affinis", false),
    ("cf", true),
    ("aff", true),
    ("sp", true),
    ("indet", true),
    ("indeterminate", true),
    ("undetermined", true),
    ("uncertain", true),
    ("probably", true),
    ("possible", true),
  )

  var words: List<Str> = ["Allosaurus", "A"]
  words.insert(each(0..3), word)
  expect is_species_name(written(words)) == not is_hedge
}

test "two names might be one species just when the words of one begin the other" {
  lists: List<List<Str>> = [
    ["Allo"],
    ["Allosaurus"],
    ["Allosaurus", "fragilis"],
    ["Allosaurus", "fragilis", "B"],
    ["Allosaurus", "jimmadseni"],
    ["Diplodocid", "A"],
    ["Diplodocid", "A1"],
  ]

  (a, b) = (lists[each(0..lists.size)], lists[each(0..lists.size)])
  are_nested = every at in 0..min(a.size, b.size) { a[at] == b[at] }
  expect might_be_one_species(written(a), written(b)) == are_nested
}
