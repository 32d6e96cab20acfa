// The text that the commands print.
import unicode
import ./anatomy { Bone, Kind }
import ./description { Description }
import ./quarry { Quarry }
import ./specimens { SureSpecimen }

fn indented_table(rows: [List<Text>]) -> Text {
  unicode.format_table(rows, []).lines().map(line => "  {line}\n").join("")
}

// The heading above it names the species.
fn specimen_row(specimen: SureSpecimen) -> List<Text> {
  [specimen.name()] + Description.of(specimen.evidence).columns()[1..]
}

// The minimum, with the specimens that show it.
pub fn count(quarry: Quarry) -> Text {
  var text = "At least {quarry.minimum.animals().with_noun("animal", "animals")} so far.\n"
  for species in quarry.inventory.species {
    counted = quarry.minimum.of_species(species)
    if counted.is_empty() { continue }
    text.add("\n{species}: {counted.size}\n{indented_table(counted.map(one => specimen_row(one)))}")
  }

  uncertain = quarry.specimens.count(specimen => specimen.evidence is none)
  if uncertain > 0 {
    text.add("\nNot counted: {uncertain.with_noun("uncertain specimen", "uncertain specimens")}.\n")
  }

  text
}

table heading(kind: Kind) -> Str {
  :paired => "One on each side (left or right):"
  :single => "One on the midline (the side is -):"
  :many   => "Many in each animal (the side may be -):"
}

pub fn bones() -> Text {
  Kind.all
    .map(kind => {
      names = Bone.all.filter(bone => bone.kind == kind).map(bone => "{bone.name}")
      "{heading(kind)}\n{indented_table(names.chunks(6).map(row => copy row))}"
    })
    .join("\n")
}
