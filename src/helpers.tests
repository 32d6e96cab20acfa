import ./anatomy { Bone, Parts, Side }
import ./evidence { Evidence }
import ./sizes { SizeRange }

// Reads a bone that's written as in "Allosaurus femur left 7-9m 1-3".
pub fn bone(text: Str) -> Evidence {
  [species, name, side, size, parts] = text.words().list() else panic("five words")
  Evidence {
    species,
    bone: Bone.from_name(name) else panic("a bone"),
    side: Side.from_name(side) else :unsided,
    size: SizeRange.read(size) else panic("a size"),
    parts: Parts.read(parts) else panic("parts"),
  }
}
