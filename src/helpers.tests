import time { Date }
import ./anatomy { Bone, Parts, Side }
import ./description { Description }
import ./evidence { Evidence }
import ./names { FieldNumber }
import ./sizes { SizeRange }
import ./specimens { SureSpecimen }

// Reads a bone that's written as in "Allosaurus femur left 7-9m 1-3".
pub fn bone(text: Str) -> Evidence {
  [species, name, side, size, parts] = text.words().list() else panic("five words")
  Evidence {
    species,
    bone: Bone.from_name(name) else panic("a bone"),
    side: Side.from_name(side) else :unsided,
    size: SizeRange.read(size) else panic("a size"),
    parts: Parts.read(parts) else panic("parts"),
  }
}

pub fn described(text: Str) -> Description { Description.of(bone(text)) }

pub fn july(day: Int) -> Date { Date.of(2026, 7, day) else panic("a day in July") }

pub fn specimen(number: FieldNumber, text: Str) -> SureSpecimen {
  SureSpecimen { lead: number, numbers: [number], evidence: bone(text) }
}
