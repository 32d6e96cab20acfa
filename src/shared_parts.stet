// Two pieces of one bone can't both have more than half of the same fifth. Sheets are held to that,
// and saved quarries aren't, since earlier versions accepted such fits.
import ./anatomy { Part, Parts }
import ./names { FieldNumber }
import ./specimens { Specimen }

pub data SharedPart { first: FieldNumber, second: FieldNumber, part: Part }

pub SharedPart is Shown {
  fn text(self) -> Text {
    "{@first} and {@second} would be one bone, but both have part {@part}: "
      + "correct one of them, or undo the fit"
  }
}

// Fails if two pieces of one bone share a part, unless they were one bone and shared one before.
pub fn check_none_added(before: [Specimen], after: [Specimen]) {
  places = places_in(before)
  for specimen in after {
    were = specimen.pieces.map(piece => places.get(piece.number))
    for i, later in specimen.pieces {
      for j, earlier in specimen.pieces[..i] {
        (mine, theirs) = (earlier.find.description.parts, later.find.description.parts)
        if mine.first_shared(theirs) is some(part) and not did_share(were[j], were[i]) {
          fail SharedPart { first: earlier.number, second: later.number, part }
        }
      }
    }
  }
}

// Which specimen a piece is in, by position, and which of its parts the piece has.
type Place { specimen: Size, parts: Parts }

fn places_in(specimens: [Specimen]) -> Map<FieldNumber, Place> {
  var places = Map<FieldNumber, Place>()
  for at, specimen in specimens {
    for piece in specimen.pieces {
      places[piece.number] = Place { specimen: at, parts: piece.find.description.parts }
    }
  }

  places
}

// A new find had no place.
fn did_share(a: Place?, b: Place?) -> Bool {
  (some(mine), some(theirs)) = (a, b) else return false
  mine.specimen == theirs.specimen and mine.parts.overlaps(theirs.parts)
}
