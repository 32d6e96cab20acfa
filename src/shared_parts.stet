// Two pieces of one bone can't both have more than half of the same fifth. Sheets are held to that,
// and saved quarries aren't, since earlier versions accepted such fits.
import ./anatomy { Part, Parts }
import ./names { FieldNumber }
import ./specimens { Piece, Specimen }

pub data SharedPart { first: FieldNumber, second: FieldNumber, part: Part }

pub SharedPart is Shown {
  fn text(self) -> Text {
    "{@first} and {@second} would be one bone, but both have part {@part}: "
      + "correct one of them, or undo the fit"
  }
}

pub spec fn have_a_part_in_common(a: Piece, b: Piece) -> Bool {
  a.number != b.number and any part in 1..6 {
    a.find.description.parts.has(part) and b.find.description.parts.has(part)
  }
}

// Whether the finds with these numbers are two pieces of one bone, with a part in common.
pub spec fn share_a_part(specimens: [Specimen], first: FieldNumber, second: FieldNumber) -> Bool {
  any specimen in specimens {
    any a in specimen.pieces {
      any b in specimen.pieces {
        a.number == first and b.number == second and have_a_part_in_common(a, b)
      }
    }
  }
}

pub spec fn adds_none(before: [Specimen], after: [Specimen]) -> Bool {
  every specimen in after {
    every a in specimen.pieces {
      every b in specimen.pieces {
        if have_a_part_in_common(a, b) { share_a_part(before, a.number, b.number) }
      }
    }
  }
}

// Fails if two pieces of one bone share a part, unless they were one bone and shared one before.
pub fn check_none_added(before: [Specimen], after: [Specimen]) {
  claim if succeeds { adds_none(before, after) }

  memberships = memberships_in(before)
  prove every a, mine in memberships {
    every b, theirs in memberships {
      if a != b and did_share(mine, theirs) { share_a_part(before, a, b) }
    }
  }

  for specimen in after { check_bone(specimen.pieces, memberships) }
}

fn check_bone(pieces: [Piece], memberships: Map<FieldNumber, Membership>) {
  claim succeeds == every i in 0..pieces.size {
    every j in 0..i { may_be_one_bone(pieces[j], pieces[i], memberships) }
  }

  were = pieces.map(piece => memberships.get(piece.number))
  for i, later in pieces {
    invariant every done in 0..i {
      every j in 0..done { may_be_one_bone(pieces[j], pieces[done], memberships) }
    }

    for j, earlier in pieces[..i] {
      invariant every done in 0..j { may_be_one_bone(pieces[done], later, memberships) }

      (mine, theirs) = (earlier.find.description.parts, later.find.description.parts)
      if mine.first_shared(theirs) is some(part) and not did_share(were[j], were[i]) {
        fail SharedPart { first: earlier.number, second: later.number, part }
      }
    }
  }
}

spec fn may_be_one_bone(a: Piece, b: Piece, memberships: Map<FieldNumber, Membership>) -> Bool {
  not a.find.description.parts.overlaps(b.find.description.parts)
    or did_share(memberships.get(a.number), memberships.get(b.number))
}

// Which specimen a piece is in, by position, and which of its parts the piece has.
type Membership { specimen: Size, parts: Parts }

fn memberships_in(specimens: [Specimen]) -> Map<FieldNumber, Membership> {
  claim every number, membership in result {
    membership.specimen < specimens.size and any piece in specimens[membership.specimen].pieces {
      piece.number == number and piece.find.description.parts == membership.parts
    }
  }

  var memberships = Map<FieldNumber, Membership>()
  for at, specimen in specimens {
    for piece in specimen.pieces {
      memberships[piece.number] = Membership { specimen: at, parts: piece.find.description.parts }
    }
  }

  memberships
}

// A find that's new on this sheet wasn't in any specimen.
fn did_share(a: Membership?, b: Membership?) -> Bool {
  (some(mine), some(theirs)) = (a, b) else return false
  mine.specimen == theirs.specimen and mine.parts.overlaps(theirs.parts)
}
