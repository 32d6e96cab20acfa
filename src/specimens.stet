// A specimen is one bone: a find, together with all that fit it, directly or through other pieces.
import graph { UnionFind }
import ./anatomy { Parts, no_parts }
import ./description { Description, Field, disagreement }
import ./evidence { Evidence }
import ./inventory { Find, Inventory }
import ./names { FieldNumber }

pub data Piece { number: FieldNumber, find: Find }

// `parts` has those of every piece, sure or not. `evidence` is none if every piece is uncertain.
pub data Specimen { pieces: List<Piece>, parts: Parts, evidence: Evidence? }

pub fn Specimen.has(self, number: FieldNumber) -> Bool {
  @pieces.any(piece => piece.number == number)
}

pub fn Specimen.name(self) -> Text { @pieces.map(piece => piece.number).join("+") }

pub fn Specimen.best_description(self) -> Description {
  if @evidence is some(known) { Description.of(known) } else { @pieces[0].find.description }
}

// A specimen that can be counted. `lead` is its first sure piece, and stands for it from one
// evening to the next.
pub data SureSpecimen { lead: FieldNumber, numbers: List<FieldNumber>, evidence: Evidence }

pub fn SureSpecimen.name(self) -> Text { @numbers.join("+") }

pub fn Specimen.if_sure(self) -> SureSpecimen? {
  lead = try @pieces.first_where(piece => piece.find.description.evidence() is not none)
  SureSpecimen {
    lead: lead.number,
    numbers: @pieces.map(piece => piece.number),
    evidence: try @evidence,
  }
}

// Two pieces of one bone, whose descriptions can't both be right.
pub data Contradiction { first: FieldNumber, second: FieldNumber, field: Field }

pub Contradiction is Shown {
  fn text(self) -> Text {
    "{@first} and {@second} would be one bone, but they differ in {@field.name}: "
      + "correct one of them, or leave out the fit"
  }
}

// Returns the specimens in the order that their first pieces were entered.
pub fn specimens_in(inventory: Inventory) -> List<Specimen> {
  labels = bone_labels(inventory)
  var pieces = List<Piece>()
  for number, find in inventory.finds {
    if find.withdrawn is none { pieces.push(Piece { number, find }) }
  }

  bones = pieces.group_by(piece => labels[position_of(inventory, piece.number)])
  bones.map((_, group) => specimen_of(group))
}

fn specimen_of(pieces: [Piece]) -> Specimen {
  var parts = no_parts
  for piece in pieces { parts = parts.union(piece.find.description.parts) }
  Specimen { pieces, parts, evidence: combined_evidence(pieces) }
}

fn position_of(inventory: Inventory, number: FieldNumber) -> Size {
  inventory.finds.position(number) else panic("the find is on record")
}

// Returns a label for each find, which pieces of one bone share.
fn bone_labels(inventory: Inventory) -> List<Size> {
  var bones = UnionFind.new()
  for fit in inventory.fits {
    _ = bones.union(position_of(inventory, fit.first), position_of(inventory, fit.second))
  }

  bones.labels(inventory.finds.size)
}

// The bone has every part that its sure pieces have, and a size that suits them all. An uncertain
// piece adds nothing, since its parts or its size could otherwise raise the minimum.
fn combined_evidence(pieces: [Piece]) -> Evidence? {
  for at, later in pieces {
    for earlier in pieces[..at] {
      if disagreement(earlier.find.description, later.find.description) is some(field) {
        fail Contradiction { first: earlier.number, second: later.number, field }
      }
    }
  }

  sure = pieces.filter_map(piece => piece.find.description.evidence())
  var combined = try sure.first()
  for other in sure {
    combined.size = combined.size.narrowed(other.size)
    combined.parts = combined.parts.union(other.parts)
  }

  combined
}
