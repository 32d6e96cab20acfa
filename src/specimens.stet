// A specimen is one bone: a find, together with all that fit it, directly or through other pieces.
import graph { UnionFind }
import ./anatomy { Parts, no_parts }
import ./description { Description, Field, disagreement }
import ./evidence { Evidence }
import ./inventory { Find, Fit, Inventory }
import ./names { FieldNumber }
import ./sizes { any_size }

pub data Piece { number: FieldNumber, find: Find }

// `parts` has those of every piece, sure or not. `evidence` is none if every piece is uncertain.
pub data Specimen { pieces: List<Piece>, parts: Parts, evidence: Evidence? }

pub fn Specimen.has(self, number: FieldNumber) -> Bool {
  @pieces.any(piece => piece.number == number)
}

pub fn Specimen.name(self) -> Text { @pieces.map(piece => piece.number).join("+") }

// The same specimen, with the numbers that its pieces have in a later inventory.
pub fn Specimen.renumbered(self, later: Inventory) -> Specimen {
  pieces = @pieces.map(piece => Piece { ..piece, number: later.present_number(piece.number) })
  Specimen { ..self, pieces }
}

// The evidence, if there is any. Otherwise it's the identification of the piece that's best known,
// with the size and the parts of them all.
pub fn Specimen.best_description(self) -> Description {
  if @evidence is some(known) { return Description.of(known) }

  best =
    @pieces.max_by(piece => piece.find.description.certainty()) else panic("a specimen has a piece")
  var size = any_size
  for piece in @pieces { size = size.narrowed(piece.find.description.size) }
  Description { ..best.find.description, size, parts: @parts }
}

// A specimen that can be counted. `lead` is its first sure piece, and stands for it from one
// evening to the next.
pub data SureSpecimen { lead: FieldNumber, numbers: List<FieldNumber>, evidence: Evidence }

pub fn SureSpecimen.name(self) -> Text { @numbers.join("+") }

pub fn SureSpecimen.renumbered(self, later: Inventory) -> SureSpecimen {
  SureSpecimen {
    lead: later.present_number(@lead),
    numbers: @numbers.map(number => later.present_number(number)),
    evidence: @evidence,
  }
}

// Case is ignored, since a species may be taken back and declared again in another.
pub fn of_species(specimens: [SureSpecimen], species: Str) -> List<SureSpecimen> {
  specimens.filter(specimen => specimen.evidence.species.equals_no_case_ascii(species))
}

// Each specimen's lead is one of its pieces, and isn't a piece of any other.
pub spec fn have_own_leads(specimens: [SureSpecimen]) -> Bool {
  every one in specimens {
    every other in specimens { other.numbers.has(one.lead) == (other == one) }
  }
}

pub spec fn repeat_no_lead(specimens: [SureSpecimen]) -> Bool {
  every i in 0..specimens.size {
    every j in 0..i { specimens[i].lead != specimens[j].lead }
  }
}

pub fn Specimen.if_sure(self) -> SureSpecimen? {
  claim if result is some(sure) {
    @evidence == sure.evidence and sure.numbers == @pieces.map(piece => piece.number)
  }

  claim if result is some(sure) {
    any piece in @pieces {
      piece.number == sure.lead and piece.find.description.is_sure()
    }
  }

  lead = try @pieces.first_where(piece => piece.find.description.evidence() is not none)
  SureSpecimen {
    lead: lead.number,
    numbers: @pieces.map(piece => piece.number),
    evidence: try @evidence,
  }
}

// Returns the pieces that the evidence of the sure specimens leaves out, in the order of entry.
pub fn left_out(specimens: [Specimen], inventory: Inventory) -> List<Piece> {
  specimens
    .filter(specimen => specimen.evidence is not none)
    .flat_map(
      specimen => specimen.pieces.filter(piece => piece.find.description.evidence() is none)
    )
    .sorted_by(piece => position_of(inventory, piece.number))
}

// Two pieces of one bone, whose descriptions can't both be right.
pub data Contradiction { first: FieldNumber, second: FieldNumber, field: Field }

pub Contradiction is Shown {
  fn text(self) -> Text {
    "{@first} and {@second} would be one bone, but they differ in {@field.name}: "
      + "correct one of them, or undo the fit"
  }
}

// Returns the specimens in the order that their first pieces were entered.
pub fn specimens_in(inventory: Inventory) -> List<Specimen> {
  // Pieces that fit are never in different specimens.
  claim if succeeds {
    every specimen in result {
      every fit in inventory.fits { specimen.has(fit.first) == specimen.has(fit.second) }
    }
  }

  // And only fits make pieces one specimen.
  claim if succeeds {
    every specimen in result { are_linked(specimen.pieces, inventory.fits) }
  }

  // The pieces are exactly the finds that haven't been withdrawn, as they're recorded.
  claim if succeeds {
    every specimen in result {
      every piece in specimen.pieces { is_on_record(inventory, piece) }
    }
  }

  claim if succeeds {
    every number, find in inventory.finds {
      if find.withdrawn is none {
        any specimen in result { specimen.has(number) }
      }
    }
  }

  claim if succeeds { share_no_piece(result) }
  claim if succeeds {
    every specimen in result { are_in_order(inventory, specimen.pieces) }
  }

  claim if succeeds {
    every specimen in result { rests_on_sure_pieces(specimen.evidence, specimen.pieces) }
  }

  claim if succeeds {
    every specimen in result { suits_sure_pieces(specimen.evidence, specimen.pieces) }
  }

  bones_in(inventory).map(pieces => specimen_of(pieces))
}

// Whether a fit joins a find in the group to one that's outside it.
pub spec fn splits_a_fit(group: [FieldNumber], fits: [Fit]) -> Bool {
  any fit in fits { group.has(fit.first) != group.has(fit.second) }
}

// A chain of fits leads from each piece to each other, so they can't be parted without undoing one.
pub spec fn are_linked(pieces: [Piece], fits: [Fit]) -> Bool {
  every group: List<FieldNumber> {
    every a in pieces {
      every b in pieces {
        if group.has(a.number) and not group.has(b.number) { splits_a_fit(group, fits) }
      }
    }
  }
}

// No piece is in two of the specimens.
pub spec fn share_no_piece(specimens: [Specimen]) -> Bool {
  every i in 0..specimens.size {
    every j in 0..i {
      every piece in specimens[i].pieces { not specimens[j].has(piece.number) }
    }
  }
}

// The pieces are in the order that they were entered.
pub spec fn are_in_order(inventory: Inventory, pieces: [Piece]) -> Bool {
  every i in 0..pieces.size {
    every j in 0..i {
      inventory.rank(pieces[j].number) < inventory.rank(pieces[i].number)
    }
  }
}

// Returns the pieces of each bone.
fn bones_in(inventory: Inventory) -> List<List<Piece>> {
  claim every bone in result {
    every piece in bone { is_on_record(inventory, piece) }
  }

  claim every number, find in inventory.finds {
    if find.withdrawn is none {
      any bone in result { has_piece(bone, number) }
    }
  }

  claim every bone in result {
    every fit in inventory.fits { has_piece(bone, fit.first) == has_piece(bone, fit.second) }
  }

  claim every bone in result { are_linked(bone, inventory.fits) }
  claim every bone in result { are_in_order(inventory, bone) }
  claim every i in 0..result.size {
    every j in 0..i {
      every piece in result[i] { not has_piece(result[j], piece.number) }
    }
  }

  labels = bone_labels(inventory)
  pieces = current_pieces(inventory)
  prove every fit in inventory.fits {
    has_piece(pieces, fit.first) and has_piece(pieces, fit.second)
  }

  grouped_by_label(pieces, labels)
}

fn grouped_by_label(pieces: [Piece], labels: Map<FieldNumber, Size>) -> List<List<Piece>> {
  require every piece in pieces { labels.has(piece.number) }
  claim every piece in pieces {
    any bone in result { bone.has(piece) }
  }

  claim every bone in result {
    every piece in bone { pieces.has(piece) }
  }

  claim every bone in result {
    every piece in bone {
      every other in pieces {
        bone.has(other) == (labels[other.number] == labels[piece.number])
      }
    }
  }

  claim every i in 0..result.size {
    every j in 0..i {
      every piece in result[i] { not has_piece(result[j], piece.number) }
    }
  }

  claim every inventory: Inventory {
    if are_in_order(inventory, pieces) { result.all(bone => are_in_order(inventory, bone)) }
  }

  pieces.group_by(piece => labels[piece.number]).values()
}

spec fn has_piece(pieces: [Piece], number: FieldNumber) -> Bool {
  pieces.any(piece => piece.number == number)
}

pub spec fn is_on_record(inventory: Inventory, piece: Piece) -> Bool {
  inventory.finds.get(piece.number) == piece.find and piece.find.withdrawn is none
}

fn current_pieces(inventory: Inventory) -> List<Piece> {
  claim every piece in result { is_on_record(inventory, piece) }
  claim are_in_order(inventory, result)
  claim every number, find in inventory.finds {
    if find.withdrawn is none { has_piece(result, number) }
  }

  var pieces = List<Piece>()
  for number, find in inventory.finds {
    invariant every piece in pieces {
      inventory.rank(piece.number) < inventory.finds.size - _rest.size()
    }

    if find.withdrawn is none { pieces.push(Piece { number, find }) }
  }

  pieces
}

fn specimen_of(pieces: [Piece]) -> Specimen {
  claim if succeeds {
    result.pieces == pieces and rests_on_sure_pieces(result.evidence, pieces)
  }

  claim if succeeds { suits_sure_pieces(result.evidence, pieces) }

  var parts = no_parts
  for piece in pieces { parts = parts.union(piece.find.description.parts) }
  Specimen { pieces, parts, evidence: combined_evidence(pieces) }
}

fn position_of(inventory: Inventory, number: FieldNumber) -> Size {
  inventory.finds.position(number) else panic("the find is on record")
}

// Returns a label for each find, which pieces of one bone share.
fn bone_labels(inventory: Inventory) -> Map<FieldNumber, Size> {
  claim every number, _ in inventory.finds { result.has(number) }
  claim every fit in inventory.fits { result.get(fit.first) == result.get(fit.second) }
  claim every group: List<FieldNumber> {
    every a, _ in inventory.finds {
      every b, _ in inventory.finds {
        if result.get(a) == result.get(b) and group.has(a) and not group.has(b) {
          splits_a_fit(group, inventory.fits)
        }
      }
    }
  }

  var bones = UnionFind.new()
  for at, fit in inventory.fits {
    invariant every done in inventory.fits[..at] {
      bones.smallest_in_set(position_of(inventory, done.first))
        == bones.smallest_in_set(position_of(inventory, done.second))
    }

    invariant every group: List<FieldNumber> {
      splits_a_fit(group, inventory.fits) or every a, _ in inventory.finds {
        every b, _ in inventory.finds {
          if bones.smallest_in_set(position_of(inventory, a))
              == bones.smallest_in_set(position_of(inventory, b)) {
            group.has(a) == group.has(b)
          }
        }
      }
    }

    _ = bones.union(position_of(inventory, fit.first), position_of(inventory, fit.second))
  }

  labels = bones.labels(inventory.finds.size)
  Map.of(inventory.finds.keys(), number => (number, labels[position_of(inventory, number)]))
}

fn check_agreement(pieces: [Piece]) {
  claim succeeds == every i in 0..pieces.size {
    every j in 0..i {
      disagreement(pieces[j].find.description, pieces[i].find.description) is none
    }
  }

  for at, later in pieces {
    for earlier in pieces[..at] {
      if disagreement(earlier.find.description, later.find.description) is some(field) {
        fail Contradiction { first: earlier.number, second: later.number, field }
      }
    }
  }
}

// The bone has every part that its sure pieces have, and a size that suits them all. An uncertain
// piece adds nothing, since its parts or its size could otherwise raise the minimum.
fn combined_evidence(pieces: [Piece]) -> Evidence? {
  claim if succeeds { rests_on_sure_pieces(result, pieces) }
  claim if succeeds { suits_sure_pieces(result, pieces) }

  check_agreement(pieces)
  sure = pieces.filter_map(piece => piece.find.description.evidence())
  prove every a in sure {
    every b in sure {
      a.species == b.species
        and a.bone == b.bone
        and (a.side == b.side
          or (a.bone.kind == :many and (a.side == :unsided or b.side == :unsided)))
    }
  }

  var combined = try sure.first()
  for at, other in sure {
    invariant sure.any(one => one.side == combined.side)
    invariant sure[..at].all(one => one.side == combined.side or one.side == :unsided)
    invariant sure.any(one => one.size.low == combined.size.low)
    invariant sure.any(one => one.size.high == combined.size.high)
    invariant sure[..at].all(one => one.size.includes(combined.size))
    invariant every part in 1..6 {
      combined.parts.has(part)
        == (sure[0].parts.has(part) or sure[..at].any(one => one.parts.has(part)))
    }

    if combined.side == :unsided { combined.side = other.side }
    combined.size = combined.size.narrowed(other.size)
    combined.parts = combined.parts.union(other.parts)
  }

  combined
}

// Each fact in the evidence, and so whatever can tell two animals apart, comes from a sure piece.
pub spec fn rests_on_sure_pieces(evidence: Evidence?, pieces: [Piece]) -> Bool {
  some(known) = evidence else return every piece in pieces { not piece.find.description.is_sure() }
  (any piece in pieces {
    piece.find.description.species == :sure(known.species)
      and piece.find.description.bone == :sure(known.bone)
      and piece.find.description.side == :sure(known.side)
  })
    and (any piece in pieces {
      piece.find.description.is_sure() and piece.find.description.size.low == known.size.low
    })
    and (any piece in pieces {
      piece.find.description.is_sure() and piece.find.description.size.high == known.size.high
    })
    and every part in 1..6 {
      known.parts.has(part) == any piece in pieces {
        piece.find.description.is_sure() and piece.find.description.parts.has(part)
      }
    }
}

// No sure piece is left out of the evidence, or is at odds with it. The pieces of a rib needn't all
// have a side.
pub spec fn suits_sure_pieces(evidence: Evidence?, pieces: [Piece]) -> Bool {
  every piece in pieces {
    said = piece.find.description
    if said.is_sure() {
      evidence is some(known)
        and said.species == :sure(known.species)
        and said.bone == :sure(known.bone)
        and (said.side == :sure(known.side)
          or (said.side == :sure(:unsided) and known.bone.kind == :many))
        and said.size.includes(known.size)
    }
  }
}
