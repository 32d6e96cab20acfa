// Works out what a sheet changed, for report.stet to put into words.
import ./changes { Snapshot }
import ./credit { NewFinds }
import ./grouping
import ./names { FieldNumber }
import ./quarry { Earlier, Quarry }
import ./skeleton { Skeleton }
import ./specimens { Specimen, SureSpecimen, of_species }

// Every find goes by the number that it has after the sheet.
pub data Outcome {
  rises: List<CountChange>,
  falls: List<CountChange>,
  moves: List<Move>,
  // The specimens that are new, corrected or refitted.
  changed: List<Specimen>,
  // The specimens that have a piece from an earlier sheet.
  stored: List<Specimen>,
}

pub data CountChange { species: Text, was: Size, now: Size, causes: List<SureSpecimen> }

// Pieces that left or joined the skeleton at this position.
pub data Move { skeleton: Size, species: Text, kind: MoveKind, pieces: List<FieldNumber> }

pub type MoveKind = lost | emptied | gained | begun

pub fn Outcome.between(before: Quarry, after: Quarry) -> Outcome {
  earlier = before.renumbered(after.inventory)
  later = Snapshot.of(after.sure_specimens())
  new_finds = Map.of(after.inventory.numbers_since(before.inventory), number => {
    (number, after.inventory.finds[number].description.evidence())
  })

  Outcome {
    rises: after.inventory.species.filter_map(one => rise_of(one, earlier, after, new_finds)),
    // A species whose count fell may have been taken back on the same sheet.
    falls: before.inventory.species.filter_map(one => fall_of(one, earlier, after, later)),
    moves: moves_between(earlier, after.skeletons, later),
    changed: changed_since(earlier, after.specimens),
    stored: after.specimens.filter(one => one.pieces.any(piece => not new_finds.has(piece.number))),
  }
}

fn rise_of(species: Str, earlier: Earlier, after: Quarry, new_finds: NewFinds) -> CountChange? {
  (was, now) = (of_species(earlier.listed, species), after.minimum.of_species(species))
  if now.size <= was.size { return none }

  causes = credit.raisers(now, earlier.sure, new_finds)
  CountChange { species, was: was.size, now: now.size, causes }
}

fn fall_of(species: Str, earlier: Earlier, after: Quarry, later: Snapshot) -> CountChange? {
  (was, now) = (of_species(earlier.listed, species), after.minimum.of_species(species))
  if now.size >= was.size { return none }

  CountChange { species, was: was.size, now: now.size, causes: credit.lowerers(was, later) }
}

// The moves go by skeleton, with what each lost before what it gained.
fn moves_between(earlier: Earlier, skeletons: [Skeleton], later: Snapshot) -> List<Move> {
  was_in = grouping.homes_of_pieces(earlier.skeletons, earlier.sure.specimens)
  now_in = grouping.homes_of_pieces(skeletons, later.specimens)
  (gained, lost) = (pieces_only_in(now_in, was_in), pieces_only_in(was_in, now_in))

  var moves = List<Move>()
  for at, skeleton in skeletons {
    if lost.get(at) is some(pieces) {
      kind: MoveKind = if skeleton.members.is_empty() { :emptied } else { :lost }
      moves.push(Move { skeleton: at, species: earlier.skeletons[at].species, kind, pieces })
    }

    if gained.get(at) is some(pieces) {
      kind: MoveKind = if at < earlier.skeletons.size { :gained } else { :begun }
      moves.push(Move { skeleton: at, species: skeleton.species, kind, pieces })
    }
  }

  moves
}

// For each skeleton, the pieces that are in it by `these` and not by `those`.
fn pieces_only_in(
  these: Map<FieldNumber, Size>,
  those: Map<FieldNumber, Size>,
) -> Map<Size, List<FieldNumber>> {
  these.keys()
    .filter(number => those.get(number) != these[number])
    .group_by(number => these[number])
}

fn changed_since(earlier: Earlier, all: [Specimen]) -> List<Specimen> {
  var position_of = Map<FieldNumber, Size>()
  for at, was in earlier.specimens { position_of[was.pieces[0].number] = at }

  all.filter(now => {
    position_of.get(now.pieces[0].number) is not some(at) or earlier.specimens[at] != now
  })
}
