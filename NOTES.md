# Notes

## Rules that must always hold
1. The minimum comes with that many different specimens, no two of which could belong to one animal,
   and no larger such set exists.
2. An uncertain identification never raises the minimum.
3. A species keeps its listed specimens, corrected or refitted, while they still show its count.
4. Pieces that are confirmed to fit count as one bone, and no others do.
5. After an accepted sheet, two pieces of one bone only share a part if they were one bone and shared
   one before it.
6. A field number is never used for two finds, even after its find is withdrawn or renumbered.
7. A skeleton could be one animal, and a specimen stays in it until its own record changes.
8. Renumbering, taking back a species, and `place` and `reach` lines change no description, no bone's
   pieces, no specimen's skeleton, and neither the minimum nor the specimens that show it.
9. Places and the reach never change the minimum, the specimens that show it, or which fragments
   might join, apart from their order.
10. A sheet is saved whole or not at all, and once its text is saved it's never accepted again.
11. Every quarry that a sheet saves opens. One that an earlier version opened still does, with the
    same count and skeletons.

## Other rules

### Sheets and commands
- Sheets apply in the order that they're entered, whatever their dates. Each line takes effect in
  turn, but fitted pieces are judged, and the report and the skeletons made, at the sheet's end.
- Field numbers, species and the sheet's words ignore case. Lines may end in LF, CR LF or CR.
- A sheet that has unreadable lines is refused for those alone. Failing that, so is one that was
  already entered. On one line, a refused word comes first, and an undeclared species last.
- The exit code is 1 if a sheet is refused, a find isn't on record, `near` or `compare` is given a
  withdrawn find, or `near` a bone with no place. It's 2 for a bad command line or file, and 3 if the
  command worked but its output was lost.
- A missing or damaged file is never taken for an empty quarry. It's damaged if it fails the checks in
  README.md or has records that no sheet could have made, such as an undeclared sure species, or a
  place or a former number for no find. But so that old quarries can be corrected, a saved bone may
  share parts, and a saved name is only refused if it's another's, or begins with another and a space.

### The count
- Size ranges that only touch could be one animal.
- A species that's known only from uncertain finds, such as a femur of unknown side, counts as 0.
- The number of skeletons may be higher than the minimum, and has no say in it.
- The exact search's worst case is accepted: 2,000 left femurs of one species with random parts, 30%
  with no size and the rest with narrow ones, ran for over four minutes.
- A listed specimen is followed by its first sure piece, for as long as that's in a sure bone of the
  same species. If the count falls and some of those that were listed show it, they stay, with
  unchanged ones first. If they can't show it, the species' specimens are all chosen afresh.
- For a fall, the report names each listed specimen that changed. For a rise, it names the new or
  changed specimens that the higher count rests on, which may be more than the rise. If the listed
  specimens would show the new count with the older ones as they were, it only names ones with a new
  find. Where either of two changes would do, it names either.
- A refitted bone "as it was" is any bone that one of its pieces was in. One with a new piece isn't
  named if it would have done without. A bone that was split stands for just one of its halves.
  If an older change is needed and several bones were refitted too, not every mix of their earlier
  forms is tried, so more may be named than had to be.

### Species
- A doubtful species needn't be declared. A `species` line for a declared name changes nothing.
- `undeclare NAME` has to match in all but case, so here a hyphen isn't a space. Its refusal names one
  find that's surely of the species, even with a doubtful bone or side. Finds of `NAME?`, withdrawn
  finds and superseded descriptions don't stand in the way, and keep the name.
- A name that was taken back is like any undeclared one. The report still shows its count's fall and
  its emptied skeletons, and takes it for the same species if that sheet declares it in another case.

### Fits
- A refitted bone has the parts of all its sure pieces, the sizes that they share, and a side if any
  has one. An uncertain piece adds nothing, though a fit through it makes its neighbours one bone.
- A bone with no sure piece is listed and ranked by its best-known piece's identification, with the
  size and parts of all its pieces.
- Two pieces of one bone can't have different sure species, bones or sides, or sizes that don't
  overlap. A side of `-` differs from neither left nor right. A correction changes only the piece that
  it names, and a piece has to be unfitted before it's withdrawn.
- Rule 5 covers every two pieces, sure or not, of any kind of bone, fitted directly or through others.
  It's judged once they otherwise agree, and its refusal names one pair and a part. A pair that shared
  one before is let off, whichever parts it shares and whatever its numbers, and counts as usual.
- `skeletons` ends with the uncertain pieces of its skeletons' bones, and `compare` names those of its
  two bones if they could be from one animal. They go in the order of entry.

### Field numbers
- A field number has ASCII letters, digits and `- . / _`. Q1 and Q01 are two numbers.
- A renumbered find keeps its date, description, place, history, fits and position in the order of
  entry. `renumber` is refused for a missing or withdrawn find, and for the find's present number.
- A former number names no find, even on the same sheet, so two finds can't swap numbers. But a find
  may take back its own. `show` lists a number each time that it was given up, with that sheet's date.
- The report ends with a row for each `renumber` line. The rest of it reads as if the finds had always
  had their new numbers, so a renumbered find isn't new or corrected.

### Skeletons and joins
- A changed specimen stays with its companions if it still suits them, however far away they are. If
  two can't both stay, one that suits the skeleton as it was comes first. The other changed ones,
  including any that was alone, choose next and then the new ones, each from small to large.
- Of the skeletons that could take it, a specimen with no place joins the one whose size range it
  narrows least. One with a place joins the nearest within reach, or else chooses by size among those
  with no placed piece. Ties go to the lowest number. Failing all that, it keeps its own emptied
  skeleton, or begins one. Its places count for the skeleton from then on.
- Skeletons aren't otherwise merged, and an emptied one's number isn't reused.
- The report matches each new, corrected or refitted specimen that isn't whole with those from earlier
  sheets, and has the first three. A `place` line isn't a correction. Those within reach come first,
  nearest first. Ties and the rest go by identification, then neighbouring parts, then size. A
  narrower or wider name agrees with a species, and a rib's `-` disagrees with neither side.

### The map
- Each half of a place is from -9999.99 to 9999.99, and a reach from 0.01m to 1000m. A third decimal is
  refused even if it's 0, and so is `at=-`.
- A distance is the shortest straight line between placed pieces, sure or not. It's compared exactly,
  so exactly the reach is within reach, and a join's row ends with it, to the nearest centimetre.
- Each place that a `place` line replaces or removes is kept with that sheet's date, even if the same
  sheet gave it. Giving the same place again, or removing one that isn't there, changes nothing.
- A withdrawn find keeps its place, which can't be changed and counts in no distance.
- `show` gives the find's own place. `near` goes by all the placed pieces of its bone, and its ties
  go by each specimen's first piece.
