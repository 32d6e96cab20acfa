# Notes

## Open questions about the spec
None.

## Rules that must always hold
1. The minimum comes with that many different specimens, no two of which could belong to one animal.
2. No larger set of such specimens exists.
3. Pieces that are confirmed to fit count as one bone, and no others do.
4. A field number is never used for two finds, even after its find is withdrawn or renumbered.
5. An uncertain identification never raises the minimum.
6. A skeleton could be one animal, and a specimen stays in it until its own record changes.
7. An evening's sheet is saved whole or not at all.
8. Taking back a species never changes the minimum, a skeleton or a find's record.
9. No accepted sheet makes two pieces that share a part into one bone, or gives a shared part to two
   pieces of one bone that had none.
10. A quarry that an earlier version opened still opens, with the same count and skeletons. Every
    quarry that an accepted sheet saves opens too.
11. Places and the reach never change the minimum, the specimens that show it, or which fragments
    might join, apart from their order.
12. A sheet with only `place` and `reach` lines moves no specimen between skeletons.
13. A quarry with no places gives the same answers as it did before there were places.
14. Renumbering never changes the minimum, which specimens show it, which pieces are one bone, or
    which skeleton a specimen is in.
15. A sheet that this version or a later one accepts is never accepted again by that quarry.
16. A species keeps its listed specimens, corrected or refitted, while they still show its count.

## Other rules
- A size is the whole animal's length in metres, so that different bones can be compared.
- Any doubt about its species, bone or side keeps a find out of the count. So a species that's known
  only from a femur of unknown side counts as 0.
- Confirmed fits through an uncertain piece may raise the minimum, since they make its sure
  neighbours one bone. Nothing that's said of the piece itself is counted.
- The minimum is the largest set of specimens that are told apart, whatever the number of skeletons.
- The search is exact, and its worst case is acceptable: 2,000 left femurs of one species, most with
  gaps in their parts, take about 10 s to count.
- Field numbers, species and the sheet's words ignore case. A field number has ASCII letters, digits
  and `- . / _`, and is otherwise compared as it's written, so Q1 and Q01 are two numbers.
- A sheet's lines may end in LF, CR LF or CR.
- The crew vouches that the declared species are distinct. The program knows no taxonomy, so
  Theropoda beside Allosaurus is counted as another animal.
- A doubtful species needn't be declared, but if it isn't, it can't have a refused word either.
- A `species` line for a name that's already declared changes nothing, whatever its words.
- `undeclare NAME` takes back a declared name, even one that a `species` line would now refuse. NAME
  has to match it in all but case, so here a hyphen isn't a space.
- It takes effect at its own line. It's refused, naming one such find, while a find that isn't
  withdrawn is surely of that species, even with a doubtful bone or side. Finds of `NAME?`, withdrawn
  finds and superseded descriptions don't stand in the way, and keep the name.
- A name that was taken back is like any undeclared one, and may be declared again. The report still
  shows its count's fall and its emptied skeletons. If one sheet declares it again in another case,
  the report compares its counts as one species'.
- Size ranges that only touch could be one animal.
- A refitted bone has the parts of all its sure pieces, and the sizes that they share. An uncertain
  piece adds nothing until it's corrected, though a fit through it still makes its neighbours one bone.
- The pieces that `compare` and `skeletons` name as left out go in the order of entry, whichever bone
  they're in. `compare` only names them after "They could be from one animal."
- A refitted rib has a side if any sure piece does. A bone with no sure piece is listed and ranked
  by its best-known piece's identification, with the size and parts of all its pieces.
- A sheet is refused if it leaves two pieces of one bone with different sure species, bones or sides,
  or with sizes that don't overlap. A side of `-` differs from neither left nor right, even on a
  midline bone. A correction changes only the piece that it names.
- A sheet is also refused if it leaves two pieces of one bone with a part in common: sure or
  uncertain, of any kind of bone, fitted directly or through others. That's judged at the end of the
  sheet, once the pieces otherwise agree. The message names one such pair and a part that they share.
- Two pieces that were in one bone and shared a part before the sheet are let off, whichever parts
  they share after it. Their bone counts as any other does, and its other pairs aren't let off.
  Renumbering either piece makes no difference.
- A fitted piece has to be unfitted before it's withdrawn. A withdrawal is final.
- `renumber` takes effect at its own line. The find keeps its date, description, place, history, fits
  and position in the order of entry. It's refused if the find is missing or withdrawn, or if the
  new number is its present one, or is or ever was another find's.
- A former number names no find on a sheet or in a command, and can't be given to a new find, even if
  the same sheet first gave it. But a find may be renumbered back to a former number of its own.
- The report ends with a row for each `renumber` line, as it was written. The rest of it goes by the
  numbers at the sheet's end, as if the finds had always had them, so a renumbered find isn't new or
  corrected. Old reports aren't rewritten.
- `show` lists a number each time that the find gave it up, in the order of entry, with that sheet's
  date. So one that it has taken back is still listed.
- A sheet that was already entered is refused with that reason alone, whatever its lines would do.
- Sheets apply in the order that they're entered, whatever their dates. "Older" fragments are those
  from earlier sheets.
- The report names the new or changed specimens that the higher count rests on, which may be more
  than the rise. If the listed specimens would show the new count with the older ones as they were,
  it only names ones with a new find. Where either of two changes would do, it names either.
- A refitted bone "as it was" is any bone that one of its pieces was in. One with a new piece isn't
  named if it would have done without. A bone that was split stands for just one of its halves.
  If an older change is needed and several bones were refitted too, not every mix of their earlier
  forms is tried, so more may be named than had to be.
- A listed specimen is followed by its first sure piece, for as long as that's in a sure bone of the
  same species. If the count falls and some of those that were listed show it, they stay, with
  unchanged ones first. If they can't show it, the species' specimens are all chosen afresh.
- A changed specimen stays with its skeleton if it still suits it. If two changed ones can't both
  stay, one that suits the skeleton as it was before the sheet comes first. One that was alone joins
  another skeleton if it can. Skeletons aren't otherwise merged, and an emptied one's number isn't
  reused.
- A specimen that needs a skeleton and has no place joins the one whose size range it narrows least,
  or the lowest-numbered of those. One with a place joins the nearest within reach that could take
  it, or the lowest-numbered of the nearest. Failing that, it chooses by size among those with no
  placed piece. Failing that, it keeps its own emptied skeleton, or begins one.
- A changed specimen that can stay with its companions does, however far away they are. The other
  changed ones choose next and then the new ones, each from small to large. A specimen's places
  count for a skeleton once it's in it.
- Joins are suggested for each specimen that's new, corrected or refitted, and never for a whole
  bone. A `place` line isn't a correction. The report has the first three. Those within reach come
  first, nearest first. Ties and the rest go by identification, then neighbouring parts, then size.
  A narrower or wider name agrees with a species, and a rib's `-` disagrees with neither side.
- The report and the skeletons go by the places and the reach that stand at the sheet's end.
- A distance is the shortest straight line between placed pieces, sure or not. Distances are
  compared exactly, and printed to the nearest centimetre. Exactly the reach is within reach.
- A withdrawn find keeps its place, which can't be changed and counts in no distance.
- Each place that a `place` line replaces or removes is kept with that sheet's date, even if the same
  sheet gave it. Giving the same place again, or removing one that isn't there, changes nothing.
- `at=-` is refused: a find with no place leaves `at=` out. A third decimal is refused even if it's 0.
- `show` gives the find's own place. `near` goes by all the placed pieces of its bone, and its ties
  go by each specimen's first piece.
- A missing or damaged quarry file is an error, and is never taken for an empty quarry. A file
  counts as damaged if its count has a bone or an animal twice, or is lower than its finds show, or
  if it has records that no sheet could have made, such as a find that isn't withdrawn and whose
  sure species isn't declared, a place for a number that isn't on record, or a former number that's
  another find's or no find's. But a saved species' name isn't checked for hedges, odd characters,
  what its hyphens join or another name after its first word, nor a saved bone for shared parts, so
  that a quarry that already has those can be opened and corrected.
