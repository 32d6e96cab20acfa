# Notes

## Open questions about the spec
- **What is a size range the size of?** It's taken as the length of the whole animal, in metres, so
  that different bones can be compared. Lengths of the bones themselves would need a table of
  proportions for each species.
- **How much doubt makes an identification uncertain?** Any. A find with a doubtful species, bone or
  side is left out of the count altogether, even if the rest of it is sure. So a species that's
  known only from a femur of unknown side counts as 0.
- **May a confirmed fit through an uncertain piece raise the minimum?** It's taken that it may. If a
  scrap fits two sure pieces, they're one bone, whose narrower size or further parts can show
  another animal. Nothing that's said of the scrap itself is used.
- **Who vouches that the declared species are distinct?** The crew does. The program knows no
  taxonomy, so Theropoda or "A fragilis" beside Allosaurus is counted as another animal. A list of
  allowed names from the owner would close that.
- **Should a declared species be removable?** It isn't. So `species Allosaurus Stegosaurus`, meant as
  two, declares one name and bars Allosaurus until the file is edited by hand.
- **Should a fit be refused if both pieces have the same part?** It isn't, since the fit is taken to
  be surer than the estimate of parts. So a mistyped fit of two whole femurs lowers the count. The
  report shows the fall, and `unfit` undoes it.
- **Is the search's worst case acceptable?** It's taken that it is. 2,000 left femurs of one species,
  most with gaps in their parts, take about 10 s to count. With a tenth of them like that, it's instant.
- **Is "the fewest animals" the minimum, or the number of skeletons?** The minimum is the most
  specimens of which no two could be one animal, as the spec's second rule asks. There can be more
  provisional skeletons than that, since they aren't reshuffled, and since some collections can't be
  sorted into so few.

## Rules that must always hold
1. The minimum comes with that many different specimens, no two of which could belong to one animal.
2. No larger set of such specimens exists.
3. Pieces that are confirmed to fit count as one bone, and no others do.
4. A field number is never used twice, even after its find is withdrawn.
5. An uncertain identification never raises the minimum.
6. A skeleton could be one animal, and a specimen stays in it until its own record changes.
7. An evening's sheet is saved whole or not at all.

## Other rules
- Field numbers, species and the sheet's words ignore case. A field number has ASCII letters, digits
  and `- . / _`, and is otherwise compared as it's written, so Q1 and Q01 are two numbers.
- A sheet's lines may end in LF, CR LF or CR.
- Declared species are taken to be distinct. So a name is refused if it narrows or widens another
  ("Allosaurus fragilis" beside "Allosaurus"), or hedges with a word such as cf, sp, indet or
  probably. A hyphen parts words as a space does.
- A doubtful species needn't be declared.
- Size ranges that only touch could be one animal.
- A refitted bone has the parts of all its sure pieces, and the sizes that they share. An uncertain
  piece adds nothing until it's corrected, though a fit through it still makes its neighbours one bone.
- A refitted rib has a side if any sure piece does. A bone with no sure piece is listed and ranked
  by its best-known piece's identification, with the size and parts of all its pieces.
- A sheet is refused if it leaves two pieces of one bone with different sure species, bones or sides,
  or with sizes that don't overlap. A side of `-` differs from neither left nor right, even on a
  midline bone. A correction changes only the piece that it names.
- A fitted piece has to be unfitted before it's withdrawn. A withdrawal is final.
- Sheets apply in the order that they're entered, whatever their dates. "Older" fragments are those
  from earlier sheets.
- The report names the new or changed specimens that the higher count rests on, which may be more
  than the rise. A species keeps the same specimens in the minimum while they still show its count.
- A changed specimen stays with its skeleton if it still suits it. If two changed ones can't both
  stay, one that suits the skeleton as it was before the sheet comes first. One that was alone joins
  another skeleton if it can. Skeletons aren't otherwise merged, and an emptied one's number isn't
  reused.
- Joins are suggested for each specimen that's new, corrected or refitted, and never for a whole
  bone. The report has the likeliest three: by identification, then neighbouring parts, then size.
  A narrower or wider name agrees with a species, and a rib's `-` disagrees with neither side.
- A missing or damaged quarry file is an error, and is never taken for an empty quarry. A file
  counts as damaged if its count has a bone or an animal twice, or is lower than its finds show, or
  if it has records that no sheet could have made, such as a sure species that isn't declared.
  But a saved species' name isn't checked for hedges, odd characters or what its hyphens join, so
  that a quarry that already has such a name can be opened and corrected.
