# Notes

## Open questions about the spec
- **What is a size range the size of?** It's taken as the length of the whole animal, in metres, so
  that different bones can be compared. Lengths of the bones themselves would need a table of
  proportions for each species.
- **How much doubt makes an identification uncertain?** Any. A find with a doubtful species, bone or
  side is left out of the count altogether, even if the rest of it is sure. So a species that's
  known only from a femur of unknown side counts as 0.
- **Is "the fewest animals" the minimum, or the number of skeletons?** The minimum is the most
  specimens of which no two could be one animal, as the spec's second rule asks. There can be more
  provisional skeletons than that, since they aren't reshuffled, and since some collections can't be
  sorted into so few.

## Rules that must always hold
1. The minimum comes with that many specimens, no two of which could belong to one animal.
2. No larger set of such specimens exists.
3. Pieces that are confirmed to fit count as one bone.
4. A field number is never used twice, even after its find is withdrawn.
5. An uncertain identification never raises the minimum.
6. A skeleton could be one animal, and a specimen stays in it until its own record changes.
7. An evening's sheet is saved whole or not at all.
