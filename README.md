# How Many Dinosaurs So Far

`dinos` adds each evening's bone finds to a quarry's inventory, and updates the fewest animals that
could account for them. It follows refits and changed identifications, says which finds raised the
count, keeps provisional skeletons stable, and suggests older fragments that might join today's.

Build it with `stet build -o dinos`, and put it on your PATH.

## An evening

```sh
dinos new
dinos add - <<'END'
date 2026-07-14
species Allosaurus
#    number  species      bone   side   size  parts
find Q1      Allosaurus   femur  left   7-9m  1-2
find Q2      Allosaurus   tibia  right  7-9m  whole
find Q3      Allosaurus?  rib    -      2-3m  3
END
dinos add - <<'END'
date 2026-07-15
find Q4 Allosaurus femur left  8-10m 3-5
find Q5 Allosaurus tibia right 6-8m  1
END
```

The second sheet prints:

```text
2026-07-15: 2 finds and 0 other entries.

At least 2 animals so far.

Raised the count:
  Allosaurus  1 to 2  by Q5

Allosaurus: 2
  Q2  tibia  right  7-9m  whole
  Q5  tibia  right  6-8m  1

Not counted: 1 uncertain specimen.

Provisional skeletons:
  S1  Allosaurus  gains Q4
  S2  Allosaurus  begins with Q5

Q4 (Allosaurus femur left 8-10m 3-5) might join:
  Q1  Allosaurus  femur  left  7-9m  1-2  found 2026-07-14
```

| Command | What it does |
|-|-|
| `dinos new` | Starts an empty quarry in quarry.json. Every command takes `--quarry FILE` for another file. |
| `dinos add SHEET` | Enters a sheet from a file, or `-`. With `--dry-run` it only prints the report. |
| `dinos count` | Prints the minimum, and the specimens that show it. |
| `dinos skeletons` | Lists the provisional skeletons, the uncertain finds, and last the uncertain pieces that are fitted to a skeleton's bones but left out of the grouping. |
| `dinos show Q1` | Prints a find's record and history, and all that might join it. |
| `dinos near Q1` | Lists the specimens that lay within reach of a find's bone, nearest first. |
| `dinos compare Q2 Q5` | Says whether two finds could be from one animal, or why not. If they could, it names any uncertain pieces of either bone, which it left out. |
| `dinos log [DATE]` | Prints earlier reports again. |
| `dinos bones` | Lists the names of the bones. |

It exits with 1 if a sheet is refused, a find isn't on record, or `near` is given a withdrawn find or
a bone with no place. It exits with 2 for a bad command line or file, and with 3 if the command
worked but its output was lost. A refused sheet changes nothing.

## Sheets

A sheet begins with its date, and then has one entry on each line. `#` starts a comment.

| Entry | What it means |
|-|-|
| `species Stegosaurus` | Declares a species, once, so that a misspelling can't become an animal. |
| `undeclare Stegosaurus` | That species was a mistake. First correct or withdraw the finds that are surely of it. |
| `find Q6 Stegosaurus ulna left 5-6.5m 1-3` | A new find. Put quotes around a name of two words. It may end with its place, as in `at=12.5,-3`. |
| `correct Q3 species=Allosaurus size=2-4m` | Changes any of `species`, `bone`, `side`, `size` and `parts`. |
| `fit Q1 Q4` | The pieces are confirmed to fit, and now count as one bone. |
| `unfit Q1 Q4` | That fit was a mistake. |
| `withdraw Q6` | The find was a mistake. Its number stays taken. |
| `renumber Q20 Q2` | The find's number was mistyped. It keeps all else, and its old number stays taken. |
| `place Q1 12.5,-3` | Gives or changes a find's place. `place Q1 -` removes it. |
| `reach 3.5m` | How far this quarry's bones drifted, from 0.01m to 1000m. It's 5m until it's set. |

- **Doubt.** Write `femur?` for a doubtful species, bone or side, or `?` for an unknown one. Such a
  find is stored and matched with other fragments, but it isn't counted until it's corrected. For a
  bone that's only known to a wider group, write `Theropoda?`. Don't declare the group, since each
  declared name counts as another species.
- **A new name** is refused if it has any of the words cf, aff, sp, spp, indet, indeterminate,
  undetermined, unknown, unidentified, uncertain, possible, possibly, probable, probably, maybe,
  perhaps, likely, incertae or sedis. Nor can it be declared if a declared name's words come in a row
  anywhere in it, as in `juvenile Allosaurus`, or the other way round. Case is ignored, and a hyphen
  parts words as a space does. No list catches every doubt, so only declare species that you're sure
  are distinct. Names that a quarry already has can still be used for finds, and taken back.
- **Side** is `left` or `right`, or `-` for a midline bone. It may be `-` for ribs, teeth and the like.
- **Size** is the estimated length of the *whole animal* in metres, or `-` if there's no estimate.
- **Parts** are the bone's fifths, from 1 at the end nearest the body (or the front) to 5. List those
  of which *more than half* survives, as in `1-3` or `1,2,5`, or write `whole`, or `-` for none.
  Two pieces of one bone can't both have a part, so a sheet that leaves them so is refused, unless
  they already shared one. A fit and the correction of its parts may come in either order.
- **Place** is metres east and north of the quarry's datum, each from -9999.99 to 9999.99. A place or
  a reach has two decimals at most.

Two specimens are from two animals if their species differ, if their size ranges don't overlap, or
if they have the same part of the same bone on the same side. The last doesn't apply to ribs, teeth
and other bones that an animal has many of. The minimum is the largest set of specimens in which
every two are told apart like this.

A species keeps the specimens that are listed for it, corrected or refitted, while they still show its
count. When the count rises, the report names the listed specimens that the rise needs. If they'd show
the new count with the older ones as they were, it only names ones with a new find.

## The map

The distance between two specimens, or to a skeleton, is the shortest straight line between their
placed pieces, sure or not. It's within reach if it's no more than the quarry's reach.

- **Joins** within reach are suggested first, nearest first. A row ends with its distance if it has
  one, as in `0.50m away`.
- **A skeleton** is chosen for a placed specimen from those that could take it: the nearest within
  reach, or else one with no placed piece. Failing that, it has a skeleton to itself. A specimen
  with no place may join any.
- **Mapping an old find** or changing the reach moves nothing between skeletons, and brings no
  suggestions to the report. `dinos show` has its joins in their new order, and its earlier places.

## A mistyped number

`renumber Q20 Q2` takes effect at its own line, and from then on the find is only known as Q2. It
keeps its date, description, place, history, fits and position in the order of entry. The report ends
with `Q20 is now Q2`, and the rest reads as if it had always been Q2. `dinos show Q2` lists its
earlier numbers, and `dinos log` prints old reports as they were written.

Field numbers are never reused, so no other find can be Q20, and two finds can't swap numbers. The
same find may take its number back, with `renumber Q2 Q20`.

## A sheet that's entered twice

A sheet with exactly the text of one that this quarry has accepted is refused as `already entered`,
on a dry run too. Any difference makes it another sheet, even a comment, a space or a line ending, so
add a comment if you mean to repeat one. Dry runs and refused sheets aren't remembered, and neither
are sheets that were entered with a version from before this rule. The quarry's file keeps each
accepted sheet's text, comments included.

## Older quarries

Older quarries open, with no places if they're from before the map. Once this version has saved a
quarry, even an empty one, earlier versions refuse to open it.

## How sure it is

**Proved**, from a sheet's entries once they're read to what's handed over for saving. What's said of
a quarry also holds for one that's loaded from an edited file. A *specimen* is one bone: a find and
all that's fitted to it. A find is *sure* if its species, bone and side have no `?`.

The count
- If the sure finds and the fits are recorded rightly, the true number of animals is never below the
  minimum. The specimens that show it are different bones.
- Only a specimen with a sure piece is counted, and it's judged by all its sure pieces and no others.
  Going by those pieces, two specimens are told apart exactly when no one animal could have left
  both. So two that only clash in an uncertain piece aren't told apart, and may share a skeleton.
- No larger set of specimens that are all told apart exists.
- A species lists no other specimen while those that it listed before the sheet still show its count.
  Each is followed by its first sure piece, however it's been corrected, refitted or renumbered.
- An uncertain identification never raises the minimum. That covers adding uncertain finds, casting
  doubt on old ones, withdrawing finds, and declaring or taking back species. A fit to an uncertain
  piece can only raise it by making two sure pieces one bone.
- A sheet that only takes back species changes no find's record, no fit, and not the minimum number.
  Each find that isn't withdrawn and has a sure species is of one that's still declared.

Sheets
- An accepted sheet's text is saved with the quarry, and no later sheet removes it. A sheet whose text
  the quarry has is refused. That no other is refused as `already entered` is only tested.

Fits
- Two finds are in one specimen exactly when a chain of fits links them. Each find that hasn't been
  withdrawn is in just one specimen.
- An accepted sheet changes the fits just as its `fit` and `unfit` lines say. Fits follow a
  renumbered piece.
- After an accepted sheet, two pieces of one bone only have a part in common if they were one bone
  and had one before it.
- A sheet that has only fits never lowers the minimum.

Field numbers
- An accepted sheet saves each of its finds' numbers as taken. A dry run saves nothing.
- A sheet is refused if it gives a new find a number that any find has or had, or gives two new finds
  one number.
- A number stays taken by the same find, which keeps its date and its position in the order of entry.
  A sheet with no `renumber` line changes no find's number.
- A sheet with only `renumber` lines changes no find's descriptions or fits. It changes neither the
  minimum, the specimens that show it, which pieces are one bone, nor any specimen's skeleton.

Skeletons
- Each specimen with a sure piece is in a skeleton, and no two in a skeleton are told apart.
- A specimen stays in its skeleton while its first sure piece, and what its sure pieces say together,
  stay the same.

The map
- Places and the reach aren't used to work out the minimum, the specimens that show it, or which
  stored specimens might join a given one.
- A sheet with only `place` and `reach` lines changes no find's description, no fit, no specimen's
  skeleton, and not the minimum number.
- When a placed specimen needs a skeleton, the one chosen is the nearest within reach that could take
  it, or the lowest-numbered of the nearest. One whose placed pieces are all out of reach is never
  chosen. This doesn't apply to a corrected or refitted specimen that can stay with its companions.
- A distance is the shortest between two specimens' places, rounded to the nearest centimetre.

For those last two, the choosing and the rounding are proved. The steps around them are only tested:
gathering the places, measuring between two of them, comparing that with the reach, finding all the
skeletons that could take a specimen, and putting it in the one that's chosen.

The proofs take as given the table of bones, how many of each an animal has, and that the declared
species really are different species. They're about runs that finish, so they don't rule out a crash
or a refusal.

**Checked on every run**
- That no two of the minimum's specimens are the same bone, or could be from one animal. The proof
  that the minimum never overcounts rests on this check, and no count is given without passing it.
- That the saved file agrees with itself. Its count has to be as high as a new search finds, and its
  skeletons have to hold each sure specimen once.

**Only tested**, mostly against a slow model that tries every set:
- that a valid sheet is accepted, and that finds, corrections and withdrawals are recorded as
  written
- that a `renumber` line gives its find the number that's written, and renumbers no other
- that a quarry saved with a shared part opens and takes more sheets, and which pieces and part a
  refusal names
- that a new name is refused if it has a refused word, or if it or a declared name has the other's
  words in a row, and that a quarry's own names can still be used
- that an `undeclare` line takes back the name that it gives, and leaves the skeletons and the
  specimens that show the count as they were
- that regrouping puts no specimen in two skeletons, and the rest of how a new or changed specimen
  comes to join one
- that places, earlier places and the reach are recorded as written, that `at=` changes nothing else
  in a find's record, and that a sheet which only maps keeps the specimens that show the count
- that a renumbered find keeps its places, that its earlier numbers are listed, and that a sheet which
  renumbers among other entries reads as if the finds had always had their new numbers
- which specimens show the count when the listed ones no longer do, and which finds are credited
  with a rise
- which uncertain pieces `compare` and `skeletons` name as left out
- which fragments are suggested, and in what order, and what `near` lists
- reading sheets, printing reports, and that the saved file reads back the same
- that a sheet is saved whole or not at all, through crashes and two sheets at once

An evening takes about a second in a quarry of 15,000 finds, placed or not. The search is exact, and
every command that reads the quarry runs it. It can take minutes if one bone of one species has
thousands of fragments and most have gaps in their parts, such as `1,3,5`.
