# How Many Dinosaurs So Far

`dinos` is a command for a quarry's crew. Each evening you enter the day's bone finds, and it reports
the fewest animals that could account for everything found so far. It also says which finds raised
that count, sorts the bones into provisional skeletons, and suggests older fragments that might join
today's.

Build it with `stet build -o dinos`, and put it on your PATH.

## How it counts

A **find** is one piece of bone, with its own field number. A **specimen** is one bone: a find,
together with any pieces that are confirmed to fit it. A find is **sure** if there's no doubt about
its species, bone or side, and a specimen is judged only by its sure pieces.

Two specimens are **told apart** if their species differ, if their size ranges don't overlap, or if
they have the same part of the same bone on the same side. That last reason doesn't apply to ribs,
teeth and other bones that an animal has many of. The **minimum** is the largest number of specimens
of which every two are told apart, and the report always lists those specimens.

## Entering an evening

An evening's entries make a **sheet**, which begins with its date. In an empty folder, this starts a
quarry and enters its first sheet:

```sh
dinos new
dinos add - <<'END'
date 2026-07-14
species Allosaurus
#    number  species      bone   side   size  parts
find Q1      Allosaurus   femur  left   7-9m  1-2
find Q2      Allosaurus   tibia  right  7-9m  whole
find Q3      Allosaurus?  rib    -      2-3m  3
END
```

The next evening brings two more finds:

```sh
dinos add - <<'END'
date 2026-07-15
find Q4 Allosaurus femur left  8-10m 3-5
find Q5 Allosaurus tibia right 6-8m  1
END
```

Q5 repeats a part of Q2, so the report now shows two animals:

```text
2026-07-15: 2 finds and 0 other entries.

At least 2 animals so far.

Raised the count:
  Allosaurus  1 to 2  by Q5

Allosaurus: 2
  Q2  tibia  right  7-9m  whole
  Q5  tibia  right  6-8m  1

Not counted: 1 uncertain specimen.

Provisional skeletons:
  S1  Allosaurus  gains Q4
  S2  Allosaurus  begins with Q5

Q4 (Allosaurus femur left 8-10m 3-5) might join:
  Q1  Allosaurus  femur  left  7-9m  1-2  found 2026-07-14
```

### Describing a find

- The **side** is `left` or `right`, or `-` for a midline bone. It may be `-` for ribs and the like.
- The **size** is the estimated length of the *whole animal* in metres, or `-` if you have none.
- The **parts** are the bone's fifths, from 1 at the end nearest the body (or the front) to 5. List
  those of which *more than half* survives, as in `1-3` or `1,2,5`, or write `whole`, or `-` for none.
- Write `femur?` for a doubtful species, bone or side, or `?` for an unknown one. Such a find is
  matched with other fragments, but it isn't counted until it's corrected.
- A find may end with its **place**, as in `at=12.5,-3`, in metres east and north of the quarry's
  datum. Places help to choose skeletons and to rank joins, and never change the count.

### Other entries

Each entry has its own line, and `#` starts a comment. A sheet with a mistake is refused whole.

| Entry | What it does |
|-|-|
| `species Stegosaurus` | It declares a species, so that a misspelling can't become an animal. |
| `undeclare Stegosaurus` | It takes one back. First correct or withdraw the finds that are surely of it. |
| `correct Q3 species=Allosaurus size=2-4m` | It changes any of `species`, `bone`, `side`, `size` and `parts`. |
| `fit Q1 Q4` | It makes the pieces one bone. They have to agree, and can't share a part. |
| `unfit Q1 Q4` | It undoes a fit. |
| `withdraw Q5` | It takes back a find for good. The number stays taken. |
| `renumber Q20 Q2` | It mends a mistyped number. No other find can ever have the old one. |
| `place Q1 12.5,-3` | It gives or changes a find's place, and `place Q1 -` removes it. |
| `reach 3.5m` | It sets the **reach**, which is how far this quarry's bones drifted. That's 5m at first. |

### Species' names

Each declared name counts as another species, so only declare those that you're sure are distinct.
For a bone that's only known to a wider group, write `Theropoda?` and don't declare the group. In a
`find` or `correct` line, put quotes around a name of two words.

A new name, even a doubtful one, is refused if it has any of the words cf, aff, sp, spp, indet,
indeterminate, undetermined, unknown, unidentified, uncertain, possible, possibly, probable, probably,
maybe, perhaps, likely, incertae or sedis. Nor can a name be declared if it has a declared name's
words in a row, as `juvenile Allosaurus` has, or the other way round. Case is ignored, and a hyphen
parts words as a space does. No list catches every doubt. Names that a quarry has already declared
can still be used for finds, and taken back.

### Repeated sheets

A sheet with exactly the text of one that this quarry has accepted is refused as `already entered`,
on a dry run too. Any difference makes it another sheet, even a space or a line ending, so add a
comment if you mean to repeat one. The quarry's file keeps each accepted sheet's text, comments
included. It doesn't remember dry runs, refused sheets, or sheets that were entered with a version
from before this rule.

## Commands

The quarry is kept in quarry.json, unless you name another file with `--quarry FILE`. Files from
earlier versions still open, but versions that didn't keep sheets refuse one that this has saved.

| Command | What it does |
|-|-|
| `dinos new` | It starts an empty quarry. |
| `dinos add SHEET` | It enters a sheet from a file, or from standard input for `-`. With `--dry-run` it saves nothing. |
| `dinos count` | It prints the minimum, and the specimens that show it. |
| `dinos skeletons` | It lists the provisional skeletons, and the uncertain finds that were left out. |
| `dinos show Q1` | It prints a find's record and history, and all that might join it. |
| `dinos near Q1` | It lists the specimens that lay within reach of a find's bone, nearest first. |
| `dinos compare Q2 Q5` | It says whether two finds could be from one animal, or why not. |
| `dinos log [DATE]` | It prints earlier reports again, as they were written. |
| `dinos bones` | It lists the names of the bones. |

An evening takes about a second in a quarry of 15,000 finds. But every command that reads the quarry
runs an exact search, which can take minutes if one bone of one species has thousands of fragments
and most have gaps in their parts, such as `1,3,5`. [NOTES.md](NOTES.md) has the finer rules.

## What is proved and what is only tested

### Proved

The proofs run from a sheet's entries, once they're read, to what's handed over for saving. They take
as given the table of bones, and that the declared species really differ. They don't rule out a crash
or a refusal.

- **The count is cautious.** If the sure finds and the fits are recorded rightly, the true number of
  animals is never below the minimum. Two specimens are told apart exactly when no one animal could
  have left the sure pieces of both, and no larger set that's all told apart exists.
- **Doubt never raises it.** A sheet can't raise the minimum if it only adds uncertain finds, casts
  doubt on old ones, withdraws finds, and declares or takes back species. A fit to an uncertain piece
  can only raise it by making two sure pieces one bone.
- **The list is stable.** A species lists no other specimen while those that it listed still show its
  count. Each is followed by its first sure piece, however it's been corrected, refitted or renumbered.
- **Fits make one bone.** Each find that isn't withdrawn is in one specimen, with just those that a
  chain of fits links it to. A sheet changes the fits just as it says, and gives no shared part to
  two pieces of one bone that had none. A sheet of only fits never lowers the minimum.
- **Numbers are never reused.** A number stays taken by the same find, which keeps its date and its
  position in the order of entry. Only a `renumber` line changes a find's number.
- **Skeletons are possible and stable.** Each specimen with a sure piece is in a skeleton, and no two
  in one are told apart. A specimen stays there while its first sure piece, and what its sure pieces
  say together, stay the same.
- **The map has no say** in the minimum, the specimens that show it, or which fragments might join.
- **Housekeeping is harmless.** A sheet that only renumbers, only maps or only takes back species
  changes no description, no fit and not the minimum. The first two move nothing between skeletons,
  and the first keeps the listed specimens.
- **Species stay declared** while a find that isn't withdrawn is surely of them.
- **No sheet is accepted twice,** and a dry run saves nothing.

Choosing the nearest skeleton within reach for a placed specimen is proved, and so is rounding a
distance. The steps around them, such as measuring, finding the skeletons that could take the
specimen and putting it there, are only tested.

### Checked on every run

No count is given without a check that its specimens are different bones and are all told apart. The
proof that the count is cautious rests on that check. The quarry's file is checked as it's read: its
count has to be as high as a new search finds, and its skeletons have to hold each sure specimen once.

### Only tested

Everything else is only tested, much of it against a slow model that tries every set. The tests check:

- that sheets are read, accepted and recorded as written, and refused only for the reasons given
- that species' names follow the rules above
- which specimens are listed when the old ones no longer do, and which are named for a rise or a fall
- which skeleton a new or changed specimen joins, and that it's in no other
- which fragments are suggested and in what order, and what each command prints
- that a sheet which only maps or takes back species keeps the listed specimens, and that taking one
  back leaves the skeletons alone
- that a renumbered find keeps its places, and is reported as if it had always had its number
- that older files open, that a saved file reads back the same, and that a sheet is saved whole or
  not at all, through crashes and two sheets at once.

`stet prove` checks the proofs, of which src/guarantees.stet has the main ones. `stet test --scripts`
runs the tests, and those of whole commands are in src/end_to_end/, by topic.
