# Reviews

## 2027-01-09, at 1808851

One small bug. No wrong count, lost data or panic was found.

### Bug: the specimens that show the minimum are replaced while they still show it

In a new quarry, enter these three sheets:

```text
date 2026-07-01
species Allosaurus
find Q1 Allosaurus femur left 7-9m whole
find Q2 Allosaurus femur left 7-9m whole
```
```text
date 2026-07-02
find Q3 Allosaurus tibia left 7-9m whole
find Q4 Allosaurus tibia left 7-9m whole
```
```text
date 2026-07-03
correct Q1 size=7-8.5m
```

- **Right answer:** the third report lists Q1 and Q2, as the first two did. NOTES.md says "A species
  keeps the same specimens in the minimum while they still show its count", and they do:
  `dinos compare Q1 Q2` still says that they're from two animals.
- **What it did:** it said "The count is unchanged", and listed Q3 and Q4. Even Q2, which the sheet
  didn't name, dropped out. The number is right, and Q3 and Q4 do show it.

The same happens if Q1 and Q2 have parts `1-2` and the third sheet fits a new piece to Q1.

### For the owner to decide

README.md or NOTES.md allows each of these. Each was tried, and could hurt.

1. **A mistyped number stays taken** (the open question in NOTES.md). After `renumber Q20 Q2`, the
   bone that's really labelled Q20 can't be entered, even if the typo was on the same sheet. Two
   finds whose numbers were swapped can't be put right, even by way of a third number. And
   `dinos show Q20`, from an old report, says "there's no find Q20" and doesn't point to Q2.
2. **A doubt that's declared as a species is counted.** Beside Allosaurus, `species maybe Allosaurus`
   and `species Theropod incertae sedis` are accepted. A femur, a tibia and an ulna, one under each
   name, then give "At least 3 animals", though all could be from one.
3. **A skeleton can hold the same part of a bone twice.** Enter `Q1 Allosaurus femur left 7-9m 1-2`,
   fitted to `Q2 Allosaurus? femur left 7-9m 3-5`, and `Q3 Allosaurus femur left 7-9m 3-5`. All three
   go in S1, and `dinos compare Q2 Q3` says "They could be from one animal", which the fit rules out.
   Leaving Q2 out of the count is cautious, but these two answers give no hint that it was left out.
4. **Fits through an uncertain scrap can raise the minimum.** Left femurs `Q1 5-8m 1`, `Q2 7-10m 5`,
   `Q3 5-6m 5` and `Q4 9-10m 1` count as 2. Fitting `Q5 ? ? ? - 3` to Q1 and Q2 makes it 3, which is
   right if both fits are.
5. **The slow case can be slower than NOTES.md's 10 s.** With 2,000 left femurs that have random
   parts, half with no size and half with a range of 0.3m or less, the first sheet took 27 s and the
   next 50 finds took 55 s. With unbroken runs of parts, 15,000 took under 2 s.

### What was tried

- 1,500 random seasons (32,094 accepted sheets) through the built program, against a separate
  brute-force model. They mixed finds, corrections, fits, unfits, withdrawals, renumberings, places
  and reaches. The model checked refusals, the count, credit for a rise, the skeletons and their
  report rows, which joins are suggested, and `near`.
- Odd sizes, places, dates, numbers, names and comments, and each way to refuse a `renumber`.
- A quarry file that's cut short, empty, linked, or has a number twice. An old-format one with a
  shared part. A failed write, 16 racing sheets, and the program's own output as a sheet.
- 15,000 placed finds: 100 more took 0.1 s, 1,500 more took under 1 s, and re-identifying them all
  took 2.3 s. 3,000 finds at three places kept their order in `near`.

## 2027-01-09, a second review, at b38277a

One more small bug. No wrong count, lost data or panic was found. The code hasn't changed since the
review above, so its bug is still open.

### Bug: a fit or a correction that made no difference is said to have raised the count

In a new quarry, enter these two sheets:

```text
date 2026-07-01
species Allosaurus
find Q1 Allosaurus femur left 7-9m 4-5
find Q2 Allosaurus femur left 7-9m 1-3
find Q3 Allosaurus femur left 7-9m 1-3
```
```text
date 2026-07-02
fit Q1 Q2
find Q4 Allosaurus femur left 7-9m 1-3
```

- **Right answer:** `Allosaurus  2 to 3  by Q4`. SPEC.md says that it "reports which finds raised the
  count". Q2 was already counted, Q4 alone makes it 3, and the fit alone leaves it at 2.
- **What it did:** `Allosaurus  2 to 3  by Q1+Q2, Q4`. If the first sheet has Q1 last, the same
  evening says `by Q4`. The number is right either way.

Corrections do it too. Enter `Q1 Allosaurus femur left 5-6m whole` and then
`Q2 Allosaurus tibia left 7-8m whole`. On the next sheet, correct their sizes to `4-5m` and
`5.5-6.5m`, and add `Q3 Allosaurus ulna left 10-11m whole`. It says `2 to 3  by Q1, Q3`, though Q3
alone makes it 3 and the corrections alone leave it at 2. If Q2 was entered first, it says `by Q3`.

### For the owner to decide

No written rule forbids these. Each was tried, and could hurt.

1. **An old sheet that's entered twice can undo a later correction.** Left femurs `Q1 7-9m 1-2` and
   `Q2 7-9m 3-5` count as 1. July 2's sheet has `correct Q1 size=3-4m`, and July 3's puts it back.
   July 2's is accepted again, with no warning about its date or the repeat, and the count goes to 2.
2. **A mistyped date can't be put right.** `date 2062-07-01` is accepted, and its finds stay "found
   2062-07-01". No entry changes a date, and entering them again needs new field numbers.
3. **A fit that was ruled out is suggested again.** The report of `unfit Q1 Q2` says that Q1 might
   join Q2, and that Q2 might join Q1, with no hint that the laboratory has just rejected it.
4. **Two halves from one evening aren't matched in its report, or the next.** That's so for left
   femurs `Q1 7-9m 1-2` and `Q2 7-9m 3-5` on one sheet. `dinos show` does list the join.
5. **A fall names corrections that had no part in it.** With two whole left femurs of 7-9m,
   `correct Q1 size=7-8.5m` and `withdraw Q2` give `2 to 1  by changes to Q1, Q2`.
6. **A skeleton can change species with no row in the report.** If Q1 is alone in S1, then
   `correct Q1 species=Stegosaurus` makes S1 a Stegosaurus, and there's no `Provisional skeletons:`.

### What was tried

- 1,000 random seasons (26,550 accepted sheets), half of them mapped, against a separate model of
  what the first review left out: the order of joins in the report and in `show`, and the skeleton
  that each new or changed specimen goes to. They always agreed.
- Five older builds (41a0303, 059b554, acc90c3, 175b717 and 32f5054), with 60 random seasons each.
  This build opened every quarry that they saved, with the same count, skeletons and log, apart from
  a refitted rib's side, which 09d25d4 changed on purpose. With the last three, each sheet that both
  accepted had the same report. All five refused a quarry that this build had saved.
- 600 evenings of 25 placed finds. The last took 0.2 s, the file was 16 MB, and `log` gave back every
  report. Then 60 more were killed at random moments, and each was saved whole or not at all.
- Sixteen mixes of sizes and parts, with 600 to 4,000 left femurs. The slowest sheet took 4.5 s.
- Sheets from a pipe, a link and a folder, odd `--quarry` paths, a hard-linked quarry, one whose keys
  were sorted, and field numbers such as `HELP`, `9` and `10`.
