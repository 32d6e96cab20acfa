# Reviews

## 2027-01-09, at 1808851

One small bug. No wrong count, lost data or panic was found.

### Bug: the specimens that show the minimum are replaced while they still show it

In a new quarry, enter these three sheets:

```text
date 2026-07-01
species Allosaurus
find Q1 Allosaurus femur left 7-9m whole
find Q2 Allosaurus femur left 7-9m whole
```
```text
date 2026-07-02
find Q3 Allosaurus tibia left 7-9m whole
find Q4 Allosaurus tibia left 7-9m whole
```
```text
date 2026-07-03
correct Q1 size=7-8.5m
```

- **Right answer:** the third report lists Q1 and Q2, as the first two did. NOTES.md says "A species
  keeps the same specimens in the minimum while they still show its count", and they do:
  `dinos compare Q1 Q2` still says that they're from two animals.
- **What it did:** it said "The count is unchanged", and listed Q3 and Q4. Even Q2, which the sheet
  didn't name, dropped out. The number is right, and Q3 and Q4 do show it.

The same happens if Q1 and Q2 have parts `1-2` and the third sheet fits a new piece to Q1.

### For the owner to decide

README.md or NOTES.md allows each of these. Each was tried, and could hurt.

1. **A mistyped number stays taken** (the open question in NOTES.md). After `renumber Q20 Q2`, the
   bone that's really labelled Q20 can't be entered, even if the typo was on the same sheet. Two
   finds whose numbers were swapped can't be put right, even by way of a third number. And
   `dinos show Q20`, from an old report, says "there's no find Q20" and doesn't point to Q2.
2. **A doubt that's declared as a species is counted.** Beside Allosaurus, `species maybe Allosaurus`
   and `species Theropod incertae sedis` are accepted. A femur, a tibia and an ulna, one under each
   name, then give "At least 3 animals", though all could be from one.
3. **A skeleton can hold the same part of a bone twice.** Enter `Q1 Allosaurus femur left 7-9m 1-2`,
   fitted to `Q2 Allosaurus? femur left 7-9m 3-5`, and `Q3 Allosaurus femur left 7-9m 3-5`. All three
   go in S1, and `dinos compare Q2 Q3` says "They could be from one animal", which the fit rules out.
   Leaving Q2 out of the count is cautious, but these two answers give no hint that it was left out.
4. **Fits through an uncertain scrap can raise the minimum.** Left femurs `Q1 5-8m 1`, `Q2 7-10m 5`,
   `Q3 5-6m 5` and `Q4 9-10m 1` count as 2. Fitting `Q5 ? ? ? - 3` to Q1 and Q2 makes it 3, which is
   right if both fits are.
5. **The slow case can be slower than NOTES.md's 10 s.** With 2,000 left femurs that have random
   parts, half with no size and half with a range of 0.3m or less, the first sheet took 27 s and the
   next 50 finds took 55 s. With unbroken runs of parts, 15,000 took under 2 s.

### What was tried

- 1,500 random seasons (32,094 accepted sheets) through the built program, against a separate
  brute-force model. They mixed finds, corrections, fits, unfits, withdrawals, renumberings, places
  and reaches. The model checked refusals, the count, credit for a rise, the skeletons and their
  report rows, which joins are suggested, and `near`.
- Odd sizes, places, dates, numbers, names and comments, and each way to refuse a `renumber`.
- A quarry file that's cut short, empty, linked, or has a number twice. An old-format one with a
  shared part. A failed write, 16 racing sheets, and the program's own output as a sheet.
- 15,000 placed finds: 100 more took 0.1 s, 1,500 more took under 1 s, and re-identifying them all
  took 2.3 s. 3,000 finds at three places kept their order in `near`.
