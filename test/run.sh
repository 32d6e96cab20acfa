#!/bin/sh
# Tries the built program, $PROGRAM, on real files: crews that enter sheets at once, and lost output.
set -eu

"$PROGRAM" new > /dev/null
printf 'date 2026-07-01\nspecies Allosaurus\n' | "$PROGRAM" add - > /dev/null

# Twelve sheets arrive together, and each number is on two of them. Just one of each pair gets in.
for crew in a b; do
  for number in 1 2 3 4 5 6; do
    printf 'date 2026-07-02 # %s\nfind Q%s Allosaurus femur left - whole\n' "$crew" "$number" > "$crew$number"
    "$PROGRAM" add "$crew$number" > "$crew$number.out" 2>&1 &
  done
done
wait

test "$(cat ./*.out | grep -c 'numbers are never reused')" = 6
test "$(cat ./*.out | grep -c 'Raised the count')" = 6
"$PROGRAM" count > count
grep -qx 'At least 6 animals so far.' count

# If the report can't be written, the sheet is still saved, and the log has the report.
code=0
printf 'date 2026-07-03\ncorrect Q1 parts=1-2\ncorrect Q2 parts=3-5\nfit Q1 Q2\n' |
  "$PROGRAM" add - > /dev/full 2> err || code=$?
test "$code" = 3
"$PROGRAM" log 2026-07-03 > log
grep -qx 'At least 5 animals so far.' log

# One sheet arrives six times at once, and gets in once.
printf 'date 2026-07-04\ncorrect Q3 size=7-9m\n' > same
for run in 1 2 3 4 5 6; do
  "$PROGRAM" add same > "$run.same" 2>&1 &
done
wait

test "$(cat ./*.same | grep -c 'already entered')" = 5
test "$(cat ./*.same | grep -c 'animals so far')" = 1
