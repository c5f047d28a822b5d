#!/bin/sh
# Runs the built program, $PROGRAM, with the real C arbiter. It runs in an empty folder.
set -eu
. "$(dirname "$0")/helpers.sh"

cp "$(dirname "$0")/../traces/nested.trace" .
expect_exit 0 "$PROGRAM" --answers nested.trace
diff - out <<'END'
step 1: none
step 2: none
step 3: none
step 4: none
step 5: none
step 6: none
step 7: vector 70
step 8: vector 3
step 9: vector 70
step 10: none
step 11: vector 127
step 12: none
step 13: vector 70
nested.trace: 13 steps, no wrong answers
END

echo 'raise 128' | expect_exit 2 "$PROGRAM"
echo 'arbiter-replay: stdin:1: the vector number is past 127' | diff - err
test ! -s out

# However few files may be open, a sound arbiter passes or gets no verdict at all. The number that's
# needed varies a little from run to run.
for limit in $(seq 8 32); do
  record sh -c 'ulimit -n "$0" && exec "$@"' "$limit" "$PROGRAM" nested.trace nested.trace > out
  cp err "err.$limit"
  case "$(cat code) $(cat out)" in
    "0 $(printf 'nested.trace: 13 steps, no wrong answers\n%.0s' 1 2)" | "2 ") ;;
    *) fail "exit code $(cat code) with $limit open files" ;;
  esac
done

# Some limit lets the program start but not call the arbiter, and the highest is enough.
grep -q "^arbiter-replay: nested.trace:2: step 1 couldn't be checked" err.*
expect_code 0

# A long trace of random events, over all 128 vectors.
awk 'BEGIN {
  srand(1)
  split("raise raise clear enable enable disable", events)
  for (step = 0; step < 300000; step++) {
    kind = 1 + int(rand() * 8); vector = int(rand() * 128); priority = int(rand() * 16)
    if (kind == 7) print "priority", vector, priority
    else if (kind == 8) print "running", priority
    else print events[kind], vector
  }
}' > long
expect_exit 0 "$PROGRAM" long
echo 'long: 300,000 steps, no wrong answers' | diff - out

# Its pin passes --strict, and pins to the same bytes.
expect_exit 0 "$PROGRAM" --pin long
mv out pinned
grep -v '^answer\|^end$' pinned | cmp - long
expect_exit 0 "$PROGRAM" --pin --strict pinned
cmp out pinned
expect_error 'pinned: 300,000 steps, 300,000 recorded answers, no wrong answers'

# Every run that fits, for each kind of line. The lines are already plain, so a pin copies them.
awk 'BEGIN {
  for (first = 0; first < 128; first++) {
    for (size = 2; first + size <= 128; size++) {
      run = first "+:" size
      print "priority", run, size; print "enable", run; print "raise", run
      print "disable", run; print "clear", run
    }
  }
}' > runs
expect_exit 0 "$PROGRAM" --pin runs
grep -v '^answer\|^end$' out | cmp - runs

# Only the raise leaves a vector eligible, and the tie goes to the first of its run.
awk '{ print "answer", ($1 == "raise" ? int($2) : "none") }' runs > answers
grep '^answer' out | cmp - answers

# The shell empties a trace that's pinned onto itself, and that mustn't look like success.
echo 'raise 1' > t
expect_exit 2 sh -c '"$PROGRAM" --pin t > t'
echo 'arbiter-replay: t: the trace has no steps' | diff - err
test ! -s t

# A wrong recorded answer prints no call stack.
echo 'answer 0' | expect_exit 1 "$PROGRAM"
test ! -s err

# Lost output gives 101, whatever became of the trace, and a lost pin gets no passing verdict.
echo 'answer 0' | expect_exit 101 sh -c '"$PROGRAM" > /dev/full'
printf 'raise 1\nraise 128\n' | expect_exit 101 sh -c '"$PROGRAM" --pin > /dev/full'
echo 'raise 1' | expect_exit 101 sh -c '"$PROGRAM" --pin > /dev/full'
echo "The program couldn't write its standard output." | diff - err

# A closed pipe still ends the program quietly.
record "$PROGRAM" --pin runs | head -n 1 > out
expect_code 141
expect_error
