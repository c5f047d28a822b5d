#!/bin/sh
# Builds a copy of the program whose C has the faults in faults.c, and checks that each is reported
# at the step where it strikes. A stand-in written in Stet couldn't crash a process or write over
# its arguments. This runs in an empty folder.
set -eu
. "$(dirname "$0")/helpers.sh"

project=$(dirname "$0")/..
mkdir src
cp "$project/package.stet" .
cp "$project"/src/*.stet src
sed 's/arbiter_pick/sound_pick/' "$project/src/arbiter.c" | cat - "$project/test/faults.c" > src/arbiter.c
expect_exit 0 stet build

# Vectors 3 and 70 tie, so 3 is the right answer from step 3 on.
cat > sound <<'END'
priority 3 1
enable 3
raise 3
priority 70 1
enable 70
raise 70
END

# Writes a trace whose step 8 turns on fault number $1. $2 is the number for ANSWER_AS_TOLD.
write_trace() {
  { cat sound; printf 'priority 125 %s\npriority 126 %s\nraise 5\n' "$2" "$1"; } > faulty
}

# Replays `faulty` and then `sound`, and expects the exit code $1 and the output on standard input.
# The second trace shows that the arbiter can still be asked, even after its process has died.
expect_replay() {
  expect_exit "$1" timeout 30 tmp/main faulty sound < /dev/null
  diff - out || { cat faulty; fail 'the trace above got the wrong output'; }
}

# Expects fault number $1 to be reported at step 8, with $2 as what the arbiter did.
expect_caught() {
  write_trace "$1" "${3:-0}"
  expect_replay 1 <<END
faulty:8: the arbiter was wrong at step 8
pending           0x00000000000000400000000000000008
enabled           0x00000000000000400000000000000008
running priority  0
requested         vector 3 at priority 1
requested         vector 70 at priority 1
right answer      vector 3
arbiter's answer  $2
sound: 6 steps, no wrong answers
END
}

expect_passes() {
  write_trace "$1" "${2:-0}"
  expect_replay 0 <<'END'
faulty: 9 steps, no wrong answers
sound: 6 steps, no wrong answers
END
}

expect_caught 1 'it crashed'  # CRASH
expect_caught 2 'it crashed'  # ABORT
expect_caught 3 'it crashed'  # EXIT_WITH_ZERO
expect_caught 9 'it hung'     # SPIN
expect_caught 10 'it hung'    # BLOCK
if grep 'still running' err; then exit 1; fi  # No hung call is left behind.

expect_caught 12 'neither a number nor none'  # GARBLE

# ANSWER_AS_TOLD. From 131 on, each number would wrap to the right answer in 7, 8, 32 or 63 bits.
expect_passes 4 3
for number in 70 4 128 -1 131 -125 259 4294967299 -9223372036854775805; do
  expect_caught 4 "vector $number" "$number"
done

# The answer is judged on the trace's registers, and the report shows those, whatever C did to its own.
expect_caught 5 'vector 70'  # FORGE_PRIORITY
expect_caught 6 none         # FORGE_PENDING
expect_caught 7 none         # FORGE_RUNNING_PRIORITY
expect_passes 8              # SCRIBBLE_AFTER_PICKING, which mustn't reach the next step

# A pin stops before the step where the C crashes or answers wrongly, and has no end.
for fault in 1 4; do
  write_trace $fault 70
  expect_exit 1 timeout 30 tmp/main --pin faulty < /dev/null
  grep -q '^faulty:8: the arbiter was wrong at step 8$' err
  head -n 7 faulty | awk '{ print; print (NR < 3 ? "answer none" : "answer 3") }' | diff - out
done

# Every answer, on drawn registers, after a trace that's long enough for a development build to skip
# most guards. In each build just the right answer passes, and each of the others is reported.
{
  printf 'running -1\nenable 127\n'
  yes "$(printf 'raise 127\nclear 127')" | head -n 200000
} > busy
mkdir told
awk 'BEGIN {
  srand(1)
  for (state = 0; state < 6; state++) {
    lines = "running " (state == 0 ? 2 : int(rand() * 2)) "\n"
    for (line = 0; line < 30; line++) {
      run = int(rand() * 110) "+:" (1 + int(rand() * 15))
      if (line % 3 == 0) lines = lines "priority " run " " int(rand() * 3) "\n"
      else lines = lines (line % 3 == 1 ? "raise " : "enable ") run "\n"
    }

    # The last answer stands for none.
    for (answer = 0; answer <= 128; answer++) {
      file = "told/" state "." answer
      printf "%spriority 125 %d\npriority 126 %d\n", lines, answer, (answer < 128 ? 4 : 14) > file
      close(file)
    }
  }
}'
expect_exit 0 stet build --dev -o dev/main
for build in tmp dev; do
  expect_exit 1 $build/main busy told/* < /dev/null
  passed=$(for state in 0 1 2 3 4 5; do grep -c "^told/$state.*no wrong" out || true; done)
  [ "$(echo $passed)" = '1 1 1 1 1 1' ] || fail "the answers that passed for each state were $(echo $passed)"
  mv out $build.out
done
diff tmp.out dev.out

# IGNORE_HIGH_BANK, late in a trace that's pinned straight from the source.
{
  echo 'priority 126 13'
  yes 'clear 9' | head -n 99999
  printf 'priority 70 1\nenable 70\nraise 70\n'
} > long
expect_exit 1 stet run -- --pin long < /dev/null
grep -q '^long:100003: the arbiter was wrong at step 100003$' err
head -n 100002 long | awk '{ print; print "answer none" }' | cmp - out

# DAWDLE. A call outlasts the time limit, but the replay is suspended for most of it, as by Ctrl-Z.
# That time isn't the arbiter's.
echo 'priority 126 11' > faulty
: > err
tmp/main faulty < /dev/null > out 2> err &
replay=$!
timeout 30 sh -c 'until grep -q dawdling err; do sleep 0.1; done'
kill -STOP $replay
sleep 6
kill -CONT $replay
wait $replay || { cat out err; exit 1; }
echo 'faulty: 1 step, no wrong answers' | diff - out
