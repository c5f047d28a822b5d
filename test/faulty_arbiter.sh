#!/bin/sh
# Builds a copy of the program whose C has the faults in faults.c. A stand-in written in Stet couldn't
# crash a process or write over its arguments. This runs in an empty folder, and checks that:
# - each fault is reported at the step where it strikes, and isn't pinned
# - a development build, which skips most guards on a long trace, still catches every wrong answer
# - a slow arbiter isn't blamed for the time that the replay spends suspended
set -eu
. "$(dirname "$0")/helpers.sh"

project=$(dirname "$0")/..
mkdir src
cp "$project/package.stet" .
cp "$project"/src/*.stet src
sed 's/arbiter_pick/sound_pick/' "$project/src/arbiter.c" | cat - "$project/test/faults.c" > src/arbiter.c
expect_exit 0 stet build

# Vectors 3 and 70 tie, so 3 is the right answer from step 3 on.
cat > sound <<'END'
priority 3 1
enable 3
raise 3
priority 70 1
enable 70
raise 70
END

# Prints the trace line that turns on the fault that faults.c calls $1.
turn_on() {
  number=$(sed -n "s/^  $1 = \([0-9]*\),.*/\1/p" "$project/test/faults.c")
  echo "priority 126 ${number:?faults.c has no $1}"
}

# Prints the trace line that sets the answer for ANSWER_AS_TOLD.
tell() { echo "priority 125 $1"; }

# Writes a trace whose step 8 turns on the fault $1. $2 is the answer for ANSWER_AS_TOLD.
write_trace() {
  { cat sound; tell "$2"; turn_on "$1"; echo 'raise 5'; } > faulty
}

# Replays `faulty` and then `sound`, and expects the exit code $1 and the output on standard input.
# The second trace shows that the arbiter can still be asked, even after its process has died.
expect_replay() {
  expect_exit "$1" timeout 30 tmp/main faulty sound < /dev/null
  diff - out || { cat faulty; fail 'the trace above got the wrong output'; }
}

# Expects the fault $1 to be reported at step 8, with $2 as what the arbiter did. $3 is the answer
# for ANSWER_AS_TOLD.
expect_caught() {
  write_trace "$1" "${3:-0}"
  expect_replay 1 <<END
faulty:8: the arbiter was wrong at step 8
pending           0x00000000000000400000000000000008
enabled           0x00000000000000400000000000000008
running priority  0
requested         vector 3 at priority 1
requested         vector 70 at priority 1
right answer      vector 3
arbiter's answer  $2
sound: 6 steps, no wrong answers
END
}

expect_passes() {
  write_trace "$1" "${2:-0}"
  expect_replay 0 <<'END'
faulty: 9 steps, no wrong answers
sound: 6 steps, no wrong answers
END
}

expect_caught CRASH 'it crashed'
expect_caught ABORT 'it crashed'
expect_caught EXIT_WITH_ZERO 'it crashed'
expect_caught SPIN 'it hung'
expect_caught BLOCK 'it hung'
if grep 'still running' err; then exit 1; fi  # No hung call is left behind.

expect_caught GARBLE 'neither a number nor none'

# From 131 on, each number would wrap to the right answer in 7, 8, 32 or 63 bits.
expect_passes ANSWER_AS_TOLD 3
for answer in 70 4 128 -1 131 -125 259 4294967299 -9223372036854775805; do
  expect_caught ANSWER_AS_TOLD "vector $answer" "$answer"
done

# The answer is judged on the trace's registers, and the report shows those, whatever C did to its own.
expect_caught FORGE_PRIORITY 'vector 70'
expect_caught FORGE_PENDING none
expect_caught FORGE_RUNNING_PRIORITY none
expect_passes SCRIBBLE_AFTER_PICKING  # What it writes mustn't reach the next step.

# A pin stops before the step where the C crashes or answers wrongly, and has no end.
for fault in CRASH ANSWER_AS_TOLD; do
  write_trace $fault 70
  expect_exit 1 timeout 30 tmp/main --pin faulty < /dev/null
  grep -q '^faulty:8: the arbiter was wrong at step 8$' err
  head -n 7 faulty | awk '{ print; print (NR < 3 ? "answer none" : "answer 3") }' | diff - out
done

# Every answer, on drawn registers, after a trace that's long enough for a development build to skip
# most guards. In each build just the right answer passes, and each of the others is reported.
{
  printf 'running -1\nenable 127\n'
  yes "$(printf 'raise 127\nclear 127')" | head -n 200000
} > busy
mkdir told
as_told=$(turn_on ANSWER_AS_TOLD)
none=$(turn_on ANSWER_NONE)
awk -v tell="$(tell %d)" -v as_told="$as_told" -v none="$none" 'BEGIN {
  srand(1)
  for (state = 0; state < 6; state++) {
    lines = "running " (state == 0 ? 2 : int(rand() * 2)) "\n"
    for (line = 0; line < 30; line++) {
      run = int(rand() * 110) "+:" (1 + int(rand() * 15))
      if (line % 3 == 0) lines = lines "priority " run " " int(rand() * 3) "\n"
      else lines = lines (line % 3 == 1 ? "raise " : "enable ") run "\n"
    }

    # The last answer stands for none.
    for (answer = 0; answer <= 128; answer++) {
      file = "told/" state "." answer
      print lines sprintf(tell, answer) "\n" (answer < 128 ? as_told : none) > file
      close(file)
    }
  }
}'
expect_exit 0 stet build --dev -o dev/main
for build in tmp dev; do
  expect_exit 1 $build/main busy told/* < /dev/null
  passed=$(for state in 0 1 2 3 4 5; do grep -c "^told/$state.*no wrong" out || true; done)
  [ "$(echo $passed)" = '1 1 1 1 1 1' ] || fail "answers passed in each state: $(echo $passed)"
  mv out $build.out
done
diff tmp.out dev.out

# A fault that only shows late in a trace, which is pinned straight from the source.
{
  turn_on IGNORE_HIGH_BANK
  yes 'clear 9' | head -n 99999
  printf 'priority 70 1\nenable 70\nraise 70\n'
} > long
expect_exit 1 stet run -- --pin long < /dev/null
grep -q '^long:100003: the arbiter was wrong at step 100003$' err
head -n 100002 long | awk '{ print; print "answer none" }' | cmp - out

# A call outlasts the time limit, but the replay is suspended for most of it, as by Ctrl-Z. That time
# isn't the arbiter's.
turn_on DAWDLE > faulty
: > err
tmp/main faulty < /dev/null > out 2> err &
replay=$!
timeout 30 sh -c 'until grep -q dawdling err; do sleep 0.1; done'
kill -STOP $replay
sleep 6
kill -CONT $replay
wait $replay || { cat out err; exit 1; }
echo 'faulty: 1 step, no wrong answers' | diff - out
