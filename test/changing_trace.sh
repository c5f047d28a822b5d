#!/bin/sh
# Changes a real file while the built program, $PROGRAM, replays it. This runs in an empty folder.
set -eu
. "$(dirname "$0")/helpers.sh"

# Far more steps than a pipe has room for, once their answers are printed.
idle() { yes 'clear 9' | head -n 50000; }

# Runs the command $1, and makes the change $2 as soon as it has printed a line. It can't finish
# before that, since the rest of its output is still unread. Expects the exit code $3.
change_during() {
  touch -t 202001010000 t  # So that any write changes the time, however coarse the disk's clock is.
  record sh -c "$1" | { read -r first; echo "$first"; sh -c "$2"; cat; } > out
  echo "with this change: $2" >> ran
  expect_code "$3"
}

# Expects the trace called $1 to be refused, with no verdict and no end.
expect_refused() {
  change_during "$2" "$3" 2
  expect_error "arbiter-replay: $1: the trace changed while it was being replayed"
  if grep -q '^end$\|no wrong answers' out; then fail 'the trace passed'; fi
}

# Each kind of change, for each way that a file can be given. The last two of those aren't plain
# redirections: one is open for writing too, and the other has been partly read.
for change in 'echo "raise 7" >> t' ': > t' 'touch t' 'printf "clear 8" 1<> t'; do
  idle > t; expect_refused t '"$PROGRAM" --answers t' "$change"
  idle > t; expect_refused stdin '"$PROGRAM" --pin < t' "$change"
  idle > t; expect_refused stdin '"$PROGRAM" --pin 0<> t' "$change"
  idle > t; expect_refused stdin '{ read -r header; "$PROGRAM" --pin; } < t' "$change"
done

# Each of these fails, but the start of one with the end of the other would pass.
{ printf 'running -1\nenable 5\nraise 5\n'; idle; echo 'answer 7'; } > t
{ printf 'running -1\nenable 6\nraise 6\n'; idle; echo 'answer 5'; } > other
expect_refused t '"$PROGRAM" --pin t' 'cp other t'

idle > t
expect_refused t '"$PROGRAM" --answers t' 'echo "answer 7" >> t'

# What's left of a line, once a file is cut in the middle of it, isn't taken for a bad line. The cut
# leaves `cle` of a `clear 9`, so late in the trace that the replay can't have read it yet.
cut_size=$(( $(idle | head -n 37500 | wc -c) + $(printf cle | wc -c) ))
idle > t; expect_refused t '"$PROGRAM" --pin t' "truncate -s $cut_size t"
idle > t; expect_refused stdin '"$PROGRAM" --pin < t' "truncate -s $cut_size t"

# A named pipe's time changes with each write, which is no change to its trace.
idle > t
mkfifo pipe
for command in '"$PROGRAM" --pin pipe' '"$PROGRAM" --pin < pipe'; do
  change_during "cat t > pipe & $command" 'touch pipe' 0
done

# A pin that's appended to its own trace changes it, however short it is.
echo 'raise 1' > t
expect_exit 2 sh -c '"$PROGRAM" --pin t >> t'
printf 'raise 1\nraise 1\nanswer none\n' | diff - t
