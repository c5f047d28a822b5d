#!/bin/sh
# Changes a real file while the built program, $PROGRAM, replays it. This runs in an empty folder.
set -eu

# Far more steps than a pipe has room for, once their answers are printed.
idle() { yes 'clear 9' | head -n 50000; }

# Runs the command $1, and makes the change $2 as soon as it has printed a line. It can't finish
# before that, since the rest of its output is still unread. Expects the exit code $3.
change_during() {
  context="'$2' during '$1'"
  touch -t 202001010000 t  # So that any write changes the time, however coarse the disk's clock is.
  { sh -c "$1" 2> err && echo 0 > code || echo $? > code; } \
    | { read -r first; echo "$first"; sh -c "$2"; cat; } > out
  [ "$(cat code)" = "$3" ] || fail "expected exit code $3, but got $(cat code)"
}

fail() {
  echo "$context: $1"
  tail -n 1 out err
  exit 1
}

# Expects the trace called $1 to be refused, with no verdict and no end.
expect_refused() {
  change_during "$2" "$3" 2
  grep -v '^note: Testing a .guarded claim' err > complaint || true
  echo "arbiter-replay: $1: the trace changed while it was being replayed" | cmp -s - complaint \
    || fail 'expected a complaint that the trace changed'
  if grep -q '^end$\|no wrong answers' out; then fail 'the trace passed'; fi
}

# Each kind of change, for each way that a file can be given. The last two of those aren't plain
# redirections: one is open for writing too, and the other has been partly read.
for change in 'echo "raise 7" >> t' ': > t' 'touch t' 'printf "clear 8" 1<> t'; do
  idle > t; expect_refused t '"$PROGRAM" --answers t' "$change"
  idle > t; expect_refused stdin '"$PROGRAM" --pin < t' "$change"
  idle > t; expect_refused stdin '"$PROGRAM" --pin 0<> t' "$change"
  idle > t; expect_refused stdin '{ read -r header; "$PROGRAM" --pin; } < t' "$change"
done

# Each of these fails, but the start of one with the end of the other would pass.
{ printf 'running -1\nenable 5\nraise 5\n'; idle; echo 'answer 7'; } > t
{ printf 'running -1\nenable 6\nraise 6\n'; idle; echo 'answer 5'; } > other
expect_refused t '"$PROGRAM" --pin t' 'cp other t'

idle > t
expect_refused t '"$PROGRAM" --answers t' 'echo "answer 7" >> t'

# What's left of a line, once a file is cut in the middle of it, isn't taken for a bad line.
idle > t; expect_refused t '"$PROGRAM" --pin t' 'truncate -s 300003 t'
idle > t; expect_refused stdin '"$PROGRAM" --pin < t' 'truncate -s 300003 t'

# A named pipe's time changes with each write, which is no change to its trace.
idle > t
mkfifo pipe
for command in '"$PROGRAM" --pin pipe' '"$PROGRAM" --pin < pipe'; do
  change_during "cat t > pipe & $command" 'touch pipe' 0
done

# A pin that's appended to its own trace changes it, however short it is.
context='--pin t >> t'
echo 'raise 1' > t
"$PROGRAM" --pin t >> t 2> err && fail 'the trace passed'
printf 'raise 1\nraise 1\nanswer none\n' | diff - t
