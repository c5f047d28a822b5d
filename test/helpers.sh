# What the scripts in this folder share. A command's output goes in the files out and err.

# Ends the script with the message $1, and shows the last command that was run and how it ended.
fail() {
  echo "$1, for: $(cat ran)"
  tail -n 12 out err
  exit 1
}

# Runs a command, and saves its standard error in err and its exit code in the file code. Standard
# output is left alone, so that this can be part of a pipeline.
record() {
  echo "$*" > ran
  "$@" 2> err && echo 0 > code || echo $? > code
}

# Expects the last command that was recorded to have exited with $1.
expect_code() {
  [ "$(cat code)" = "$1" ] || fail "expected exit code $1, but got $(cat code)"
}

# Runs the command that follows $1, and expects it to exit with $1.
expect_exit() {
  expected_code=$1
  shift
  record "$@" > out
  expect_code "$expected_code"
}

# Expects err to hold just the line $1, or nothing if there's no $1. This leaves out a development
# build's note that the guards are slow, which it prints on a long trace.
expect_error() {
  sed '/^note: Testing a .guarded claim/d' err > own_err
  { [ $# = 0 ] || echo "$1"; } | diff - own_err || fail 'standard error was wrong'
}
