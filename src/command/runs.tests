// Lines that name a run of vectors.
import server/scenarios { CommandResult }
import ./machine { run }

with scenarios

const run_complaint = "a run is V+:N, where N is a decimal number that's at least 1"

test "a line with a run is one step" {
  input = "priority 8+:4 3\nenable 8+:4\nraise 7+:6\nclear 8+:3\ndisable 11+:1\n"
  expect run("--answers", input: input) == CommandResult {
    stdout: "step 1: none\nstep 2: none\nstep 3: vector 8\nstep 4: vector 11\nstep 5: none\n"
      + "stdin: 5 steps, no wrong answers\n",
  }
}

test "a run may cover the whole chip, or cross the middle of a mask" {
  input = """
    priority 0+:128 1
    enable 0+:128
    raise 60+:8
    clear 60+:4
    priority 66+:2 2
    disable 63+:4
    running 2
    """

  expect run("--answers", input: input) == CommandResult {
    stdout: "step 1: none\nstep 2: none\nstep 3: vector 60\nstep 4: vector 64\n"
      + "step 5: vector 66\nstep 6: vector 67\nstep 7: none\nstdin: 7 steps, no wrong answers\n",
  }
}

test "a report lists each vector of a run" {
  log = "priority 62+:3 1\nenable 62+:3\nraise 62+:3\nanswer 64\n"
  expect run("log", files: [("log", log)]) == CommandResult {
    exit_code: 1,
    stdout: """
      log:4: the recorded answer was wrong at step 3
      pending           0x0000000000000001c000000000000000
      enabled           0x0000000000000001c000000000000000
      running priority  0
      requested         vector 62 at priority 1
      requested         vector 63 at priority 1
      requested         vector 64 at priority 1
      right answer      vector 62
      recorded answer   vector 64
      why               a tie goes to the lowest vector

      """,
  }
}

test "a run that's empty, or that goes past 127, ends its trace with no verdict" {
  (vectors, complaint) = each(("8+:0", run_complaint), ("126+:3", "the run goes past vector 127"))
  expect run("--answers", input: "enable 8+:4\nraise {vectors}\n") == CommandResult {
    exit_code: 2,
    stdout: "step 1: none\n",
    stderr: "arbiter-replay: stdin:2: {complaint}\n",
  }
}

test "a run may end at vector 127, but one that goes further is rejected whole" {
  input = "running -1\nenable 126+:2\nraise 126+:2\nclear 126+:3\nclear 126\n"
  expect run("--answers", input: input) == CommandResult {
    exit_code: 2,
    stdout: "step 1: none\nstep 2: none\nstep 3: vector 126\n",
    stderr: "arbiter-replay: stdin:4: the run goes past vector 127\n",
  }
}

test "a run that's miswritten is rejected like any bad line" {
  traces: List<(Str, Str)> = [
    ("a", "raise 8+:\n"),
    ("b", "raise 8 +:4\n"),
    ("c", "raise 8+:+4\n"),
    ("d", "raise 8+:4\n"),
  ]

  expect run("a b c d", files: traces) == CommandResult {
    exit_code: 2,
    stdout: "d: 1 step, no wrong answers\n",
    stderr: "arbiter-replay: a:1: {run_complaint}\n"
      + "arbiter-replay: b:1: expected raise V, clear V, enable V, disable V, priority V P, "
      + "running P, answer V, answer none or end\n"
      + "arbiter-replay: c:1: {run_complaint}\n",
  }
}

test "a recorded answer can't be a run, even a run of the right vector alone" {
  expect run("", input: "priority 5 1\nenable 5\nraise 5\nanswer 5+:1\n") == CommandResult {
    exit_code: 2,
    stderr: "arbiter-replay: stdin:4: a vector is a decimal number from 0 to 127\n",
  }
}
