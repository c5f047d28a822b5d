// What --strict and --need-end demand of a trace.
import server/scenarios { CommandResult }
import ./machine { run }

with scenarios

test "--strict stops at a step with no answer, and passes only a complete trace" {
  traces: List<(Str, Str)> = [
    ("gap", "raise 1\nanswer none\nenable 1\n# lost\npriority 1 1\nanswer 1\nend\n"),
    ("cut", "raise 1\nanswer none\n"),
    ("bare", "answer none\nend\n"),
    ("whole", "raise 1\nanswer none\nend"),
  ]

  expect run("--strict --answers gap cut bare whole", files: traces) == CommandResult {
    exit_code: 2,
    stdout: "step 1: none\nstep 2: none\nstep 1: none\nstep 1: none\n"
      + "whole: 1 step, 1 recorded answer, no wrong answers\n",
    stderr: "arbiter-replay: gap:3: step 2 has no recorded answer\n"
      + "arbiter-replay: cut: the trace has no end line\n"
      + "arbiter-replay: bare: the trace has no steps\n",
  }
}

test "--strict gives the first complaint that applies" {
  (text, complaint) = each(
    ("", "t: the trace has no end line"),
    ("end", "t: the trace has no steps"),
    ("\nraise 1\n# lost\n", "t:2: step 1 has no recorded answer"),
    ("raise 1\nend\nanswer none", "t:1: step 1 has no recorded answer"),
    ("raise 1\nraise 128", "t:2: the vector number is past 127"),
    // An earlier step's spare answer doesn't make up for a missing one.
    ("answer none\nraise 1\nend", "t:2: step 1 has no recorded answer"),
    ("raise 1\nanswer none\nanswer none\nraise 2\nend", "t:4: step 2 has no recorded answer"),
  )

  expect run("--strict t", files: [("t", text)])
    == CommandResult { exit_code: 2, stderr: "arbiter-replay: {complaint}\n" }
}

test "--strict wants one recorded answer for a run" {
  log = "priority 16+:8 2\nanswer none\nraise 16+:8\nanswer none\nenable 20+:4\nanswer 20\nend\n"
  expect run("--strict log", files: [("log", log)])
    == CommandResult { stdout: "log: 3 steps, 3 recorded answers, no wrong answers\n" }
}

test "a log that's cut short anywhere doesn't pass --strict" {
  log = "running -1\nanswer none\nenable 12\nanswer none\nraise 12\nanswer 12\nend"
  size = each(0..log.size)
  outcome = run("--strict t", files: [("t", log[..size])])

  // What's left of `answer 12` can be a wrong answer.
  if log[..size].ends_with("answer 1") {
    expect outcome.exit_code == 1
    expect outcome.stdout.starts_with("t:6: the recorded answer was wrong at step 3\n")
  } else {
    expect outcome.exit_code == 2 and outcome.stdout == ""
  }
}

test "under --strict, what's left of a cut answer is judged before the end is missed" {
  input = "running -1\nanswer none\nenable 127\nanswer none\nraise 127\nanswer 12"
  expect run("--strict", input: input) == CommandResult {
    exit_code: 1,
    stdout: """
      stdin:6: the recorded answer was wrong at step 3
      pending           0x80000000000000000000000000000000
      enabled           0x80000000000000000000000000000000
      running priority  -1
      requested         vector 127 at priority 0
      right answer      vector 127
      recorded answer   vector 12
      why               it isn't pending

      """,
  }
}

test "under --strict, a bad line after an unanswered step gets its own complaint" {
  expect run("--strict", input: "raise 1\nraise 18446744073709551621\nend\n") == CommandResult {
    exit_code: 2,
    stderr: "arbiter-replay: stdin:2: the vector number is past 127\n",
  }
}

test "--need-end asks for neither steps nor answers" {
  traces: List<(Str, Str)> = [
    ("cut", "raise 1\nanswer none\n"),
    ("bare", "end\n"),
    ("whole", "raise 1\nraise 2\nend"),
  ]

  expect run("--need-end --answers cut bare whole", files: traces) == CommandResult {
    exit_code: 2,
    stdout: "step 1: none\nbare: 0 steps, no wrong answers\n"
      + "step 1: none\nstep 2: none\nwhole: 2 steps, no wrong answers\n",
    stderr: "arbiter-replay: cut: the trace has no end line\n",
  }
}

test "--need-end hides neither a wrong answer nor a missing one" {
  expect run("--need-end", input: "raise 9\nanswer 9\n") == CommandResult {
    exit_code: 1,
    stdout: """
      stdin:2: the recorded answer was wrong at step 1
      pending           0x00000000000000000000000000000200
      enabled           0x00000000000000000000000000000000
      running priority  0
      right answer      none
      recorded answer   vector 9
      why               it isn't enabled

      """,
  }

  expect run("--strict --need-end", input: each("raise 1\nend\n", "raise 1\n")) == CommandResult {
    exit_code: 2,
    stderr: "arbiter-replay: stdin:1: step 1 has no recorded answer\n",
  }
}
