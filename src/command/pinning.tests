// What --pin writes, and when it is refused.
import server/scenarios { CommandResult }
import ./machine { run, tie_report }

with scenarios

test "--pin writes each step plainly, with the arbiter's answer and none of the input's" {
  input =
    "# boot\r\npriority  007 +03\r\n\r\nenable\t7\r\nraise 7 # uart\r\nanswer 7\r\nanswer 7\r\n"
      + "running -02\r\nrunning 3\r\n"

  expect run("--pin", input: input) == CommandResult {
    stdout: "priority 7 3\nanswer none\nenable 7\nanswer none\nraise 7\nanswer 7\n"
      + "running -2\nanswer 7\nrunning 3\nanswer none\nend\n",
    stderr: "stdin: 5 steps, 2 recorded answers, no wrong answers\n",
  }
}

test "--pin keeps a run on one line, and writes a run of one as its vector" {
  input = "priority  008+:04 +2  # the serial ports\nenable 8+:4\nraise 010+:01\nraise 9+:2\n"
  expect run("--pin", input: input) == CommandResult {
    stdout: "priority 8+:4 2\nanswer none\nenable 8+:4\nanswer none\nraise 10\nanswer 10\n"
      + "raise 9+:2\nanswer 9\nend\n",
    stderr: "stdin: 4 steps, no wrong answers\n",
  }
}

test "a finished pin passes --strict, and pins to itself" {
  pinned = "running -1\nanswer none\nenable 63+:2\nanswer none\nraise 64\nanswer 64\n"
    + "raise 63\nanswer 63\nend\n"
  expect run("--pin --strict pinned", files: [("pinned", pinned)]) == CommandResult {
    stdout: pinned,
    stderr: "pinned: 4 steps, 4 recorded answers, no wrong answers\n",
  }
}

test "a trace with no steps isn't pinned" {
  text = each("", "# idle\nanswer none\nend\n")
  expect run("--pin t", files: [("t", text)])
    == CommandResult { exit_code: 2, stderr: "arbiter-replay: t: the trace has no steps\n" }

  expect run("--pin", input: text)
    == CommandResult { exit_code: 2, stderr: "arbiter-replay: stdin: the trace has no steps\n" }
}

test "a wrong recorded answer leaves a pin unfinished" {
  log = "running -1\nenable 9\nraise 9\nanswer none\nclear 9\nend\n"
  expect run("--pin t", files: [("t", log)]) == CommandResult {
    exit_code: 1,
    stdout: "running -1\nanswer none\nenable 9\nanswer none\nraise 9\nanswer 9\n",
    stderr: """
      t:4: the recorded answer was wrong at step 3
      pending           0x00000000000000000000000000000200
      enabled           0x00000000000000000000000000000200
      running priority  -1
      requested         vector 9 at priority 0
      right answer      vector 9
      recorded answer   none
      why               a vector is eligible

      """,
  }
}

test "the step where the arbiter is wrong isn't pinned" {
  expect run("--pin tie", stand_in: :ties_go_high) == CommandResult {
    exit_code: 1,
    stdout: "priority 3 1\nanswer none\nenable 3\nanswer none\nraise 3\nanswer 3\n"
      + "priority 70 1\nanswer 3\nenable 70\nanswer 3\n",
    stderr: tie_report,
  }
}

test "a trace that's rejected or incomplete is pinned with no end" {
  (options, text, complaint) = each(
    ("--pin", "raise 1\nraise 128", "t:2: the vector number is past 127"),
    (
      "--pin",
      "raise 1\nend\nraise 2",
      "t:3: only blank lines and comments may follow the end line",
    ),
    ("--pin --strict", "raise 1\nraise 2\nend", "t:1: step 1 has no recorded answer"),
    ("--pin --strict", "raise 1\nanswer none", "t: the trace has no end line"),
  )

  expect run("{options} t", files: [("t", text)]) == CommandResult {
    exit_code: 2,
    stdout: "raise 1\nanswer none\n",
    stderr: "arbiter-replay: {complaint}\n",
  }
}

test "under --need-end, a trace that's cut short keeps its pinned steps and gets no end" {
  expect run("--pin --need-end", input: "running -1\nenable 0+:12") == CommandResult {
    exit_code: 2,
    stdout: "running -1\nanswer none\nenable 0+:12\nanswer none\n",
    stderr: "arbiter-replay: stdin: the trace has no end line\n",
  }

  whole = "running -1\nenable 0+:128\nraise 127\nend\n# saved\n"
  expect run("--pin --need-end", input: whole) == CommandResult {
    stdout: "running -1\nanswer none\nenable 0+:128\nanswer none\nraise 127\nanswer 127\nend\n",
    stderr: "stdin: 3 steps, no wrong answers\n",
  }

  expect run("--pin --need-end", input: "")
    == CommandResult { exit_code: 2, stderr: "arbiter-replay: stdin: the trace has no end line\n" }
}

test "under --need-end, a trace that's cut anywhere isn't a finished pin" {
  text = "running -1\nenable 0+:128 # to the end\nraise 127\nend"
  outcome = run("--pin --need-end t", files: [("t", text[..each(0..text.size)])])
  expect outcome.exit_code == 2 and not outcome.stdout.lines().has("end")
}

test "--pin is refused with --answers or several traces" {
  (command, complaint) = each(
    ("--pin a b", "--pin takes just one trace"),
    ("a a --pin", "--pin takes just one trace"),
    ("--pin --answers a", "--pin can't be used with --answers"),
    ("--answers --pin", "--pin can't be used with --answers"),
  )

  expect run(command, files: [("a", "raise 1\n"), ("b", "raise 2\n")])
    == CommandResult { exit_code: 2, stderr: "arbiter-replay: {complaint} (see --help)\n" }
}

test "--pin with --answers replays nothing from standard input" {
  expect run("--pin --answers", input: "raise 1\n") == CommandResult {
    exit_code: 2,
    stderr: "arbiter-replay: --pin can't be used with --answers (see --help)\n",
  }
}
