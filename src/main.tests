// These tests run the whole command.
import server/scenarios { CommandResult }
import ./command/machine { on_machine, run, tie, tie_report }

with scenarios

const complaint_of_128 = "arbiter-replay: raises_128:2: the vector number is past 127\n"

test "the old arbiter passes, from files or standard input" {
  expect run("tie only_70") == CommandResult {
    stdout: "tie: 7 steps, no wrong answers\nonly_70: 3 steps, no wrong answers\n",
  }

  expect run("", input: "raise 1") == CommandResult { stdout: "stdin: 1 step, no wrong answers\n" }
  expect run("", input: "") == CommandResult { stdout: "stdin: 0 steps, no wrong answers\n" }
}

test "only the first wrong step is printed, with its masks" {
  expect run("tie", stand_in: :ties_go_high) == CommandResult { exit_code: 1, stdout: tie_report }
}

test "an answer that's wrong only once is the one in the report" {
  expect run("tie", stand_in: :glitch(6, 70)) == CommandResult { exit_code: 1, stdout: tie_report }
}

test "a call that's stopped from outside leaves its trace unchecked, at any step" {
  step = each(1..=4)
  text = "raise 1\n".repeat(step - 1) + "running 99\nraise 2\n"
  expect run("cut only_70", files: [("cut", text)], stand_in: :short_of_memory) == CommandResult {
    exit_code: 2,
    stdout: "only_70: 3 steps, no wrong answers\n",
    stderr: "arbiter-replay: cut:{step}: step {step} couldn't be checked. "
      + "The machine may be short of memory or open files\n",
  }
}

// If `only_70` went on from where `tie` stopped, it would have a tie too.
test "each trace starts from reset, and a good one doesn't hide a wrong one" {
  expect run("tie only_70", stand_in: :ties_go_high)
    == CommandResult { exit_code: 1, stdout: tie_report + "only_70: 3 steps, no wrong answers\n" }
}

test "a vector past 127 ends its trace with no verdict" {
  expect run("raises_128") == CommandResult { exit_code: 2, stderr: complaint_of_128 }
}

test "a rejected trace doesn't stop the next from being checked" {
  expect run("raises_128 tie", stand_in: :ties_go_high)
    == CommandResult { exit_code: 2, stdout: tie_report, stderr: complaint_of_128 }
}

test "a rejected trace after a wrong one still gives exit code 2" {
  expect run("tie raises_128", stand_in: :ties_go_high)
    == CommandResult { exit_code: 2, stdout: tie_report, stderr: complaint_of_128 }
}

test "lines are counted however they end, and however long they are" {
  ending = each("\n", "\r\n")
  start = each("", "\u{feff}")
  long_comment = "raise 1 #{" ".repeat(200_000)}raise 128"
  input = start + ["raise 0", "", long_comment, "# note", "raise 128"].join(ending)
  expect run("--answers", input: input) == CommandResult {
    exit_code: 2,
    stdout: "step 1: none\nstep 2: none\n",
    stderr: "arbiter-replay: stdin:5: the vector number is past 127\n",
  }
}

test "a trace whose lines end in CR alone doesn't pass as one long comment" {
  expect run("", input: "# boot\rraise 1\rraise 128\r") == CommandResult {
    exit_code: 2,
    stderr: "arbiter-replay: stdin:1: a line has to end with LF or CR LF, and not CR alone\n",
  }
}

test "a CR alone is rejected at its line, and the next trace may have a byte-order mark" {
  traces: List<(Str, Str)> = [
    ("cr", "raise 1\n# boot\rraise 2\n"),
    ("marked", "\u{feff}raise 1\r\n"),
  ]
  expect run("cr marked", files: traces) == CommandResult {
    exit_code: 2,
    stdout: "marked: 1 step, no wrong answers\n",
    stderr: "arbiter-replay: cr:2: a line has to end with LF or CR LF, and not CR alone\n",
  }
}

test "a priority may be any signed 64-bit number, and no larger" {
  input = """
    running -9223372036854775808
    priority 127 -9223372036854775807
    enable 127
    raise 127
    priority 127 9223372036854775807
    running 9223372036854775807
    running 9223372036854775808

    """

  expect run("--answers", input: input) == CommandResult {
    exit_code: 2,
    stdout: "step 1: none\nstep 2: none\nstep 3: none\nstep 4: vector 127\nstep 5: vector 127\n"
      + "step 6: none\n",
    stderr: "arbiter-replay: stdin:7: "
      + "a priority is a decimal number that fits in a signed 64-bit integer\n",
  }
}

test "a trace's name can't add a line to its verdict, or write over it" {
  (control, escaped) = each(("\n", `\x0a`), ("\r", `\x0d`), ("\u{1b}", `\x1b`))
  outcome = run(
    "'good{control}' '{control}tie'",
    files: [("good{control}", ""), ("{control}tie", tie)],
    stand_in: :ties_go_high,
  )
  expect outcome == CommandResult {
    exit_code: 1,
    stdout: "good{escaped}: 0 steps, no wrong answers\n{escaped}{tie_report}",
  }
}

test "a trace that can't be read doesn't pass" {
  expect run("x")
    == CommandResult { exit_code: 2, stderr: "arbiter-replay: \"x\": no such file or folder\n" }
}

test "a trace that can't be read stops no other, and outweighs a wrong answer" {
  traces: List<(Str, Str)> = [("wrong", "enable 64\nanswer 64\n"), ("idle", "# nothing yet\n")]
  expect run("wrong missing idle", files: traces) == CommandResult {
    exit_code: 2,
    stdout: """
      wrong:2: the recorded answer was wrong at step 1
      pending           0x00000000000000000000000000000000
      enabled           0x00000000000000010000000000000000
      running priority  0
      right answer      none
      recorded answer   vector 64
      why               it isn't pending
      idle: 0 steps, no wrong answers

      """,
    stderr: "arbiter-replay: \"missing\": no such file or folder\n",
  }
}

test "--answers prints each answer up to the wrong one" {
  answers = "step 1: none\nstep 2: none\nstep 3: vector 3\nstep 4: vector 3\nstep 5: vector 3\n"
  expect run("--answers tie", stand_in: :ties_go_high)
    == CommandResult { exit_code: 1, stdout: answers + tie_report }
}

test "recorded answers are counted, and --answers lists only steps" {
  input = """
    answer none
    priority 5 2
    enable 5
    raise 5
    answer 5
    answer 005 # asked twice
    running 2
    answer none
    end

    # done
    """

  expect run("--answers", input: input) == CommandResult {
    stdout: "step 1: none\nstep 2: none\nstep 3: vector 5\nstep 4: none\n"
      + "stdin: 4 steps, 4 recorded answers, no wrong answers\n",
  }
}

test "a wrong recorded answer ends its trace, and is reported at its own line" {
  log = """
    # the replacement
    priority 3 1
    priority 70 1
    enable 3
    enable 70
    raise 70
    answer 70
    raise 3
    answer 70
    raise 200
    """

  expect run("new.trace", files: [("new.trace", log)]) == CommandResult {
    exit_code: 1,
    stdout: """
      new.trace:9: the recorded answer was wrong at step 6
      pending           0x00000000000000400000000000000008
      enabled           0x00000000000000400000000000000008
      running priority  0
      requested         vector 3 at priority 1
      requested         vector 70 at priority 1
      right answer      vector 3
      recorded answer   vector 70
      why               a tie goes to the lowest vector

      """,
  }
}

test "each other reason is reported, and each trace starts afresh" {
  traces: List<(Str, Str)> = [
    ("a", "answer 0\n"),
    ("b", "raise 127\nanswer 127\n"),
    ("c", "priority 1 4\nenable 1\nraise 1\nrunning 4\nanswer 1\n"),
    (
      "d",
      "running -1\nenable 0\nenable 1\nenable 64\nraise 0\nraise 1\nraise 64\n"
        + "priority 64 1\nanswer 1\n",
    ),
    ("e", "running -1\nenable 0\nraise 0\nanswer 0\nanswer none\n"),
    ("f", "raise 0\nanswer none\n"),
  ]

  expect run("a b c d e f", files: traces) == CommandResult {
    exit_code: 1,
    stdout: """
      a:1: the recorded answer was wrong at step 0
      pending           0x00000000000000000000000000000000
      enabled           0x00000000000000000000000000000000
      running priority  0
      right answer      none
      recorded answer   vector 0
      why               it isn't pending
      b:2: the recorded answer was wrong at step 1
      pending           0x80000000000000000000000000000000
      enabled           0x00000000000000000000000000000000
      running priority  0
      right answer      none
      recorded answer   vector 127
      why               it isn't enabled
      c:5: the recorded answer was wrong at step 4
      pending           0x00000000000000000000000000000002
      enabled           0x00000000000000000000000000000002
      running priority  4
      requested         vector 1 at priority 4
      right answer      none
      recorded answer   vector 1
      why               it isn't above the running priority
      d:9: the recorded answer was wrong at step 8
      pending           0x00000000000000010000000000000003
      enabled           0x00000000000000010000000000000003
      running priority  -1
      requested         vector 0 at priority 0
      requested         vector 1 at priority 0
      requested         vector 64 at priority 1
      right answer      vector 64
      recorded answer   vector 1
      why               an eligible vector has a higher priority
      e:5: the recorded answer was wrong at step 3
      pending           0x00000000000000000000000000000001
      enabled           0x00000000000000000000000000000001
      running priority  -1
      requested         vector 0 at priority 0
      right answer      vector 0
      recorded answer   none
      why               a vector is eligible
      f: 1 step, 1 recorded answer, no wrong answers

      """,
  }
}

test "an arbiter that's wrong is reported before the answer recorded for that step" {
  log = tie.replace("raise 5", each("answer 3", "answer 70"))
  expect run("log", files: [("log", log)], stand_in: :ties_go_high)
    == CommandResult { exit_code: 1, stdout: tie_report.replace("tie:", "log:") }
}

test "an answer past 127 is rejected, and so is one after the end" {
  traces: List<(Str, Str)> = [
    ("wrap", "priority 5 1\nenable 5\nraise 5\nanswer 133\n"),
    ("late", "raise 1\nend\nanswer none\n"),
    ("plain", "raise 1\nend\n"),
  ]

  expect run("wrap late plain", files: traces) == CommandResult {
    exit_code: 2,
    stdout: "plain: 1 step, no wrong answers\n",
    stderr: "arbiter-replay: wrap:4: the vector number is past 127\n"
      + "arbiter-replay: late:3: only blank lines and comments may follow the end line\n",
  }
}

test "the complaint about an unknown line lists every kind" {
  expect run("t", files: [("t", "take 5")]) == CommandResult {
    exit_code: 2,
    stderr: "arbiter-replay: t:1: expected raise V, clear V, enable V, disable V, priority V P, "
      + "running P, answer V, answer none or end\n",
  }
}

test "--strict stops at a step with no answer, and passes only a complete trace" {
  traces: List<(Str, Str)> = [
    ("gap", "raise 1\nanswer none\nenable 1\n# lost\npriority 1 1\nanswer 1\nend\n"),
    ("cut", "raise 1\nanswer none\n"),
    ("bare", "answer none\nend\n"),
    ("whole", "raise 1\nanswer none\nend"),
  ]

  expect run("--strict --answers gap cut bare whole", files: traces) == CommandResult {
    exit_code: 2,
    stdout: "step 1: none\nstep 2: none\nstep 1: none\nstep 1: none\n"
      + "whole: 1 step, 1 recorded answer, no wrong answers\n",
    stderr: "arbiter-replay: gap:3: step 2 has no recorded answer\n"
      + "arbiter-replay: cut: the trace has no end line\n"
      + "arbiter-replay: bare: the trace has no steps\n",
  }
}

test "--strict gives the first complaint that applies" {
  (text, complaint) = each(
    ("", "t: the trace has no end line"),
    ("end", "t: the trace has no steps"),
    ("\nraise 1\n# lost\n", "t:2: step 1 has no recorded answer"),
    ("raise 1\nend\nanswer none", "t:1: step 1 has no recorded answer"),
    ("raise 1\nraise 128", "t:2: the vector number is past 127"),
    // An earlier step's spare answer doesn't make up for a missing one.
    ("answer none\nraise 1\nend", "t:2: step 1 has no recorded answer"),
    ("raise 1\nanswer none\nanswer none\nraise 2\nend", "t:4: step 2 has no recorded answer"),
  )

  expect run("--strict t", files: [("t", text)])
    == CommandResult { exit_code: 2, stderr: "arbiter-replay: {complaint}\n" }
}

test "a log that's cut short anywhere doesn't pass --strict" {
  log = "running -1\nanswer none\nenable 12\nanswer none\nraise 12\nanswer 12\nend"
  size = each(0..log.size)
  outcome = run("--strict t", files: [("t", log[..size])])

  // What's left of `answer 12` can be a wrong answer.
  if log[..size].ends_with("answer 1") {
    expect outcome.exit_code == 1
    expect outcome.stdout.starts_with("t:6: the recorded answer was wrong at step 3\n")
  } else {
    expect outcome.exit_code == 2 and outcome.stdout == ""
  }
}

test "under --strict, what's left of a cut answer is judged before the end is missed" {
  input = "running -1\nanswer none\nenable 127\nanswer none\nraise 127\nanswer 12"
  expect run("--strict", input: input) == CommandResult {
    exit_code: 1,
    stdout: """
      stdin:6: the recorded answer was wrong at step 3
      pending           0x80000000000000000000000000000000
      enabled           0x80000000000000000000000000000000
      running priority  -1
      requested         vector 127 at priority 0
      right answer      vector 127
      recorded answer   vector 12
      why               it isn't pending

      """,
  }
}

test "under --strict, a bad line after an unanswered step gets its own complaint" {
  expect run("--strict", input: "raise 1\nraise 18446744073709551621\nend\n") == CommandResult {
    exit_code: 2,
    stderr: "arbiter-replay: stdin:2: the vector number is past 127\n",
  }
}

test "--pin writes each step plainly, with the arbiter's answer and none of the input's" {
  input =
    "# boot\r\npriority  007 +03\r\n\r\nenable\t7\r\nraise 7 # uart\r\nanswer 7\r\nanswer 7\r\n"
      + "running -02\r\nrunning 3\r\n"

  expect run("--pin", input: input) == CommandResult {
    stdout: "priority 7 3\nanswer none\nenable 7\nanswer none\nraise 7\nanswer 7\n"
      + "running -2\nanswer 7\nrunning 3\nanswer none\nend\n",
    stderr: "stdin: 5 steps, 2 recorded answers, no wrong answers\n",
  }
}

test "a finished pin passes --strict, and pins to itself" {
  pinned = "running -1\nanswer none\nenable 63+:2\nanswer none\nraise 64\nanswer 64\n"
    + "raise 63\nanswer 63\nend\n"
  expect run("--pin --strict pinned", files: [("pinned", pinned)]) == CommandResult {
    stdout: pinned,
    stderr: "pinned: 4 steps, 4 recorded answers, no wrong answers\n",
  }
}

test "a trace with no steps isn't pinned" {
  text = each("", "# idle\nanswer none\nend\n")
  expect run("--pin t", files: [("t", text)])
    == CommandResult { exit_code: 2, stderr: "arbiter-replay: t: the trace has no steps\n" }

  expect run("--pin", input: text)
    == CommandResult { exit_code: 2, stderr: "arbiter-replay: stdin: the trace has no steps\n" }
}

test "a wrong recorded answer leaves a pin unfinished" {
  log = "running -1\nenable 9\nraise 9\nanswer none\nclear 9\nend\n"
  expect run("--pin t", files: [("t", log)]) == CommandResult {
    exit_code: 1,
    stdout: "running -1\nanswer none\nenable 9\nanswer none\nraise 9\nanswer 9\n",
    stderr: """
      t:4: the recorded answer was wrong at step 3
      pending           0x00000000000000000000000000000200
      enabled           0x00000000000000000000000000000200
      running priority  -1
      requested         vector 9 at priority 0
      right answer      vector 9
      recorded answer   none
      why               a vector is eligible

      """,
  }
}

test "the step where the arbiter is wrong isn't pinned" {
  expect run("--pin tie", stand_in: :ties_go_high) == CommandResult {
    exit_code: 1,
    stdout: "priority 3 1\nanswer none\nenable 3\nanswer none\nraise 3\nanswer 3\n"
      + "priority 70 1\nanswer 3\nenable 70\nanswer 3\n",
    stderr: tie_report,
  }
}

test "a trace that's rejected or incomplete is pinned with no end" {
  (options, text, complaint) = each(
    ("--pin", "raise 1\nraise 128", "t:2: the vector number is past 127"),
    (
      "--pin",
      "raise 1\nend\nraise 2",
      "t:3: only blank lines and comments may follow the end line",
    ),
    ("--pin --strict", "raise 1\nraise 2\nend", "t:1: step 1 has no recorded answer"),
    ("--pin --strict", "raise 1\nanswer none", "t: the trace has no end line"),
  )

  expect run("{options} t", files: [("t", text)]) == CommandResult {
    exit_code: 2,
    stdout: "raise 1\nanswer none\n",
    stderr: "arbiter-replay: {complaint}\n",
  }
}

test "--pin is refused with --answers or several traces" {
  (command, complaint) = each(
    ("--pin a b", "--pin takes just one trace"),
    ("a a --pin", "--pin takes just one trace"),
    ("--pin --answers a", "--pin can't be used with --answers"),
    ("--answers --pin", "--pin can't be used with --answers"),
  )

  expect run(command, files: [("a", "raise 1\n"), ("b", "raise 2\n")])
    == CommandResult { exit_code: 2, stderr: "arbiter-replay: {complaint} (see --help)\n" }
}

test "--pin with --answers replays nothing from standard input" {
  expect run("--pin --answers", input: "raise 1\n") == CommandResult {
    exit_code: 2,
    stderr: "arbiter-replay: --pin can't be used with --answers (see --help)\n",
  }
}

test "under --need-end, a trace that's cut short keeps its pinned steps and gets no end" {
  expect run("--pin --need-end", input: "running -1\nenable 0+:12") == CommandResult {
    exit_code: 2,
    stdout: "running -1\nanswer none\nenable 0+:12\nanswer none\n",
    stderr: "arbiter-replay: stdin: the trace has no end line\n",
  }

  whole = "running -1\nenable 0+:128\nraise 127\nend\n# saved\n"
  expect run("--pin --need-end", input: whole) == CommandResult {
    stdout: "running -1\nanswer none\nenable 0+:128\nanswer none\nraise 127\nanswer 127\nend\n",
    stderr: "stdin: 3 steps, no wrong answers\n",
  }

  expect run("--pin --need-end", input: "")
    == CommandResult { exit_code: 2, stderr: "arbiter-replay: stdin: the trace has no end line\n" }
}

test "under --need-end, a trace that's cut anywhere isn't a finished pin" {
  text = "running -1\nenable 0+:128 # to the end\nraise 127\nend"
  outcome = run("--pin --need-end t", files: [("t", text[..each(0..text.size)])])
  expect outcome.exit_code == 2 and not outcome.stdout.lines().has("end")
}

test "--need-end asks for neither steps nor answers" {
  traces: List<(Str, Str)> = [
    ("cut", "raise 1\nanswer none\n"),
    ("bare", "end\n"),
    ("whole", "raise 1\nraise 2\nend"),
  ]

  expect run("--need-end --answers cut bare whole", files: traces) == CommandResult {
    exit_code: 2,
    stdout: "step 1: none\nbare: 0 steps, no wrong answers\n"
      + "step 1: none\nstep 2: none\nwhole: 2 steps, no wrong answers\n",
    stderr: "arbiter-replay: cut: the trace has no end line\n",
  }
}

test "--need-end hides neither a wrong answer nor a missing one" {
  expect run("--need-end", input: "raise 9\nanswer 9\n") == CommandResult {
    exit_code: 1,
    stdout: """
      stdin:2: the recorded answer was wrong at step 1
      pending           0x00000000000000000000000000000200
      enabled           0x00000000000000000000000000000000
      running priority  0
      right answer      none
      recorded answer   vector 9
      why               it isn't enabled

      """,
  }

  expect run("--strict --need-end", input: each("raise 1\nend\n", "raise 1\n")) == CommandResult {
    exit_code: 2,
    stderr: "arbiter-replay: stdin:1: step 1 has no recorded answer\n",
  }
}

test "a line with a run is one step" {
  input = "priority 8+:4 3\nenable 8+:4\nraise 7+:6\nclear 8+:3\ndisable 11+:1\n"
  expect run("--answers", input: input) == CommandResult {
    stdout: "step 1: none\nstep 2: none\nstep 3: vector 8\nstep 4: vector 11\nstep 5: none\n"
      + "stdin: 5 steps, no wrong answers\n",
  }
}

test "a run may cover the whole chip, or cross the middle of a mask" {
  input = """
    priority 0+:128 1
    enable 0+:128
    raise 60+:8
    clear 60+:4
    priority 66+:2 2
    disable 63+:4
    running 2
    """

  expect run("--answers", input: input) == CommandResult {
    stdout: "step 1: none\nstep 2: none\nstep 3: vector 60\nstep 4: vector 64\n"
      + "step 5: vector 66\nstep 6: vector 67\nstep 7: none\nstdin: 7 steps, no wrong answers\n",
  }
}

test "--strict wants one recorded answer for a run" {
  log = "priority 16+:8 2\nanswer none\nraise 16+:8\nanswer none\nenable 20+:4\nanswer 20\nend\n"
  expect run("--strict log", files: [("log", log)])
    == CommandResult { stdout: "log: 3 steps, 3 recorded answers, no wrong answers\n" }
}

test "a report lists each vector of a run" {
  log = "priority 62+:3 1\nenable 62+:3\nraise 62+:3\nanswer 64\n"
  expect run("log", files: [("log", log)]) == CommandResult {
    exit_code: 1,
    stdout: """
      log:4: the recorded answer was wrong at step 3
      pending           0x0000000000000001c000000000000000
      enabled           0x0000000000000001c000000000000000
      running priority  0
      requested         vector 62 at priority 1
      requested         vector 63 at priority 1
      requested         vector 64 at priority 1
      right answer      vector 62
      recorded answer   vector 64
      why               a tie goes to the lowest vector

      """,
  }
}

test "--pin keeps a run on one line, and writes a run of one as its vector" {
  input = "priority  008+:04 +2  # the serial ports\nenable 8+:4\nraise 010+:01\nraise 9+:2\n"
  expect run("--pin", input: input) == CommandResult {
    stdout: "priority 8+:4 2\nanswer none\nenable 8+:4\nanswer none\nraise 10\nanswer 10\n"
      + "raise 9+:2\nanswer 9\nend\n",
    stderr: "stdin: 4 steps, no wrong answers\n",
  }
}

const run_complaint = "a run is V+:N, where N is a decimal number that's at least 1"

test "a run that's empty, or that goes past 127, ends its trace with no verdict" {
  (vectors, complaint) = each(("8+:0", run_complaint), ("126+:3", "the run goes past vector 127"))
  expect run("--answers", input: "enable 8+:4\nraise {vectors}\n") == CommandResult {
    exit_code: 2,
    stdout: "step 1: none\n",
    stderr: "arbiter-replay: stdin:2: {complaint}\n",
  }
}

test "a run may end at vector 127, but one that goes further is rejected whole" {
  input = "running -1\nenable 126+:2\nraise 126+:2\nclear 126+:3\nclear 126\n"
  expect run("--answers", input: input) == CommandResult {
    exit_code: 2,
    stdout: "step 1: none\nstep 2: none\nstep 3: vector 126\n",
    stderr: "arbiter-replay: stdin:4: the run goes past vector 127\n",
  }
}

test "a run that's miswritten is rejected like any bad line" {
  traces: List<(Str, Str)> = [
    ("a", "raise 8+:\n"),
    ("b", "raise 8 +:4\n"),
    ("c", "raise 8+:+4\n"),
    ("d", "raise 8+:4\n"),
  ]

  expect run("a b c d", files: traces) == CommandResult {
    exit_code: 2,
    stdout: "d: 1 step, no wrong answers\n",
    stderr: "arbiter-replay: a:1: {run_complaint}\n"
      + "arbiter-replay: b:1: expected raise V, clear V, enable V, disable V, priority V P, "
      + "running P, answer V, answer none or end\n"
      + "arbiter-replay: c:1: {run_complaint}\n",
  }
}

test "a recorded answer can't be a run, even a run of the right vector alone" {
  expect run("", input: "priority 5 1\nenable 5\nraise 5\nanswer 5+:1\n") == CommandResult {
    exit_code: 2,
    stderr: "arbiter-replay: stdin:4: a vector is a decimal number from 0 to 127\n",
  }
}

// Runs the command on a file t that holds `text`, and gives t new contents during that step.
fn run_while_changing(
  command: Str,
  text: Str,
  step: Int,
  new_text: Str,
  keeps_time: Bool = false,
) -> CommandResult {
  var outcome = CommandResult {}
  on_machine([("t", text)], :slow_arbiter(1s), () => {
    process = scenarios.start_command(command)
    scenarios.wait(1s * step - 500ms)
    scenarios.main_host().edit_disk(disk => {
      if keeps_time {
        disk.files["t"] = copy new_text.bytes
      } else {
        disk.write_file("t", new_text)
      }
    })

    exit_code = process.wait_for_exit(1m) else panic("the replay didn't end")
    outcome = CommandResult { exit_code, stdout: process.stdout(), stderr: process.stderr() }
  })

  outcome
}

const changed_complaint = "arbiter-replay: t: the trace changed while it was being replayed\n"

type ChangedStep = Int where 1 <= it <= 3
type CommentSize = Int where 0 <= it <= 20_000

// A long comment isn't all read by the time of the change, and a short one is.
test "a trace whose size or time changes at any step gets no verdict and no end" (
  step: ChangedStep,
  old_size: CommentSize,
  new_size: CommentSize?,
  keeps_time: Bool,
) {
  steps = "raise 1\nanswer none\n".repeat(3)
  text = "{steps}end #{"a".repeat(old_size)}"
  new_text = "{steps}end #{"b".repeat(new_size else old_size)}"
  (command, stdout) = each(
    ("t only_70", "only_70: 3 steps, no wrong answers\n"),
    ("--strict t", ""),
    ("--pin t", steps[..]),
  )

  expect run_while_changing(
    command,
    text,
    step,
    new_text,
    keeps_time and new_text.size != text.size,
  ) == CommandResult { exit_code: 2, stdout, stderr: changed_complaint }
}

test "a change is reported in place of what --strict finds missing" {
  text = each("raise 1\n", "raise 1\nraise 2\n", "raise 1\nanswer none\n")
  expect run_while_changing("--strict t", text, 1, "{text}end\n")
    == CommandResult { exit_code: 2, stderr: changed_complaint }
}

test "a wrong answer or a bad line keeps its report, though its trace has changed" {
  (line, exit_code, report) = each(
    ("answer 7", 1, "t:2: the recorded answer was wrong at step 1\n"),
    ("raise 128", 2, "arbiter-replay: t:2: the vector number is past 127\n"),
  )

  outcome = run_while_changing("t", "raise 1\n{line}\n", 1, "")
  expect outcome.exit_code == exit_code and (outcome.stdout + outcome.stderr).starts_with(report)
  expect not outcome.stderr.contains("changed")
}

test "whichever print is lost, the exit code is 101, and a pin gets no end and no verdict" {
  (command, prints) = each(
    ("only_70", 1),
    ("wrong", 1),
    ("only_70 raises_128 wrong", 2),
    ("--answers raises_128", 1),
    ("--pin only_70", 7),
    ("--pin wrong", 2),
    ("--pin raises_128", 2),
  )

  files: List<(Str, Str)> = [("wrong", "raise 1\nanswer 1\n")]
  outcome = run(command, files: files, stand_in: :loses_print(each(1..=prints)))
  expect outcome.exit_code == 101
  expect not outcome.stdout.lines().has("end") and not outcome.stderr.contains("no wrong answers")

  // The command has no further print that could be lost.
  expect run(command, files: files, stand_in: :loses_print(prints + 1)).exit_code <= 2
}
