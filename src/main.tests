// These tests run the whole command.
import server/scenarios { CommandResult }
import ./command/machine { run, tie, tie_report }

with scenarios

const complaint_of_128 = "arbiter-replay: raises_128:2: the vector number is past 127\n"

test "the old arbiter passes, from files or standard input" {
  expect run("tie only_70") == CommandResult {
    stdout: "tie: 7 steps, no wrong answers\nonly_70: 3 steps, no wrong answers\n",
  }

  expect run("", input: "raise 1") == CommandResult { stdout: "stdin: 1 step, no wrong answers\n" }
  expect run("", input: "") == CommandResult { stdout: "stdin: 0 steps, no wrong answers\n" }
}

test "only the first wrong step is printed, with its masks" {
  expect run("tie", stand_in: :ties_go_high) == CommandResult { exit_code: 1, stdout: tie_report }
}

test "an answer that's wrong only once is the one in the report" {
  expect run("tie", stand_in: :glitch(6, 70)) == CommandResult { exit_code: 1, stdout: tie_report }
}

test "a call that's stopped from outside leaves its trace unchecked, at any step" {
  step = each(1..=4)
  text = "raise 1\n".repeat(step - 1) + "running 99\nraise 2\n"
  expect run("cut only_70", files: [("cut", text)], stand_in: :short_of_memory) == CommandResult {
    exit_code: 2,
    stdout: "only_70: 3 steps, no wrong answers\n",
    stderr: "arbiter-replay: cut:{step}: step {step} couldn't be checked. "
      + "The machine may be short of memory or open files\n",
  }
}

// If `only_70` went on from where `tie` stopped, it would have a tie too.
test "each trace starts from reset, and a good one doesn't hide a wrong one" {
  expect run("tie only_70", stand_in: :ties_go_high)
    == CommandResult { exit_code: 1, stdout: tie_report + "only_70: 3 steps, no wrong answers\n" }
}

test "a vector past 127 ends its trace with no verdict" {
  expect run("raises_128") == CommandResult { exit_code: 2, stderr: complaint_of_128 }
}

test "a rejected trace doesn't stop the next from being checked" {
  expect run("raises_128 tie", stand_in: :ties_go_high)
    == CommandResult { exit_code: 2, stdout: tie_report, stderr: complaint_of_128 }
}

test "a rejected trace after a wrong one still gives exit code 2" {
  expect run("tie raises_128", stand_in: :ties_go_high)
    == CommandResult { exit_code: 2, stdout: tie_report, stderr: complaint_of_128 }
}

test "lines are counted however they end, and however long they are" {
  ending = each("\n", "\r\n")
  start = each("", "\u{feff}")
  long_comment = "raise 1 #{" ".repeat(200_000)}raise 128"
  input = start + ["raise 0", "", long_comment, "# note", "raise 128"].join(ending)
  expect run("--answers", input: input) == CommandResult {
    exit_code: 2,
    stdout: "step 1: none\nstep 2: none\n",
    stderr: "arbiter-replay: stdin:5: the vector number is past 127\n",
  }
}

test "a trace whose lines end in CR alone doesn't pass as one long comment" {
  expect run("", input: "# boot\rraise 1\rraise 128\r") == CommandResult {
    exit_code: 2,
    stderr: "arbiter-replay: stdin:1: a line has to end with LF or CR LF, and not CR alone\n",
  }
}

test "a CR alone is rejected at its line, and the next trace may have a byte-order mark" {
  traces: List<(Str, Str)> = [
    ("cr", "raise 1\n# boot\rraise 2\n"),
    ("marked", "\u{feff}raise 1\r\n"),
  ]
  expect run("cr marked", files: traces) == CommandResult {
    exit_code: 2,
    stdout: "marked: 1 step, no wrong answers\n",
    stderr: "arbiter-replay: cr:2: a line has to end with LF or CR LF, and not CR alone\n",
  }
}

test "a priority may be any signed 64-bit number, and no larger" {
  input = """
    running -9223372036854775808
    priority 127 -9223372036854775807
    enable 127
    raise 127
    priority 127 9223372036854775807
    running 9223372036854775807
    running 9223372036854775808

    """

  expect run("--answers", input: input) == CommandResult {
    exit_code: 2,
    stdout: "step 1: none\nstep 2: none\nstep 3: none\nstep 4: vector 127\nstep 5: vector 127\n"
      + "step 6: none\n",
    stderr: "arbiter-replay: stdin:7: "
      + "a priority is a decimal number that fits in a signed 64-bit integer\n",
  }
}

test "a trace's name can't add a line to its verdict, or write over it" {
  (control, escaped) = each(("\n", `\x0a`), ("\r", `\x0d`), ("\u{1b}", `\x1b`))
  outcome = run(
    "'good{control}' '{control}tie'",
    files: [("good{control}", ""), ("{control}tie", tie)],
    stand_in: :ties_go_high,
  )
  expect outcome == CommandResult {
    exit_code: 1,
    stdout: "good{escaped}: 0 steps, no wrong answers\n{escaped}{tie_report}",
  }
}

test "a trace that can't be read doesn't pass" {
  expect run("x")
    == CommandResult { exit_code: 2, stderr: "arbiter-replay: \"x\": no such file or folder\n" }
}

test "a trace that can't be read stops no other, and outweighs a wrong answer" {
  traces: List<(Str, Str)> = [("wrong", "enable 64\nanswer 64\n"), ("idle", "# nothing yet\n")]
  expect run("wrong missing idle", files: traces) == CommandResult {
    exit_code: 2,
    stdout: """
      wrong:2: the recorded answer was wrong at step 1
      pending           0x00000000000000000000000000000000
      enabled           0x00000000000000010000000000000000
      running priority  0
      right answer      none
      recorded answer   vector 64
      why               it isn't pending
      idle: 0 steps, no wrong answers

      """,
    stderr: "arbiter-replay: \"missing\": no such file or folder\n",
  }
}

test "--answers prints each answer up to the wrong one" {
  answers = "step 1: none\nstep 2: none\nstep 3: vector 3\nstep 4: vector 3\nstep 5: vector 3\n"
  expect run("--answers tie", stand_in: :ties_go_high)
    == CommandResult { exit_code: 1, stdout: answers + tie_report }
}

test "recorded answers are counted, and --answers lists only steps" {
  input = """
    answer none
    priority 5 2
    enable 5
    raise 5
    answer 5
    answer 005 # asked twice
    running 2
    answer none
    end

    # done
    """

  expect run("--answers", input: input) == CommandResult {
    stdout: "step 1: none\nstep 2: none\nstep 3: vector 5\nstep 4: none\n"
      + "stdin: 4 steps, 4 recorded answers, no wrong answers\n",
  }
}

test "a wrong recorded answer ends its trace, and is reported at its own line" {
  log = """
    # the replacement
    priority 3 1
    priority 70 1
    enable 3
    enable 70
    raise 70
    answer 70
    raise 3
    answer 70
    raise 200
    """

  expect run("new.trace", files: [("new.trace", log)]) == CommandResult {
    exit_code: 1,
    stdout: """
      new.trace:9: the recorded answer was wrong at step 6
      pending           0x00000000000000400000000000000008
      enabled           0x00000000000000400000000000000008
      running priority  0
      requested         vector 3 at priority 1
      requested         vector 70 at priority 1
      right answer      vector 3
      recorded answer   vector 70
      why               a tie goes to the lowest vector

      """,
  }
}

test "each other reason is reported, and each trace starts afresh" {
  traces: List<(Str, Str)> = [
    ("a", "answer 0\n"),
    ("b", "raise 127\nanswer 127\n"),
    ("c", "priority 1 4\nenable 1\nraise 1\nrunning 4\nanswer 1\n"),
    (
      "d",
      "running -1\nenable 0\nenable 1\nenable 64\nraise 0\nraise 1\nraise 64\n"
        + "priority 64 1\nanswer 1\n",
    ),
    ("e", "running -1\nenable 0\nraise 0\nanswer 0\nanswer none\n"),
    ("f", "raise 0\nanswer none\n"),
  ]

  expect run("a b c d e f", files: traces) == CommandResult {
    exit_code: 1,
    stdout: """
      a:1: the recorded answer was wrong at step 0
      pending           0x00000000000000000000000000000000
      enabled           0x00000000000000000000000000000000
      running priority  0
      right answer      none
      recorded answer   vector 0
      why               it isn't pending
      b:2: the recorded answer was wrong at step 1
      pending           0x80000000000000000000000000000000
      enabled           0x00000000000000000000000000000000
      running priority  0
      right answer      none
      recorded answer   vector 127
      why               it isn't enabled
      c:5: the recorded answer was wrong at step 4
      pending           0x00000000000000000000000000000002
      enabled           0x00000000000000000000000000000002
      running priority  4
      requested         vector 1 at priority 4
      right answer      none
      recorded answer   vector 1
      why               it isn't above the running priority
      d:9: the recorded answer was wrong at step 8
      pending           0x00000000000000010000000000000003
      enabled           0x00000000000000010000000000000003
      running priority  -1
      requested         vector 0 at priority 0
      requested         vector 1 at priority 0
      requested         vector 64 at priority 1
      right answer      vector 64
      recorded answer   vector 1
      why               an eligible vector has a higher priority
      e:5: the recorded answer was wrong at step 3
      pending           0x00000000000000000000000000000001
      enabled           0x00000000000000000000000000000001
      running priority  -1
      requested         vector 0 at priority 0
      right answer      vector 0
      recorded answer   none
      why               a vector is eligible
      f: 1 step, 1 recorded answer, no wrong answers

      """,
  }
}

test "an arbiter that's wrong is reported before the answer recorded for that step" {
  log = tie.replace("raise 5", each("answer 3", "answer 70"))
  expect run("log", files: [("log", log)], stand_in: :ties_go_high)
    == CommandResult { exit_code: 1, stdout: tie_report.replace("tie:", "log:") }
}

test "an answer past 127 is rejected, and so is one after the end" {
  traces: List<(Str, Str)> = [
    ("wrap", "priority 5 1\nenable 5\nraise 5\nanswer 133\n"),
    ("late", "raise 1\nend\nanswer none\n"),
    ("plain", "raise 1\nend\n"),
  ]

  expect run("wrap late plain", files: traces) == CommandResult {
    exit_code: 2,
    stdout: "plain: 1 step, no wrong answers\n",
    stderr: "arbiter-replay: wrap:4: the vector number is past 127\n"
      + "arbiter-replay: late:3: only blank lines and comments may follow the end line\n",
  }
}

test "the complaint about an unknown line lists every kind" {
  expect run("t", files: [("t", "take 5")]) == CommandResult {
    exit_code: 2,
    stderr: "arbiter-replay: t:1: expected raise V, clear V, enable V, disable V, priority V P, "
      + "running P, answer V, answer none or end\n",
  }
}

test "a line with a run is one step" {
  input = "priority 8+:4 3\nenable 8+:4\nraise 7+:6\nclear 8+:3\ndisable 11+:1\n"
  expect run("--answers", input: input) == CommandResult {
    stdout: "step 1: none\nstep 2: none\nstep 3: vector 8\nstep 4: vector 11\nstep 5: none\n"
      + "stdin: 5 steps, no wrong answers\n",
  }
}

test "a run may cover the whole chip, or cross the middle of a mask" {
  input = """
    priority 0+:128 1
    enable 0+:128
    raise 60+:8
    clear 60+:4
    priority 66+:2 2
    disable 63+:4
    running 2
    """

  expect run("--answers", input: input) == CommandResult {
    stdout: "step 1: none\nstep 2: none\nstep 3: vector 60\nstep 4: vector 64\n"
      + "step 5: vector 66\nstep 6: vector 67\nstep 7: none\nstdin: 7 steps, no wrong answers\n",
  }
}

test "a report lists each vector of a run" {
  log = "priority 62+:3 1\nenable 62+:3\nraise 62+:3\nanswer 64\n"
  expect run("log", files: [("log", log)]) == CommandResult {
    exit_code: 1,
    stdout: """
      log:4: the recorded answer was wrong at step 3
      pending           0x0000000000000001c000000000000000
      enabled           0x0000000000000001c000000000000000
      running priority  0
      requested         vector 62 at priority 1
      requested         vector 63 at priority 1
      requested         vector 64 at priority 1
      right answer      vector 62
      recorded answer   vector 64
      why               a tie goes to the lowest vector

      """,
  }
}

const run_complaint = "a run is V+:N, where N is a decimal number that's at least 1"

test "a run that's empty, or that goes past 127, ends its trace with no verdict" {
  (vectors, complaint) = each(("8+:0", run_complaint), ("126+:3", "the run goes past vector 127"))
  expect run("--answers", input: "enable 8+:4\nraise {vectors}\n") == CommandResult {
    exit_code: 2,
    stdout: "step 1: none\n",
    stderr: "arbiter-replay: stdin:2: {complaint}\n",
  }
}

test "a run may end at vector 127, but one that goes further is rejected whole" {
  input = "running -1\nenable 126+:2\nraise 126+:2\nclear 126+:3\nclear 126\n"
  expect run("--answers", input: input) == CommandResult {
    exit_code: 2,
    stdout: "step 1: none\nstep 2: none\nstep 3: vector 126\n",
    stderr: "arbiter-replay: stdin:4: the run goes past vector 127\n",
  }
}

test "a run that's miswritten is rejected like any bad line" {
  traces: List<(Str, Str)> = [
    ("a", "raise 8+:\n"),
    ("b", "raise 8 +:4\n"),
    ("c", "raise 8+:+4\n"),
    ("d", "raise 8+:4\n"),
  ]

  expect run("a b c d", files: traces) == CommandResult {
    exit_code: 2,
    stdout: "d: 1 step, no wrong answers\n",
    stderr: "arbiter-replay: a:1: {run_complaint}\n"
      + "arbiter-replay: b:1: expected raise V, clear V, enable V, disable V, priority V P, "
      + "running P, answer V, answer none or end\n"
      + "arbiter-replay: c:1: {run_complaint}\n",
  }
}

test "a recorded answer can't be a run, even a run of the right vector alone" {
  expect run("", input: "priority 5 1\nenable 5\nraise 5\nanswer 5+:1\n") == CommandResult {
    exit_code: 2,
    stderr: "arbiter-replay: stdin:4: a vector is a decimal number from 0 to 127\n",
  }
}
