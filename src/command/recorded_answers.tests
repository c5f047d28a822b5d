// The answers that a trace records.
import server/scenarios { CommandResult }
import ./machine { run, tie, tie_report }

with scenarios

test "recorded answers are counted, and --answers lists only steps" {
  input = """
    answer none
    priority 5 2
    enable 5
    raise 5
    answer 5
    answer 005 # asked twice
    running 2
    answer none
    end

    # done
    """

  expect run("--answers", input: input) == CommandResult {
    stdout: "step 1: none\nstep 2: none\nstep 3: vector 5\nstep 4: none\n"
      + "stdin: 4 steps, 4 recorded answers, no wrong answers\n",
  }
}

test "a wrong recorded answer ends its trace, and is reported at its own line" {
  log = """
    # the replacement
    priority 3 1
    priority 70 1
    enable 3
    enable 70
    raise 70
    answer 70
    raise 3
    answer 70
    raise 200
    """

  expect run("new.trace", files: [("new.trace", log)]) == CommandResult {
    exit_code: 1,
    stdout: """
      new.trace:9: the recorded answer was wrong at step 6
      pending           0x00000000000000400000000000000008
      enabled           0x00000000000000400000000000000008
      running priority  0
      requested         vector 3 at priority 1
      requested         vector 70 at priority 1
      right answer      vector 3
      recorded answer   vector 70
      why               a tie goes to the lowest vector

      """,
  }
}

test "each other reason is reported, and each trace starts afresh" {
  traces: List<(Str, Str)> = [
    ("a", "answer 0\n"),
    ("b", "raise 127\nanswer 127\n"),
    ("c", "priority 1 4\nenable 1\nraise 1\nrunning 4\nanswer 1\n"),
    (
      "d",
      "running -1\nenable 0\nenable 1\nenable 64\nraise 0\nraise 1\nraise 64\n"
        + "priority 64 1\nanswer 1\n",
    ),
    ("e", "running -1\nenable 0\nraise 0\nanswer 0\nanswer none\n"),
    ("f", "raise 0\nanswer none\n"),
  ]

  expect run("a b c d e f", files: traces) == CommandResult {
    exit_code: 1,
    stdout: """
      a:1: the recorded answer was wrong at step 0
      pending           0x00000000000000000000000000000000
      enabled           0x00000000000000000000000000000000
      running priority  0
      right answer      none
      recorded answer   vector 0
      why               it isn't pending
      b:2: the recorded answer was wrong at step 1
      pending           0x80000000000000000000000000000000
      enabled           0x00000000000000000000000000000000
      running priority  0
      right answer      none
      recorded answer   vector 127
      why               it isn't enabled
      c:5: the recorded answer was wrong at step 4
      pending           0x00000000000000000000000000000002
      enabled           0x00000000000000000000000000000002
      running priority  4
      requested         vector 1 at priority 4
      right answer      none
      recorded answer   vector 1
      why               it isn't above the running priority
      d:9: the recorded answer was wrong at step 8
      pending           0x00000000000000010000000000000003
      enabled           0x00000000000000010000000000000003
      running priority  -1
      requested         vector 0 at priority 0
      requested         vector 1 at priority 0
      requested         vector 64 at priority 1
      right answer      vector 64
      recorded answer   vector 1
      why               an eligible vector has a higher priority
      e:5: the recorded answer was wrong at step 3
      pending           0x00000000000000000000000000000001
      enabled           0x00000000000000000000000000000001
      running priority  -1
      requested         vector 0 at priority 0
      right answer      vector 0
      recorded answer   none
      why               a vector is eligible
      f: 1 step, 1 recorded answer, no wrong answers

      """,
  }
}

test "an arbiter that's wrong is reported before the answer recorded for that step" {
  log = tie.replace("raise 5", each("answer 3", "answer 70"))
  expect run("log", files: [("log", log)], stand_in: :ties_go_high)
    == CommandResult { exit_code: 1, stdout: tie_report.replace("tie:", "log:") }
}

test "an answer past 127 is rejected, and so is one after the end" {
  traces: List<(Str, Str)> = [
    ("wrap", "priority 5 1\nenable 5\nraise 5\nanswer 133\n"),
    ("late", "raise 1\nend\nanswer none\n"),
    ("plain", "raise 1\nend\n"),
  ]

  expect run("wrap late plain", files: traces) == CommandResult {
    exit_code: 2,
    stdout: "plain: 1 step, no wrong answers\n",
    stderr: "arbiter-replay: wrap:4: the vector number is past 127\n"
      + "arbiter-replay: late:3: only blank lines and comments may follow the end line\n",
  }
}
