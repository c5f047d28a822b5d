// The verdict on each trace, and the exit code for several.
import server/scenarios { CommandResult }
import ./machine { run, tie, tie_report }

with scenarios

const complaint_of_128 = "arbiter-replay: raises_128:2: the vector number is past 127\n"

test "the old arbiter passes, from files or standard input" {
  expect run("tie only_70") == CommandResult {
    stdout: "tie: 7 steps, no wrong answers\nonly_70: 3 steps, no wrong answers\n",
  }

  expect run("", input: "raise 1") == CommandResult { stdout: "stdin: 1 step, no wrong answers\n" }
  expect run("", input: "") == CommandResult { stdout: "stdin: 0 steps, no wrong answers\n" }
}

test "only the first wrong step is printed, with its masks" {
  expect run("tie", stand_in: :ties_go_high) == CommandResult { exit_code: 1, stdout: tie_report }
}

test "an answer that's wrong only once is the one in the report" {
  expect run("tie", stand_in: :glitch(6, 70)) == CommandResult { exit_code: 1, stdout: tie_report }
}

test "--answers prints each answer up to the wrong one" {
  answers = "step 1: none\nstep 2: none\nstep 3: vector 3\nstep 4: vector 3\nstep 5: vector 3\n"
  expect run("--answers tie", stand_in: :ties_go_high)
    == CommandResult { exit_code: 1, stdout: answers + tie_report }
}

test "a call that's stopped from outside leaves its trace unchecked, at any step" {
  step = each(1..=4)
  text = "raise 1\n".repeat(step - 1) + "running 99\nraise 2\n"
  expect run("cut only_70", files: [("cut", text)], stand_in: :short_of_memory) == CommandResult {
    exit_code: 2,
    stdout: "only_70: 3 steps, no wrong answers\n",
    stderr: "arbiter-replay: cut:{step}: step {step} couldn't be checked. "
      + "The machine may be short of memory or open files\n",
  }
}

test "a vector past 127 ends its trace with no verdict" {
  expect run("raises_128") == CommandResult { exit_code: 2, stderr: complaint_of_128 }
}

test "a trace that can't be read doesn't pass" {
  expect run("x")
    == CommandResult { exit_code: 2, stderr: "arbiter-replay: \"x\": no such file or folder\n" }
}

test "a trace's name can't add a line to its verdict, or write over it" {
  (control, escaped) = each(("\n", `\x0a`), ("\r", `\x0d`), ("\u{1b}", `\x1b`))
  outcome = run(
    "'good{control}' '{control}tie'",
    files: [("good{control}", ""), ("{control}tie", tie)],
    stand_in: :ties_go_high,
  )
  expect outcome == CommandResult {
    exit_code: 1,
    stdout: "good{escaped}: 0 steps, no wrong answers\n{escaped}{tie_report}",
  }
}

// If `only_70` went on from where `tie` stopped, it would have a tie too.
test "each trace starts from reset, and a good one doesn't hide a wrong one" {
  expect run("tie only_70", stand_in: :ties_go_high)
    == CommandResult { exit_code: 1, stdout: tie_report + "only_70: 3 steps, no wrong answers\n" }
}

test "a rejected trace doesn't stop the next from being checked" {
  expect run("raises_128 tie", stand_in: :ties_go_high)
    == CommandResult { exit_code: 2, stdout: tie_report, stderr: complaint_of_128 }
}

test "a rejected trace after a wrong one still gives exit code 2" {
  expect run("tie raises_128", stand_in: :ties_go_high)
    == CommandResult { exit_code: 2, stdout: tie_report, stderr: complaint_of_128 }
}

test "a trace that can't be read stops no other, and outweighs a wrong answer" {
  traces: List<(Str, Str)> = [("wrong", "enable 64\nanswer 64\n"), ("idle", "# nothing yet\n")]
  expect run("wrong missing idle", files: traces) == CommandResult {
    exit_code: 2,
    stdout: """
      wrong:2: the recorded answer was wrong at step 1
      pending           0x00000000000000000000000000000000
      enabled           0x00000000000000010000000000000000
      running priority  0
      right answer      none
      recorded answer   vector 64
      why               it isn't pending
      idle: 0 steps, no wrong answers

      """,
    stderr: "arbiter-replay: \"missing\": no such file or folder\n",
  }
}
