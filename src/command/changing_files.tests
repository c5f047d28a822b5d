// Traces that change during their replay.
import server/scenarios { CommandResult }
import ./machine { on_machine }

with scenarios

// Runs the command on a file t that holds `text`, and gives t new contents during that step.
fn run_while_changing(
  command: Str,
  text: Str,
  step: Int,
  new_text: Str,
  keeps_time: Bool = false,
) -> CommandResult {
  var outcome = CommandResult {}
  on_machine([("t", text)], :slow_arbiter(1s), () => {
    process = scenarios.start_command(command)
    scenarios.wait(1s * step - 500ms)
    scenarios.main_host().edit_disk(disk => {
      if keeps_time {
        disk.files["t"] = copy new_text.bytes
      } else {
        disk.write_file("t", new_text)
      }
    })

    exit_code = process.wait_for_exit(1m) else panic("the replay didn't end")
    outcome = CommandResult { exit_code, stdout: process.stdout(), stderr: process.stderr() }
  })

  outcome
}

const changed_complaint = "arbiter-replay: t: the trace changed while it was being replayed\n"

type ChangedStep = Int where 1 <= it <= 3
type CommentSize = Int where 0 <= it <= 20_000

// A long comment isn't all read by the time of the change, and a short one is.
test "a trace whose size or time changes at any step gets no verdict and no end" (
  step: ChangedStep,
  old_size: CommentSize,
  new_size: CommentSize?,
  keeps_time: Bool,
) {
  steps = "raise 1\nanswer none\n".repeat(3)
  text = "{steps}end #{"a".repeat(old_size)}"
  new_text = "{steps}end #{"b".repeat(new_size else old_size)}"
  (command, stdout) = each(
    ("t only_70", "only_70: 3 steps, no wrong answers\n"),
    ("--strict t", ""),
    ("--pin t", steps[..]),
  )

  expect run_while_changing(
    command,
    text,
    step,
    new_text,
    keeps_time and new_text.size != text.size,
  ) == CommandResult { exit_code: 2, stdout, stderr: changed_complaint }
}

test "a change is reported in place of what --strict finds missing" {
  text = each("raise 1\n", "raise 1\nraise 2\n", "raise 1\nanswer none\n")
  expect run_while_changing("--strict t", text, 1, "{text}end\n")
    == CommandResult { exit_code: 2, stderr: changed_complaint }
}

test "a wrong answer or a bad line keeps its report, though its trace has changed" {
  (line, exit_code, report) = each(
    ("answer 7", 1, "t:2: the recorded answer was wrong at step 1\n"),
    ("raise 128", 2, "arbiter-replay: t:2: the vector number is past 127\n"),
  )

  outcome = run_while_changing("t", "raise 1\n{line}\n", 1, "")
  expect outcome.exit_code == exit_code and (outcome.stdout + outcome.stderr).starts_with(report)
  expect not outcome.stderr.contains("changed")
}
