// Standard output that can't be written.
import server/scenarios
import ./machine { run }

with scenarios

test "whichever print is lost, the exit code is 101, and a pin gets no end and no verdict" {
  (command, prints) = each(
    ("only_70", 1),
    ("wrong", 1),
    ("only_70 raises_128 wrong", 2),
    ("--answers raises_128", 1),
    ("--pin only_70", 7),
    ("--pin wrong", 2),
    ("--pin raises_128", 2),
  )

  files: List<(Str, Str)> = [("wrong", "raise 1\nanswer 1\n")]
  outcome = run(command, files: files, stand_in: :loses_print(each(1..=prints)))
  expect outcome.exit_code == 101
  expect not outcome.stdout.lines().has("end") and not outcome.stderr.contains("no wrong answers")

  // The command has no further print that could be lost.
  expect run(command, files: files, stand_in: :loses_print(prints + 1)).exit_code <= 2
}
