// Generated traces and logs, compared with the model.
import server/scenarios { CommandResult }
import ./machine { run }
import ./model { Line, LogModel, Piece, after_steps, opening_lines }

with scenarios

test "a generated trace gets the model's answers" (drawn: List<Line>) {
  model = after_steps(drawn)
  verdict = "stdin: {model.lines.size} steps, no wrong answers\n"
  expect run("--answers", input: model.log()) == CommandResult { stdout: model.listed + verdict }
}

test "a generated trace's pin passes --strict, and pins to itself" (drawn: List<Line>) {
  model = after_steps(drawn)
  steps = model.lines.size
  verdict = "stdin: {steps} steps, {steps} recorded answers, no wrong answers\n"
  expect run("--pin", input: model.log()).stdout == model.pinned
  expect run("--strict", input: model.pinned) == CommandResult { stdout: verdict }
  expect run("--pin --strict", input: model.pinned)
    == CommandResult { stdout: model.pinned, stderr: verdict }
}

test "a generated log gets the model's verdict and pin" (
  drawn: List<Piece>,
  has_opening: Bool,
  is_strict: Bool,
  needs_end: Bool,
) {
  opening = if has_opening { opening_lines().map(line => Piece.answered_step(line)) } else { [] }
  var model = LogModel { is_strict, needs_end }
  verdict = model.replay(opening + drawn) catch early { early }

  var command = "--pin"
  if is_strict { command.add(" --strict") }
  if needs_end { command.add(" --need-end") }

  outcome = run(command, input: model.log())
  expect outcome.exit_code == verdict.exit_code and outcome.stdout == model.pinned
  if outcome.stdout.lines().has("end") {
    expect run("--strict", input: outcome.stdout).exit_code == 0
  }

  if model.why is some(why) {
    expect outcome.stderr.starts_with("{verdict.line}\n")
    expect outcome.stderr.ends_with("\nwhy               {why}\n")
  } else {
    expect outcome.stderr == "{verdict.line}\n"
  }
}
