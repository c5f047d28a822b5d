// The wording of answers, verdicts and complaints. `name` is always the trace's.
import cli
import system
import ./judge { Reply }
import ./recorded
import ./registers { Registers, vector_count }
import ./replay { Incomplete, Replay, Step }
import ./trace { BadLine }

pub const output_lost = "The program couldn't write its standard output."

// Control characters are escaped, so that a name can't add a line to a verdict.
pub fn trace_name(file: cli.File?) -> LogLine {
  system.unquoted_line(if file is some(named) { named.text() } else { "stdin" })
}

// A line of --answers.
pub fn step_answer(step: Step) -> Text { "step {step.number}: {answer_text(step.answer)}" }

pub fn passed(name: LogLine, replay: Replay) -> Text {
  var text = "{name}: {replay.steps.with_noun("step", "steps")}"
  if replay.recorded_answers > 0 {
    text.add(", {replay.recorded_answers.with_noun("recorded answer", "recorded answers")}")
  }

  text + ", no wrong answers"
}

pub fn wrong_arbiter_answer(name: LogLine, replay: Replay, wrong: judge.WrongAnswer) -> Text {
  wrong_answer(name, replay, "the arbiter", arbiter_evidence(wrong))
}

pub fn wrong_recorded_answer(name: LogLine, replay: Replay, wrong: recorded.WrongAnswer) -> Text {
  wrong_answer(name, replay, "the recorded answer", recorded_evidence(wrong))
}

pub fn not_checked(name: LogLine, replay: Replay) -> Text {
  "{name}:{replay.lines}: step {replay.steps} couldn't be checked. "
    + "The machine may be short of memory or open files"
}

pub fn bad_line(name: LogLine, replay: Replay, bad: BadLine) -> Text {
  "{name}:{replay.lines}: {bad.message}"
}

pub fn incomplete(name: LogLine, gap: Incomplete) -> Text {
  match gap {
    :unanswered(step, line) => "{name}:{line}: step {step} has no recorded answer"
    :no_end => "{name}: the trace has no end line"
    :no_steps => "{name}: the trace has no steps"
  }
}

pub fn changed(name: LogLine) -> Text { "{name}: the trace changed while it was being replayed" }

fn wrong_answer(name: LogLine, replay: Replay, culprit: Str, evidence: Str) -> Text {
  "{name}:{replay.lines}: {culprit} was wrong at step {replay.steps}\n{evidence}"
}

fn arbiter_evidence(wrong: judge.WrongAnswer) -> Text {
  """
    {registers_text(wrong.state)}
    arbiter's answer  {reply_text(wrong.reply)}
    """
}

fn recorded_evidence(wrong: recorded.WrongAnswer) -> Text {
  """
    {registers_text(wrong.state)}
    recorded answer   {answer_text(wrong.answer)}
    why               {wrong.fault.reason}
    """
}

// Shows the right answer, and all that it depended on. Only the priorities of vectors that are both
// pending and enabled can matter, so the others are left out.
fn registers_text(state: Registers) -> Text {
  var text = """
    pending           0x{state.pending.hex(32)}
    enabled           0x{state.enabled.hex(32)}
    running priority  {state.running_priority}

    """

  for vector in 0..vector_count {
    if state.is_pending(vector) and state.is_enabled(vector) {
      text.add("requested         vector {vector} at priority {state.priorities[vector]}\n")
    }
  }

  text.add("right answer      {answer_text(judge.right_answer(state))}")
  text
}

fn reply_text(reply: Reply) -> Text {
  match reply {
    :answered(answer) => answer_text(answer)
    :garbled => "neither a number nor none"
    :crashed => "it crashed"
    :hung => "it hung"
  }
}

fn answer_text(answer: Int?) -> Text {
  if answer is some(number) { "vector {number}" } else { "none" }
}
