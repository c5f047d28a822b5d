// The wording of answers and verdicts.
import ./judge { Reply, WrongAnswer }
import ./recorded
import ./registers { Registers, vector_count }
import ./replay { Replay }

pub fn answer_text(answer: Int?) -> Text {
  if answer is some(number) { "vector {number}" } else { "none" }
}

fn reply_text(reply: Reply) -> Text {
  match reply {
    :answered(answer) => answer_text(answer)
    :garbled => "neither a number nor none"
    :crashed => "it crashed"
    :hung => "it hung"
  }
}

// What a trace that passed had in it.
pub fn summary(replay: Replay) -> Text {
  var text = replay.steps.with_noun("step", "steps")
  if replay.recorded_answers > 0 {
    text.add(", {replay.recorded_answers.with_noun("recorded answer", "recorded answers")}")
  }

  text + ", no wrong answers"
}

pub fn evidence(wrong: WrongAnswer) -> Text {
  """
    {registers_text(wrong.state)}
    arbiter's answer  {reply_text(wrong.reply)}
    """
}

pub fn recorded_evidence(wrong: recorded.WrongAnswer) -> Text {
  """
    {registers_text(wrong.state)}
    recorded answer   {answer_text(wrong.answer)}
    why               {wrong.fault.reason}
    """
}

// Shows the right answer, and all that it depended on. Only the priorities of vectors that are both
// pending and enabled can matter, so the others are left out.
fn registers_text(state: Registers) -> Text {
  var text = """
    pending           0x{state.pending.hex(32)}
    enabled           0x{state.enabled.hex(32)}
    running priority  {state.running_priority}

    """

  for vector in 0..vector_count {
    if state.is_pending(vector) and state.is_enabled(vector) {
      text.add("requested         vector {vector} at priority {state.priorities[vector]}\n")
    }
  }

  text.add("right answer      {answer_text(judge.right_answer(state))}")
  text
}
