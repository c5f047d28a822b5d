// The wording of answers and verdicts.
import ./judge { Reply, WrongAnswer }
import ./registers { vector_count }

pub fn answer_text(answer: Int?) -> Text {
  if answer is some(number) { "vector {number}" } else { "none" }
}

fn reply_text(reply: Reply) -> Text {
  match reply {
    :answered(answer) => answer_text(answer)
    :garbled => "neither a number nor none"
    :crashed => "it crashed"
    :hung => "it hung"
  }
}

// Shows all that the answer depended on. Only the priorities of vectors that are both pending and
// enabled can matter, so the others are left out.
pub fn evidence(wrong: WrongAnswer) -> Text {
  state = wrong.state
  var text = """
    pending           0x{state.pending.hex(32)}
    enabled           0x{state.enabled.hex(32)}
    running priority  {state.running_priority}

    """

  for vector in 0..vector_count {
    if state.is_pending(vector) and state.is_enabled(vector) {
      text.add("requested         vector {vector} at priority {state.priorities[vector]}\n")
    }
  }

  text.add("right answer      {answer_text(judge.right_answer(state))}\n")
  text.add("arbiter's answer  {reply_text(wrong.reply)}")
  text
}
