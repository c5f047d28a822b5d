// Writes a pin: each step's line, then the arbiter's checked answer, and finally `end`.
import ./output
import ./replay { Replay, Step }
import ./trace { Entry }

// All that may be pinned. check_trace claims this before each `write`.
pub spec fn may_write(entry: Entry) -> Bool {
  Replay.feed never failed and match entry {
    // The step that has just passed, with the answer that was checked.
    :step(event) => last Replay.feed returned some(step) and step.event == event
    :answer(answer) => last Replay.feed returned some(step) and step.answer == answer

    // The end of a trace that has passed, if no line was lost. It has to have had steps, or
    // --strict would refuse the pin.
    :end => output.all_is_written()
      and any Replay.finish(finished) returned _ { finished.steps > 0 }
  }
}

fn write(entry: Entry) { Console.print(trace.line_text(entry)) }

pub fn add_step(step: Step) {
  // It writes the step, then its answer, and nothing else.
  claim write(:step(step.event)) called and write(:answer(step.answer)) called
  claim write.calls.size <= 2 and write(:end) never called
  claim before write(entry) { entry is :step(_) or write called }

  write(:step(step.event))
  write(:answer(step.answer))
}

// Adds the end, and returns whether the whole pin was written.
pub fn finish() -> Bool {
  // A disk can have room again after losing a line, and the end would then hide the gap.
  if output.is_lost() { return false }

  write(:end)
  not output.is_lost()
}
