// Replays one trace a line at a time, from reset. It has the arbiter's answer checked at each step,
// and each recorded answer at its line.
import ./arbiter { Arbiter }
import ./judge
import ./recorded
import ./registers { Event, Registers, Vector }
import ./trace { Entry }
import ./trace_format { has_vector_past_127, hides_a_line, is_blank, spells }

// A step is a line that has an event. Steps and lines both count from 1.
pub data Step { number: Size, event: Event, answer: Vector? }

// What a trace has to contain in order to pass.
pub data Demands {
  needs_answers: Bool = false,  // a recorded answer for each step
  needs_end: Bool = false,
  needs_steps: Bool = false,
}

// What a trace lacks, of what was demanded of it. `line` is that of the step.
pub type Incomplete = unanswered(step: Size, line: Size) | no_end | no_steps

// After a failure, the counts say which line and step it was.
pub type Replay {
  pub readonly demands: Demands,
  state: Registers = Registers {},
  pub readonly lines: Size = 0,
  pub readonly steps: Size = 0,
  pub readonly recorded_answers: Size = 0,
  unanswered_line: Size? = none,  // the latest step's line, until it gets a recorded answer
  pub readonly has_ended: Bool = false,

  // The step that each recorded answer so far belongs to.
  answered: ProofOnly<List<Size>> = proof_only([]),
}
  // A replay that needs answers never moves on from a step that has none.
  claim if @demands.needs_answers {
    every step in 1..@steps { @answered.has(step) }
  }
  claim if @steps > 0 and @unanswered_line is none { @answered.has(@steps) }

pub spec fn Replay.is_complete(self) -> Bool {
  @steps > 0 and @has_ended and every step in 1..=@steps { @answered.has(step) }
}

pub fn Replay.new(demands: Demands = Demands {}) -> Replay { Replay { demands } }

// This is only for claims. Those on `apply` say what it changes.
fn applied(take state: Registers, event: Event) -> Registers {
  state.apply(event)
  state
}

// Whether the latest step still needs a recorded answer.
spec fn owes_answer(replay: Replay) -> Bool {
  replay.demands.needs_answers and replay.unanswered_line is not none
}

// Returns none if the line has no event. Fails with a trace.BadLine or an Incomplete, or as
// judge.ask or recorded.check does.
pub fn Replay.feed(edit self, line: [u8]) -> Step? {
  // A step that passes had the right answer, for the registers as its line left them.
  claim if succeeds and result is some(step) {
    step.answer == judge.right_answer(@state) and step.number == @steps == old @steps + 1
  }

  // The registers never change without a step.
  claim if succeeds and result is none { @state == old @state and @steps == old @steps }

  // A line that spells an event is a step, which applies that event and no other, and passes only
  // by being judged.
  claim every event: Event {
    if spells(line, :step(event)) and not old @has_ended and not owes_answer(old self) {
      @state == applied(old @state, event)
        and @steps == old @steps + 1
        and (fails judge.WrongAnswer
          or fails judge.NotChecked
          or (succeeds and result is some(step) and step.event == event))
    }
  }

  // A recorded answer passes just when it's the right one. It changes no register, isn't a step and
  // doesn't ask the arbiter.
  claim every answer: Vector? {
    if spells(line, :answer(answer)) and not old @has_ended {
      @state == old @state
        and @steps == old @steps
        and Arbiter.pick never called
        and if answer == judge.right_answer(@state) {
          succeeds
            and result is none
            and @recorded_answers == old @recorded_answers + 1
            and not owes_answer(self)
        } else {
          fails recorded.WrongAnswer(wrong) and wrong.state == @state and wrong.answer == answer
        }
    }
  }

  // A step is only counted as answered for a line that records the right answer to it.
  claim @answered == old @answered
    or (spells(line, :answer(judge.right_answer(@state))) and @answered == old @answered + [@steps])

  // Only `end` closes a trace, and it isn't a step.
  claim @has_ended == (old @has_ended or (spells(line, :end) and not owes_answer(old self)))
  claim if spells(line, :end) and not old @has_ended and not owes_answer(old self) {
    succeeds and result is none
  }

  // Only a step makes an answer owed, and it's owed for that step's line.
  claim @demands == old @demands
  claim if @steps > old @steps {
    @unanswered_line == @lines
  } else {
    @unanswered_line is none or @unanswered_line == old @unanswered_line
  }

  // While an answer is owed, a step or the end is refused, and nothing of it is replayed.
  claim every entry: Entry {
    if spells(line, entry)
        and entry is not :answer(_)
        and not old @has_ended
        and owes_answer(old self) {
      @state == old @state
        and @steps == old @steps
        and Arbiter.pick never called
        and fails Incomplete.unanswered(step, at)
        and step == @steps
        and at == old @unanswered_line
    }
  }

  // Any other line changes nothing, and nor does any line after the end. It's skipped if it's
  // blank, and otherwise rejected.
  claim if old @has_ended or every entry: Entry { not spells(line, entry) } {
    @state == old @state
      and @steps == old @steps
      and if is_blank(line) { succeeds and result is none } else { fails trace.BadLine }
  }

  // A number past 127 never reaches another vector's bits or priority.
  claim if has_vector_past_127(line) { fails trace.BadLine and @state == old @state }

  // No event is lost in a comment because its line ended with CR alone.
  claim if hides_a_line(line) { fails trace.BadLine }

  // What passes or is reported is the arbiter's only answer, to the registers after this line.
  claim Arbiter.pick.calls.size <= 1
  claim if succeeds and result is some(step) {
    any Arbiter.pick(asked) returned said { asked == @state and said == :ok(step.answer) }
  }

  claim if fails judge.WrongAnswer(wrong) {
    wrong.state == @state
      and if wrong.reply is :answered(reported) {
        any Arbiter.pick(asked) returned said { asked == @state and said == :ok(reported) }
      }
  }

  claim @lines == old @lines + 1

  @lines += 1
  entry = try trace.parse_line(line)
  if @has_ended { fail trace.BadLine.after_end }
  if entry is not :answer(_) { @require_answer() }

  match entry {
    :step(event) => return @take_step(event)
    :answer(answer) => {
      recorded.check(@state, answer)
      @recorded_answers += 1
      @unanswered_line = none
      @answered = proof_only(@answered + [@steps])
    }
    :end => @has_ended = true
  }

  none
}

fn Replay.take_step(edit self, event: Event) -> Step {
  proved require not owes_answer(self)

  @steps += 1
  @unanswered_line = @lines
  @state.apply(event)
  Step { number: @steps, event, answer: judge.ask(@state) }
}

fn Replay.require_answer(self) {
  if @demands.needs_answers and @unanswered_line is some(line) {
    fail Incomplete.unanswered(@steps, line)
  }
}

// Call this when the input has run out. Fails with an Incomplete unless every demand was met.
pub fn Replay.finish(self) {
  claim fails
    == (owes_answer(self)
      or (@demands.needs_end and not @has_ended)
      or (@demands.needs_steps and @steps == 0))

  claim if succeeds and @demands.needs_answers {
    every step in 1..=@steps { @answered.has(step) }
  }

  @require_answer()
  if @demands.needs_end and not @has_ended { fail Incomplete.no_end }
  if @demands.needs_steps and @steps == 0 { fail Incomplete.no_steps }
}
