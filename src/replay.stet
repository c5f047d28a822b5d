// Replays one trace a line at a time, from reset, and has the arbiter's answer checked at each
// step.
import ./judge
import ./registers { Registers, Vector }
import ./trace

// A step is a line that has an event. Steps and lines both count from 1.
pub data Step { number: Size, answer: Vector? }

// After a failure, the counts say which line and step it was.
pub type Replay {
  state: Registers = Registers {},
  pub readonly lines: Size = 0,
  pub readonly steps: Size = 0,
}

pub fn Replay.new() -> Replay { Replay {} }

// Returns none if the line has no event. Fails with a trace.BadLine or a judge.WrongAnswer.
pub fn Replay.feed(edit self, line: [u8]) -> Step? {
  // A step that passes had the right answer, for the registers as its line left them.
  claim if succeeds and result is some(step) {
    step.answer == judge.right_answer(@state) and step.number == @steps == old @steps + 1
  }

  // The registers never change without a step.
  claim if succeeds and result is none { @state == old @state and @steps == old @steps }

  @lines += 1
  event = try trace.parse_line(line)
  @steps += 1
  @state.apply(event)
  Step { number: @steps, answer: judge.ask(@state) }
}
