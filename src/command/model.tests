// The parts that logs are generated from, and a plain model of their replay, written from
// README.md. It calls none of the program's code.
import u128 { U128 }
import ../helpers { model_pick, model_reason }
import ../registers { Registers }

// Generated traces use a few vectors, at the edges of each half of a mask, so that they compete.
pub table Device | vector: Int {
  first          | 0
  end_of_low     | 63
  first_high     | 64
  last           | 127
}

pub type Action = raise | clear | enable | disable | priority | running
pub type Level = Int where -1 <= it <= 2

// A line names the vectors from one device to the other, or just its device if there's no other.
pub data Line { action: Action, device: Device, other: Device? = none, level: Level }

fn Line.vectors(self) -> (Int, Int) {
  other = (@other else @device).vector
  (min(@device.vector, other), max(@device.vector, other))
}

fn Line.naming(self, vectors: Str) -> Text {
  match @action {
    :priority => "priority {vectors} {@level}"
    :running => "running {@level}"
    :raise | :clear | :enable | :disable => "{@action.name} {vectors}"
  }
}

fn Line.text(self) -> Text {
  (first, last) = @vectors()
  @naming(if @other is none { "{first}" } else { "{first}+:{last - first + 1}" })
}

fn Line.pinned_text(self) -> Text {
  if @other == @device { @naming("{@device.vector}") } else { @text() }
}

fn Line.apply_to_model(self, edit model: Registers) {
  (first, last) = @vectors()
  for vector in first..=last {
    bit = U128 { low: 1 }.shl(vector)
    match @action {
      :raise => model.pending = model.pending.bit_or(bit)
      :clear => model.pending = model.pending.bit_and(bit.bit_not())
      :enable => model.enabled = model.enabled.bit_or(bit)
      :disable => model.enabled = model.enabled.bit_and(bit.bit_not())
      :priority => model.priorities[vector] = @level
      :running => model.running_priority = @level
    }
  }
}

// Every device starts out eligible, so that even a short trace has something to arbitrate.
pub fn opening_lines() -> List<Line> {
  var lines = List<Line>()
  for device in Device.all {
    for action in [Action.priority, :enable, :raise] {
      lines.push(Line { action, device, level: 1 })
    }
  }

  lines
}

fn answer_line(answer: Int?) -> Text {
  if answer is some(vector) { "answer {vector}" } else { "answer none" }
}

// A part of a generated log.
pub type Piece = answered_step(Line) | step(Line) | right_answer | answer(Device?) | comment | end

// A replay under --pin. It writes the log as it goes, and stops where the program should.
pub data LogModel {
  is_strict: Bool = false,
  needs_end: Bool = false,
  registers: Registers = Registers {},
  lines: List<Text> = [],
  step_lines: List<Int> = [],
  answered_steps: List<Int> = [],
  has_ended: Bool = false,
  pinned: Text = "",
  listed: Text = "",  // what --answers would print in place of the pin
  why: Text? = none,
}

// The exit code, and the first line on standard error.
pub data Verdict { exit_code: u8, line: Text }

fn refusal(message: Str) -> Verdict { Verdict { exit_code: 2, line: "arbiter-replay: {message}" } }

pub fn LogModel.log(self) -> Text { @lines.join("\n") }

fn LogModel.read(edit self, take line: Text) {
  @lines.push(line)
  if @has_ended {
    fail refusal("stdin:{@lines.size}: only blank lines and comments may follow the end line")
  }
}

fn LogModel.need_answers(self) {
  for index, line in @step_lines {
    if @is_strict and not @answered_steps.has(index + 1) {
      fail refusal("stdin:{line}: step {index + 1} has no recorded answer")
    }
  }
}

fn LogModel.step(edit self, line: Line) {
  @read(line.text())
  @need_answers()
  line.apply_to_model(edit @registers)
  @step_lines.push(@lines.size)

  answer = model_pick(@registers)
  shown = if answer is some(vector) { "vector {vector}" } else { "none" }
  @pinned.add("{line.pinned_text()}\n{answer_line(answer)}\n")
  @listed.add("step {@step_lines.size}: {shown}\n")
}

fn LogModel.answer(edit self, answer: Int?) {
  @read(answer_line(answer))
  @answered_steps.push(@step_lines.size)
  @why = model_reason(@registers, answer)
  if @why is not none {
    line = "stdin:{@lines.size}: the recorded answer was wrong at step {@step_lines.size}"
    fail Verdict { exit_code: 1, line }
  }
}

pub fn LogModel.replay(edit self, pieces: [Piece]) -> Verdict {
  for piece in pieces {
    match piece {
      :answered_step(line) => {
        @step(line)
        @answer(model_pick(@registers))
      }
      :step(line) => @step(line)
      :right_answer => @answer(model_pick(@registers))
      :answer(device) => @answer(device?.vector)
      :comment => @lines.push("# answer 1")
      :end => {
        @read("end")
        @need_answers()
        @has_ended = true
      }
    }
  }

  @need_answers()
  if (@is_strict or @needs_end) and not @has_ended {
    fail refusal("stdin: the trace has no end line")
  }

  if @step_lines.is_empty() { fail refusal("stdin: the trace has no steps") }

  @pinned.add("end\n")
  var counts: List<Text> = [@step_lines.size.with_noun("step", "steps")]
  if not @answered_steps.is_empty() {
    counts.push(@answered_steps.size.with_noun("recorded answer", "recorded answers"))
  }

  Verdict { exit_code: 0, line: "stdin: {counts.join(", ")}, no wrong answers" }
}

// The model of a trace that has the opening lines and then these, and so passes.
pub fn after_steps(drawn: [Line]) -> LogModel {
  var model = LogModel {}
  _ = model.replay((opening_lines() + drawn).map(line => Piece.step(line)))
  model
}
