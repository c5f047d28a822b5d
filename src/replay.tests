import sim
import ./arbiter { Arbiter }
import ./helpers { Glitch, TiesGoHigh, after, request }
import ./registers { alone }

fn Replay.answers(edit self, lines: [Str]) -> List<Vector?> {
  var answers = List<Vector?>()
  for line in lines {
    if @feed(line) is some(step) { answers.push(step.answer) }
  }

  answers
}

test "the arbiter is asked after each event" {
  var replay = Replay.new()
  expect replay.answers(["priority 9 1", "enable 9", "raise 9"]) == [none, none, 9]
  expect replay.answers(["raise 100", "enable 100", "priority 100 2"]) == [9, 9, 100]
  expect replay.answers(["running 2", "running 1", "clear 100", "running 0"])
    == [none, 100, none, 9]
  expect replay.answers(["disable 9", "enable 9"]) == [none, 9]
  expect Arbiter.pick.calls.size == 12
}

test "the arbiter is asked once for a run, after all of it has changed" {
  var replay = Replay.new()
  expect replay.answers(["priority 63+:2 1", "enable 63+:2", "raise 63+:2"]) == [none, none, 63]
  expect replay.steps == 3 and Arbiter.pick.calls.size == 3
  expect Arbiter.pick.calls[2].args.state == after(request(63, 1) + request(64, 1))
}

test "a run that goes past 127 changes none of its vectors" {
  var replay = Replay.new()
  expect replay.feed(each("raise 126+:3", "priority 0+:129 1")) fails trace.BadLine.run_too_long
  expect replay.state == Registers {} and replay.steps == 0
  expect Arbiter.pick never called
}

test "blank lines and comments are lines, but not steps" {
  var replay = Replay.new()
  expect replay.answers(["# boot", "raise 1", "", "raise 2"]) == [none, none]
  expect replay.lines == 4 and replay.steps == 2
}

test "a recorded answer isn't a step, changes no register and doesn't ask the arbiter" {
  var replay = Replay.new()
  lines = ["answer none", "priority 9 1", "enable 9", "raise 9", "answer 9", "answer 9"]
  expect replay.answers(lines) == [none, none, 9]
  expect replay.feed("answer 8") fails recorded.WrongAnswer { fault: :not_pending, .. }
  expect replay.state == after(request(9, 1))
  expect replay.steps == 3 and replay.recorded_answers == 3 and Arbiter.pick.calls.size == 3
}

test "only blank lines and comments may follow the end" {
  var replay = Replay.new()
  expect replay.answers(["raise 1", "end", "", " # done"]) == [none]
  expect replay.feed(
    each("raise 2", "answer none", "answer 2", "end")
  ) fails trace.BadLine.after_end
  expect replay.state == after([:raise(alone(1))])
  expect replay.steps == 1 and replay.recorded_answers == 0 and Arbiter.pick.calls.size == 1
}

test "a rejected line changes no register, and the arbiter isn't asked" {
  var replay = Replay.new()
  expect replay.feed("raise 133") fails trace.BadLine.vector_too_large
  expect replay.state == Registers {} and replay.lines == 1 and replay.steps == 0
  expect Arbiter.pick never called
}

test "a wrong answer fails at its own step, with the registers that exposed it"
    with Arbiter = TiesGoHigh {} {
  sim.allow_panics(1)
  var replay = Replay.new()
  _ = replay.answers(["priority 3 1", "enable 3", "raise 3", "", "priority 70 1", "enable 70"])

  state = after(request(3, 1) + request(70, 1))
  expect replay.feed("raise 70") fails judge.WrongAnswer { state, reply: :answered(70) }
  expect replay.lines == 7 and replay.steps == 6
}

test "one wrong answer is caught at any step, and the arbiter gets no second try" {
  sim.allow_panics(1)
  lines = ["priority 3 1", "enable 3", "raise 3", "priority 70 1", "enable 70", "raise 70"]
  step = each(1..=6)
  state = after((request(3, 1) + request(70, 1)).first_items(step))
  answer: Int? = each(70, 128, if step < 3 { 3 } else { none })
  with Arbiter = Glitch(step, answer) {
    var replay = Replay.new()
    expect replay.answers(lines) fails judge.WrongAnswer { state, reply: :answered(answer) }
    expect replay.steps == step and Arbiter.pick.calls.size == step
  }
}
