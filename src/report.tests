import ./helpers { after, model_pick, request }
import ./registers { alone }

test "the evidence has both masks, and the priority of each vector that's in both" {
  state =
    after(request(4, 2) + request(127, 3) + [:raise(alone(0)), :enable(alone(64)), :running(2)])
  expect arbiter_evidence(judge.WrongAnswer { state, reply: :answered(255) }) == """
    pending           0x80000000000000000000000000000011
    enabled           0x80000000000000010000000000000010
    running priority  2
    requested         vector 4 at priority 2
    requested         vector 127 at priority 3
    right answer      vector 127
    arbiter's answer  vector 255
    """
}

test "the evidence says when the arbiter crashed" {
  expect arbiter_evidence(judge.WrongAnswer { state: Registers {}, reply: :crashed }) == """
    pending           0x00000000000000000000000000000000
    enabled           0x00000000000000000000000000000000
    running priority  0
    right answer      none
    arbiter's answer  it crashed
    """
}

// Reads a bit back from the 32 digits of a printed mask.
fn shows_bit(line: Str, vector: Int) -> Bool {
  digit = line.bytes[line.size - 1 - vector / 4].to_digit(16) else panic("not a hex digit")
  ((digit >> (vector % 4)) & 1) == 1
}

test "the evidence for any registers can be read back" (state: Registers, answer: Int) {
  text = arbiter_evidence(judge.WrongAnswer { state, reply: :answered(answer) })
  lines = text.lines()

  var rest: List<Text> = ["running priority  {state.running_priority}"]
  for vector in 0..128 {
    expect shows_bit(lines[0], vector) == state.is_pending(vector)
    expect shows_bit(lines[1], vector) == state.is_enabled(vector)
    if shows_bit(lines[0], vector) and shows_bit(lines[1], vector) {
      rest.push("requested         vector {vector} at priority {state.priorities[vector]}")
    }
  }

  right = if model_pick(state) is some(vector) { "vector {vector}" } else { "none" }
  rest.push("right answer      {right}")
  rest.push("arbiter's answer  vector {answer}")
  expect lines[2..].join("\n") == rest.join("\n")
}
