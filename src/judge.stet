// Asks the arbiter, and turns an answer that breaks its rules into a failure that can be reported.
import tasks
import ./arbiter { Arbiter, Sandbox }
import ./registers { Registers, Vector, vector_count }
import ./rules { Rules }

// What the arbiter did when it was asked. The number needn't be a vector.
pub type Reply = answered(Int?) | crashed

pub data WrongAnswer { state: Registers, reply: Reply }

// The machine couldn't make the call or the check, which says nothing about the arbiter.
pub data NotChecked {}

// Whether `vector` has a higher priority than `other`, or the same one and no higher a number.
spec fn prevails(state: Registers, vector: Vector, other: Vector) -> Bool {
  state.priorities[vector] > state.priorities[other]
    or (state.priorities[vector] == state.priorities[other] and vector <= other)
}

// The only answer that the rules allow.
pub fn right_answer(state: Registers) -> Vector? {
  claim if result is some(chosen) { state.is_eligible(chosen) }
  claim every other: Vector {
    if state.is_eligible(other) { result is some(chosen) and prevails(state, chosen, other) }
  }

  var best: Vector? = none
  for vector in 0..vector_count {
    invariant if best is some(leader) { leader < vector and state.is_eligible(leader) }
    invariant every seen in 0..vector {
      if state.is_eligible(seen) { best is some(leader) and prevails(state, leader, seen) }
    }

    if not state.is_eligible(vector) { continue }
    if best is some(rival) and state.priorities[rival] >= state.priorities[vector] { continue }
    best = vector
  }

  best
}

// The guards never refuse the right answer. This is only here for its claim, which can't be written
// with a condition on `enforce` itself.
fn enforce_right_answer(state: Registers) -> Vector? {
  claim never panics

  with Rules = rules.Echo {} { Rules.enforce(state, right_answer(state)) }
}

// Returns the arbiter's answer if it's right, and otherwise fails with a WrongAnswer or NotChecked.
pub fn ask(state: Registers) -> Vector? {
  claim if succeeds { result == right_answer(state) }

  // Whatever the C code does, a vector that isn't requested, or isn't urgent enough, never comes
  // out.
  claim if succeeds and result is some(chosen) {
    state.is_pending(chosen)
      and state.is_enabled(chosen)
      and state.priorities[chosen] > state.running_priority
  }

  // The arbiter is asked once, about these registers, and it's that answer which passes or is
  // reported.
  claim Arbiter.pick.calls.size <= 1
  claim before Arbiter.pick(asked) { asked == state }
  claim if succeeds {
    any Arbiter.pick(_) returned said { said == result }
  }

  claim if fails WrongAnswer(wrong) { wrong.state == state }
  claim if fails WrongAnswer { reply: :answered(reported), .. } {
    any Arbiter.pick(_) returned said { said == reported }
  }

  // The arbiter is only blamed for a crash if its process can be called.
  claim if fails WrongAnswer { reply: :crashed, .. } { Sandbox.ping returned _ }

  // A broken guard and a crash in C are both panics. Any other stop, such as running out of memory,
  // came from outside.
  answer = tasks.isolated(() => Arbiter.pick(state)) catch stop {
    if stop.reason != :panic or not can_reach_sandbox() { fail NotChecked {} }
    fail WrongAnswer { state, reply: :crashed }
  }

  tasks.isolated(() => Rules.enforce(state, answer)) catch stop {
    if stop.reason != :panic { fail NotChecked {} }
    fail WrongAnswer { state, reply: :answered(answer) }
  }
}

// A call that can't be made, as when there are too many open files, panics just as a crash does.
// But after a crash, the next call starts a new process and gets through.
fn can_reach_sandbox() -> Bool {
  tasks.isolated(() => Sandbox.ping()) catch _ { return false }
  true
}
