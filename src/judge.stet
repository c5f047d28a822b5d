// Asks the arbiter, and turns an answer that breaks its rules into a failure that can be reported.
import tasks
import ./arbiter { Arbiter, Sandbox }
import ./registers { Registers, Vector, vector_count }
import ./rules { Rules }

// What the arbiter did when it was asked. The number needn't be a vector, and a garbled result is
// neither a number nor none.
pub type Reply = answered(Int?) | garbled | crashed | hung

pub data WrongAnswer { state: Registers, reply: Reply }

// The machine couldn't make the call or the check, which says nothing about the arbiter.
pub data NotChecked {}

// Whether `vector` has a higher priority than `other`, or the same one and no higher a number.
spec fn prevails(state: Registers, vector: Vector, other: Vector) -> Bool {
  state.priorities[vector] > state.priorities[other]
    or (state.priorities[vector] == state.priorities[other] and vector <= other)
}

// The only answer that the rules allow.
pub fn right_answer(state: Registers) -> Vector? {
  claim if result is some(chosen) { state.is_eligible(chosen) }
  claim every other: Vector {
    if state.is_eligible(other) { result is some(chosen) and prevails(state, chosen, other) }
  }

  var best: Vector? = none
  for vector in 0..vector_count {
    invariant if best is some(leader) { leader < vector and state.is_eligible(leader) }

    // The prover can find this by itself, but it's why the loop is right: `best` leads so far.
    invariant every seen in 0..vector {
      if state.is_eligible(seen) { best is some(leader) and prevails(state, leader, seen) }
    }

    if not state.is_eligible(vector) { continue }
    if best is some(rival) and state.priorities[rival] >= state.priorities[vector] { continue }
    best = vector
  }

  best
}

// The guards never refuse the right answer. This is only here for its claim, which can't be written
// with a condition on `enforce` itself.
fn enforce_right_answer(state: Registers) -> Vector? {
  claim never panics

  with Rules = rules.Echo {} { Rules.enforce(state, right_answer(state)) }
}

// Returns the arbiter's answer if it's right, and otherwise fails with a WrongAnswer or NotChecked.
pub fn ask(state: Registers) -> Vector? {
  claim if succeeds { result == right_answer(state) }

  // Whatever the C code does, a vector that isn't requested, or isn't urgent enough, never comes
  // out.
  claim if succeeds and result is some(chosen) {
    state.is_pending(chosen)
      and state.is_enabled(chosen)
      and state.priorities[chosen] > state.running_priority
  }

  // The arbiter is asked once, about these registers, and it's that answer which passes or is
  // reported.
  claim Arbiter.pick.calls.size <= 1
  claim before Arbiter.pick(asked) { asked == state }
  claim if succeeds {
    any Arbiter.pick(_) returned said { said == :ok(result) }
  }

  claim if fails WrongAnswer(wrong) { wrong.state == state }
  claim if fails WrongAnswer { reply: :answered(reported), .. } {
    any Arbiter.pick(_) returned said { said == :ok(reported) }
  }

  // The arbiter is only blamed for giving no answer if its process can be called.
  claim if fails WrongAnswer(wrong) and wrong.reply is not :answered(_) {
    Sandbox.ping returned :ok
  }

  reply = get_reply(state)
  :answered(answer) = reply else {
    if not can_reach_sandbox() { fail NotChecked {} }
    fail WrongAnswer { state, reply }
  }

  _ = tasks.isolated(() => Rules.enforce(state, answer)) catch stop {
    if stop.reason != :panic { fail NotChecked {} }
    fail WrongAnswer { state, reply }
  }

  // The proofs hold without this, since they trust the guards. But a development build skips most
  // guards on a long trace.
  right = right_answer(state)
  if answer != right { fail WrongAnswer { state, reply } }
  right
}

// A crash in C is a panic, as a broken guard is. Any other stop, such as running out of memory,
// came from outside.
fn get_reply(state: Registers) -> Reply {
  outcome = call_with_limit(() => Arbiter.pick(state)) catch stop {
    if stop.reason != :panic { fail NotChecked {} }
    return :crashed
  }

  match outcome {
    :ok(answer) => :answered(answer)
    :malformed => :garbled
    :canceled | :timed_out => {
      // Otherwise the call would keep its thread, and enough of those would stall later traces.
      call_with_limit(() => { _ = Sandbox.quit() }) catch _ {}
      :hung
    }
  }
}

// A call that can't be made, as when there are too many open files, looks just like a crash or a
// hang. But after one of those, the next call gets through.
fn can_reach_sandbox() -> Bool {
  outcome = call_with_limit(() => Sandbox.ping()) catch _ { return false }
  outcome is :ok
}

// Cancels the call if it takes too long, and turns its panic into a tasks.StopReport.
fn call_with_limit<R: Copy + Owned>(call: concurrent fn() -> R) -> R {
  tasks.isolated(() => tasks.cancel_when(call, wait_out_time_limit))
}

// The limit is 5 seconds. It's counted in short sleeps, so that a replay that's suspended, as by
// Ctrl-Z, uses up only one of them. A deadline would pass, and get a sound arbiter blamed.
fn wait_out_time_limit() {
  for _ in 0..50 {
    if tasks.sleep(100ms) is not :woke { return }
  }
}
