import random
import tasks
import u128 { U128 }
import ./arbiter { Arbiter }
import ./registers { Event, Registers, Vector, alone }

// The registers after these events, starting from reset.
pub fn after(events: [Event]) -> Registers {
  var registers = Registers {}
  for event in events { registers.apply(event) }
  registers
}

// The events that make a vector pending and enabled, at this priority.
pub fn request(vector: Vector, priority: Int) -> List<Event> {
  [:priority(alone(vector), priority), :enable(alone(vector)), :raise(alone(vector))]
}

// Priorities that are drawn from all of Int seldom tie, so these come from a few levels.
pub fn crowded(pending: U128, enabled: U128, seed: Int) -> Registers {
  var rng = random.new(seed)
  levels = 1 + rng.below(40)
  var state = Registers { pending, enabled, running_priority: rng.below(levels + 1) - 1 }
  for edit priority in state.priorities { priority = rng.below(levels) }
  state
}

// A slow, plain arbiter, written from the spec's words. It calls none of the program's code.
pub fn model_pick(state: Registers) -> Int? {
  pending = state.pending.le_bytes()
  enabled = state.enabled.le_bytes()
  var eligible = List<Int>()
  for vector in 0..128 {
    bit = u8(1) << (vector % 8)
    is_requested = (pending[vector / 8] & bit) != 0 and (enabled[vector / 8] & bit) != 0
    if is_requested and state.priorities[vector] > state.running_priority { eligible.push(vector) }
  }

  highest = try eligible.map(vector => state.priorities[vector]).max()
  eligible.filter(vector => state.priorities[vector] == highest).min()
}

// Why a recorded answer is wrong, or none if it's right. It calls none of the program's code
// either.
pub fn model_reason(state: Registers, answer: Int?) -> Text? {
  right = model_pick(state)
  if answer == right { return none }

  vector = answer else return "a vector is eligible"
  bit = u8(1) << (vector % 8)
  priority = state.priorities[vector]
  if (state.pending.le_bytes()[vector / 8] & bit) == 0 { return "it isn't pending" }
  if (state.enabled.le_bytes()[vector / 8] & bit) == 0 { return "it isn't enabled" }
  if priority <= state.running_priority { return "it isn't above the running priority" }

  // A vector with a higher priority would be able to preempt this one.
  if model_pick(Registers { ..state, running_priority: priority }) is not none {
    return "an eligible vector has a higher priority"
  }

  "a tie goes to the lowest vector"
}

// An arbiter with a classic bug. It's right until there's a tie, which it gives to the highest
// vector.
pub data TiesGoHigh {}

fn pick_highest(state: Registers) -> Vector? {
  var best: Vector? = none, floor = state.running_priority
  for vector in 0..128 {
    if state.is_eligible(vector) and state.priorities[vector] >= floor {
      best = vector
      floor = state.priorities[vector]
    }
  }

  best
}

pub TiesGoHigh is Arbiter {
  fn pick(self, state: Registers) -> Arbiter.pick { :ok(pick_highest(state)) }
}

// An arbiter that gives `answer` at one call, counting from 1, and is right at every other.
pub shared type Glitch { call: Int, answer: Int?, calls: Int = 0 }

pub fn Glitch.new(call: Int, answer: Int?) -> Glitch { Glitch { call, answer } }

pub Glitch is Arbiter {
  fn pick(edit self, state: Registers) -> Arbiter.pick {
    @calls += 1
    :ok(if @calls == @call { @answer } else { model_pick(state) })
  }
}

// Gives the right answer, after a delay.
pub data Slow { delay: Duration }

pub Slow is Arbiter {
  fn pick(self, state: Registers) -> Arbiter.pick {
    if tasks.sleep(@delay) is :woke { :ok(model_pick(state)) } else { :canceled }
  }
}
