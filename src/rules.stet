// The rules that each of the arbiter's answers has to meet.
import ./registers { Registers, Vector, vector_count }

// The guards are on this port, and not on the call into C, because a guard doesn't keep the answer
// that it refuses.
pub port Rules {
  // Returns the answer if it meets the rules, and otherwise panics.
  enforce(state: Registers, answer: Int?) readonly -> Vector?
    guarded claim result == answer
    // The vector is pending, enabled and strictly above the running priority.
    guarded claim if result is some(chosen) { state.is_eligible(chosen) }
    // No eligible vector has a higher priority.
    guarded claim if result is some(chosen) {
      every other in 0..vector_count {
        if state.is_eligible(other) { state.priorities[other] <= state.priorities[chosen] }
      }
    }
    // Among equals, the lowest-numbered vector wins.
    guarded claim if result is some(chosen) {
      every lower in 0..chosen {
        if state.is_eligible(lower) { state.priorities[lower] != state.priorities[chosen] }
      }
    }
    // The answer is none only when no vector is eligible.
    guarded claim if result is none {
      every vector in 0..vector_count { not state.is_eligible(vector) }
    }
}

// Hands the answer back, for the guards to judge.
pub data Echo {}

pub Echo is Rules {
  fn enforce(self, _state: Registers, answer: Int?) -> Vector? {
    number = try answer
    Vector.of(number) else panic("the arbiter's answer isn't a vector")
  }
}

default Rules = Echo {}
