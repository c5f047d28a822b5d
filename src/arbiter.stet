// The old arbiter, which is in arbiter.c, and the rules that each of its answers has to meet.
import ./registers { Registers, Vector, vector_count }

pub port Arbiter {
  // Returns the vector to take next, or none. Nothing is proved about the C code, so these rules
  // are checked on every call, and an answer that breaks one is a panic.
  pick(state: Registers) readonly -> Vector?
    // The vector is pending, enabled and strictly above the running priority.
    guarded claim if result is some(chosen) { state.is_eligible(chosen) }
    // No eligible vector has a higher priority.
    guarded claim if result is some(chosen) {
      every other in 0..vector_count {
        if state.is_eligible(other) { state.priorities[other] <= state.priorities[chosen] }
      }
    }
    // Among equals, the lowest-numbered vector wins.
    guarded claim if result is some(chosen) {
      every lower in 0..chosen {
        if state.is_eligible(lower) { state.priorities[lower] != state.priorities[chosen] }
      }
    }
    // The answer is none only when no vector is eligible.
    guarded claim if result is none {
      every vector in 0..vector_count { not state.is_eligible(vector) }
    }

  // The same call with no checks at all, to show what the arbiter says once `pick` has refused it.
  pick_unchecked(state: Registers) readonly -> Int?
}
