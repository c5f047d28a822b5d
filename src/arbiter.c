// The old interrupt arbiter. arbiter.stet declares its function, and rules.stet checks its answers.
#include <stdlib.h>
#include "stet.h"

// Returns the eligible vector with the highest priority, and the lowest-numbered among equals.
static IntOrNone arbiter_pick(Registers state) {
  const uint64_t banks[2] = {
    state.pending.low & state.enabled.low,    // vectors 0 to 63
    state.pending.high & state.enabled.high,  // vectors 64 to 127
  };
  IntOrNone winner = {.is_some = false};
  int64_t priority_to_beat = state.running_priority;

  for (int bank = 0; bank < 2; bank++) {
    // Each turn takes the lowest bit that's left, so vectors are visited in rising order.
    for (uint64_t requests = banks[bank]; requests != 0; requests &= requests - 1) {
      int vector = 64 * bank + __builtin_ctzll(requests);

      // This has to be strict. It shuts out a vector at the running priority, and it leaves a tie
      // with the lower vector.
      if (state.priorities.data[vector] > priority_to_beat) {
        priority_to_beat = state.priorities.data[vector];
        winner = (IntOrNone){.is_some = true, .value = vector};
      }
    }
  }

  return winner;
}

// These are no part of the arbiter. They let the replay check on this process, and end it.
static void arbiter_ping(void) {}

static void arbiter_quit(void) { _Exit(0); }
