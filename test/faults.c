// Faults for faulty_arbiter.sh, which appends this file to src/arbiter.c and renames the arbiter
// there to sound_pick. A trace turns a fault on with `priority 126 N`, and never raises that vector,
// so one build serves for all of them.
#include <signal.h>
#include <stdio.h>
#include <stdlib.h>
#include <string.h>
#include <unistd.h>

// The script finds each number here by its name, so keep them written out, one to a line.
enum Fault {
  CRASH = 1,
  ABORT = 2,
  EXIT_WITH_ZERO = 3,
  ANSWER_AS_TOLD = 4,  // returns the priority of vector 125
  FORGE_PRIORITY = 5,
  FORGE_PENDING = 6,
  FORGE_RUNNING_PRIORITY = 7,
  SCRIBBLE_AFTER_PICKING = 8,
  SPIN = 9,
  BLOCK = 10,
  DAWDLE = 11,  // gives the right answer after 7 seconds
  GARBLE = 12,
  IGNORE_HIGH_BANK = 13,
  ANSWER_NONE = 14,
};

static IntOrNone arbiter_pick(Registers state) {
  // Writes through this can't be optimized away.
  volatile Registers *given = &state;

  switch (state.priorities.data[126]) {
    case CRASH:
      raise(SIGSEGV);
      break;
    case ABORT:
      abort();
    case EXIT_WITH_ZERO:
      exit(0);
    case SPIN:
      for (;;) {}
    case BLOCK:
      for (;;) pause();
    case DAWDLE:
      fputs("dawdling\n", stderr);
      sleep(7);
      break;
    case GARBLE: {
      IntOrNone answer = sound_pick(state);
      memset(&answer.is_some, 2, 1);
      return answer;
    }
    case ANSWER_AS_TOLD:
      return (IntOrNone){.is_some = true, .value = state.priorities.data[125]};
    case ANSWER_NONE:
      return (IntOrNone){.is_some = false};

    // These change the registers, and then give the answer that's right for the changed ones.
    case FORGE_PRIORITY:
      given->priorities.data[70] = 9;
      break;
    case FORGE_PENDING:
      given->pending.low = given->pending.high = 0;
      break;
    case IGNORE_HIGH_BANK:
      given->pending.high = 0;
      break;
    case FORGE_RUNNING_PRIORITY:
      given->running_priority = 9;
      break;

    case SCRIBBLE_AFTER_PICKING: {
      IntOrNone answer = sound_pick(state);
      for (int vector = 0; vector < 128; vector++) given->priorities.data[vector] = -1;
      return answer;
    }
  }

  return sound_pick(state);
}
