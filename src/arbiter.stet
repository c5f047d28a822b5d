// The old arbiter, which is in arbiter.c.
import ./registers { Registers }

pub port Arbiter {
  // Returns the vector to take next, or none. Nothing is proved about the C code, so this is any
  // number until rules.stet has checked it. A narrower type or a guard here would throw a wrong
  // answer away before it could be reported.
  pick(state: Registers) readonly -> Int?
}

pub port Sandbox {
  // Does nothing, in the process where the arbiter runs. It returns if calls can get there.
  ping() readonly
}
