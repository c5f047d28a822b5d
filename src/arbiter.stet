// The old arbiter, which is in arbiter.c.
import ./registers { Registers }

pub port Arbiter {
  // Returns the vector to take next, or none. Nothing is proved about the C code, so this is any
  // number until rules.stet has checked it. A narrower type or a guard here would throw a wrong
  // answer away before it could be reported. judge.stet limits the wait.
  pick(state: Registers) readonly within forever -> Int?
}

pub port Sandbox {
  // Does nothing, in the process where the arbiter runs. It returns if calls can get there.
  ping() readonly within forever

  // Ends that process, so this panics as a crash does. The next call starts a new one.
  quit() within forever
}
