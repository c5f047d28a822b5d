# Notes

## Open questions about the spec
- **What does a recorded trace look like?** The spec gives no format, only that a line has vector
  numbers. Here each line is one change to the registers, and the arbiter is asked after each.
  README.md has the format. A trace holds no answers of its own.
- **How wide is a priority, and which way does it run?** Here it's any signed 64-bit number, and a
  larger number is more urgent.
- **What does the chip hold at reset?** Here each trace starts with nothing pending or enabled, and
  with every priority at 0, including the running one.
- **Does taking a vector change anything?** Here it doesn't. The vector stays pending, and the
  running priority stays as it is, until the trace says otherwise.
- **Should a trace that's empty or cut short pass?** Here it does, since a trace has no end mark. One
  that's cut in the middle of `raise 127` is read as `raise 12`.
- **How long may the arbiter take?** Here a call has hung after about 5 seconds, not counting time
  that the replay is suspended. A normal one takes microseconds.

## Rules that must always hold
1. A vector that the arbiter returns is pending, enabled and strictly above the running priority.
2. No eligible vector has a higher priority than the one returned, and among equals the
   lowest-numbered wins.
3. The arbiter answers none only when no vector is eligible.
4. No wrong answer gets through a replay. The first one is reported, with its step and the masks
   that exposed it. The report shows the very answer that was wrong, since the arbiter is asked just
   once at each step.
5. A trace line with a vector past 127 is rejected, and never wrapped onto another vector.
6. A trace line changes what it names, and nothing else.

## Other rules
- A crash or a hang of the arbiter counts as a wrong answer at that step, and so does a result that
  isn't a vector or none. After a crash or a hang, the next trace gets a new process.
- If the machine can't call the arbiter or check its answer, as when it's short of open files or
  memory, the trace ends with no verdict. A crash or a hang is held against the arbiter only if its
  process can then be called again. So one that's killed from outside does look like a crash.
- The arbiter gets a copy of the registers. What it writes there isn't a fault by itself, and changes
  neither how its answer is judged nor the next step.
- A line ends with LF or CR LF. One that has text after a CR is rejected, even in a comment.
- A byte-order mark at the start of a trace is ignored. A number may have leading zeros. A priority
  may have a sign, and a vector may not.
- A trace ends at its first wrong answer or bad line, and the rest of it isn't read. Later traces are
  still replayed.
- If one trace has a wrong answer and another is rejected, the exit code is 2.
- A control character in a trace's name is printed as an escape, such as `\x0a`.
- If the output can't be written, the exit code is 101, or 141 for a closed pipe.
- Traces share the arbiter's process, so C that kept state of its own would carry it to the next.
