# Notes

## Open questions about the spec
None.

## Rules that must always hold
1. A vector that the arbiter returns is pending, enabled and strictly above the running priority.
2. No eligible vector has a higher priority than the one returned, and among equals the
   lowest-numbered wins.
3. The arbiter answers none only when no vector is eligible.
4. No wrong answer gets through a replay, however the program was built. The first one is reported,
   with its step and the masks that exposed it. The report shows the very answer that was wrong,
   since the arbiter is asked just once at each step.
5. A trace line with a vector past 127 is rejected, and never wrapped onto another vector. That
   goes for every vector of a run, so a run that goes past 127 is rejected whole.
6. A trace line changes what it names, and nothing else.
7. A recorded answer passes exactly when it's the right answer for the registers at its line. The
   first wrong one is reported, with a true reason.
8. With `--strict`, a trace passes only if it has steps, an answer for each, and its `end`.
9. A wrong answer is never pinned. A pin gets its `end` only if its trace passed and had steps. Every
   finished pin passes `--strict`, and pinning it again gives the same bytes.
10. A line with a run is exactly one step, and changes every vector of the run.
11. A run of one means the same as its vector alone, wherever a run is allowed. `answer` takes no run.
12. A file whose size or modification time is seen to change during its replay never passes, and its
    pin gets no `end`.
13. With `--need-end`, a trace passes only if it has its own `end`. The option asks for nothing else.
14. Exit codes 0, 1 and 2 mean that all of standard output was written. A pin that wasn't gets no
    passing verdict.

## Other rules
- Taking a vector changes nothing. It stays pending, and the running priority stays as it is, until
  the trace says otherwise.
- A call of the arbiter has hung after about 5 seconds, not counting time that the replay is
  suspended.
- A crash or a hang of the arbiter counts as a wrong answer at that step, and so does a result that
  isn't a vector or none. After a crash or a hang, the next trace gets a new process.
- If the machine can't call the arbiter or check its answer, as when it's short of open files or
  memory, the trace ends with no verdict. A crash or a hang is held against the arbiter only if its
  process can then be called again.
- The arbiter gets a copy of the registers. What it writes there isn't a fault by itself, and changes
  neither how its answer is judged nor the next step.
- A line ends with LF or CR LF. One that has text after a CR is rejected, even in a comment.
- A byte-order mark at the start of a trace is ignored. A number may have leading zeros. A priority
  may have a sign, and a vector or a run's length may not.
- A trace ends at its first wrong answer or bad line, and the rest of it isn't read. Later traces are
  still replayed.
- With `--strict`, a trace that's both wrong and incomplete gets whichever failure the replay reaches
  first. So a log that's cut in the middle of `answer 127` has the wrong answer 12, and exits with 1.
- A change to a file is looked for when its replay stops. So a wrong answer or a bad line keeps its
  report even if the file had already changed, and may be the change's doing. Any other complaint, such
  as a missing answer under `--strict`, gives way to the one about the change.
- A bad line is neither a step nor an `end`. So with `--strict`, one that follows a step with no
  recorded answer gets its own complaint.
- A pin gets its `end` once the whole input has passed, and not at the input's own `end`.
- A step is pinned as soon as the old arbiter's answer has been checked. It stays written even if its
  recorded answer then turns out to be wrong or missing.
- With `--pin --need-end`, a trace that has neither steps nor `end` gets the complaint about its end.
- If one trace has a wrong answer and another is rejected or incomplete, the exit code is 2.
- A control character in a trace's name is printed as an escape, such as `\x0a`.
- Lost output doesn't stop a replay. A pin that has lost a line gets no `end`, even if the disk has
  room again by then.
- Traces share the arbiter's process, so C that kept state of its own would carry it to the next.
