# Notes

## Rules that must always hold
1. A vector that the arbiter returns is pending, enabled and strictly above the running priority.
2. No eligible vector has a higher priority than the one returned, and among equals the
   lowest-numbered wins.
3. The arbiter answers none only when no vector is eligible.
4. No wrong answer gets through a replay, however the program was built. The first one is reported,
   with its step and the masks that exposed it. The report shows the very answer that was wrong,
   since the arbiter is asked just once at each step.
5. A trace line with a vector past 127, alone or in a run, is rejected whole, and never wrapped onto
   another vector.
6. A line changes all that it names, and nothing else changes a register. A line with a run is exactly
   one step, and a run of one means the same as its vector alone, wherever a run is allowed.
7. A recorded answer passes exactly when it's the right answer for the registers at its line. The
   first wrong one is reported, with a true reason.
8. A trace passes only if it has what the options demand. `--strict` demands steps, a recorded answer
   for each, and an `end`. `--need-end` demands only the `end`, and `--pin` only steps.
9. A file whose size or modification time is seen to change during its replay never passes.
10. A wrong answer is never pinned. A pin gets its `end` only once its whole trace has passed, which is
    later than the trace's own `end`, and only if none of its lines was lost. Every finished pin
    passes `--strict`, and pinning it again gives the same bytes.
11. Exit codes 0, 1 and 2 mean that all of standard output was written. A pin that wasn't gets no
    passing verdict.

## Other rules

### Calling the arbiter
- A call has hung after about 5 seconds, not counting time that the replay is suspended.
- A crash or a hang is held against the arbiter only if its process can then be called again.
  Otherwise the step couldn't be checked.
- Traces share the arbiter's process, so C that kept state of its own would carry it to the next. After
  a crash or a hang, the next trace gets a new process.
- The arbiter gets a copy of the registers. What it writes there isn't a fault by itself, and changes
  neither how its answer is judged nor the next step.

### Reading a trace
- A line ends with LF or CR LF. One that has text after a CR is rejected, even in a comment.
- A byte-order mark at the start of a trace is ignored.
- A number may have leading zeros. A priority may have a sign, and a vector may not.

### A trace with several faults
- With `--strict`, a trace that's both wrong and incomplete gets whichever failure the replay reaches
  first. So a log that's cut in the middle of `answer 127` has the wrong answer 12, and exits with 1.
- A bad line is neither a step nor an `end`. So with `--strict`, one that follows a step with no
  recorded answer gets its own complaint.
- In a file that has changed, only a wrong answer or a bad line keeps its report, though it may be the
  change's doing. Any other complaint, such as a missing answer, gives way to the one about the change.

### Output
- A step is pinned as soon as the old arbiter's answer has been checked, even if its recorded answer
  then turns out to be wrong or missing.
- A control character in a trace's name is printed as an escape, such as `\x0a`.
- Lost output doesn't stop a replay.
