# Reviews

## 2027-01-07, at b8f10ae
One minor bug. No wrong answer passed among the lines that were read, and no register or pin was
wrong.

### Bug: lost output doesn't give exit code 101 if a trace has also failed
    printf 'answer 0\n' | arbiter-replay > /dev/full
    printf 'raise 1\nraise 128\n' | arbiter-replay --pin > /dev/full

- **Right answer:** exit code 101 for both. NOTES.md says "If the output can't be written, the exit
  code is 101", with no exception.
- **What it did:** the first exits with 1 and the second with 2, just as if the report or the checked
  steps had been written. A trace that passes does give 101.
- It's minor: the code is never 0, and standard error says that the output couldn't be written.

### For the owner to decide
1. **A trace that's cut short can be pinned, and the pin then passes `--strict`.** Cut `enable 0+:128`
   to `enable 0+:12` or `enable 0`, and `--pin` writes that step, its answer and `end`, and exits with 0.
   README.md warns of cut traces, but `--strict` is no help here: it wants recorded answers, so
   `--pin --strict` refuses even the whole trace `raise 1`, `end`. Should a pin be able to insist on
   just the `end`?
2. **Lines that are added to a file during its replay are left out, with no warning.** A second into
   a five-second replay of a million steps, a wrong `answer 7` was appended. The trace passed with
   exit code 0, and failed when it was replayed again. `< FILE` does the same, and so does `--strict`
   for a line added after `end`. Should a file that has grown be refused, as one that shrinks is?
3. **`--pin t > t` loses the trace and exits with 0.** The shell empties the file, and the program
   then writes `end` there and says "0 steps, no wrong answers". Should a pin of no steps fail?
4. **A kill from outside can get a sound arbiter blamed,** as NOTES.md says. One of 20 kills of its
   process gave `it crashed` and exit code 1, and the other 19 replays passed. Killing the process that
   starts it as well ends the whole program with 101 and not 2, and later traces aren't replayed.

### What was tried
- 6,000 generated traces, some with damaged bytes, against an independent model, with and without
  `--strict`, `--answers` and `--pin`. They had runs at 0, 63, 64 and 127, lengths past 2^64, extreme
  priorities, ties, CR LF and byte-order marks. Standard output and exit codes all matched, once the
  model also refused a vertical tab as a space.
- Size: pinning 3 million steps took 20 s and 13 MB, and pinning that again gave the same bytes. Lines
  of 200 MB and 20,000 traces in one command each took under a second.
- Files: links, pipes, folders, odd names, the same trace twice, two logs joined, a file replaced or
  emptied during its replay, a pin piped into the program, and a pin appended to its own input.
- Slow input, closed or full streams, signals, and a replay that's suspended for 8 s.
- An arbiter with `>=` for `>`, which was caught at the right step after 2 million right answers.
