# Reviews

## 2027-01-07, at b8f10ae
One minor bug. No wrong answer passed among the lines that were read, and no register or pin was
wrong.

### Bug: lost output doesn't give exit code 101 if a trace has also failed
    printf 'answer 0\n' | arbiter-replay > /dev/full
    printf 'raise 1\nraise 128\n' | arbiter-replay --pin > /dev/full

- **Right answer:** exit code 101 for both. NOTES.md says "If the output can't be written, the exit
  code is 101", with no exception.
- **What it did:** the first exits with 1 and the second with 2, just as if the report or the checked
  steps had been written. A trace that passes does give 101.
- It's minor: the code is never 0, and standard error says that the output couldn't be written.

### For the owner to decide
1. **A trace that's cut short can be pinned, and the pin then passes `--strict`.** Cut `enable 0+:128`
   to `enable 0+:12` or `enable 0`, and `--pin` writes that step, its answer and `end`, and exits with 0.
   README.md warns of cut traces, but `--strict` is no help here: it wants recorded answers, so
   `--pin --strict` refuses even the whole trace `raise 1`, `end`. Should a pin be able to insist on
   just the `end`?
2. **Lines that are added to a file during its replay are left out, with no warning.** A second into
   a five-second replay of a million steps, a wrong `answer 7` was appended. The trace passed with
   exit code 0, and failed when it was replayed again. `< FILE` does the same, and so does `--strict`
   for a line added after `end`. Should a file that has grown be refused, as one that shrinks is?
3. **`--pin t > t` loses the trace and exits with 0.** The shell empties the file, and the program
   then writes `end` there and says "0 steps, no wrong answers". Should a pin of no steps fail?
4. **A kill from outside can get a sound arbiter blamed,** as NOTES.md says. One of 20 kills of its
   process gave `it crashed` and exit code 1, and the other 19 replays passed. Killing the process that
   starts it as well ends the whole program with 101 and not 2, and later traces aren't replayed.

### What was tried
- 6,000 generated traces, some with damaged bytes, against an independent model, with and without
  `--strict`, `--answers` and `--pin`. They had runs at 0, 63, 64 and 127, lengths past 2^64, extreme
  priorities, ties, CR LF and byte-order marks. Standard output and exit codes all matched, once the
  model also refused a vertical tab as a space.
- Size: pinning 3 million steps took 20 s and 13 MB, and pinning that again gave the same bytes. Lines
  of 200 MB and 20,000 traces in one command each took under a second.
- Files: links, pipes, folders, odd names, the same trace twice, two logs joined, a file replaced or
  emptied during its replay, a pin piped into the program, and a pin appended to its own input.
- Slow input, closed or full streams, signals, and a replay that's suspended for 8 s.
- An arbiter with `>=` for `>`, which was caught at the right step after 2 million right answers.

## 2027-01-07, at ebfeb6b
No new bug. The code hasn't changed since the review above, so its bug and its four cases still stand.

### For the owner to decide
1. **`stet run` can pass a wrong answer, and pin it.** README.md warns of a `--dev` build, but doesn't
   say that `stet run` makes one. In a copy, change `bank < 2` to `bank < 1` in src/arbiter.c, and run:

       { yes 'clear 9' | head -n 100000; printf 'priority 70 1\nenable 70\nraise 70\n'; } > t
       stet run -- t

   The last answer should be 70, and that arbiter says none. In 5 of 5 tries the replay said "100,003
   steps, no wrong answers" and exited with 0. `--pin` wrote the wrong `answer none`, and then `end`.
   The only sign is a note on standard error that a slow `guarded claim` will mostly be skipped. A
   plain build catches it, and so does `stet run` on 30,000 steps. Should every build check every
   answer, or should the warning at least name `stet run`?
2. **A file that's overwritten during its replay is judged as a mix of the two, with no warning.**
   Trace A is `running -1`, `enable 5`, `raise 5`, 600,000 lines of `clear 9`, and `answer 7`. B is the
   same with vector 6, and ends with `answer 5`. Each fails by itself. But with `cp B A` a second into
   A's replay, it passed with exit code 0 in 5 of 5 tries, and `--pin` finished a pin too. The size never
   differs, so refusing a file that has grown wouldn't catch this. Should any change to it be refused?
3. **A pause of the arbiter's process alone gets a sound arbiter blamed.** Stopping it for 7 s with
   `kill -STOP` gave `it hung` and exit code 1 in 4 of 4 tries. NOTES.md says this of a kill, but not
   of a pause. Suspending the whole job, as Ctrl-Z does, is fine.
4. **A line has no length limit, and is held whole.** A 2 GB file of zero bytes, like a capture that
   was allocated and never written, took 2.1 GB before it was rejected. `/dev/zero` ran for 15 s until
   the program was killed (137), and the next trace wasn't replayed. `STET_MEMORY=512M` stopped neither.
   Should a very long line be rejected early?

### What was tried
- The command line: `-`, `--`, empty and non-UTF-8 names, and options that are repeated, shortened,
  given a value or put last.
- Text: 19 odd ways to write a priority, UTF-16, gzip, zero bytes, and a byte-order mark or CR LF
  that's split between reads.
- Streams: named pipes with a late writer, pipes that don't block, a terminal, a hang-up or a reset
  in the middle of a line, 200 s of silence, and a caller that waits for each pinned answer.
- The release: linked, renamed, missing or with a damaged part, and deleted during a replay.
- The machine: one core, limits on stack, file size and processor time, ignored signals, 40 replays at
  once, and 300 suspensions of one. Killed pins had no `end`.
- Other faulty C, in a copy: it prints, reads standard input, overflows its stack, divides by zero,
  ends its thread, stops itself, hangs on exit or keeps state. 1,000 each of crashes, wrong answers and
  garbled ones, and 8 hangs, between sound traces: each trace got its own right verdict.
