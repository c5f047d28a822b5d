// arbiter-replay [--answers | --pin] [--strict] [--need-end] [TRACE...]
//
// Replays each trace through the old C arbiter, and prints a verdict for it.
import cli
import io
import system { Stdout }
import ./arbiter { Arbiter }
import ./input { Input }
import ./judge
import ./options { Options }
import ./output
import ./pin
import ./recorded
import ./replay { Incomplete, Replay }
import ./report
import ./trace

// No answer gets round the checks.
claim never uses Arbiter except [judge.ask]

// From best to worst. The worst outcome of any trace gives the exit code.
table Outcome  | exit_code: u8 {
  passed       | 0
  wrong_answer | 1
  no_verdict   | 2  // The trace was refused or couldn't be checked, or the command line was wrong.
  output_lost  | 101
}

fn worse(a: Outcome, b: Outcome) -> Outcome {
  if Int(a) > Int(b) { a } else { b }
}

fn complain(message: Str) -> Outcome {
  Log.line("arbiter-replay: {system.unquoted_line(message)}")
  :no_verdict
}

fn blame(verdict: Str, options: Options) -> Outcome {
  print_verdict(verdict, options)
  :wrong_answer
}

// A pin has standard output to itself.
fn print_verdict(text: Str, options: Options) {
  if options.pin { io.print_error(text) } else { Console.print(text) }
}

// Whether a line was rejected, a step couldn't be checked, or a trace was incomplete or changed.
spec fn gave_no_verdict() -> Bool {
  trace.parse_line failed
    or Replay.feed failed trace.BadLine(_)
    or judge.ask failed judge.NotChecked(_)
    or Replay.feed failed Incomplete(_)
    or Replay.finish failed
    or Input.require_unchanged failed
}

// Stops at the trace's first wrong answer, bad line, missing answer or step that can't be checked.
fn check_trace(file: cli.File?, options: Options) -> Outcome {
  // No line is replayed after one that fails, and the verdict says how it failed.
  claim before Replay.feed(_, _) { Replay.feed never failed }
  claim if result is :passed { Replay.feed never failed }
  claim (result is :wrong_answer)
    == (Replay.feed failed judge.WrongAnswer(_) or Replay.feed failed recorded.WrongAnswer(_))
  claim if result is :passed {
    judge.ask never failed and recorded.check never failed and trace.parse_line never failed
  }

  claim if result is :wrong_answer {
    judge.ask failed judge.WrongAnswer(_) or recorded.check failed
  }

  claim if gave_no_verdict() { result is :no_verdict }

  // A trace passes just when it was read to its end, wasn't found incomplete there, and had no pin
  // lost.
  claim input.open called
  claim (result is :passed | :output_lost)
    == (io.Reader.each_line returned _ and Replay.finish returned _)
  claim if result is :output_lost { options.pin and Stdout.flush returned :failed(_) }

  // Nor does it pass unless its file was found unchanged, once all of it had been read.
  claim before Replay.finish(_) {
    after io.Reader.each_line(_) returned _ { Input.require_unchanged returned _ }
  }

  // With --strict, a trace passes only if it has steps, an answer for each, and its end.
  claim if options.strict and result is :passed {
    any Replay.finish(finished) returned _ { finished.is_complete() }
  }

  // With --need-end, it passes only if it has its end.
  claim if options.need_end and result is :passed {
    any Replay.finish(finished) returned _ { finished.has_ended }
  }

  // Without --strict, a trace is only refused as incomplete for what another option asks of it.
  claim if not options.strict {
    Replay.feed never failed Incomplete(_)
      and every Replay.finish(finished) failed gap {
        (gap is :no_end and options.need_end and not finished.has_ended)
          or (gap is :no_steps and options.pin and finished.steps == 0)
      }
  }

  // Nothing is pinned that mayn't be. A pin that has lost anything doesn't pass, and otherwise it
  // gets its end just when its trace passes.
  claim before pin.write(entry) { options.pin and pin.may_write(entry) }
  claim if options.pin and result is :passed { output.all_is_written() }
  claim if result is not :output_lost {
    (pin.write(:end) called) == (options.pin and result is :passed)
  }

  name = report.trace_name(file)
  var replay = Replay.new(options.demands())
  {
    source = input.open(file?.path())
    source.reader().each_line(line => {
      // Each line that's read is replayed once, as it is.
      claim Replay.feed.calls.size == 1
      claim before Replay.feed(_, fed) { fed == line }

      // Each step is pinned once.
      claim pin.add_step.calls.size <= 1
      claim after Replay.feed(_, _) returned some(step) {
        if options.pin { pin.add_step(step) called }
      }

      step = replay.feed(line) else return
      if options.answers { Console.print(report.step_answer(step)) }
      if options.pin { pin.add_step(step) }
    }) catch problem {
      // A wrong answer or a bad line keeps its report. Anything else may be the change's doing.
      if problem is judge.NotChecked(_) | Incomplete(_) | io.Error(_) { source.require_unchanged() }
      fail problem
    }

    source.require_unchanged()
    replay.finish()
  } catch e {
    return match e {
      judge.WrongAnswer(wrong) => blame(report.wrong_arbiter_answer(name, replay, wrong), options)
      recorded.WrongAnswer(wrong) =>
        blame(report.wrong_recorded_answer(name, replay, wrong), options)
      judge.NotChecked(_) => complain(report.not_checked(name, replay))
      trace.BadLine(bad) => complain(report.bad_line(name, replay, bad))
      Incomplete(gap) => complain(report.incomplete(name, gap))
      input.Changed(_) => complain(report.changed(name))
      io.Error(reason) => complain("{reason}")
    }
  }

  if options.pin and not pin.finish() { return :output_lost }

  print_verdict(report.passed(name, replay), options)
  :passed
}

// Checks the traces that the command line names, and returns the worst of their outcomes.
fn check_traces() -> Outcome {
  // Each trace is held to the options that were given.
  claim before check_trace(_, used) {
    any cli.read<Options>(_) returned given {
      used.strict == given.strict and used.need_end == given.need_end and used.pin == given.pin
    }
  }

  // No trace is left out, whatever became of the others.
  claim cli.read<Options> called
  claim after cli.read<Options>(_) returned given {
    (every file in given.traces { check_trace(file, _) called })
      and if given.traces.is_empty() { check_trace(none, _) called }
  }

  // --help doesn't fail here. It ends the program by itself.
  options = cli.read<Options>("arbiter-replay") catch e {
    _ = cli.report(e)
    return :no_verdict
  }

  if options.traces.is_empty() { return check_trace(none, options) }

  var worst = Outcome.passed
  for index, file in options.traces {
    invariant every earlier in 0..index { check_trace(options.traces[earlier], _) called }
    invariant if worst is :output_lost { Stdout.flush returned :failed(_) }

    // The prover can find this by itself, but it says why a later trace never hides a refusal.
    invariant if gave_no_verdict() { worst is :no_verdict | :output_lost }

    worst = worse(worst, check_trace(file, options))
  }

  worst
}

// The claims have the exit codes as README.md gives them, so that they check Outcome's table too.
fn main() -> u8 {
  // A wrong answer or a rejected line, in any trace, is never hidden from the exit code.
  claim if result == 0 {
    judge.ask never failed and recorded.check never failed and trace.parse_line never failed
  }

  claim if gave_no_verdict() { result == 2 or result == 101 }
  claim if result == 1 {
    judge.ask failed judge.WrongAnswer(_) or recorded.check failed
  }

  // Nor is a trace that couldn't be read.
  claim check_traces called
  claim if result == 0 {
    every check_trace(_, _) returned outcome { outcome is :passed }
  }

  // Nor is output that was lost.
  claim if result <= 2 {
    output.all_is_written()
  } else {
    result == 101 and Stdout.flush returned :failed(_)
  }

  var outcome = check_traces()

  // Left to itself, the runtime would only change an exit code of 0.
  if output.is_lost() {
    io.print_error(report.output_lost)
    outcome = :output_lost
  }

  outcome.exit_code
}
