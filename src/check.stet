// Checks one trace, from opening it to its verdict.
import cli
import io
import system { Stdout }
import ./input { Input }
import ./judge
import ./options { Options }
import ./output
import ./pin
import ./recorded
import ./replay { Incomplete, Replay }
import ./report
import ./trace

// From best to worst. The worst outcome of any trace gives the exit code.
pub table Outcome | exit_code: u8 {
  passed          | 0
  wrong_answer    | 1
  no_verdict      | 2  // The trace was refused or couldn't be checked, or the command line was wrong.
  output_lost     | 101
}

pub fn worse(a: Outcome, b: Outcome) -> Outcome {
  if Int(a) > Int(b) { a } else { b }
}

// Whether every line so far could be read, and every answer was judged right.
pub spec fn found_no_fault() -> Bool {
  judge.ask never failed and recorded.check never failed and trace.parse_line never failed
}

pub spec fn found_wrong_answer() -> Bool {
  judge.ask failed judge.WrongAnswer(_) or recorded.check failed
}

// Whether a line was rejected, a step couldn't be checked, or a trace was incomplete or changed.
pub spec fn gave_no_verdict() -> Bool {
  trace.parse_line failed
    or Replay.feed failed trace.BadLine(_)
    or judge.ask failed judge.NotChecked(_)
    or Replay.feed failed Incomplete(_)
    or Replay.finish failed
    or Input.require_unchanged failed
}

// Replays a trace, or standard input if there's no file, and prints what became of it.
pub fn check_trace(file: cli.File?, options: Options) -> Outcome {
  // No line is replayed after one that fails, and the outcome says how the replay ended.
  claim before Replay.feed(_, _) { Replay.feed never failed }
  claim replay_trace called
  claim (result is :passed | :output_lost) == (replay_trace returned _)
  claim if result is :passed { Replay.feed never failed and found_no_fault() }
  claim (result is :wrong_answer)
    == (Replay.feed failed judge.WrongAnswer(_) or Replay.feed failed recorded.WrongAnswer(_))
  claim if result is :wrong_answer { found_wrong_answer() }
  claim if gave_no_verdict() { result is :no_verdict }
  claim if result is :output_lost { options.pin and Stdout.flush returned :failed(_) }

  // A pin holds only what it may. It doesn't pass if any of it was lost, and otherwise it gets its
  // end just when its trace passes.
  claim before pin.write(entry) { options.pin and pin.may_write(entry) }
  claim if options.pin and result is :passed { output.all_is_written() }
  claim if result is not :output_lost {
    (pin.write(:end) called) == (options.pin and result is :passed)
  }

  name = report.trace_name(file)
  var replay = Replay.new(options.demands())
  replay_trace(file, edit replay, options) catch e {
    return match e {
      judge.WrongAnswer(wrong) => blame(report.wrong_arbiter_answer(name, replay, wrong), options)
      recorded.WrongAnswer(wrong) =>
        blame(report.wrong_recorded_answer(name, replay, wrong), options)
      judge.NotChecked(_) => complain(report.not_checked(name, replay))
      trace.BadLine(bad) => complain(report.bad_line(name, replay, bad))
      Incomplete(gap) => complain(report.incomplete(name, gap))
      input.Changed(_) => complain(report.changed(name))
      io.Error(reason) => complain("{reason}")
    }
  }

  if options.pin and not pin.finish() { return :output_lost }

  print_verdict(report.passed(name, replay), options)
  :passed
}

// Replays the whole trace, and fails unless it has what the options demand.
fn replay_trace(file: cli.File?, edit replay: Replay, options: Options) {
  proved require replay.demands == options.demands()

  // It passes just when it was read to its end, found unchanged, and then found complete.
  claim input.open called
  claim succeeds == (io.Reader.each_line returned _ and Replay.finish returned _)
  claim before Replay.finish(_) {
    after io.Reader.each_line(_) returned _ { Input.require_unchanged returned _ }
  }

  // These check Options.demands, so they don't call it. Each option gets what it asks for, and
  // without --strict, a trace is only refused as incomplete for what another option asks of it.
  claim if succeeds and options.strict { replay.is_complete() }
  claim if succeeds and options.need_end { replay.has_ended }
  claim if not options.strict {
    Replay.feed never failed Incomplete(_)
      and every Replay.finish(finished) failed gap {
        (gap is :no_end and options.need_end and not finished.has_ended)
          or (gap is :no_steps and options.pin and finished.steps == 0)
      }
  }

  replay_unless_changed(input.open(file?.path()), edit replay, options)
  replay.finish()
}

// Replays the lines, and then fails with input.Changed if their file has changed meanwhile. A wrong
// answer or a bad line keeps its report, but any other failure gives way to a change, which may
// have caused it.
fn replay_unless_changed(source: Input, edit replay: Replay, options: Options) {
  replay_lines(source, edit replay, options) catch problem {
    if problem is judge.NotChecked(_) | Incomplete(_) | io.Error(_) { source.require_unchanged() }
    fail problem
  }

  source.require_unchanged()
}

// Feeds each line to the replay, and prints each step that passes if the options ask for that.
fn replay_lines(source: Input, edit replay: Replay, options: Options) {
  source.reader().each_line(line => {
    // Each line that's read is replayed once, as it is.
    claim Replay.feed.calls.size == 1
    claim before Replay.feed(_, fed) { fed == line }

    // Each step is pinned once.
    claim pin.add_step.calls.size <= 1
    claim after Replay.feed(_, _) returned some(step) {
      if options.pin { pin.add_step(step) called }
    }

    step = replay.feed(line) else return
    if options.answers { Console.print(report.step_answer(step)) }
    if options.pin { pin.add_step(step) }
  })
}

fn blame(verdict: Str, options: Options) -> Outcome {
  print_verdict(verdict, options)
  :wrong_answer
}

fn complain(message: Str) -> Outcome {
  Log.line("arbiter-replay: {system.unquoted_line(message)}")
  :no_verdict
}

// A pin has standard output to itself.
fn print_verdict(text: Str, options: Options) {
  if options.pin { io.print_error(text) } else { Console.print(text) }
}
