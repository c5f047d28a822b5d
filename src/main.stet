// arbiter-replay [--answers | --pin] [--strict] [--need-end] [TRACE...]
//
// Replays each trace through the old C arbiter, and prints a verdict for it.
import cli
import io
import system { Stdout }
import ./arbiter { Arbiter }
import ./check { Outcome, check_trace }
import ./judge
import ./options { Options }
import ./output
import ./report

// No answer gets round the checks.
claim never uses Arbiter except [judge.ask]

spec fn were_given(options: Options) -> Bool {
  any cli.read<Options>(_) returned given {
    options.strict == given.strict
      and options.need_end == given.need_end
      and options.pin == given.pin
  }
}

// Checks the traces that the command line names, and returns the worst of their outcomes.
fn check_traces() -> Outcome {
  // Each trace is held to the options that were given.
  claim before check_trace(_, used) { were_given(used) }
  claim before check.replay_trace(_, _, used) { were_given(used) }
  claim before check.replay_lines(_, _, used) { were_given(used) }

  // No trace is left out, whatever became of the others.
  claim cli.read<Options> called
  claim after cli.read<Options>(_) returned given {
    (every file in given.traces { check_trace(file, _) called })
      and if given.traces.is_empty() { check_trace(none, _) called }
  }

  // --help doesn't fail here. It ends the program by itself.
  options = cli.read<Options>("arbiter-replay") catch e {
    _ = cli.report(e)
    return :no_verdict
  }

  if options.traces.is_empty() { return check_trace(none, options) }

  var worst = Outcome.passed
  for index, file in options.traces {
    invariant every earlier in 0..index { check_trace(options.traces[earlier], _) called }

    // The prover can find this by itself, but it says why a later trace never hides a refusal.
    invariant if check.gave_no_verdict() { worst is :no_verdict | :output_lost }

    worst = check.worse(worst, check_trace(file, options))
  }

  worst
}

// The claims have the exit codes as README.md gives them, so that they check Outcome's table too.
fn main() -> u8 {
  // A wrong answer or a rejected line, in any trace, is never hidden from the exit code.
  claim if result == 0 { check.found_no_fault() }
  claim if check.gave_no_verdict() { result == 2 or result == 101 }
  claim if result == 1 { check.found_wrong_answer() }

  // Nor is a trace that couldn't be read.
  claim check_traces called
  claim if result == 0 {
    every check_trace(_, _) returned outcome { outcome is :passed }
  }

  // Nor is output that was lost.
  claim if result <= 2 {
    output.all_is_written()
  } else {
    result == 101 and Stdout.flush returned :failed(_)
  }

  var outcome = check_traces()

  // Left to itself, the runtime would only change an exit code of 0.
  if output.is_lost() {
    io.print_error(report.output_lost)
    outcome = :output_lost
  }

  outcome.exit_code
}
