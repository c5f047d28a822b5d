// The command line, and what its options demand of a trace.
import cli
import ./replay { Demands }

// Replays traces through the old interrupt arbiter, and checks every answer.
pub data Options {
  traces: List<cli.File>,  // standard input if there are none
  answers: Bool,  // print the arbiter's answer at each step
  strict: Bool,  // refuse a trace unless it has steps, a recorded answer for each, and an end line
  need_end: Bool,  // refuse a trace unless it has an end line
  pin: Bool,  // print one trace with the arbiter's answers, and its verdict on standard error
}
  where not (pin and answers), "--pin can't be used with --answers",
    not pin or traces.size <= 1, "--pin takes just one trace"

pub Options is cli.Cli { traces as "TRACE" }

pub fn Options.demands(self) -> Demands {
  Demands { needs_answers: @strict, needs_end: @strict or @need_end, needs_steps: @strict or @pin }
}
