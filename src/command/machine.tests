// Runs the real main on a simulated machine, for the tests in this folder.
import sim
import system { Stdout }
import tasks
import server/scenarios { CommandResult }
import ../arbiter { Arbiter }
import ../helpers { Glitch, Slow, TiesGoHigh, model_pick }
import ../main
import ../registers { Registers }

// Vectors 3 and 70 tie at line 8, which is step 6, and still do at the next step.
pub const tie = """
  # Two devices share a level.
  priority 3 1
  enable 3
  raise 3

  priority 70 1
  enable 70
  raise 70
  raise 5
  """

// What `tie` gets from an arbiter that gives a tie to the highest vector.
pub const tie_report = """
  tie:8: the arbiter was wrong at step 6
  pending           0x00000000000000400000000000000008
  enabled           0x00000000000000400000000000000008
  running priority  0
  requested         vector 3 at priority 1
  requested         vector 70 at priority 1
  right answer      vector 3
  arbiter's answer  vector 70

  """

// Every run has these traces on its disk.
const samples: List<(Str, Str)> = [
  ("tie", tie),
  ("only_70", "priority 70 1\r\nenable 70\r\nraise 70\r\n"),
  ("raises_128", "raise 127\nraise 128\nnonsense\n"),
]

// What a run has in place of the old arbiter, or of a sound machine.
pub type StandIn =
  | ties_go_high
  | glitch(call: Int, answer: Int?)
  | slow_arbiter(delay: Duration)
  | short_of_memory           // at any step whose running priority is 99
  | loses_print(number: Int)  // counting from 1

// Runs the command to its end. `files` are added to the samples.
pub fn run(
  command: Str,
  input: [u8] = [],
  files: [(Str, Str)] = [],
  stand_in: StandIn? = none,
) -> CommandResult {
  var outcome = CommandResult {}
  on_machine(files, stand_in, () => { outcome = scenarios.run_command(command, input: input) })
  outcome
}

// This is for a test that has to act while the command runs.
pub fn on_machine(files: [(Str, Str)], stand_in: StandIn?, scene: fn()) {
  if stand_in is :ties_go_high | :glitch(_, _) | :short_of_memory { sim.allow_panics(1) }

  disk = (samples + files).map(((name, text)) => (name, text.bytes))
  scenarios.run(() => main_with(stand_in), autostart: false, files: disk, scene)
}

fn main_with(stand_in: StandIn?) -> u8 {
  match stand_in else return main.main() {
    :ties_go_high => with Arbiter = TiesGoHigh {} { main.main() }
    :glitch(call, answer) => with Arbiter = Glitch(call, answer) { main.main() }
    :slow_arbiter(delay) => with Arbiter = Slow { delay } { main.main() }
    :short_of_memory => tasks.isolated(limits: tasks.Limits { memory: 16 << 20 }, () => {
      with Arbiter = Starved {} { main.main() }
    }) catch _ {
      panic("the whole replay was stopped")
    }
    :loses_print(lost) => with Console, Stdout = LosesPrint { lost } { main.main() }
  }
}

// A sound arbiter, whose call runs out of memory when the running priority is 99.
type Starved {}

Starved is Arbiter {
  fn pick(self, state: Registers) -> Arbiter.pick {
    if state.running_priority == 99 { return :ok("a ".repeat(1 << 24).words().count()) }
    :ok(model_pick(state))
  }
}

// Standard output on a disk that's full for just one print, counting from 1.
shared type LosesPrint { lost: Int, prints: Int = 0 }

LosesPrint is Console {
  fn print(edit self, text: Str) {
    @prints += 1
    if @prints != @lost { Console.print(text) }
  }

  fn line(edit self, _line: LogLine) { panic("not used") }
}

LosesPrint is Stdout {
  fn flush(self) -> Stdout.flush {
    if @prints >= @lost { :failed(:full) } else { :done }
  }

  fn write(self, _data: [u8]) { panic("not used") }

  fn write_unbuffered(self, _data: [u8], _more_ms: Int) -> Stdout.write_unbuffered {
    panic("not used")
  }
}
