// Tells whether standard output got all that was printed.
import system { Stdout }

// Writes out what's buffered, and returns whether any output has been lost, now or earlier.
pub fn is_lost() -> Bool { Stdout.flush() is not :done }

// Whether all that has been printed so far has reached standard output.
pub spec fn all_is_written() -> Bool {
  after Console.print(_) returned _ { Stdout.flush returned :done }
}
