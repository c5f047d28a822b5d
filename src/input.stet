// Opens a trace, and tells whether its file has changed since.
import io
import system

pub data Changed {}

// Standard input is a `file` too, if it's plainly redirected from one.
type Source = file(io.File) | stdin_stream

// A change that keeps both the size and the time can't be seen. A pipe or a terminal is
// `untracked`, since its time changes with each write.
type Version = tracked(size: Int, modified: system.FileTime) | untracked

pub type Input { source: Source, opened_as: Version }

// Opens standard input if there's no path.
pub fn open(path: Path?) -> Input {
  file = if path is some(named) { io.open(named) } else { io.open_stdin() }
  source: Source = if take file is some(opened) { :file(opened) } else { :stdin_stream }
  Input { opened_as: source.version(), source }
}

fn Source.version(self) -> Version {
  stat = match self {
    :file(file) => file.stat()
    // A stream can still come from a file, if that's open for writing too or has been partly read.
    :stdin_stream => io.stat("/dev/stdin") else return :untracked
  }

  if stat.kind is :file { :tracked(stat.size, stat.modified) } else { :untracked }
}

// Call this just once. A second reader would start a file over, and would miss whatever the first
// had buffered of a stream.
pub fn Input.reader(self) -> io.Reader {
  match @source {
    :file(file) => file.reader()
    :stdin_stream => io.stdin()
  }
}

// Fails with Changed if the file's size or time isn't what it was when it was opened.
pub fn Input.require_unchanged(self) {
  if @opened_as is not :untracked and @source.version() != @opened_as { fail Changed {} }
}
