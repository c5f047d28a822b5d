// Opens a trace, and tells whether its file has changed since.
import io
import system

pub data Changed {}

// A change that keeps both of these can't be seen.
data Version { size: Int, modified: system.FileTime }

// `file` is none if standard input has to be read as a stream.
pub type Input { file: io.File?, opened_as: Version? }

// Opens standard input if there's no path.
pub fn open(path: Path?) -> Input {
  file = if path is some(named) { io.open(named) } else { io.open_stdin() }
  Input { opened_as: version_of(file), file }
}

// Returns none for a pipe or a terminal, whose time changes with each write.
fn version_of(file: io.File?) -> Version? {
  // A stream can still come from a file, if that's open for writing too or has been partly read.
  stat = try if file is some(opened) { opened.stat() } else { io.stat("/dev/stdin") }
  if stat.kind is :file { Version { size: stat.size, modified: stat.modified } } else { none }
}

// Call this just once.
pub fn Input.reader(self) -> io.Reader {
  if @file is some(opened) { opened.reader() } else { io.stdin() }
}

// Fails with Changed if the file's size or time isn't what it was when it was opened.
pub fn Input.require_unchanged(self) {
  if @opened_as is not none and version_of(@file) != @opened_as { fail Changed {} }
}
