// Opens what a load or a list is read from, and notices if it's a file that then changes.
import io

pub data SourceChanged { name: Text }

pub fn SourceChanged.message(self) -> Text {
  "{@name}: it changed after it was opened, so none of it was used"
}

pub type Source {
  path: Path?,     // This is none for standard input.
  file: io.File?,  // This is none if it can only be read in order.
  opened_as: io.Stat? = none,
}

pub fn Source.open(path: Path?) -> Source {
  file = if path is some(named) { open_regular_file(named) } else { io.open_stdin() }
  var source = Source { path, file }
  source.opened_as = source.stat()
  source
}

// It looks before it opens, since opening a named pipe twice could lose its writer.
fn open_regular_file(path: Path) -> io.File? {
  _ = try regular_stat(path)

  // A name such as /dev/fd/3 may only be allowed as a reader.
  io.open(path) catch io.Error { reason: :denied, .. } { return none }
}

// Returns none unless the path is known to be a regular file.
fn regular_stat(path: Path) -> io.Stat? {
  found = io.stat(path) catch io.Error { reason: :denied, .. } { return none }
  if found?.kind == :file { found } else { none }
}

// Standard input may be a file even if it has to be read in order, as when its first line is gone.
fn Source.stat(self) -> io.Stat? {
  if @file is some(file) { return file.stat() }
  regular_stat(@path else "/dev/stdin")
}

// Call this only once.
pub fn Source.reader(self) -> io.Reader {
  if @file is some(file) { file.reader() } else { io.reader_or_stdin(@path) }
}

// Returns the file, if it can be read at any offset up to its size. Those in /proc and /sys don't
// know their sizes.
pub fn Source.sized_file(self) -> read io.File? {
  (file, size) = (try @file, (try @opened_as).size)
  if size > 0 and file.read_exact(size - 1, 1) is not none { file } else { none }
}

// Runs `read`, and fails if the file's size or time has changed since it was opened. That takes the
// place of any other failure, since a change can make a good line look bad.
pub fn Source.unless_changed<T: Owned, E>(
  self,
  read: fn() -> T fails E | SourceChanged | io.Error,
) -> T {
  outcome = read() catch failure {
    @require_unchanged()
    fail failure
  }

  @require_unchanged()
  outcome
}

fn Source.require_unchanged(self) {
  if @opened_as is not none and @stat() != @opened_as {
    fail SourceChanged { name: @file?.name else "the input" }
  }
}
