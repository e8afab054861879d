// Keeps a pipe's lines on disk until it ends, so that a load never waits for input during its turn.
import io
import ./batch { BadInput, Batch }
import ./input { Input, Share }
import ./layout { Layout }
import ./source { Source }

// Passes `use` the source's lines, once they can be read without waiting for their writer.
pub fn after_end<T: Owned, E>(
  from: Source,
  folder: io.Folder,
  layout: Layout,
  use: fn(Input) -> T fails E,
) -> T {
  share_size = layout.segment_text_size()
  if from.sized_file() is some(file) { return use(input.of_file(file, share_size)) }
  file = unnamed_file(folder)
  from.unless_changed(() => fill(file, from.reader(), layout))
  use(input.of_file(file, share_size))
}

const name = ".purge-input"

// The file's space is freed however the program ends. Every load uses the same name for the moment
// that it needs one, and so removes any that a kill or a power cut has left. That's harmless to a
// load that's still running, which has its file open.
fn unnamed_file(folder: io.Folder) -> io.File {
  loop {
    file = folder.create_new(name, none, mode: 0o600) catch io.Error { reason: :exists, .. } {
      folder.remove(name, durable: false)
      continue
    }

    folder.remove(name, durable: false)
    return file
  }
}

// It fails as soon as a bad line arrives, which may be hours before the input would have ended.
fn fill(file: io.File, take reader: io.Reader, layout: Layout) {
  var checker = Checker { batch: Batch.new(layout.columns, layout.max_row_size(), batch.max_rows) }
  var checked: Size = 0, size: Size = 0
  while reader.fill(1) > 0 {
    chunk = reader.buffered()
    file.write_at(size, chunk)
    if chunk.find_last('\n') is some(last) {
      lines = input.of_file(file, layout.segment_text_size())
      arrived = Share { start: checked, end: size + last + 1 }
      _ = lines.each_piece(arrived, (text, end) => checker.check(text, end))
      checked = size + last + 1
    }

    size += chunk.size
    reader.skip(chunk.size)
  }
}

// Parses lines as a load does, but keeps no rows.
type Checker { batch: Batch, line_count: Size = 0 }

fn Checker.check(edit self, text: [u8], end: Size) {
  var at = 0
  while at < end {
    at += @batch.add_lines(text[at..], end - at) catch bad {
      fail BadInput { ..bad, line_number: @line_count + bad.line_number }
    }

    @line_count += @batch.size
    @batch.clear()
  }
}
