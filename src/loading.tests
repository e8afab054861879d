import io
import random
import system { FakeDisk }
import ./audit
import ./database { Database }
import ./fixtures { File, delete, enough_steps, ids_where, open_pages, sample_database }
import ./plain { small_layout }

with Fs, Disk, FileInfo, FileControl = FakeDisk.new()

type Table { file: PageFile, space: Space = Space.new(), segments: List<Segment> = [] }

fn Table.new() -> Table { Table { file: open_pages() } }

fn Table.load(edit self, text: [u8], share_size: Size = 5000) -> Size {
  Fs.files["lines"] = text
  lines = io.open("lines")
  load(input.of_file(lines, share_size), small_layout, edit @segments, false, @file, edit @space)
}

// It also checks that no page has been lost.
fn Table.text(self) -> List<u8> {
  var meter = Meter.unlimited(), reader = Reader.new(plain.columns), lines = Lines {}, pages = 0
  for stored in @segments {
    head = stored.read_head(@file, edit meter)
    pages += head.leaf_pages().size + stored.head.pages.size
    each_cell(
      @file,
      head.leaves(table_run),
      cell => reader.print(cell, u64.max_value(), edit lines),
    )
  }

  expect pages == @space.size - @space.unused_count()
  lines.text()
}

test "every line is loaded, however the input is shared out" (seed: u16) {
  var rng = random.new(seed), loaded = Table.new(), all_text = List<u8>()
  for most in [50, 1500] {
    count = rng.below(most)
    text = plain.print(plain.any_rows(edit rng, count))
    expect loaded.load(text, [30, 5000, 100_000][rng.below(3)]) == count
    all_text.extend(text)
    expect plain.parse(loaded.text()).sorted() == plain.parse(all_text).sorted()
  }
}

test "a byte-order mark and line endings are dropped" {
  var loaded = Table.new()
  expect loaded.load("\u{feff}a\t1\tb\r\n\u{feff}c\t2\td\r\r\n", 5) == 2
  expect loaded.text() == "a\t1\tb\n\u{feff}c\t2\td\\r\n".bytes
}

test "a byte-order mark alone is an empty input" {
  var loaded = Table.new()
  expect loaded.load("\u{feff}") == 0 and loaded.segments.is_empty()
}

// Returns how many rows a load adds to a table that has one, and all its rows, or else the refusal.
fn outcome_of(text: Str) -> Text {
  var loaded = Table.new()
  _ = loaded.load("old\t1\tb\n")
  count = loaded.load(text, 5) catch BadInput(bad) { return bad.message() }
  "{count} {loaded.text().utf8_lossy()}"
}

test "wherever the input ends, a byte-order mark before it makes no difference" {
  text = each("a\t1\tb\r\n\t2\t\n", "\n", "\r\n")
  start = text[..each(0..=text.size)]
  expect outcome_of("\u{feff}{start}") == outcome_of(start)
}

test "wherever an input is cut, a load takes whole lines, or else numbers the one that's cut" (
  seed: u16,
) {
  var rng = random.new(seed), loaded = Table.new()
  count = 1 + rng.below([3, 1500][seed % 2])
  text = plain.print(plain.any_rows(edit rng, count)).replace("\n", ["\n", "\r\n"][rng.below(2)])

  // Most cuts are near the end of a line, where what's left of it may still look like a row.
  most_lost = min([4, 4, text.size][rng.below(3)], text.size)
  (kept, share_size) = (text[..text.size - rng.below(most_lost)], [30, 5000][rng.below(2)])
  whole_lines = kept.count(byte => byte == '\n')
  _ = loaded.load("old\t1\tb\n")
  if kept.ends_with("\n") {
    expect loaded.load(kept, share_size) == whole_lines
  } else {
    expect loaded.load(kept, share_size) fails BadInput { line_number: whole_lines + 1, .. }
  }
}

test "a line may be longer than a piece" {
  var loaded = Table.new()
  expect loaded.load("a\t{"0".repeat(150_000)}1\tb\nc\t2\td\n") == 2
  expect loaded.text() == "a\t1\tb\nc\t2\td\n".bytes
}

test "the first bad line is numbered from the start of the input" {
  var loaded = Table.new()
  _ = loaded.load("old\t1\tb\n")
  text = "a\t1\tb\n".repeat(2500) + "bad\n" + "a\t1\tb\n".repeat(2500) + "a\tbad\tb\n"
  expect loaded.load(text, each(5000, 100_000)) fails BadInput {
    line_number: 2501,
    problem: :wrong_count(3, 1),
  }
}

test "small loads share a segment until it's a quarter full" {
  var loaded = Table.new()
  for _ in 0..4 { _ = loaded.load("a\t1\tb\n".repeat(100)) }
  expect loaded.segments.map(it => it.row_count) == [300, 100]
}

test "workers that load at the same time never share a page" {
  var loaded = Table.new()
  text = List.filled_by(200, at => "/{at}\t{at}\tuser{at % 3}\n").join("")
  expect simulate(only: [], () => loaded.load(text, 400)) == 200
  expect loaded.text() == text.bytes
}

test "each job refills its own sparse segment, and none that has doomed rows but no free slot" {
  var loaded = Table.new(), all_text = ""
  for number in 0..5 {
    line = "old\t{number}\tb\n"
    var made = List<Segment>()
    _ = load(
      input.of_text(line.bytes),
      small_layout,
      edit made,
      false,
      loaded.file,
      edit loaded.space,
    )
    loaded.segments.append(made)
    all_text += line
  }

  loaded.segments[1].doomed_count = 1
  unreleased = loaded.segments[1]

  // Each of these lines is all the text that a segment takes.
  text = List.filled_by(each(3, 9), at => "new\t{at.zero_pad(100_000)}\tb\n").join("")
  _ = loaded.load(text, 50)
  expect loaded.segments[1] == unreleased and loaded.segments[2].row_count > 1
  expect plain.parse(loaded.text()).sorted() == plain.parse(all_text + text).sorted()
}

// Loads from a file, as the command does. Padding makes a line longer, and its row no larger.
fn load_padded(edit database: Database, files: [File], padding: fn(File) -> Size) {
  Fs.files["lines"] = files.map(it => "0".repeat(padding(it)) + it.line()).join("").into_bytes()
  lines = io.open("lines")
  expect database.load(input.of_file(lines, small_layout.segment_text_size())) == files.size
}

test "a load adds a segment only when none is left to refill, at any stage of a delete" (
  seed: u16,
) {
  var rng = random.new(seed), database = sample_database(0), files = List<File>()
  for round in 0..4 {
    (limit, steps) = ([0, 30, 200, 600][rng.below(4)], [0, 1, 2, 3, 5, enough_steps][rng.below(6)])
    delete(edit database, "size>={limit}", steps)
    files.retain(it => it.size < limit)

    (before, count) = (database.inventory.segments, rng.below(5000))
    added = List.filled_by(count, at => fixtures.file(5000 * round + at))
    paddings = List.filled_by(5, _ => Size([0, 0, 60, 200][rng.below(4)]))
    load_padded(edit database, added, it => paddings[it.id / 1000 % 5])
    files.extend(added)
    if database.inventory.segments.size > before.size {
      expect to_refill(database.inventory.segments[..before.size], small_layout) == []
    }

    fixtures.step(edit database, enough_steps)
  }

  audit.check(database)
  expect ids_where(database, "") == files.map(it => it.id)
}

test "rows that take the place of deleted ones use all their slots before any others" (seed: u16) {
  var rng = random.new(seed), database = sample_database(0), most = 0
  padding = Size([0, 20, 60][rng.below(3)])
  for _ in 0..3 {
    count = [most, most + 1, 1 + rng.below(8000)][if most == 0 { 2 } else { rng.below(3) }]
    load_padded(edit database, List.filled_by(count, fixtures.file), _ => padding)
    most = max(most, count)
    expect database.free_slots() == most - count
    delete(edit database, "id>=0")
  }
}

test "long lines that are loaded again fill the same slots, though no segment has all it could" {
  var database = sample_database(0)
  files = List.filled_by(each(300, 1300, 1600), fixtures.file)
  for _ in 0..2 {
    load_padded(edit database, files, _ => 200)
    expect database.free_slots() == 0
    delete(edit database, "id>=0")
  }
}

test "the first bad line is numbered from the start of the input, however many refills come first" {
  var database = sample_database(5000)
  delete(edit database, each("size>=0", "size>=100"))
  (line, good_lines) = ("1\ta\t1\n", each(0, 1023, 1024, 3000, 7000))
  text = line.repeat(good_lines) + each("bad\n{line.repeat(1500)}bad\n", "1\ta\t1")
  expect database.load(input.of_text(text.bytes)) fails BadInput { line_number: good_lines + 1, .. }
}

test "a small load rewrites one segment, though several have a few free slots each" {
  var database = sample_database(0)
  Fs.files["lines"] = List.filled_by(1000, id => fixtures.file(id).line()).join("").into_bytes()
  lines = io.open("lines")
  _ = database.load(input.of_file(lines, 2000))
  delete(edit database, "size<20")
  before = database.inventory.segments
  fixtures.load(edit database, List.filled_by(20, fixtures.file))
  expect to_refill(before, small_layout).size == 8
    and database.inventory.segments[1..] == before[1..]
}
