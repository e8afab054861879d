// Helpers that several modules' tests share.
import io
import ./database { Database }
import ./filter { Filter }
import ./input
import ./inventory { Inventory }
import ./meter { Meter }
import ./page_file { PageFile, PageSize, Pager }
import ./rows { Column }
import ./saved_filter { FilterCache }
import ./space { Space }
import ./tsv

pub const enough_steps = 1000

// By default its pages are tiny, so that a few hundred rows fill many leaves, and a thousand a
// segment.
pub fn open_pages(page_size: PageSize = 256) -> PageFile {
  PageFile { file: io.open_to_write("pages"), page_size }
}

pub fn new_pager(page_size: PageSize = 256) -> Pager {
  Pager { file: open_pages(page_size), space: Space.new() }
}

pub fn empty_database(columns: [Text], indexed: [Text], page_size: PageSize = 256) -> Database {
  Database { pager: new_pager(page_size), inventory: Inventory.new(columns, indexed, page_size) }
}

// Frees the pages that have been replaced, as happens between steps.
pub fn restart(edit pager: Pager) {
  pager.space.seal()
  pager.space.recycle()
  pager.meter = Meter.unlimited()
}

pub fn used_pages(pager: Pager) -> Int { pager.space.size - pager.space.unused_count() }

// A row of the sample table. Its columns are in the table's order, repetitive and scattered.
pub data File { id: Int, owner: Text, size: Int }

pub fn file(id: Int) -> File { File { id, owner: "user{id % 7}", size: id * 7919 % 1000 } }

pub fn File.line(self) -> Text { "{@id}\t{@owner}\t{@size}\n" }

pub fn load(edit database: Database, files: [File]) {
  _ = database.load(input.of_text(files.map(added => added.line()).join("").bytes))
}

// Returns a database with an index on each column, and the files with ids below `count`.
pub fn sample_database(count: Size) -> Database {
  var database = empty_database(["id:int", "owner:text", "size:int"], ["id", "owner", "size"])
  load(edit database, List.filled_by(count, file))
  database
}

pub fn filter_of(database: Database, conditions: Str) -> Filter {
  parse_filter(database.inventory.layout.columns, conditions)
}

// In place of a list's name, write its values with commas between them.
pub fn parse_filter(columns: [Column], conditions: Str) -> Filter {
  clauses = filter.parse_clauses(columns, conditions.words().map(word => copy word.bytes))
  Filter.new(
    clauses,
    (_, it) => it.value.split(',').map(line => tsv.parse_value(columns[it.column], line)),
  )
}

pub fn begin(edit database: Database, conditions: Str, allowance: Size) {
  wanted = filter_of(database, conditions)
  database.begin_delete(wanted, allowance)
}

// Takes each step as a new command would, with nothing in memory. Any that come after the delete's
// end do nothing.
pub fn step(edit database: Database, count: Size = 1) {
  for _ in 0..count {
    var cache = FilterCache.new()
    database.step(edit cache)
  }
}

// Begins a delete, and takes some of its steps, or by default enough to finish it.
pub fn delete(edit database: Database, conditions: Str, steps: Size = enough_steps) {
  begin(edit database, conditions, 300)
  step(edit database, steps)
}

// Returns the lines that a query prints, and checks that it counts as many.
pub fn lines_where(database: Database, wanted: Filter) -> List<u8> {
  output = io.open_to_write("output")
  output.resize(0)
  database.print(wanted, text => output.add(text))
  lines = output.read_all()
  expect database.count(wanted) == lines.lines().size
  lines
}

// Returns the ids of the rows that a query finds, in order.
pub fn ids_where(database: Database, conditions: Str) -> List<Int> {
  lines = lines_where(database, filter_of(database, conditions))
  lines.lines().map(line => line.cut('\t').0.to_int() else panic("an id is a number")).sorted()
}
