// Helpers that several modules' tests share.
import io
import ./database { Database }
import ./filter { Filter }
import ./inventory { Inventory }
import ./pager { Pager }
import ./rows
import ./space { Space }
import ./tsv

// Its pages are tiny, so that a few hundred entries make a deep tree.
pub fn small_pager() -> Pager { Pager.new(io.open_to_write("pages"), 256, Space.new()) }

// Commits, and empties the cache, as the end of a step does.
pub fn restart(edit pager: Pager) {
  pager.sync()
  var space = copy pager.space
  space.recycle()
  pager = Pager.new(io.open_to_write("pages"), 256, space)
}

pub fn used_pages(pager: Pager) -> Int { pager.space.size - pager.space.unused_count() }

// A row of the sample table. Its columns are in the table's order, repetitive and scattered.
pub data File { id: Int, owner: Text, size: Int }

pub fn file(id: Int) -> File { File { id, owner: "user{id % 7}", size: id * 7919 % 1000 } }

pub fn File.line(self) -> Text { "{@id}\t{@owner}\t{@size}\n" }

pub fn load(edit database: Database, files: [File]) {
  columns = copy database.inventory.columns
  database.add_rows(files.map(added => tsv.parse_row(columns, added.line().trim_end(), 100)))
}

// Returns a database with an index on each column, and the files with ids below `count`.
pub fn sample_database(count: Size) -> Database {
  inventory = Inventory.new(["id:int", "owner:text", "size:int"], ["id", "owner", "size"], 256)
  var database = Database { pager: small_pager(), inventory }
  load(edit database, List.filled_by(count, file))
  database
}

pub fn filter_of(database: Database, conditions: Str) -> Filter {
  filter.parse(database.inventory.columns, conditions.words().map(word => copy word.bytes))
}

// Returns the ids of the rows that a query finds, in order.
pub fn ids_where(edit database: Database, conditions: Str) -> List<Int> {
  var ids = List<Int>()
  wanted = filter_of(database, conditions)
  database.each_match(wanted, row => ids.push(rows.int_of(rows.value(row, 0))))
  ids.sorted()
}
