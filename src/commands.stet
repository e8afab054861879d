// What each command does.
import io
import system
import ./database { Database }
import ./filter { Filter }
import ./inventory { Inventory, max_row_size }
import ./pager { PageSize }
import ./store
import ./tsv { BadLine }

pub data BadInput { line_number: Int, problem: BadLine }

pub fn BadInput.message(self) -> Text {
  "nothing was loaded: line {@line_number}: {@problem.message()}"
}

pub fn create(folder: Path, columns: [Text], indexed: [Text], page_size: PageSize) {
  store.create(folder, page_size, Inventory.new(columns, indexed, page_size))
}

// A load holds this much of its input at a time.
const batch_bytes = 16 << 20

pub fn load(folder: Path, file: Path?) {
  loaded = store.change(folder, (edit database) => {
    limit = max_row_size(database.pager.page_size)
    var batch = List<List<u8>>(), pending_bytes = 0, line_number = 0
    io.reader_or_stdin(file).each_line(line => {
      line_number += 1
      row = tsv.parse_row(database.inventory.columns, line, limit) catch problem {
        fail BadInput { line_number, problem }
      }

      pending_bytes += row.size
      batch.push(row)
      if pending_bytes >= batch_bytes {
        database.add_rows(batch)
        batch.clear()
        pending_bytes = 0
      }
    })

    database.add_rows(batch)
    line_number
  })

  Console.print("loaded {loaded.with_noun("row", "rows")}")
}

fn parse_filter(database: Database, conditions: [Text]) -> Filter {
  filter.parse(database.inventory.columns, conditions.map(text => system.raw_name_bytes(text)))
}

pub fn find(folder: Path, conditions: [Text]) {
  store.view(folder, (edit database) => {
    wanted = parse_filter(database, conditions)
    columns = copy database.inventory.columns
    var line = List<u8>()
    io.with_stdout(print => database.each_match(wanted, row => {
      line.clear()
      tsv.add_line(columns, row, edit line)
      print(line)
    }))
  })
}

pub fn count(folder: Path, conditions: [Text]) {
  var matches = 0
  store.view(folder, (edit database) => {
    wanted = parse_filter(database, conditions)
    database.each_match(wanted, _ => matches += 1)
  })

  Console.print("{matches}")
}
