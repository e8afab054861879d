// What each command does.
import io
import system
import ./audit
import ./database { Database }
import ./filter { Filter }
import ./inventory { Inventory, max_row_size }
import ./pager { PageSize }
import ./report
import ./store
import ./tsv { BadLine }

pub data BadInput { line_number: Int, problem: BadLine }

pub fn BadInput.message(self) -> Text {
  "nothing was loaded: line {@line_number}: {@problem.message()}"
}

pub fn create(folder: Path, columns: [Text], indexed: [Text], page_size: PageSize) {
  store.create(folder, page_size, Inventory.new(columns, indexed, page_size))
}

// A load holds about this much of its input at a time, counting what each row takes in memory.
const batch_bytes = 48 << 20
const bytes_per_row = 128

pub fn load(folder: Path, file: Path?) {
  loaded = store.change(folder, (edit database) => {
    limit = max_row_size(database.pager.page_size)
    var batch = List<List<u8>>(), pending_bytes = 0, line_number = 0
    io.reader_or_stdin(file).each_line(line => {
      line_number += 1
      row = tsv.parse_row(database.inventory.columns, line, limit) catch problem {
        fail BadInput { line_number, problem }
      }

      pending_bytes += row.size + bytes_per_row
      batch.push(row)
      if pending_bytes >= batch_bytes {
        database.add_rows(batch)
        batch.clear()
        pending_bytes = 0
      }
    })

    database.add_rows(batch)
    line_number
  })

  Console.print("loaded {report.counted(loaded, "row")}")
}

fn parse_filter(database: Database, conditions: [Text]) -> Filter {
  filter.parse(database.inventory.columns, conditions.map(text => system.raw_name_bytes(text)))
}

pub fn find(folder: Path, conditions: [Text]) {
  store.view(folder, (edit database) => {
    wanted = parse_filter(database, conditions)
    columns = copy database.inventory.columns
    var line = List<u8>()
    io.with_stdout(print => database.each_match(wanted, row => {
      line.clear()
      tsv.add_line(columns, row, edit line)
      print(line)
    }))
  })
}

pub fn count(folder: Path, conditions: [Text]) {
  var matches = 0
  store.view(folder, (edit database) => {
    wanted = parse_filter(database, conditions)
    database.each_match(wanted, _ => matches += 1)
  })

  Console.print("{matches}")
}

pub fn status(folder: Path) {
  io.write_stdout(store.view(folder, (edit database) => report.status(database)))
}

pub fn check(folder: Path) {
  store.view(folder, audit.check)
  Console.print("ok")
}

pub fn delete(folder: Path, conditions: [Text], allowance: Size, max_steps: Size?) {
  number = store.change(folder, (edit database) => {
    wanted = parse_filter(database, conditions)
    database.begin_delete(wanted, allowance)
    database.deletes_begun
  })

  run_steps(folder, number, max_steps)
}

pub fn resume(folder: Path, new_allowance: Size?, max_steps: Size?) {
  number: Size? = store.change(folder, (edit database) => {
    if not database.is_deleting() { return none }
    if new_allowance is some(allowance) { database.set_allowance(allowance) }
    database.deletes_begun
  })

  if number is some(delete) {
    run_steps(folder, delete, max_steps)
  } else {
    Console.print("no delete is under way")
  }
}

// Each step is a change of its own, so other commands get their turns in between.
fn run_steps(folder: Path, delete_number: Size, max_steps: Size?) {
  var steps = 0
  while steps != max_steps {
    (text, has_more) = store.change(folder, (edit database) => {
      // Another command may have finished this delete, and even begun the next.
      if database.deletes_begun != delete_number or not database.is_deleting() {
        return ("another command finished the delete\n", false)
      }

      (take_step(edit database), database.is_deleting())
    })

    io.write_stdout(text)
    if not has_more { return }
    steps += 1
  }

  Console.print("paused: run resume to go on")
}

// Returns the step's report, which shows the plan once it's complete.
fn take_step(edit database: Database) -> Text {
  was_planning = database.deletion?.schedule.phase == :planning
  database.step()
  deletion = database.deletion else panic("a delete is under way")
  has_new_plan = was_planning and deletion.schedule.phase is :cleaning
  plan = if has_new_plan { report.plan(deletion, database.inventory) } else { "" }
  cost = report.counted(database.pager.meter.spent, "page")
  "{plan}step {deletion.steps} ({cost}): {report.progress(deletion, database.inventory)}\n"
}
