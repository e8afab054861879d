// What each command does.
import io
import system
import ./allowance { check_allowance }
import ./audit
import ./database { Database }
import ./filter { Empties, Filter }
import ./inventory { Inventory }
import ./layout { Layout }
import ./list_file
import ./page_file { PageSize }
import ./report
import ./saved_filter { FilterCache }
import ./source { Source }
import ./spool
import ./store

pub fn create(path: Path, columns: [Text], indexed: [Text], page_size: PageSize) {
  store.create(path, Inventory.new(columns, indexed, page_size))
}

pub fn load(path: Path, file: Path?) {
  folder = store.folder_to_change(path)
  layout = store.inventory_of(folder).layout
  opened = Source.open(file)
  loaded = spool.after_end(opened, folder, layout, lines => {
    store.change(folder, (edit database) => opened.unless_changed(() => database.load(lines)))
  })

  Console.print("loaded {report.counted(loaded, "row")}")
}

// This waits for any lists to end, so it refuses what it can before it opens each one.
fn read_filter(layout: Layout, texts: [Text], empties: Empties) -> Filter {
  columns = layout.columns
  clauses = filter.parse_clauses(columns, texts.map(text => system.raw_name_bytes(text)))
  empties.check_values(clauses, columns)
  Filter.new(clauses, (_, clause) => {
    values = list_file.read(clause, columns)
    empties.check_list(clause, values, columns)
    values
  })
}

pub fn find(path: Path, conditions: [Text]) {
  store.view(path, database => {
    database.print(
      read_filter(database.inventory.layout, conditions, :allowed),
      lines => io.with_stdout(print => print(lines)),
    )
  })
}

pub fn count(path: Path, conditions: [Text]) {
  matches = store.view(
    path,
    database => database.count(read_filter(database.inventory.layout, conditions, :allowed)),
  )
  Console.print("{matches}")
}

pub fn status(path: Path) { io.write_stdout(store.view(path, report.status)) }

pub fn check(path: Path) {
  store.view(path, audit.check)
  Console.print("ok")
}

pub fn delete(
  path: Path,
  conditions: [Text],
  allows_empty: Bool,
  allowance: Size,
  max_steps: Size?,
) {
  // An empty value may be an unset shell variable, and an empty list a command that failed, so no
  // delete begins with either unless it's meant.
  claim before Database.begin_delete(_, chosen) {
    allows_empty or every it in chosen.conditions { not it.has_an_empty() }
  }

  // It begins with the filter that a query would read, and takes no turn until it has that.
  claim before Database.begin_delete(_, chosen) {
    last read_filter returned wanted and chosen == wanted
  }

  claim before store.change(_) { read_filter returned _ }

  // It opens no list, which may be a long scan, once it has met anything empty that isn't meant.
  claim before list_file.read(_) { allows_empty or has_met_nothing_empty() }

  folder = store.folder_to_change(path)
  number = {
    inventory = store.inventory_of(folder)
    check_allowance(inventory, allowance)
    empties: Empties = if allows_empty { :allowed } else { :refused }
    wanted = read_filter(inventory.layout, conditions, empties)
    store.change(folder, (edit database) => {
      database.begin_delete(wanted, allowance)
      database.deletes_begun
    })
  }

  run_steps(folder, number, max_steps)
}

spec fn has_met_nothing_empty() -> Bool {
  (last filter.parse_clauses returned clauses
      and every it in clauses { it.is_list or it.value.size > 0 })
    and every list_file.read(_) returned values {
      values.size > 0 and every it in values { it.size > 0 }
    }
}

pub fn resume(path: Path, new_allowance: Size?, max_steps: Size?) {
  folder = store.folder_to_change(path)
  number: Size? = store.change(folder, (edit database) => {
    if not database.is_deleting() { return none }
    if new_allowance is some(allowance) { database.set_allowance(allowance) }
    database.deletes_begun
  })

  if number is some(delete) {
    run_steps(folder, delete, max_steps)
  } else {
    Console.print("no delete is under way")
  }
}

pub fn cancel(path: Path) {
  store.change(store.folder_to_change(path), (edit database) => database.cancel_delete())
  Console.print(report.canceled)
}

pub data DeleteCanceled {}

// Each step is a change of its own, so other commands get their turns in between.
fn run_steps(folder: io.Folder, delete_number: Size, max_steps: Size?) {
  // It never takes a step of a later delete, which someone else may have paused.
  claim before Database.step(database) { database.deletes_begun == delete_number }

  var steps = 0, cache = FilterCache.new()
  while steps != max_steps {
    (text, has_more) = store.change(folder, (edit database) => {
      if database.canceled_deletes.has(delete_number) { fail DeleteCanceled {} }

      // Another command may have finished this delete, and even begun the next.
      if database.deletes_begun != delete_number or not database.is_deleting() {
        return ("another command finished the delete\n", false)
      }

      (take_step(edit database, edit cache), database.is_deleting())
    })

    io.write_stdout(text)
    if not has_more { return }
    steps += 1
  }

  Console.print("paused: run resume to go on")
}

// Returns the step's report, which shows the plan once it's complete.
fn take_step(edit database: Database, edit cache: FilterCache) -> Text {
  was_planning = database.deletion?.schedule.phase == :planning
  database.step(edit cache)
  deletion = database.deletion else panic("a delete is under way")
  has_new_plan = was_planning and deletion.schedule.phase is :cleaning
  plan = if has_new_plan { report.plan(deletion, database.inventory) } else { "" }
  cost = report.counted(database.pager.meter.spent, "page")
  "{plan}step {deletion.steps} ({cost}): {report.progress(deletion, database.inventory)}\n"
}
