// Words the state of a database, and the progress of a delete.
import unicode
import ./database { Database }
import ./deletion { BulkDelete }
import ./inventory { Inventory }
import ./layout { Layout }
import ./saved_filter { SavedFilter }
import ./segment { table_run }

pub fn counted(count: Int, noun: Str) -> Text {
  if count == 1 { "1 {noun}" } else { "{count.with_commas()} {noun}s" }
}

pub fn run_name(layout: Layout, run: Size) -> Text {
  if run == table_run { "table" } else { "index {layout.columns[layout.column_of(run)].name}" }
}

pub const canceled = "canceled: no rows were deleted"

// Says what the delete is doing, and how much work remains.
pub fn progress(deletion: BulkDelete, inventory: Inventory) -> Text {
  schedule = deletion.schedule
  doomed = counted(deletion.census.doomed, "row")
  left = "about {counted(deletion.pages_left(), "page")} to go"
  match schedule.phase {
    :marking => {
      seen = deletion.examined_rows
      expected = counted(max(deletion.expected_rows, seen), "row")
      "marking, with {seen.with_commas()} of about {expected} examined and {doomed} doomed so far"
    }
    :planning => {
      unplanned = schedule.index_count + 1 - schedule.tasks.size
      "{doomed} gone, with {counted(unplanned, "cleanup")} to plan"
    }
    :cleaning => {
      at = schedule.next_task() else panic("cleaning ends with its last task")
      "cleaning {run_name(inventory.layout, at)} ({schedule.tasks[at].method.name}), {left}"
    }
    :releasing => "releasing slots, {left}"
    :finished => {
      cost = "{counted(deletion.steps, "step")} and {counted(deletion.pages_spent, "page")}"
      "finished: deleted {doomed} in {cost}"
    }
    :canceled => canceled
  }
}

// A table of each cleanup's estimates, its method, and the pages that it has spent and has left.
pub fn plan(deletion: BulkDelete, inventory: Inventory) -> Text {
  if deletion.schedule.tasks.is_empty() { return "" }
  var lines: List<List<Text>> = [
    ["pages", "individual", "sweep", "rebuild", "method", "spent", "left"],
  ]
  for at, task in deletion.schedule.tasks {
    lines.push([
      run_name(inventory.layout, at),
      task.costs.individual.with_commas(),
      task.costs.sweep.with_commas(),
      task.costs.rebuild.with_commas(),
      task.method.name,
      task.pages_spent.with_commas(),
      if task.is_done { "done" } else { deletion.task_pages_left(at).with_commas() },
    ])
  }

  unicode.format_table(lines, [:left, :right, :right, :right, :left, :right, :right])
}

fn filter_text(filter: SavedFilter, layout: Layout) -> Text {
  texts = List.filled_by(filter.conditions.size, at => {
    text = filter.conditions[at].text(layout.columns)
    list = filter.lists.get(at) else return text
    "{text} ({counted(list.distinct_count, "value")})"
  })

  texts.join(" ")
}

pub fn status(database: Database) -> Text {
  inventory = database.inventory
  space = database.pager.space
  columns = inventory.layout.columns.map(column => "{column.name}:{column.kind.name}")
  indexed = inventory.layout.indexed.map(column => inventory.layout.columns[column].name)
  var text = "columns: {columns.join(" ")}\n"
  text += "indexes: {if indexed.is_empty() { "none" } else { indexed.join(" ") }}\n"
  text += "rows: {inventory.row_count.with_commas()}\n"
  text += "free slots: {database.free_slots().with_commas()}\n"
  text += "pages: {space.size.with_commas()}, of which {space.unused_count().with_commas()} unused\n"
  if database.deletion is some(deletion) {
    conditions = filter_text(deletion.filter, inventory.layout)
    text += "delete: {conditions}, at {counted(deletion.allowance, "page")} a step\n"
    text += "{progress(deletion, inventory)}\n{plan(deletion, inventory)}"
  }

  text
}
