// Words the state of a database, and the progress of a delete.
import unicode
import ./database { Database }
import ./deletion { Deletion }
import ./inventory { Inventory, Target }
import ./schedule { target_of }

pub fn counted(count: Int, noun: Str) -> Text {
  if count == 1 { "1 {noun}" } else { "{count.with_commas()} {noun}s" }
}

pub fn target_name(inventory: Inventory, target: Target) -> Text {
  match target {
    :rows => "table"
    :index(at) => "index {inventory.columns[inventory.indexes[at].column].name}"
  }
}

// Says what the delete is doing, and how much work remains.
pub fn progress(deletion: Deletion, inventory: Inventory) -> Text {
  schedule = deletion.schedule
  doomed = counted(deletion.census.doomed, "row")
  left = "about {counted(deletion.pages_left(), "page")} to go"
  match schedule.phase {
    :marking => {
      seen = deletion.scan.visited_rows
      expected = counted(max(deletion.scan.expected_rows, seen), "row")
      "marking, with {seen.with_commas()} of about {expected} examined and {doomed} doomed so far"
    }
    :planning => {
      unplanned = schedule.index_count + 1 - schedule.tasks.size
      "{doomed} gone, with {counted(unplanned, "cleanup")} to plan"
    }
    :cleaning => {
      at = schedule.next_task() else panic("cleaning ends with its last task")
      "cleaning {target_name(inventory, target_of(at))} ({schedule.tasks[at].method.name}), {left}"
    }
    :releasing => "releasing slots, {left}"
    :finished => {
      cost = "{counted(deletion.steps, "step")} and {counted(deletion.pages_spent, "page")}"
      "finished: deleted {doomed} in {cost}"
    }
  }
}

// A table of each tree's estimates, its method, and the pages that it has spent and has left.
pub fn plan(deletion: Deletion, inventory: Inventory) -> Text {
  if deletion.schedule.tasks.is_empty() { return "" }
  var lines: List<List<Text>> = [
    ["pages", "individual", "sweep", "rebuild", "method", "spent", "left"],
  ]
  for at, task in deletion.schedule.tasks {
    lines.push([
      target_name(inventory, target_of(at)),
      task.costs.individual.with_commas(),
      task.costs.sweep.with_commas(),
      task.costs.rebuild.with_commas(),
      task.method.name,
      task.pages_spent.with_commas(),
      if task.is_done { "done" } else { deletion.task_pages_left(at).with_commas() },
    ])
  }

  unicode.format_table(lines, [:left, :right, :right, :right, :left, :right, :right])
}

pub fn status(database: Database) -> Text {
  inventory = database.inventory
  space = database.pager.space
  columns = inventory.columns.map(column => "{column.name}:{column.kind.name}")
  indexed = inventory.indexes.map(index => inventory.columns[index.column].name)
  var text = "columns: {columns.join(" ")}\n"
  text += "indexes: {if indexed.is_empty() { "none" } else { indexed.join(" ") }}\n"
  text += "rows: {inventory.row_count.with_commas()}\n"
  text += "free slots: {inventory.slots.free.size.with_commas()}\n"
  text += "pages: {space.size.with_commas()}, of which {space.unused_count().with_commas()} unused\n"
  if database.deletion is some(deletion) {
    conditions = deletion.filter.text(inventory.columns)
    text += "delete: {conditions}, at {counted(deletion.allowance, "page")} a step\n"
    text += "{progress(deletion, inventory)}\n{plan(deletion, inventory)}"
  }

  text
}
