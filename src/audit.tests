import system { FakeDisk }
import ./costs
import ./fixtures { sample_database }
import ./schedule { Schedule }

with Fs, Disk, FileInfo, FileControl = FakeDisk.new()

fn problem_after<E>(harm: fn(edit Database) fails E) -> Text {
  var database = sample_database(50)
  check(edit database)
  harm(edit database)
  check(edit database) catch Inconsistent(e) { return e.problem }
  "nothing"
}

fn unindex_first_row(edit database: Database) {
  row = database.inventory.row(edit database.pager, 0)
  edit index = database.inventory.indexes[1]
  key = index.key(row, 0)
  index.tree.remove(edit database.pager, key)
}

// Frees a slot by the schedule of a table that has no indexes.
fn free_slot_early(edit database: Database) {
  var doomed = SlotSet.new(), schedule = Schedule.new(0)
  doomed.add(edit database.pager, 7)
  schedule.finish_marking(1)
  schedule.plan(costs.Costs { individual: 1, sweep: 1, rebuild: 1 })
  schedule.finish_task(0)
  expect database.inventory.slots.release(edit doomed, schedule, edit database.pager)
}

test "each kind of inconsistency is found" {
  expect problem_after(unindex_first_row) == "index owner doesn't match the table"
  expect problem_after(free_slot_early) == "table has slot 7, which is free"
  expect problem_after((edit it) => it.inventory.row_count = 49)
    .starts_with("the table has 50 rows")
  expect problem_after((edit it) => it.inventory.rows = Tree.new()).starts_with("some pages are")
  expect problem_after((edit it) => it.inventory.rows = it.inventory.indexes[0].tree)
    .ends_with("is in two places")
}
