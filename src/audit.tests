import runtime
import sim
import system { FakeDisk }
import tasks
import ./cleanup { Cleanup }
import ./costs
import ./filter { Filter }
import ./fixtures { sample_database }
import ./schedule { Schedule }
import ./segment { Head }
import ./slots { release }

with Fs, Disk, FileInfo, FileControl = FakeDisk.new()

fn problem_after<E>(harm: fn(edit Database) fails E) -> Text {
  var database = sample_database(50)
  check(database)
  harm(edit database)
  check(database) catch Inconsistent(e) { return e.problem }
  "nothing"
}

fn doom_slot_7(edit database: Database) {
  var doomed = Bitmap.empty(50)
  doomed.add(7)
  database.inventory.segments[0].write_doomed(doomed, edit database.pager)
}

fn clean(edit database: Database, run: Size) {
  var cleanup = Cleanup.new(run, :rebuild, database.inventory)
  expect cleanup.advance(edit database.inventory, Filter { conditions: [] }, edit database.pager)
}

fn unindex_a_row(edit database: Database) {
  doom_slot_7(edit database)
  clean(edit database, 2)
}

// Frees a slot by the schedule of a table that has no indexes.
fn free_slot_early(edit database: Database, cleans_table: Bool) {
  var schedule = Schedule.new(0)
  doom_slot_7(edit database)
  schedule.finish_marking(1)
  schedule.plan(costs.Costs { individual: 1, sweep: 1, rebuild: 1 })
  if cleans_table { clean(edit database, table_run) }
  schedule.finish_task(0)
  release(edit database.inventory.segments, schedule, edit database.pager.space)
}

fn change_head(edit database: Database, change: fn(edit Head)) {
  edit pager = database.pager
  edit segment = database.inventory.segments[0]
  var head = segment.read_head(pager.file, edit pager.meter)
  change(edit head)
  segment.write_head(head, edit pager)
}

fn problem_with_head(change: fn(edit Head)) -> Text {
  problem_after((edit it) => change_head(edit it, change))
}

test "each kind of inconsistency is found" {
  expect problem_after(unindex_a_row) == "index owner doesn't match the table"
  expect problem_after((edit it) => free_slot_early(edit it, true))
    == "index id has slot 7, which is free"
  expect problem_after((edit it) => free_slot_early(edit it, false))
    .starts_with("a segment doesn't have")
  expect problem_after((edit it) => it.inventory.row_count = 49)
    .starts_with("the table has 50 rows")
  expect problem_after((edit it) => it.inventory.segments.clear()).starts_with("some pages are")
  expect problem_with_head((edit it) => it.set_leaves(0, it.leaves(1)))
    .ends_with("is in two places")
  expect problem_with_head((edit it) => it.set_leaves(0, it.leaves(0).reversed()))
    == "table is out of order"
  expect problem_with_head((edit it) => it.set_leaves(1, it.leaves(1).reversed()))
    == "index id is out of order"
}

// Gives an entry in the first bucket of the index on ids another code, and a checksum to match.
fn problem_with_code(from_end: Int, code: u8) -> Text {
  problem_after((edit it) => {
    var meter = Meter.unlimited(), page = List<u8>()
    var head = it.inventory.segments[0].read_head(it.pager.file, edit meter)
    var leaves = head.leaves(1)
    it.pager.file.read([leaves[0].link()], edit page)
    page[leaf.header_size + page.load_le16(leaf.header_size) - from_end] = code
    leaves[0].checksum = it.pager.file.write([leaves[0].page], edit page)[0]
    head.set_leaves(1, leaves)
    it.inventory.segments[0].write_head(head, edit it.pager)
  })
}

test "a code that would mislead a search is found" {
  expect problem_with_code(1, 255) == "index id doesn't match the table"
  expect problem_with_code(2, 255) == "index id is out of order"
}

fn problem_with_leaves(run: Size, change: fn(edit List<Leaf>)) -> Text {
  problem_with_head((edit head) => {
    var leaves = head.leaves(run)
    change(edit leaves)
    head.set_leaves(run, leaves)
  })
}

test "bounds that overlap are found, though every entry is inside its own leaf's" {
  expect problem_with_leaves(table_run, (edit it) => it[0].end_slot += 1) == "table is out of order"
  expect problem_with_leaves(1, (edit it) => it[1].low = []) == "index id is out of order"
}

test "a cleanup that would leave the wrong number of entries stops before it's saved" {
  (run, miscount) = (each(0..4), each(2, 49))
  sim.allow_panics(1)
  tasks.isolated(() => {
    var database = sample_database(50)
    doom_slot_7(edit database)
    database.inventory.segments[0].doomed_count = miscount
    clean(edit database, run)
  }) catch tasks.StopReport(_) {
    expect runtime.last_stop()?.message == "a run that has been cleaned has one entry for each row"
    return
  }

  expect false
}
