import random
import system { FakeDisk }
import ./allowance { least_allowance }
import ./audit
import ./bucket { Bucket }
import ./cleanup { Method }
import ./costs { Costs }
import ./database { CancelError, Database, DeleteUnderWay }
import ./filter { Clause }
import ./fixtures { File, begin, empty_database, file, ids_where, load, restart, sample_database }
import ./input
import ./meter { Meter }
import ./segment { each_cell }

with Fs, Disk, FileInfo, FileControl = FakeDisk.new()

table Choice | conditions: Str {
  nothing    | "id<0"
  one        | "id=17"
  same_size  | "size=919"
  oldest     | "id<150"
  one_owner  | "owner=user3"
  not_large  | "size<900"
  everything | "id>=0"
  listed     | "size@=919,838,0,5,1000"
  spared     | "owner@^=user,a owner@!=user3,user5"
}

fn is_chosen(choice: Choice, it: File) -> Bool {
  match choice {
    :nothing => false
    :one => it.id == 17
    :same_size => it.size == 919
    :oldest => it.id < 150
    :one_owner => it.owner == "user3"
    :not_large => it.size < 900
    :everything => true
    :listed => it.size is 919 | 838 | 0 | 5
    :spared => it.owner is not "user3" | "user5"
  }
}

fn current(database: Database) -> edit BulkDelete {
  database.deletion else panic("a delete has begun")
}

// Counts what goes to and from the disk.
fn bytes_moved() -> Int {
  read = Disk.read_at.calls.sum(call => if call.result is :ok(size) { size } else { 0 })
  waited = Disk.read_at_yielding.calls.sum(call => if call.result is :ok(size) { size } else { 0 })
  read + waited + Disk.write_at.calls.sum(call => call.args.data.size)
}

// How far the delete has got, going only by what's saved. Earlier numbers count for more.
fn progress(database: Database) -> List<Int> {
  it = current(database)
  var numbers = [Int(it.schedule.phase), it.marked.segment, it.marked.next].list()
  numbers.push(it.schedule.tasks.count(task => task.is_done))
  Cleanup { run, method, position, .. } = it.cleanup else return numbers
  segment = database.inventory.segments[position.segment]
  if (method is :individual and run != table_run) or segment.doomed_count == 0 {
    return numbers + [position.segment, position.next, position.searched_leaves]
  }

  // A pass may empty every leaf that it comes to, so this goes by how many are still ahead of it.
  var meter = Meter.unlimited()
  leaves = segment.read_head(database.pager.file, edit meter).leaves(run)
  numbers + [position.segment, position.next - leaves.size]
}

// Plans every cleanup with a method of the test's choosing, by making that one the cheapest.
fn BulkDelete.force_plan(edit self, choose: fn() -> Method) {
  while @schedule.phase is :planning {
    @schedule.plan(match choose() {
      :individual => Costs { individual: 1, sweep: 2, rebuild: 2 }
      :sweep => Costs { individual: 2, sweep: 1, rebuild: 2 }
      :rebuild => Costs { individual: 2, sweep: 2, rebuild: 1 }
    })
  }
}

// Takes a step, compares what it asks of the disk with its allowance, and sees that it got further.
// Given a method, it uses that for every cleanup.
fn take_step(edit database: Database, method: Method? = none) {
  if method is some(forced) { current(edit database).force_plan(() => forced) }
  restart(edit database.pager)
  before = progress(database)

  // Reading the lists back is outside the allowance.
  var cache = FilterCache.new()
  cache.refresh(current(database).filter, database.pager.file)
  bytes_before = bytes_moved()
  database.step(edit cache)
  charged = database.pager.meter.spent
  restart(edit database.pager)
  expect bytes_moved() - bytes_before == database.pager.file.page_size * charged
  expect charged <= current(database).allowance
  expect progress(database) > before
}

fn finish(edit database: Database, method: Method? = none) {
  for _ in 0..500 {
    if database.is_deleting() { take_step(edit database, method) }
  }

  expect not database.is_deleting()
}

type Deletes = List<Choice> where 1 <= it.size <= 3

test "queries agree with a plain list at every step, while rows are loaded" (
  deletes: Deletes,
  seed: u8,
) {
  var rng = random.new(seed), next_id = 300
  var database = sample_database(next_id), files = List.filled_by(next_id, file)
  for choice in deletes {
    begin(edit database, choice.conditions, 128)
    first_spared_id = next_id
    has_own_plan = rng.below(3) == 0
    for steps in 0..=500 {
      expect steps < 500
      if not has_own_plan {
        current(edit database).force_plan(() => Method.all[rng.below(3)])
      }

      allowance = least_allowance(database.inventory) + 100 * Int(rng.below(4) == 0)
      current(edit database).set_allowance(database.inventory, allowance)
      take_step(edit database)
      if current(database).schedule.hides_rows() {
        files.retain(it => it.id >= first_spared_id or not is_chosen(choice, it))
      }

      is_over = not database.is_deleting()
      added = List.filled_by(rng.below(if is_over { 100 } else { 6 }), at => file(next_id + at))
      next_id += added.size
      load(edit database, added)
      files.append(added)

      audit.check(database)
      probe = file(rng.below(next_id))
      expect database.inventory.row_count == files.size
      expect ids_where(database, "") == files.map(it => it.id)
      expect ids_where(database, "id={probe.id}")
        == files.filter(it => it.id == probe.id).map(it => it.id)
      expect ids_where(database, "size={probe.size}")
        == files.filter(it => it.size == probe.size).map(it => it.id)
      if is_over { break }
    }

    // The audit has found every page in use in a segment, so this leaves just the rows' own.
    expect database.inventory.segments.all(it => it.doomed.pages.is_empty())
  }
}

test "even the least allowance gets work done in each step, partway through a segment too" {
  var database = sample_database(1500)
  (choice, method) = (each(Choice.one_owner, :oldest, :not_large), each(Method.all))
  begin(edit database, "{choice.conditions} id!=-1", least_allowance(database.inventory))
  finish(edit database, method)
  audit.check(database)
  survivors = List.filled_by(1500, file).filter(it => not is_chosen(choice, it))
  expect ids_where(database, "") == survivors.map(it => it.id)
}

// Returns rows in folders, each of which has a row too, and whose paths all have the same start.
fn rows_in_folders(count: Size, shared_size: Size, folder_size: Size) -> Text {
  top = "/".repeat(shared_size)
  lines = List.filled_by(count, id => {
    name = if id % folder_size == 0 { "" } else { "/{id}" }
    "{id}\t{top}{(id / folder_size).zero_pad(4)}{name}\n"
  })

  lines.join("")
}

test "the least allowance is enough, however many leaves have the same key" {
  (shared_size, folder_size, method) = (each(0, 128), each(1, 21, 300), each(Method.all))
  var database = empty_database(["id:int", "path:text"], ["path"], 2048)
  _ = database.load(input.of_text(rows_in_folders(8000, shared_size, folder_size).bytes))

  // Between them, these empty the first leaf, and have entries in the last and in the middle.
  for (conditions, count) in [("id<300", 7700), ("id>=7990", 7690), ("id=4000", 7689)] {
    begin(edit database, conditions, least_allowance(database.inventory))
    finish(edit database, method)
    audit.check(database)
    expect database.inventory.row_count == count
  }
}

fn indexed_slots(database: Database) -> Set<Size> {
  var found = Set<Size>(), meter = Meter.unlimited()
  head = database.inventory.segments[0].read_head(database.pager.file, edit meter)
  for run in 1..=3 {
    each_cell(
      database.pager.file,
      head.leaves(run),
      cell => found.extend(Bucket.new(cell).all_slots()),
    )
  }

  found
}

test "a slot is free only when no index points to it, and is then reused" {
  var database = sample_database(300)
  method = each(Method.all)
  begin(edit database, "size<500", 64)
  while database.is_deleting() {
    take_step(edit database, method)
    if database.free_slots() > 0 {
      expect indexed_slots(database).all(slot => file(slot).size >= 500)
    }
  }

  expect database.free_slots() == 300 - database.inventory.row_count
  load(edit database, List.filled_by(100, at => file(300 + at)))
  expect database.inventory.segments.map(it => it.slot_count) == [300]
}

test "a row that's loaded during a delete is spared, even if there are free slots" {
  count = each(300, 100)  // With the second, the load refills the segment.
  var database = sample_database(count)
  begin(edit database, "id>={count - 10}", 64)
  finish(edit database)
  begin(edit database, each("id>={count - 15}", "id!=0"), 64)
  load(edit database, [file(1000)])
  finish(edit database)
  expect ids_where(database, "id>={count - 15}") == [1000]
}

// Returns a database of three sparse segments, whose rows have gaps between them, and those rows.
fn sparse_database() -> (Database, List<File>) {
  var database = sample_database(3000)
  begin(edit database, "size>=200", 1000)

  // A sweep leaves the table with many leaves, so that marking can stop partway through them.
  finish(edit database, :sweep)
  (database, List.filled_by(3000, file).filter(it => it.size < 200))
}

test "marking misses no row and takes no new one, when a load moves the rows that it's among" {
  var (database, files) = sparse_database()
  free_slots = database.free_slots()

  // This reads every row, and its first step stops before it comes to any that match.
  spared = List.filled_by(2030, id => "{id}").join(",")
  begin(edit database, "id@!={spared}", least_allowance(database.inventory))
  take_step(edit database)
  expect current(database).marked.segment == 1 and current(database).marked.next > 256
  expect database.inventory.segments[1].doomed_count == 0

  // The first load leaves the first segment too full for the others.
  added = List.filled_by(102, at => file(3000 + at))
  for part in [added[..100], added[100..101], added[101..]] { load(edit database, part) }
  expect database.free_slots() == free_slots - added.size
  finish(edit database)
  audit.check(database)
  expect current(database).examined_rows == files.size
  expect ids_where(database, "") == (files.filter(it => it.id < 2030) + added).map(it => it.id)
}

test "rows that are marked stay visible and doomed, when a load moves them" {
  var (database, files) = sparse_database()
  (choice, free_slots) = (each(Choice.one_owner, :spared, :everything), database.free_slots())
  mark_slowly(edit database, choice, 1)
  expect not database.hides_doomed() and database.inventory.segments[0].doomed_count > 0

  // These go to a segment that's marked, to the next twice, and to the last.
  added = List.filled_by(301, at => file(3000 + at))
  for part in [added[..100], added[100..101], added[101..201], added[201..]] {
    load(edit database, part)
    audit.check(database)
  }

  expect database.free_slots() == free_slots - added.size
  expect ids_where(database, "") == (files + added).map(it => it.id)
  if each(true, false) {
    database.cancel_delete()
  } else {
    finish(edit database)
    files.retain(it => not is_chosen(choice, it))
  }

  audit.check(database)
  expect ids_where(database, "") == (files + added).map(it => it.id)
}

// Loads rows that no delete has seen, and sees that they take free slots and are found at once.
fn refill(edit database: Database, added: [File]) {
  (before, free_slots) = (current(database), database.free_slots())
  load(edit database, added)
  audit.check(database)
  expect database.free_slots() == free_slots - added.size
  expect current(database).steps == before.steps and current(database).schedule == before.schedule
  it = added[0]
  for condition in ["id={it.id}", "owner={it.owner}", "size={it.size}"] {
    expect ids_where(database, condition).has(it.id)
  }
}

test "after any step, a load reuses the free slots of segments that have doomed rows" {
  set_time_limit(120s)
  var (database, files) = sparse_database()
  (choice, method) = (each(Choice.one_owner, :everything), each(Method.all))
  (pause, added) = (each(0..24), List.filled_by(200, at => file(3000 + at)))
  mark_slowly(edit database, choice, 0)
  files.retain(it => not is_chosen(choice, it))
  while database.is_deleting() {
    if current(database).steps == pause {
      for part in added.chunks(100) { refill(edit database, part) }
      files.extend(added)
    }

    take_step(edit database, method)
  }

  expect current(database).steps <= 24  // So no pause was left out.
  audit.check(database)
  expect ids_where(database, "") == files.map(it => it.id)
  expect database.free_slots() == 3000 - files.size
}

// Returns a database of one segment, with 10 free slots and 10 rows that have all disappeared.
fn all_hidden() -> Database {
  var database = sample_database(20)
  begin(edit database, "id<10", 64)
  finish(edit database)
  begin(edit database, "id>=0", 64)
  take_step(edit database)
  database
}

test "a refill that fills its segment leaves room for the slots that are yet to be released" {
  var database = all_hidden()
  for part in List.filled_by(2100, file).chunks(each(100, 2100)) { load(edit database, part) }
  expect database.free_slots() == 0
  expect database.inventory.segments.all(it => it.slot_count <= 1024)
  database.set_allowance(1000)
  finish(edit database)
  audit.check(database)
  expect database.free_slots() == 10 and database.inventory.row_count == 2100
}

test "a load of no rows can refill a segment that has no survivors" {
  var database = all_hidden()
  expect database.load(input.Input {
    ..input.of_text("\u{feff}".bytes),
    may_have_byte_order_mark: true,
  }) == 0

  audit.check(database)
  expect database.free_slots() == 10
  finish(edit database)
  expect database.free_slots() == 20 and fixtures.used_pages(database.pager) == 0
}

test "a later delete can take the rows that an earlier one had to spare" {
  var database = sample_database(20)
  begin(edit database, "id>=10", 64)
  load(edit database, [file(20), file(21)])
  if each(true, false) { database.cancel_delete() } else { finish(edit database) }
  begin(edit database, "id=20", 64)
  finish(edit database)
  expect ids_where(database, "id>=20") == [21]
}

test "an empty segment that's refilled during marking loses no row" {
  var database = sample_database(20)
  begin(edit database, "id>=0", 64)
  finish(edit database)
  begin(edit database, "id>=0", 64)
  load(edit database, [file(20)])
  finish(edit database)
  expect database.free_slots() == 19 and ids_where(database, "") == [20]
}

test "the work that's reported as left only goes down, and ends at zero" {
  var database = sample_database(1000)
  begin(edit database, each("id=5", "id<200", "size<900"), 100)
  while current(edit database).schedule.phase is :marking | :planning { take_step(edit database) }
  while database.is_deleting() {
    before = current(edit database).pages_left()
    take_step(edit database)
    expect before > 0 and current(edit database).pages_left() <= before
  }

  expect current(edit database).pages_left() == 0
}

test "a second delete, or too small an allowance, is refused" {
  var database = sample_database(20)
  expect begin(edit database, "id=1", 63) fails TooFewPages { needed: 64 }
  begin(edit database, "id=1", 64)
  expect begin(edit database, "id=2", 64) fails DeleteUnderWay {}
}

// Reading every row, at the least allowance, takes a few steps for each segment.
fn mark_slowly(edit database: Database, choice: Choice, steps: Size) {
  begin(edit database, "{choice.conditions} id!=-1", least_allowance(database.inventory))
  for _ in 0..steps {
    if database.is_deleting() { take_step(edit database) }
  }
}

test "a delete that's canceled partway through a segment leaves nothing for the next to take" {
  var database = sample_database(3000)
  mark_slowly(edit database, :everything, 1)
  expect current(database).marked.segment > 0 and current(database).marked.next > 0
  database.cancel_delete()
  audit.check(database)

  begin(edit database, "id=0", 100)
  finish(edit database)
  expect ids_where(database, "") == List.filled_by(2999, at => at + 1)
}

test "wherever deletes are canceled, only those whose rows had disappeared take any" (
  deletes: Deletes,
  seed: u8,
) {
  var rng = random.new(seed), next_id = 2100
  var database = sample_database(next_id), files = List.filled_by(next_id, file)
  for choice in deletes {
    mark_slowly(edit database, choice, rng.below(4))
    if not database.is_deleting() {
      expect database.cancel_delete() fails CancelError.no_delete
    } else if database.hides_doomed() {
      expect database.cancel_delete() fails CancelError.too_late
      files.retain(it => not is_chosen(choice, it))
    } else {
      database.cancel_delete()
    }

    finish(edit database)
    load(edit database, [file(next_id)])
    files.push(file(next_id))
    next_id += 1
    audit.check(database)
    expect ids_where(database, "") == files.map(it => it.id)
  }
}

test "a step never goes by the list of another delete, even one that has the same conditions" {
  var database = sample_database(20), cache = FilterCache.new()
  clauses = [Clause { column: 0, comparison: :equal, value: copy "ids".bytes, is_list: true }]
  for id in [3, 4] {
    database.begin_delete(Filter.new(clauses, (_, _) => [rows.int_value(id).list()]), 64)
    while database.is_deleting() { database.step(edit cache) }
    restart(edit database.pager)
  }

  expect ids_where(database, "id>=2 id<=5") == [2, 5]
}
