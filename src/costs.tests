import random { Rng }
import system { FakeDisk }
import ./census { Census }
import ./cleanup { Cleanup }
import ./database { Database }
import ./fixtures { File, begin, file, filter_of, load, restart, sample_database }
import ./segment { index_run, table_run }

with Fs, Disk, FileInfo, FileControl = FakeDisk.new()

const allowance = 200

fn mark(conditions: Str) -> Database { mark_in(sample_database(3000), conditions) }

fn mark_in(take database: Database, conditions: Str, pages: Size = allowance) -> Database {
  begin(edit database, conditions, pages)
  while not database.hides_doomed() { fixtures.step(edit database) }
  database
}

fn census_of(database: Database) -> Census { database.deletion?.census else panic("it's marked") }

// Runs a cleanup, and returns how many pages it really took.
fn measure(edit database: Database, conditions: Str, run: Size, method: Method) -> Int {
  var cleanup = Cleanup.new(run, method, database.inventory), pages = 0
  wanted = filter_of(database, conditions)
  loop {
    restart(edit database.pager)
    database.pager.limit_to(allowance)
    is_done = cleanup.advance(edit database.inventory, wanted, edit database.pager)
    pages += database.pager.meter.spent
    if is_done { return pages }
  }
}

data Trial { estimate: Int, actual: Int }

// Sets a cleanup's estimate beside its real cost. The conditions are those that marked the
// database.
fn try_cleanup(take database: Database, conditions: Str, run: Size, method: Method) -> Trial {
  estimate = census_of(database).costs(run, allowance).of(method)
  Trial { estimate, actual: measure(edit database, conditions, run, method) }
}

fn Trial.expect_within_factor_of_two(self) {
  expect @estimate <= 2 * @actual and @actual <= 2 * @estimate
}

fn Trial.expect_within_a_tenth(self) { expect 10 * (@estimate - @actual).abs() <= @actual }

test "each estimate is within a factor of two of the real cost" {
  conditions = each("id=7", "size<20", "owner=user3", "id<1000", "size<900")
  run = each(table_run, index_run(0), index_run(2))
  method = each(Method.all)
  try_cleanup(mark(conditions), conditions, run, method).expect_within_factor_of_two()
}

// The files come in folders, which each have one owner, and sizes that are close together.
fn foldered_database(edit rng: Rng) -> Database {
  var database = sample_database(0), files = List<File>()
  most_files = [4, 20, 80][rng.below(3)]
  while files.size < 2000 {
    (owner, least_size) = (rng.below(40), rng.below(100_000))
    for _ in 0..=rng.below(most_files) {
      files.push(File { id: files.size, owner: "user{owner}", size: least_size + rng.below(3000) })
    }
  }

  load(edit database, files)
  database
}

test "estimates are as close when the doomed keys come in clumps" (seed: u16) {
  var rng = random.new(seed)
  (owner, id, size) = (rng.below(40), rng.below(2000), rng.below(100_000))
  conditions = [
    "owner=user{owner}",
    "owner=user{owner} size<{size}",
    "id>={id} id<{id + 9}",
    "id<{id}",
    "size<{size}",
    "size>={size} size<{size + 2000}",
    "owner!=user{owner}",
  ][rng.below(7)]
  method = Method.all[rng.below(3)]
  run = rng.below(4)
  database = mark_in(foldered_database(edit rng), conditions)
  try_cleanup(database, conditions, run, method).expect_within_factor_of_two()
}

fn numbers(first: Int, end: Int, step: Int = 1) -> Text {
  List.filled_by((end - first) / step, at => "{first + step * at}").join(",")
}

test "with lists, each estimate is within a factor of two too" {
  conditions = each(
    "id@=7,2900",
    "size@={numbers(0, 1000, 50)}",
    "size@={numbers(0, 900)}",
    "size@!={numbers(20, 1000)}",
    "id@={numbers(0, 3000, 3)}",
    "owner@^=user3,user5,none",
    "size<900 owner@!^=user3",
    "owner!^=user3",
  )
  (run, method) = (each(0..4), each(Method.all))
  try_cleanup(mark(conditions), conditions, run, method).expect_within_factor_of_two()
}

test "a list that empties leaves, or leaves them alone, is known to if the step has room to look" {
  conditions = each("size@={numbers(0, 600)}", "size@!={numbers(200, 1000)}")
  database = mark_in(sample_database(3000), conditions, 1000)
  try_cleanup(database, conditions, index_run(2), :sweep).expect_within_a_tenth()
}

fn choice(conditions: Str, run: Size) -> Method {
  census_of(mark(conditions)).costs(run, allowance).cheapest()
}

test "each method wins where it should" {
  expect choice("id=7", index_run(2)) == :individual and choice("id=7", table_run) == :sweep
  expect choice("size<200", index_run(2)) == :sweep  // Its keys are in a few of the leaves.
  expect choice("id<200", index_run(0)) == :sweep
  expect choice("size<900", index_run(0)) == :rebuild and choice("size<900", table_run) == :rebuild
}

test "a sweep that empties most of its leaves is chosen over a rebuild, and does cost less" {
  var swept = mark("size<900")
  sweep = measure(edit swept, "size<900", index_run(2), :sweep)
  var rebuilt = mark("size<900")
  rebuild = measure(edit rebuilt, "size<900", index_run(2), :rebuild)
  expect choice("size<900", index_run(2)) == :sweep and sweep < rebuild
}

test "a segment whose rows are all doomed costs no method a leaf" {
  census = census_of(mark("id>=0"))
  expect census.costs(each(0..4), allowance).of(each(Method.all)) == census.overhead
}

test "a huge allowance doesn't make individual removals look cheaper than a sweep" {
  costs = census_of(mark("size<500")).costs(index_run(2), 1_000_000_000)
  expect costs.individual > costs.sweep
}

// Scattered keys would have changed nearly every leaf of the index.
test "one folder's files are known to be in one leaf of an index" {
  var database = sample_database(0)
  load(edit database, List.filled_by(1000, id => File {
    ..file(id),
    size: file(id / 8).size * 10 + id % 8,
  }))

  conditions = "id>=400 id<408"
  database = mark_in(database, conditions)
  costs = census_of(database).costs(index_run(2), allowance)
  method = each(Method.individual, :sweep)
  expect costs.cheapest() == :individual
  page_for_sorting = Int(method is :sweep)
  expect costs.of(method)
    == measure(edit database, conditions, index_run(2), method) + page_for_sorting
}

test "a sample of a few scattered rows allows for the ones that it didn't read" {
  try_cleanup(mark("size<10"), "size<10", index_run(0), :individual).expect_within_a_tenth()
}
