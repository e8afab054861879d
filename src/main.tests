// What the tests in scenes/ share. Those run the real main on a simulated machine.
import sim
import server/scenarios { CommandResult, read_file_bytes, run_command, write_file }

pub const options = "--index path --index owner --index size --page-size 4096"
pub const sample = "/a/one\tann\t10\n/a/two\tbo\t-2\n/b/new\\nline\tann\t30\n"
pub const other_sample = "/z/one\tann\t1\n/z/two\tdi\t2\n"
pub const six_files = "/a/1\tann\t10\n/a/b/2\tbob\t20\n/ab/3\tcy\t30\n/hold/4\tann\t40\nC:\\\\new\\tx\tbob\t50\n/z\tdee\t7\n"

pub const canceled = "canceled: no rows were deleted\n"

pub const too_late =
  "it's too late to cancel: the rows have disappeared, and resume finishes the cleanup"

pub fn ids_below(count: Size) -> List<Int> { List.filled_by(count, id => id) }

pub fn ids_between(first: Int, end: Int) -> List<Int> {
  List.filled_by(end - first, at => first + at)
}

// With its long paths this is over 100 pages, so a delete at 64 pages a step takes many steps.
pub fn large_sample(ids: [Int]) -> Text {
  ids.map(id => "/{id * 37 % 700}/{"x".repeat(600)}\tuser{id % 5}\t{id}\n").join("")
}

// It takes some 25 pages. Only the last path is in the table.
pub fn long_list() -> Text {
  ids_below(1000).map(id => "/{id}/{"x".repeat(96)}\n").join("") + "/z\n"
}

pub table Purge | conditions: Str  | method: Str  | survivors: List<Int> {
  few           | "'size>=698'"    | "individual" | ids_below(698)
  many          | "path^=/1"       | "sweep"      | ids_below(700).filter(id => not "{id * 37 % 700}".starts_with("1"))
  most          | "owner!=user0"   | "rebuild"    | ids_below(700).filter(id => id % 5 == 0)
  listed        | "owner@!=spared" | "rebuild"    | ids_below(700).filter(id => id % 5 == 1)
}

pub const stages: List<Text> = ["marking", "to plan", "cleaning table", "releasing"]

// Runs a scene on a machine that has these files, each given by its name and its contents.
pub fn with_files(files: [(Str, [u8])], scene: fn()) {
  scenarios.run(main, autostart: false, files: files, scene)
}

// Runs a scene in which the folder db has these rows.
pub fn with_database(rows: Str, scene: fn()) {
  with_files([("more", "/c/three\tcy\t3\n"), ("spared", "user1\nzed\n")], () => {
    _ = output("create db path:text owner:text size:int {options}")
    _ = output("load db", rows)
    scene()
  })
}

// Runs a scene with the rows in `six_files`, and the lists `gone` and `keep`.
pub fn with_lists(scene: fn()) {
  with_database(six_files, () => {
    write_file("gone", "ann\r\nbob\nann\nzed\n")
    write_file("keep", "/hold/\n/a/b/\n/a/b/c/\n")
    scene()
  })
}

// Runs a scene with a sparse segment that has 200 free slots, and a delete paused at a stage.
pub fn with_paused_delete(stage: Str, scene: fn()) {
  with_database(large_sample(ids_below(700)), () => {
    _ = output("delete db 'size<200'")
    var report = output("delete db owner!=user0 --pages 64 --steps 1")
    while not report.contains(stage) { report = output("resume db --steps 1") }
    write_file("more", large_sample([700, 701]))
    scene()
  })
}

// Returns what a command prints, which has to succeed.
pub fn output(arguments: Str, input: Str = "") -> Text {
  outcome = run_command(arguments, input: input)
  expect outcome.exit_code == 0 and outcome.stderr == ""
  outcome.stdout
}

pub fn expect_failure(arguments: Str, exit_code: Int, message: Str, input: Str = "") {
  expect run_command(arguments, input: input)
    == CommandResult { exit_code, stderr: "purge: {message}\n" }
}

// The test runs again for each of the command's file operations, with `interrupt` just before that
// one. This also returns whether the command was interrupted, since in the last runs it ends first.
pub fn run_interrupted(
  arguments: Str,
  operation_limit: Int,
  interrupt: concurrent fn(),
  input: Str = "",
) -> (CommandResult, Bool) {
  operation = each(1..=operation_limit)
  (outcome, interruption) = sim.pause_at_file_operation(
    operation,
    1m,
    () => run_command(arguments, input: input),
    _ => interrupt(),
  )

  if operation == operation_limit { expect interruption is none }  // So none was left out.
  (outcome, interruption is not none)
}

// Returns the sizes, which are the rows' ids, in order.
pub fn ids_in(listing: Str) -> List<Int> {
  listing.lines().filter_map(line => line.split('\t').last()?.to_int()).sorted()
}

// Asks the table and an index, which have to agree.
pub fn visible_ids() -> List<Int> {
  ids = ids_in(output("find db"))
  expect ids_in(output("find db size=699")) == ids.filter(id => id == 699)
  expect output("check db") == "ok\n"
  ids
}

pub fn expect_free_slots(count: Int) {
  expect output("status db").contains("free slots: {count.with_commas()}\n")
}

pub fn contents_of(path: Str) -> List<u8> {
  read_file_bytes(path) else panic("the file was just made")
}

pub fn flip_a_bit(path: Str, at: Int) {
  var contents = contents_of(path)
  contents[at] ^= 1
  write_file(path, contents)
}
