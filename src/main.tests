// What the tests in scenes/ share. Those run the real main on a simulated machine.
import file_details
import io
import sim
import tasks
import server/scenarios {
  CommandResult, check_all_or_nothing, host, main_host, power_loss, read_file_bytes, run_command,
  start_command, write_file,
}

pub const options = "--index path --index owner --index size --page-size 4096"
pub const sample = "/a/one\tann\t10\n/a/two\tbo\t-2\n/b/new\\nline\tann\t30\n"
pub const other_sample = "/z/one\tann\t1\n/z/two\tdi\t2\n"
pub const six_files = "/a/1\tann\t10\n/a/b/2\tbob\t20\n/ab/3\tcy\t30\n/hold/4\tann\t40\nC:\\\\new\\tx\tbob\t50\n/z\tdee\t7\n"

pub const canceled = "canceled: no rows were deleted\n"

pub const too_late =
  "it's too late to cancel: the rows have disappeared, and resume finishes the cleanup"

pub fn ids_below(count: Size) -> List<Int> { List.filled_by(count, id => id) }

pub fn ids_between(first: Int, end: Int) -> List<Int> {
  List.filled_by(end - first, at => first + at)
}

// With its long paths this is over 100 pages, so a delete at 64 pages a step takes many steps.
pub fn large_sample(ids: [Int]) -> Text {
  ids.map(id => "/{id * 37 % 700}/{"x".repeat(600)}\tuser{id % 5}\t{id}\n").join("")
}

// It takes some 25 pages. Only the last path is in the table.
pub fn long_list() -> Text {
  ids_below(1000).map(id => "/{id}/{"x".repeat(96)}\n").join("") + "/z\n"
}

pub table Purge | conditions: Str  | method: Str  | survivors: List<Int> {
  few           | "'size>=698'"    | "individual" | ids_below(698)
  many          | "path^=/1"       | "sweep"      | ids_below(700).filter(id => not "{id * 37 % 700}".starts_with("1"))
  most          | "owner!=user0"   | "rebuild"    | ids_below(700).filter(id => id % 5 == 0)
  listed        | "owner@!=spared" | "rebuild"    | ids_below(700).filter(id => id % 5 == 1)
}

pub const stages: List<Text> = ["marking", "to plan", "cleaning table", "releasing"]

// Runs a scene on a machine that has these files, each given by its name and its text.
pub fn with_files(files: [(Str, Str)], scene: fn()) {
  scenarios.run(main, autostart: false, files: files.map(x => (x.0, x.1.bytes)), scene)
}

// Runs a scene in which the folder db has these rows.
pub fn with_database(rows: Str, scene: fn()) {
  with_files([("more", "/c/three\tcy\t3\n"), ("spared", "user1\nzed\n")], () => {
    _ = output("create db path:text owner:text size:int {options}")
    _ = output("load db", rows)
    scene()
  })
}

// Runs a scene with those rows, and the lists `gone` and `keep`.
pub fn with_lists(scene: fn()) {
  with_database(six_files, () => {
    write_file("gone", "ann\r\nbob\nann\nzed\n")
    write_file("keep", "/hold/\n/a/b/\n/a/b/c/\n")
    scene()
  })
}

// Runs a scene with a sparse segment that has 200 free slots, and a delete paused at a stage.
pub fn with_paused_delete(stage: Str, scene: fn()) {
  with_database(large_sample(ids_below(700)), () => {
    _ = output("delete db 'size<200'")
    var report = output("delete db owner!=user0 --pages 64 --steps 1")
    while not report.contains(stage) { report = output("resume db --steps 1") }
    write_file("more", large_sample([700, 701]))
    scene()
  })
}

// Returns what a command prints, which has to succeed.
pub fn output(arguments: Str, input: Str = "") -> Text {
  outcome = run_command(arguments, input: input)
  expect outcome.exit_code == 0 and outcome.stderr == ""
  outcome.stdout
}

pub fn expect_failure(arguments: Str, exit_code: Int, message: Str, input: Str = "") {
  expect run_command(arguments, input: input)
    == CommandResult { exit_code, stderr: "purge: {message}\n" }
}

// The test runs again for each of the command's file operations, with `interrupt` just before that
// one. This also returns whether the command was interrupted, since in the last runs it ends first.
pub fn run_interrupted(
  arguments: Str,
  operation_limit: Int,
  interrupt: concurrent fn(),
  input: Str = "",
) -> (CommandResult, Bool) {
  operation = each(1..=operation_limit)
  (outcome, interruption) = sim.pause_at_file_operation(
    operation,
    1m,
    () => run_command(arguments, input: input),
    _ => interrupt(),
  )

  if operation == operation_limit { expect interruption is none }  // So none was left out.
  (outcome, interruption is not none)
}

// Returns the sizes, which are the rows' ids, in order.
pub fn ids_in(listing: Str) -> List<Int> {
  listing.lines().filter_map(line => line.split('\t').last()?.to_int()).sorted()
}

// Asks the table and an index, which have to agree.
pub fn visible_ids() -> List<Int> {
  ids = ids_in(output("find db"))
  expect ids_in(output("find db size=699")) == ids.filter(id => id == 699)
  expect output("check db") == "ok\n"
  ids
}

pub fn expect_free_slots(count: Int) {
  expect output("status db").contains("free slots: {count.with_commas()}\n")
}

pub fn contents_of(path: Str) -> List<u8> {
  read_file_bytes(path) else panic("the file was just made")
}

pub fn flip_a_bit(path: Str, at: Int) {
  var contents = contents_of(path)
  contents[at] ^= 1
  write_file(path, contents)
}

test "mistakes in creating or naming a database are refused" with scenarios {
  with_database(sample, () => {
    expect_failure("create db a:int", 1, "there's already a database in that folder")
    expect_failure("create new a:int a:text", 1, "the column a is named twice")
    expect_failure("create new a", 1, "expected a column such as path:text or size:int, not a")
    expect_failure("create new a:int --index b", 1, "there's no column b to index")
    expect_failure("find new", 1, "there's no database in that folder")
    expect_failure("load new", 1, "there's no database in that folder")
    expect run_command("create new a:int --page-size 5000").exit_code == 2
  })
}

test "damage is reported" with scenarios {
  with_database(sample, () => {
    expect output("check db") == "ok\n"
    flip_a_bit("db/pages", 4000)
    expect_failure("check db", 3, "page 0 is damaged")
    expect_failure("find db", 3, "page 0 is damaged")
    flip_a_bit("db/catalog", 9)
    expect_failure("find db", 3, "the catalog is damaged")
  })
}

test "a copy whose pages are from later than its catalog is reported as damaged" with scenarios {
  with_database(sample, () => {
    catalog = contents_of("db/catalog")
    _ = output("delete db 'path^=/'")
    _ = output("load db", "/x\tdi\t1\n/y\tdi\t2\n/z\tdi\t3\n")
    write_file("db/catalog", catalog)
    expect_failure("find db", 3, "page 4 is damaged")
    expect_failure("check db", 3, "page 4 is damaged")
  })
}

test "whatever fails in a change, a power cut doesn't undo what a query has seen" with scenarios {
  command = each("load db more", "resume db --steps 1")
  with_database(sample, () => {
    _ = output("delete db owner=ann --steps 0")
    _ = simulate(() => run_command(command))
    seen = output("find db")
    power_loss()
    expect output("find db") == seen
  })
}

const old_samples = embed "old_samples/"

// Runs a scene in which the folder db has a database that an earlier version wrote.
fn with_old_database(name: Str, scene: fn()) {
  with_files([("more", "/new\t900\n")], () => {
    for (path, contents) in old_samples {
      if path.strip_prefix("{name}/") is some(file) { write_file("db/{file}", contents) }
    }

    scene()
  })
}

table OldSample | progress: Str               | before: List<Int>            | after: List<Int> {
  finished      | "finished: deleted 10 rows" | ids_between(10, 130)         | ids_between(10, 130)
  marking       | "marking, with 0 of"        | ids_between(10, 130) + [500] | ids_between(10, 50) + [500]
  cleaning      | "cleaning index size"       | ids_between(10, 50) + [500]  | ids_between(10, 50) + [500]
  segments      | "cleaning index size"       | ids_between(10, 50) + [500]  | ids_between(10, 50) + [500]
}

test "an old database answers queries as it is, and its delete can be resumed" with scenarios {
  old = each(OldSample.all)
  with_old_database(old.name, () => {
    catalog = read_file_bytes("db/catalog")
    expect visible_ids() == old.before and output("count db 'size<20'") == "10\n"
    expect output("status db").contains("rows: {old.before.size}\nfree slots: 10\n")
    expect output("status db").contains(old.progress) and read_file_bytes("db/catalog") == catalog

    _ = output("resume db")
    _ = output("load db more")
    expect visible_ids() == old.after + [900] and output("status db").contains("finished")
  })
}

test "a delete that an earlier version began can be canceled" with scenarios {
  with_old_database(each("marking", "backslash"), () => {
    ids = visible_ids()
    expect output("cancel db") == canceled
    _ = output("delete db size={ids[0]}")
    expect visible_ids() == ids[1..]
  })
}

test "a delete from before conditions had escapes keeps its meaning" with scenarios {
  with_old_database("backslash", () => {
    expect output("status db").contains(`delete: path^=C:\\new path!=C:\\dir path!=, at`)
    _ = output("resume db")
    expect output("find db") == "C:\\new\t2\n"
  })
}

test "whatever fails while an old database is converted, it keeps its rows" with scenarios {
  with_old_database("cleaning", () => check_all_or_nothing("load db more", reads: ["find db"]))
}

// Returns what the command prints, and what's then in the database, if nothing gets in its way.
fn undisturbed(command: Str, rows: Str) -> (Text, Text) {
  spare = host(if rows == sample { "first" } else { "other" })
  _ = spare.run_command("create db path:text owner:text size:int {options}")
  _ = spare.run_command("load db", rows)
  (spare.run_command(command, sample).stdout, spare.run_command("find db").stdout)
}

fn move_other_into_place() {
  main_host().run_function(() => {
    io.rename("db", "first")
    io.rename("other", "db")
  })
}

test "a command keeps to one database, whenever another is moved into its place" with scenarios {
  command = each("load db", "delete db owner=ann --steps 1", "find db")
  with_database(sample, () => {
    _ = output("create other path:text owner:text size:int {options}")
    _ = output("load other", other_sample)
    (outcome, was_moved) = run_interrupted(command, 150, move_other_into_place, input: sample)
    expect outcome.exit_code == 0 and outcome.stderr == ""
    if not was_moved { return }
    (printed, first, second) = (outcome.stdout, output("find first"), output("find db"))
    expect ((printed, first) == undisturbed(command, sample) and second == other_sample)
      or ((printed, second) == undisturbed(command, other_sample) and first == sample)
  })
}

test "an old database takes lists" with scenarios {
  with_old_database("finished", () => {
    expect output("count db size@=-", "5\n10\n11\n") == "2\n"
    _ = output("delete db size@!=-", "5\n10\n11\n")
    expect visible_ids() == [10, 11]
  })
}

test "a load reuses free slots during a delete that an earlier version began" with scenarios {
  with_old_database("segments", () => {
    _ = output("load db more")
    expect_free_slots(9)
    expect visible_ids() == OldSample.segments.after + [900]
    expect output("resume db").contains("finished: deleted 80 rows")
    expect_free_slots(89)
    expect visible_ids() == OldSample.segments.after + [900]
  })
}

test "a delete that an earlier version was marking spares the rows of a refill" with scenarios {
  (name, survivors) = each(("marking", OldSample.marking.after), ("backslash", [2].list()))
  with_old_database(name, () => {
    _ = output("load db", "C:\\\\new\t900\n")
    _ = output("resume db")
    expect visible_ids() == survivors + [900]
  })
}

// Does what `cp -al db trial` would.
fn link_copy() {
  main_host().run_function(() => {
    io.make_folders("trial")
    for name in ["catalog", "pages"] { file_details.make_hard_link("db/{name}", "trial/{name}") }
  })
}

const linked = "the file `pages` has another hard link, so a change could damage a copy of this database: remove that link, or give this folder its own copy of the file, and then try again or resume"

test "a delete and a load in a hard-linked copy leave the original whole" with scenarios {
  with_database(sample, () => {
    link_copy()
    outcomes = [run_command("delete trial owner=ann"), run_command("load trial more")]
    expect output("find db") == sample
    expect outcomes.all(it => it == CommandResult { exit_code: 3, stderr: "purge: {linked}\n" })
  })
}

// The simulator's own reads know a file by only one of its names.
fn files_in(folder: Str) -> List<List<u8>> {
  main_host().run_function(() => ["catalog", "pages"].map(name => io.read("./{folder}/{name}")))
}

// Tries every command on the folder db, and on a hard-linked copy of it.
fn expect_read_only_while_linked() {
  queries = ["find DB", "count DB", "status DB", "check DB"]
  changes = [
    "load DB more",
    "load DB",
    "delete DB size=10",
    "resume DB",
    "resume DB --pages 99",
    "cancel DB",
  ]
  (files, answers) = (files_in("db"), queries.map(it => output(it.replace("DB", "db"))))
  link_copy()
  for folder in ["trial", "db"] {
    for change in changes { expect_failure(change.replace("DB", folder), 3, linked) }
    expect queries.map(it => output(it.replace("DB", folder))) == answers
    expect files_in("db") == files and files_in("trial") == files
  }

  main_host().run_function(() => io.remove("trial/pages"))
  _ = output("load db more")
}

test "while its pages have another link, a database answers queries and takes no change"
    with scenarios {
  stage = each(stages + ["finished"])
  with_paused_delete(stage, expect_read_only_while_linked)
}

test "an old database isn't converted while its pages have another link" with scenarios {
  with_old_database(each(OldSample.all).name, expect_read_only_while_linked)
}

test "whenever a link is made, a delete stops before its next step, and can be resumed"
    with scenarios {
  with_database(sample, () => {
    (outcome, was_linked) = run_interrupted("delete db owner=ann", 250, link_copy)
    if not was_linked { return }
    expect outcome.stderr
      == if outcome.stdout.contains("finished") { "" } else { "purge: {linked}\n" }
    expect outcome.exit_code == if outcome.stdout.contains("finished") { 0 } else { 3 }

    // Once each has its own pages, the copy is at most the step that was under way behind.
    main_host().run_function(() => io.save("trial/pages", io.read("db/pages")))
    expect output("check trial") == "ok\n"
    steps_left = ["db", "trial"].map(it => output("resume {it}").count("step "))
    expect steps_left[1] <= steps_left[0] + 1
    has_begun = output("status db").contains("delete:")
    expect output("find db") == if has_begun { "/a/two\tbo\t-2\n" } else { sample }
  })
}

test "a link stops a command before it waits for input, or else once that has ended"
    with scenarios {
  (command, text) = each(("load db", other_sample), ("delete db owner@=-", "ann\n"))
  with_database(sample, () => {
    (files, earlier) = (files_in("db"), start_command(command))
    earlier.type_text(text)
    _ = tasks.sleep(1s)
    link_copy()
    expect start_command(command).wait_for_exit(5s) == 3
    earlier.close_input()
    expect earlier.wait_for_exit(5s) == 3 and files_in("db") == files
  })
}

test "a link stops a change that's already waiting for its turn" with scenarios {
  command = each("load db more", "delete db owner=ann", "resume db", "cancel db")
  with_database(sample, () => {
    files = files_in("db")
    change = main_host().run_function(() => {
      _backup = io.lock("db/")
      waiting = start_command(command)
      _ = tasks.sleep(1s)
      link_copy()
      waiting
    })

    expect change.wait_for_exit(5s) == 3 and files_in("db") == files
  })
}
