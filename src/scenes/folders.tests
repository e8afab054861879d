// A database's folder: creating it, damaging it, moving it and cutting its power.
import io
import server/scenarios { host, main_host, power_loss, run_command, write_file }
import ../main {
  contents_of, expect_failure, flip_a_bit, options, other_sample, output, run_interrupted, sample,
  with_database,
}

// Returns what the command prints, and what's then in the database, if nothing gets in its way.
fn undisturbed(command: Str, rows: Str) -> (Text, Text) {
  spare = host(if rows == sample { "first" } else { "other" })
  _ = spare.run_command("create db path:text owner:text size:int {options}")
  _ = spare.run_command("load db", rows)
  (spare.run_command(command, sample).stdout, spare.run_command("find db").stdout)
}

fn move_other_into_place() {
  main_host().run_function(() => {
    io.rename("db", "first")
    io.rename("other", "db")
  })
}

test "mistakes in creating or naming a database are refused" with scenarios {
  with_database(sample, () => {
    expect_failure("create db a:int", 1, "there's already a database in that folder")
    expect_failure("create new a:int a:text", 1, "the column a is named twice")
    expect_failure("create new a", 1, "expected a column such as path:text or size:int, not a")
    expect_failure("create new a:int --index b", 1, "there's no column b to index")
    expect_failure("find new", 1, "there's no database in that folder")
    expect_failure("load new", 1, "there's no database in that folder")
    expect run_command("create new a:int --page-size 5000").exit_code == 2
  })
}

test "damage is reported" with scenarios {
  with_database(sample, () => {
    expect output("check db") == "ok\n"
    flip_a_bit("db/pages", 4000)
    expect_failure("check db", 3, "page 0 is damaged")
    expect_failure("find db", 3, "page 0 is damaged")
    flip_a_bit("db/catalog", 9)
    expect_failure("find db", 3, "the catalog is damaged")
  })
}

test "a copy whose pages are from later than its catalog is reported as damaged" with scenarios {
  with_database(sample, () => {
    catalog = contents_of("db/catalog")
    _ = output("delete db 'path^=/'")
    _ = output("load db", "/x\tdi\t1\n/y\tdi\t2\n/z\tdi\t3\n")
    write_file("db/catalog", catalog)
    expect_failure("find db", 3, "page 4 is damaged")
    expect_failure("check db", 3, "page 4 is damaged")
  })
}

test "a command keeps to one database, whenever another is moved into its place" with scenarios {
  command = each("load db", "delete db owner=ann --steps 1", "find db")
  with_database(sample, () => {
    _ = output("create other path:text owner:text size:int {options}")
    _ = output("load other", other_sample)
    (outcome, was_moved) = run_interrupted(command, 150, move_other_into_place, input: sample)
    expect outcome.exit_code == 0 and outcome.stderr == ""
    if not was_moved { return }
    (printed, first, second) = (outcome.stdout, output("find first"), output("find db"))
    expect ((printed, first) == undisturbed(command, sample) and second == other_sample)
      or ((printed, second) == undisturbed(command, other_sample) and first == sample)
  })
}

test "whatever fails in a change, a power cut doesn't undo what a query has seen" with scenarios {
  command = each("load db more", "resume db --steps 1")
  with_database(sample, () => {
    _ = output("delete db owner=ann --steps 0")
    _ = simulate(() => run_command(command))
    seen = output("find db")
    power_loss()
    expect output("find db") == seen
  })
}
