// These tests run the real main on a simulated machine.
import server/scenarios {
  CommandResult, check_all_or_nothing, check_concurrent, read_file_bytes, run_command, write_file,
}

const sample = "/a/one\tann\t10\n/a/two\tbo\t-2\n/b/new\\nline\tann\t30\n"

const options = "--index path --index owner --index size --page-size 4096"

// Returns what a command prints, which has to succeed.
fn output(arguments: Str, input: Str = "") -> Text {
  outcome = run_command(arguments, input: input)
  expect outcome.exit_code == 0 and outcome.stderr == ""
  outcome.stdout
}

fn expect_failure(arguments: Str, exit_code: Int, message: Str, input: Str = "") {
  expect run_command(arguments, input: input)
    == CommandResult { exit_code, stderr: "purge: {message}\n" }
}

// Runs a scene in which the folder db has these rows.
fn with_database(rows: Str, scene: fn()) {
  scenarios.run(main, autostart: false, files: [("more", "/c/three\tcy\t3\n")], () => {
    _ = output("create db path:text owner:text size:int {options}")
    _ = output("load db", rows)
    scene()
  })
}

test "loaded rows are found" with scenarios {
  with_database(sample, () => {
    expect output("load db more") == "loaded 1 row\n"
    expect output("find db") == sample + "/c/three\tcy\t3\n"
  })
}

test "a query's rows meet all of its conditions" with scenarios {
  with_database(sample, () => {
    expect output("find db owner=ann 'size<30'") == "/a/one\tann\t10\n"
    expect output("count db path^=/a/") == "2\n"
    expect output("count db") == "3\n"
    expect_failure("count db age=3", 1, "age=3: there's no such column")
  })
}

test "a bad line stops the whole load" with scenarios {
  with_database(sample, () => {
    message = "nothing was loaded: line 2: size isn't a 64-bit whole number"
    expect_failure("load db", 1, message, input: "/d\tdi\t1\n/e\ted\tbig\n")
    expect output("find db") == sample
  })
}

test "mistakes in creating or naming a database are refused" with scenarios {
  with_database(sample, () => {
    expect_failure("create db a:int", 1, "there's already a database in that folder")
    expect_failure("create new a:int a:text", 1, "the column a is named twice")
    expect_failure("create new a", 1, "expected a column such as path:text or size:int, not a")
    expect_failure("create new a:int --index b", 1, "there's no column b to index")
    expect_failure("find new", 1, "there's no database in that folder")
    expect_failure("load new", 1, "there's no database in that folder")
    expect run_command("create new a:int --page-size 5000").exit_code == 2
  })
}

fn flip_a_bit(path: Str, at: Int) {
  var contents = read_file_bytes(path) else panic("the file was just made")
  contents[at] ^= 1
  write_file(path, contents)
}

test "damage is reported" with scenarios {
  with_database(sample, () => {
    flip_a_bit("db/pages", 4000)
    expect_failure("find db", 3, "page 0 is damaged")
    flip_a_bit("db/catalog", 9)
    expect_failure("find db", 3, "the catalog is damaged")
  })
}

test "whatever fails, a load adds all of its rows or none" with scenarios {
  with_database(sample, () => check_all_or_nothing("load db more", reads: ["find db"]))
}

table Concurrent | arguments: Str {
  load           | "load db more"
  find           | "find db"
}

test "two commands at once act as if one ran after the other" with scenarios {
  first = each(Concurrent.all)
  second = each(Concurrent.all)
  with_database(sample, () => check_concurrent(first.arguments, second.arguments, ["find db"]))
}
