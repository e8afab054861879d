// A database whose pages have a second hard link.
import file_details
import io
import tasks
import server/scenarios { CommandResult, main_host, run_command, start_command }
import ../main {
  expect_failure, other_sample, output, run_interrupted, sample, stages, with_database,
  with_paused_delete,
}

const linked = "the file `pages` has another hard link, so a change could damage a copy of this database: remove that link, or give this folder its own copy of the file, and then try again or resume"

// Does what `cp -al db trial` would.
fn link_copy() {
  main_host().run_function(() => {
    io.make_folders("trial")
    for name in ["catalog", "pages"] { file_details.make_hard_link("db/{name}", "trial/{name}") }
  })
}

// The simulator's own reads know a file by only one of its names.
fn files_in(folder: Str) -> List<List<u8>> {
  main_host().run_function(() => ["catalog", "pages"].map(name => io.read("./{folder}/{name}")))
}

// Tries every command on the folder db, and on a hard-linked copy of it.
pub fn expect_read_only_while_linked() {
  queries = ["find DB", "count DB", "status DB", "check DB"]
  changes = [
    "load DB more",
    "load DB",
    "delete DB size=10",
    "resume DB",
    "resume DB --pages 99",
    "cancel DB",
  ]
  (files, answers) = (files_in("db"), queries.map(it => output(it.replace("DB", "db"))))
  link_copy()
  for folder in ["trial", "db"] {
    for change in changes { expect_failure(change.replace("DB", folder), 3, linked) }
    expect queries.map(it => output(it.replace("DB", folder))) == answers
    expect files_in("db") == files and files_in("trial") == files
  }

  main_host().run_function(() => io.remove("trial/pages"))
  _ = output("load db more")
}

test "a delete and a load in a hard-linked copy leave the original whole" with scenarios {
  with_database(sample, () => {
    link_copy()
    outcomes = [run_command("delete trial owner=ann"), run_command("load trial more")]
    expect output("find db") == sample
    expect outcomes.all(it => it == CommandResult { exit_code: 3, stderr: "purge: {linked}\n" })
  })
}

test "while its pages have another link, a database answers queries and takes no change"
    with scenarios {
  stage = each(stages + ["finished"])
  with_paused_delete(stage, expect_read_only_while_linked)
}

test "whenever a link is made, a delete stops before its next step, and can be resumed"
    with scenarios {
  with_database(sample, () => {
    (outcome, was_linked) = run_interrupted("delete db owner=ann", 250, link_copy)
    if not was_linked { return }
    expect outcome.stderr
      == if outcome.stdout.contains("finished") { "" } else { "purge: {linked}\n" }
    expect outcome.exit_code == if outcome.stdout.contains("finished") { 0 } else { 3 }

    // Once each has its own pages, the copy is at most the step that was under way behind.
    main_host().run_function(() => io.save("trial/pages", io.read("db/pages")))
    expect output("check trial") == "ok\n"
    steps_left = ["db", "trial"].map(it => output("resume {it}").count("step "))
    expect steps_left[1] <= steps_left[0] + 1
    has_begun = output("status db").contains("delete:")
    expect output("find db") == if has_begun { "/a/two\tbo\t-2\n" } else { sample }
  })
}

test "a link stops a command before it waits for input, or else once that has ended"
    with scenarios {
  (command, text) = each(("load db", other_sample), ("delete db owner@=-", "ann\n"))
  with_database(sample, () => {
    (files, earlier) = (files_in("db"), start_command(command))
    earlier.type_text(text)
    _ = tasks.sleep(1s)
    link_copy()
    expect start_command(command).wait_for_exit(5s) == 3
    earlier.close_input()
    expect earlier.wait_for_exit(5s) == 3 and files_in("db") == files
  })
}

test "a link stops a change that's already waiting for its turn" with scenarios {
  command = each("load db more", "delete db owner=ann", "resume db", "cancel db")
  with_database(sample, () => {
    files = files_in("db")
    change = main_host().run_function(() => {
      _backup = io.lock("db/")
      waiting = start_command(command)
      _ = tasks.sleep(1s)
      link_copy()
      waiting
    })

    expect change.wait_for_exit(5s) == 3 and files_in("db") == files
  })
}
