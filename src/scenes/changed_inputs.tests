// A load's or a list's file that changes while it's in use.
import io
import tasks
import server/scenarios { CommandResult, main_host, start_command, write_file }
import ../main {
  long_list, other_sample, output, run_interrupted, sample, with_database, with_lists,
}

const has_changed = "purge: in: it changed after it was opened, so none of it was used\n"

table Edit  | text: Str                            | is_in_place: Bool {
  longer    | "/y/one\tann\t3\n/y/two\tdi\t4\n/y/six\tdi\t6\n" | true
  same_size | "/y/one\tann\t3\n/y/two\tdi\t4\n"    | true
  shorter   | "/y/one\tann\t3\n"                   | true
  shifted   | "/y/three\tann\t3\n/y/four\tdi\t4\n" | true
  emptied   | ""                                   | true
  replaced  | "/y/three\tann\t3\n/y/four\tdi\t4\n" | false
}

fn edit_file(name: Str, text: Str, is_in_place: Bool) {
  _ = tasks.sleep(1s)
  main_host().run_function(() => {
    if not is_in_place { return io.save("./{name}", text) }
    file = io.open_to_write("./{name}")
    file.resize(0)
    file.add(text)
  })
}

test "a load whose file is rewritten while it waits for its turn loads nothing" with scenarios {
  with_database(sample, () => {
    write_file("in", other_sample)
    load = main_host().run_function(() => {
      _backup = io.lock("db/")
      waiting = start_command("load db in")
      _ = tasks.sleep(1s)
      io.open_to_write("in").write_at(0, other_sample.replace("/z/", "/y/").repeat(8))
      waiting
    })

    expect load.wait_for_exit(5s) == 3 and load.stderr() == has_changed
    expect output("find db") == sample
  })
}

test "whenever its file changes, a load adds all of one version or says that it changed"
    with scenarios {
  change = each(Edit.all)
  with_database(sample, () => {
    write_file("in", other_sample)
    (outcome, _) =
      run_interrupted("load db in", 70, () => edit_file("in", change.text, change.is_in_place))
    rows = output("find db")
    if outcome.exit_code == 0 {
      expect rows == sample + other_sample or rows == sample + change.text
    } else {
      expect outcome == CommandResult { exit_code: 3, stderr: has_changed }
      expect change.is_in_place and rows == sample
    }
  })
}

test "whenever its file changes, a list is all of one version or is refused" with scenarios {
  with_lists(() => {
    write_file("in", "/a/1\n{long_list()}")
    rewritten = "/a/9\n{long_list().replace("/z", "/y")}"
    (outcome, _) = run_interrupted("count db path@=in", 60, () => edit_file("in", rewritten, true))
    expect outcome.stdout is "2\n" | "0\n"
      or outcome == CommandResult { exit_code: 3, stderr: has_changed }
  })
}
