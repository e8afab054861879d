// Canceling a delete.
import tasks
import server/scenarios { CommandResult, power_loss, read_file_bytes, run_command, start_command }
import ../main {
  Purge, canceled, expect_failure, ids_below, large_sample, output, sample, too_late, visible_ids,
  with_database,
}

const was_canceled = "purge: the delete was canceled, and took no rows\n"

test "a delete that's marking can be canceled, and another begun at once" with scenarios {
  with_database(sample, () => {
    expect_failure("cancel db", 1, "no delete is under way")
    expect output("delete db path^= --allow-empty --steps 0") == "paused: run resume to go on\n"
    expect output("cancel db") == canceled
    expect output("status db").ends_with("delete: path^=, at 1,000 pages a step\n{canceled}")
    expect output("resume db") == "no delete is under way\n"
    expect_failure("cancel db", 1, "no delete is under way")
    expect output("find db") == sample

    _ = output("delete db owner=ann")
    expect output("find db") == "/a/two\tbo\t-2\n"
    expect_failure("cancel db", 1, "no delete is under way")
  })
}

test "once the rows have disappeared it's too late to cancel, and the cleanup goes on"
    with scenarios {
  with_database(sample, () => {
    _ = output("delete db owner=ann --steps {each(1..=3)}")
    expect_failure("cancel db", 1, too_late)
    expect output("resume db").contains("finished: deleted 2 rows")
    expect output("find db") == "/a/two\tbo\t-2\n"
  })
}

test "a running delete stops when it's canceled" with scenarios {
  with_database(large_sample(ids_below(2000)), () => {
    runner = start_command("delete db owner!=user0 --pages 64")
    while runner.stdout().is_empty() { _ = tasks.sleep(1ms) }
    expect output("cancel db") == canceled
    expect runner.wait_for_exit(1m) == 1 and runner.stderr() == was_canceled
    expect visible_ids() == ids_below(2000)
  })
}

test "when a cancel races the step that hides the rows, just one of them succeeds" with scenarios {
  head_start = Duration.from_ms(5 * each(0..12))
  with_database(sample, () => {
    (runner, cancel) = simulate(
      only: [],
      () => tasks.all(
        () => run_command("delete db owner=ann"),
        () => {
          _ = tasks.sleep(head_start)
          run_command("cancel db")
        },
      ),
    )

    if cancel.exit_code == 0 {
      expect runner == CommandResult { exit_code: 1, stderr: was_canceled }
      expect output("find db") == sample
    } else {
      expect cancel.exit_code == 1 and runner.exit_code == 0
      expect output("find db") == "/a/two\tbo\t-2\n"
    }
  })
}

test "whatever fails during a cancel, the delete is canceled or as it was" with scenarios {
  set_time_limit(120s)
  with_database(large_sample(ids_below(700)), () => {
    unmarked = read_file_bytes("db/pages")
    _ = output("delete db owner!=user0 --pages 64 --steps 1")
    before = output("status db")
    expect before.contains("marking") and read_file_bytes("db/pages") != unmarked
    outcome = simulate(() => run_command("cancel db"))
    power_loss()
    status = output("status db")
    _ = output("resume db")
    _ = output("delete db size=699")
    if status.ends_with(canceled) {
      expect visible_ids() == ids_below(699)
    } else {
      expect status == before and outcome.exit_code != 0
      expect visible_ids() == Purge.most.survivors
    }
  })
}
