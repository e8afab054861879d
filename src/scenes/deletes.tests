// A delete's steps, and what's seen beside them or after they fail.
import tasks
import server/scenarios { power_loss, run_command, write_file }
import ../main {
  Purge, expect_failure, ids_below, ids_in, large_sample, output, sample, too_late, visible_ids,
  with_database, with_files,
}

const under_way = "a delete is under way, and resume has to finish it first"

test "a delete reports each step, and can be paused and resumed" with scenarios {
  with_database(sample, () => {
    expect output("delete db owner=ann --steps 0") == "paused: run resume to go on\n"
    expect output("status db")
      .ends_with("marking, with 0 of about 3 rows examined and 0 rows doomed so far\n")
    expect output("find db") == sample

    expect output("resume db --steps 1")
      == "step 1 (3 pages): 2 rows gone, with 4 cleanups to plan\npaused: run resume to go on\n"
    expect output("find db") == "/a/two\tbo\t-2\n"
    expect output("resume db --pages 64") == """
      pages        individual  sweep  rebuild  method  spent  left
      table                 5      5        5  sweep       0     5
      index path            6      5        5  sweep       0     5
      index owner           6      5        5  sweep       0     5
      index size            6      5        5  sweep       0     5
      step 2 (0 pages): cleaning index path (sweep), about 20 pages to go
      step 3 (20 pages): releasing slots, about 1 page to go
      step 4 (0 pages): finished: deleted 2 rows in 4 steps and 23 pages

      """
    expect output("status db") == """
      columns: path:text owner:text size:int
      indexes: path owner size
      rows: 1
      free slots: 2
      pages: 11, of which 6 unused
      delete: owner=ann, at 64 pages a step
      finished: deleted 2 rows in 4 steps and 23 pages
      pages        individual  sweep  rebuild  method  spent  left
      table                 5      5        5  sweep       5  done
      index path            6      5        5  sweep       5  done
      index owner           6      5        5  sweep       5  done
      index size            6      5        5  sweep       5  done

      """
    expect output("resume db") == "no delete is under way\n"
  })
}

test "a delete that can't be done changes nothing" with scenarios {
  with_database(sample, () => {
    expect run_command("delete db").exit_code == 2
    expect_failure("delete db onwer=ann", 1, "onwer=ann: there's no such column")
    expect_failure("delete db owner=ann --pages 9", 1, "a step needs at least --pages 64")
    expect output("delete db owner=zoe").contains("finished: deleted 0 rows in 1 step")

    _ = output("delete db owner=ann --steps 0")
    expect_failure("delete db owner=bo", 1, under_way)
    expect_failure("resume db --pages 0", 1, "a step needs at least --pages 64")
    expect output("find db") == sample
  })
}

test "a delete of extreme numbers stays as it was paused, whatever is then refused" with scenarios {
  rows = "\u{feff}/min\t-9223372036854775808\r\n/max\t9223372036854775807\r\n/seven\t007\n"
  with_files([], () => {
    expect output("create db path:text size:int --index size") == ""
    expect output("load db", rows) == "loaded 3 rows\n"
    expect output("delete db 'size<=7' path^=/ --steps 1")
      == "step 1 (3 pages): 2 rows gone, with 2 cleanups to plan\npaused: run resume to go on\n"
    expect_failure("cancel db", 1, too_late)
    expect_failure("delete db path=/max", 1, under_way)
    expect_failure("resume db --pages 63", 1, "a step needs at least --pages 64")
    expect output("status db") == """
      columns: path:text size:int
      indexes: size
      rows: 1
      free slots: 0
      pages: 4, of which 0 unused
      delete: size<=7 path^=/, at 1,000 pages a step
      2 rows gone, with 2 cleanups to plan

      """
    expect output("check db") == "ok\n"
  })
}

test "the samples use every method" with scenarios {
  purge = each(Purge.all)
  with_database(large_sample(ids_below(700)), () => {
    report = output("delete db {purge.conditions} --pages 64")
    expect report.lines()
      .any(line => line.starts_with("index path") and line.contains(purge.method))
  })
}

test "whatever fails during a delete, queries see all of its rows or none" (purge: Purge)
    with scenarios {
  set_time_limit(120s)
  with_database(large_sample(ids_below(700)), () => {
    delete = "delete db {purge.conditions} --pages 64"
    outcome = simulate(() => run_command(delete))
    ids = visible_ids()
    expect ids == purge.survivors or ids == ids_below(700)
    if outcome.stdout.contains("gone") { expect ids == purge.survivors }

    if not output("status db").contains("delete:") { _ = output(delete) }
    _ = output("resume db")
    power_loss()
    expect visible_ids() == purge.survivors
  })
}

test "queries, loads and two runners can all go on during a delete" (purge: Purge) with scenarios {
  set_time_limit(120s)
  with_database(large_sample(ids_below(700)), () => {
    _ = output("delete db {purge.conditions} --pages 64 --steps 0")
    write_file("more", large_sample([700, 701]))
    commands = ["resume db", "find db", "load db more", "resume db", "check db", "find db"]
    outputs = simulate(only: [], () => tasks.map(commands, command => output(command)))
    for listing in [outputs[1], outputs[5]] {
      ids = ids_in(listing)
      old_ids = ids.filter(id => id < 700)
      expect old_ids == purge.survivors or old_ids == ids_below(700)
      expect ids == old_ids or ids == old_ids + [700, 701]
    }

    expect visible_ids() == purge.survivors + [700, 701]
  })
}
