// Loads that reuse free slots, during a delete or after one.
import tasks
import server/scenarios { check_all_or_nothing, power_loss, run_command }
import ../main {
  expect_free_slots, ids_between, ids_in, large_sample, output, stages, visible_ids, with_files,
  with_paused_delete,
}

const kept_ids: List<Int> = ids_between(200, 700).filter(id => id % 5 == 0)

test "a load reuses free slots while a delete's cleanup is paused" with scenarios {
  with_files([], () => {
    _ = output("create db kind:text --index kind --page-size 4096")
    expect output("load db", "doc\n" + "o\n".repeat(4095)) == "loaded 4,096 rows\n"
    expect output("load db", "tmp\npdf\ntmp\n") == "loaded 3 rows\n"
    expect output("delete db kind=o").ends_with("deleted 4,095 rows in 4 steps and 14 pages\n")
    expect output("delete db kind=tmp --steps 1")
      == "step 1 (4 pages): 2 rows gone, with 2 cleanups to plan\npaused: run resume to go on\n"
    expect_free_slots(4095)
    expect output("load db", "jpg\nzip\n") == "loaded 2 rows\n"
    expect_free_slots(4093)
    expect output("resume db") == """
      pages       individual  sweep  rebuild  method  spent  left
      table                5      5        5  sweep       0     5
      index kind           6      5        5  sweep       0     5
      step 2 (0 pages): cleaning index kind (sweep), about 10 pages to go
      step 3 (10 pages): releasing slots, about 1 page to go
      step 4 (0 pages): finished: deleted 2 rows in 4 steps and 14 pages

      """
    expect_free_slots(4095)
    expect output("count db 'kind>a'") == "4\n"
  })
}

test "a load of several segments reuses the slots that the last one left" with scenarios {
  lines = "1\n".repeat(50_000)
  with_files([("in", lines)], () => {
    _ = output("create db n:int --index n --page-size 4096")
    for command in ["load db", "load db", "load db in"] {
      _ = output(command, lines)
      expect_free_slots(0)
      _ = output("delete db 'n>0'")
    }
  })
}

test "whatever fails as a load refills a segment, its delete takes the same rows" with scenarios {
  set_time_limit(120s)
  stage = each(stages)
  with_paused_delete(stage, () => {
    before = visible_ids()
    outcome = simulate(() => run_command("load db more"))
    power_loss()
    added = visible_ids().filter(id => id >= 700)
    expect added == [700, 701] or (added.is_empty() and outcome.exit_code != 0)
    expect visible_ids() == before + added and output("status db").contains(stage)
    expect_free_slots(200 - added.size)
    expect output("resume db").contains("finished: deleted 400 rows")
    expect visible_ids() == kept_ids + added
  })
}

test "whatever fails as a load refills several segments, it adds all of its rows or none"
    with scenarios {
  set_time_limit(120s)
  lines = ("1\n".repeat(999) + "2\n").repeat(35)
  with_files([("in", lines)], () => {
    _ = output("create db n:int --page-size 4096")
    _ = output("load db in")
    _ = output("delete db n=1")
    check_all_or_nothing("load db in", reads: ["count db n=1", "count db n=2", "check db"])
  })
}

test "loads from a file and a pipe reuse free slots beside queries and two runners" with scenarios {
  set_time_limit(120s)
  with_paused_delete(each(stages), () => {
    commands = ["resume db", "load db more", "find db", "load db", "resume db", "check db"]
    outputs = simulate(only: [], () => tasks.map(commands, it => output(it, large_sample([702]))))
    old_ids = ids_in(outputs[2]).filter(id => id < 700)
    expect old_ids == kept_ids or old_ids == ids_between(200, 700)
    expect visible_ids() == kept_ids + [700, 701, 702]
    expect_free_slots(700 - kept_ids.size - 3)
  })
}
