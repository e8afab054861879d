// Databases that earlier versions wrote.
import server/scenarios { check_all_or_nothing, read_file_bytes, write_file }
import ../main { canceled, expect_free_slots, ids_between, output, visible_ids, with_files }
import ./hard_links { expect_read_only_while_linked }

const old_samples = embed "../old_samples/"

table OldSample | progress: Str               | before: List<Int>            | after: List<Int> {
  finished      | "finished: deleted 10 rows" | ids_between(10, 130)         | ids_between(10, 130)
  marking       | "marking, with 0 of"        | ids_between(10, 130) + [500] | ids_between(10, 50) + [500]
  cleaning      | "cleaning index size"       | ids_between(10, 50) + [500]  | ids_between(10, 50) + [500]
  segments      | "cleaning index size"       | ids_between(10, 50) + [500]  | ids_between(10, 50) + [500]
}

// Runs a scene in which the folder db has a database that an earlier version wrote.
fn with_old_database(name: Str, scene: fn()) {
  with_files([("more", "/new\t900\n")], () => {
    for (path, contents) in old_samples {
      if path.strip_prefix("{name}/") is some(file) { write_file("db/{file}", contents) }
    }

    scene()
  })
}

test "an old database answers queries as it is, and its delete can be resumed" with scenarios {
  old = each(OldSample.all)
  with_old_database(old.name, () => {
    catalog = read_file_bytes("db/catalog")
    expect visible_ids() == old.before and output("count db 'size<20'") == "10\n"
    expect output("status db").contains("rows: {old.before.size}\nfree slots: 10\n")
    expect output("status db").contains(old.progress) and read_file_bytes("db/catalog") == catalog

    _ = output("resume db")
    _ = output("load db more")
    expect visible_ids() == old.after + [900] and output("status db").contains("finished")
  })
}

test "whatever fails while an old database is converted, it keeps its rows" with scenarios {
  with_old_database("cleaning", () => check_all_or_nothing("load db more", reads: ["find db"]))
}

test "an old database takes lists" with scenarios {
  with_old_database("finished", () => {
    expect output("count db size@=-", "5\n10\n11\n") == "2\n"
    _ = output("delete db size@!=-", "5\n10\n11\n")
    expect visible_ids() == [10, 11]
  })
}

test "an old database isn't converted while its pages have another link" with scenarios {
  with_old_database(each(OldSample.all).name, expect_read_only_while_linked)
}

test "a delete that an earlier version began can be canceled" with scenarios {
  with_old_database(each("marking", "backslash"), () => {
    ids = visible_ids()
    expect output("cancel db") == canceled
    _ = output("delete db size={ids[0]}")
    expect visible_ids() == ids[1..]
  })
}

test "a delete from before conditions had escapes keeps its meaning" with scenarios {
  with_old_database("backslash", () => {
    expect output("status db").contains(`delete: path^=C:\\new path!=C:\\dir path!=, at`)
    _ = output("resume db")
    expect output("find db") == "C:\\new\t2\n"
  })
}

test "a load reuses free slots during a delete that an earlier version began" with scenarios {
  with_old_database("segments", () => {
    _ = output("load db more")
    expect_free_slots(9)
    expect visible_ids() == OldSample.segments.after + [900]
    expect output("resume db").contains("finished: deleted 80 rows")
    expect_free_slots(89)
    expect visible_ids() == OldSample.segments.after + [900]
  })
}

test "a delete that an earlier version was marking spares the rows of a refill" with scenarios {
  (name, survivors) = each(("marking", OldSample.marking.after), ("backslash", [2].list()))
  with_old_database(name, () => {
    _ = output("load db", "C:\\\\new\t900\n")
    _ = output("resume db")
    expect visible_ids() == survivors + [900]
  })
}
