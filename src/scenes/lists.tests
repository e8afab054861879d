// Conditions that name a list, and the lists that a delete saves.
import tasks
import server/scenarios { power_loss, remove_file, run_command, start_command, write_file }
import ../main {
  canceled, contents_of, expect_failure, flip_a_bit, long_list, output, sample, six_files,
  with_database, with_lists,
}

test "queries take lists, in any mix with other conditions" with scenarios {
  with_lists(() => {
    write_file("sizes", "007\n")
    write_file("folders", "/a/1x\n/a\n/a/\n")
    expect output("count db owner@=gone path@!^=keep") == "2\n"
    expect output("count db path@^=folders") == "3\n"
    expect output("find db path@=- size@!=sizes path!^=/hold/", "/z\nC:\\\\new\\tx\n/a\n/hold/4\n")
      == "C:\\\\new\\tx\tbob\t50\n"
  })
}

test "a list's values may begin with a symbol, hold a zero byte or be longer than a row"
    with scenarios {
  odd = "=a\tcy\t1\n>a\tcy\t2\na\0b\tcy\t3\n"
  with_database(sample + odd, () => {
    expect output("find db path@=-", "=a\n>a\na\0b\n{"x".repeat(70_000)}\n") == odd
  })
}

test "a list that's bad or unreadable is refused, and no delete begins" with scenarios {
  command = each("find", "count", "delete")
  with_lists(() => {
    status = output("status db")
    write_file("cut", "/hold/\n/a")
    cut_off = "line 2: it has no line feed, so it may have been cut off"
    expect_failure("{command} db path@^=cut", 1, "cut: {cut_off}")
    expect_failure("{command} db owner@=gone path@^=-", 1, "-: {cut_off}", input: "/hold/\n/a")
    expect_failure("{command} db size@=gone", 1, "gone: line 1: size isn't a 64-bit whole number")
    expect_failure("{command} db path@=more", 1, "more: line 1: expected 1 value, not 3")
    expect_failure("{command} db path@!=lost", 3, `"lost": no such file or folder`)
    twice = "owner@!=-: standard input can be only one of the lists"
    expect_failure("{command} db path@=- owner@!=-", 1, twice, input: "/z\n")
    expect output("status db") == status
  })
}

test "a list that was joined from two with byte-order marks is refused" with scenarios {
  command = each("delete", "find", "count")
  problem = "the value begins with a byte-order mark, as happens when lists are joined"
  with_database("/a/1\tann\t1\n/b/1\tbob\t2\n/c/\u{feff}1\tcy\t3\n", () => {
    write_file("keep", "\u{feff}/a/\r\n\u{feff}/b/\r\n")
    expect_failure("{command} db path@!^=keep", 1, "keep: line 2: {problem}")
    expect_failure("{command} db path@^=-", 1, "-: line 1: {problem}", "\u{feff}\u{feff}/a/\n")
    expect output("count db") == "3\n"

    write_file("names", "\u{feff}/a/1\r\n/c/\u{feff}1\r\n")
    expect output("count db path@=names") == "2\n"
  })
}

test "a list's bad line is refused before the list ends" with scenarios {
  with_lists(() => {
    waiting = start_command("delete db size@=-")
    waiting.type_text("10\nbig\n")
    expect waiting.wait_for_exit(5s) == 1
  })
}

test "wherever a delete waits for its list, other commands act as if it hadn't begun"
    with scenarios {
  text = "ann\nbob\n"
  arrived = each(0, 2, 4, text.size)
  with_lists(() => {
    waiting = start_command("delete db path@!^=keep owner@=-")
    waiting.type_text(text[..arrived])
    _ = tasks.sleep(1s)
    expect not output("status db").contains("delete:")
    for command in ["delete db owner=dee", "load db", "check db"] {
      other = start_command(command)
      other.type_text("/late\tann\t1\n")
      other.close_input()
      expect other.wait_for_exit(5s) == 0
    }

    // It takes the row that was loaded while it waited.
    waiting.type_text(text[arrived..])
    waiting.close_input()
    expect waiting.wait_for_exit(5s) == 0
    expect output("find db").lines().sorted()
      == ["/a/b/2\tbob\t20", "/ab/3\tcy\t30", "/hold/4\tann\t40"]
  })
}

test "a delete keeps its lists, whatever happens to their files" with scenarios {
  with_lists(() => {
    expect output("delete db owner@=gone path@!^=keep --steps 0") == "paused: run resume to go on\n"
    write_file("gone", "cy\n")
    remove_file("keep")
    conditions = "delete: owner@=gone (3 values) path@!^=keep (3 values), at 1,000 pages a step\n"
    expect output("status db").contains(conditions) and output("check db") == "ok\n"
    expect output("resume db").contains("finished: deleted 2 rows")
    expect output("find db") == "/a/b/2\tbob\t20\n/ab/3\tcy\t30\n/hold/4\tann\t40\n/z\tdee\t7\n"
    expect output("status db").contains(conditions) and output("check db") == "ok\n"
  })
}

test "whatever fails as a delete saves its lists, it has all of them or hasn't begun"
    with scenarios {
  with_lists(() => {
    write_file("long", long_list())
    _ = simulate(() => run_command("delete db owner@!=gone path@!=long --steps 0"))
    power_loss()
    remove_file("long")
    has_begun = output("status db").contains("delete:")
    _ = output("resume db")
    expect output("find db")
      == if has_begun { six_files.replace("/ab/3\tcy\t30\n", "") } else { six_files }
    expect output("check db") == "ok\n"
  })
}

test "a list that's damaged in the database costs no row, and its delete can be canceled"
    with scenarios {
  with_lists(() => {
    start = contents_of("db/pages").size
    _ = output("delete db path@!=- --steps 0", long_list())
    end = contents_of("db/pages").size
    at = each(start, start + 4, (start + end) / 2, end - 1)
    flip_a_bit("db/pages", at)
    expect_failure("resume db", 3, "page {at / 4096} is damaged")
    expect_failure("check db", 3, "page {at / 4096} is damaged")

    // Queries and loads don't read the list.
    expect output("find db") == six_files and output("load db more") == "loaded 1 row\n"
    expect output("cancel db") == canceled and output("check db") == "ok\n"
    expect output("count db") == "7\n"
  })
}

test "a list's space is reused however its delete ends" with scenarios {
  ending = each("cancel db", "resume db")
  with_lists(() => {
    var sizes = List<Int>()
    for _ in 0..4 {
      _ = output("delete db path@=- --pages 64 --steps 0", long_list())
      sizes.push(contents_of("db/pages").size)
      _ = output(ending)
      expect output("check db") == "ok\n"
    }

    expect sizes[3] < sizes[0] + long_list().size / 2
  })
}
