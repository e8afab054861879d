// Loads that are refused, that fail, or that wait for their input.
import io
import tasks
import server/scenarios {
  check_all_or_nothing, check_concurrent, main_host, read_file_bytes, run_command, start_command,
  write_file,
}
import ../main { expect_failure, options, other_sample, output, sample, with_database }

table Concurrent | arguments: Str {
  load           | "load db more"
  piped_load     | "load db"
  find           | "find db"
}

fn names_in_database() -> List<Text> { main_host().run_function(() => io.list_names("db")) }

test "a bad line stops the whole load" with scenarios {
  with_database(sample, () => {
    message = "nothing was loaded: line 2: size isn't a 64-bit whole number"
    expect_failure("load db", 1, message, input: "/d\tdi\t1\n/e\ted\tbig\n")
    expect output("find db") == sample
  })
}

test "a line that's cut off stops the whole load, from a file or a pipe" with scenarios {
  text = "/a\tdi\t1700000000\n/b\tdi\t17"
  with_database(sample, () => {
    write_file("cut", text)
    message = "nothing was loaded: line 2: it has no line feed, so it may have been cut off"
    expect_failure(each("load db", "load db cut"), 1, message, input: text)
    expect output("find db") == sample
  })
}

test "a bad line is refused before the input ends, however it trickles in" with scenarios {
  text = "\u{feff}1\ta\r\n2\tb\nbig\tc\n"
  with_database(sample, () => {
    _ = output("create new size:int path:text")
    load = start_command("load new")
    for chunk in text.bytes.chunks(each(1, 2, 7, 100)) {
      load.type_bytes(chunk)
      _ = tasks.sleep(1s)
    }

    expect load.exit_code() == 1
    expect load.stderr() == "purge: nothing was loaded: line 3: size isn't a 64-bit whole number\n"
  })
}

test "whatever fails, a load adds all of its rows or none" with scenarios {
  command = each("load db more", "load db")
  with_database(sample, () => check_all_or_nothing(command, other_sample, reads: ["find db"]))
}

test "whatever fails in a load from a pipe, the next leaves no extra file" with scenarios {
  with_database(sample, () => {
    _ = simulate(() => run_command("load db", other_sample))
    _ = output("load db", other_sample)
    expect names_in_database() == ["catalog", "pages", "queue"]
  })
}

test "a load that's killed while it waits for input leaves nothing behind" with scenarios {
  with_database(sample, () => {
    pages = read_file_bytes("db/pages")
    load = start_command("load db")
    load.type_text(other_sample)
    _ = tasks.sleep(1s)
    load.signal(:kill)
    expect load.wait_for_exit(5s) is not none
    expect names_in_database() == ["catalog", "pages", "queue"]
    expect read_file_bytes("db/pages") == pages and output("find db") == sample
  })
}

test "a delete can run while the same pipe feeds a load" with scenarios {
  with_database(sample, () => {
    load = start_command("load db")
    load.type_text(output("find db owner=ann"))
    expect start_command("delete db owner=ann").wait_for_exit(5s) == 0
    load.close_input()
    expect load.wait_for_exit(5s) == 0 and output("count db owner=ann") == "2\n"
  })
}

test "wherever a load waits for input, other commands act as if it hadn't begun" with scenarios {
  text = "/d\tann\t4\n/e\tbo\t5\n"
  arrived = each(0, 4, 9, text.size)
  with_database(sample, () => {
    _ = output("create twin path:text owner:text size:int {options}")
    _ = output("load twin", sample)
    load = start_command("load db")
    load.type_text(text[..arrived])
    _ = tasks.sleep(1s)

    // The status would also show any pages that the load had kept from being reused.
    commands = [
      "delete DB owner=ann --steps 0",
      "cancel DB",
      "delete DB owner=bo",
      "load DB more",
      "load DB",
      "find DB",
      "count DB",
      "check DB",
      "delete DB owner=ann --steps 0",
      "resume DB --steps 0",
      "status DB",
    ]
    for command in commands {
      other = start_command(command.replace("DB", "db"))
      other.type_text(sample)
      other.close_input()
      expect other.wait_for_exit(5s) == 0
      expect other.stdout() == output(command.replace("DB", "twin"), sample)
    }

    load.type_text(text[arrived..])
    load.close_input()
    expect load.wait_for_exit(5s) == 0 and load.stdout() == "loaded 2 rows\n"
    _ = output("resume db")
    expect output("find db owner=ann") == "/d\tann\t4\n"
  })
}

test "two commands at once act as if one ran after the other" with scenarios {
  first = each(Concurrent.all)
  second = each(Concurrent.all)
  with_database(
    sample,
    () => check_concurrent(
      first.arguments,
      second.arguments,
      ["find db"],
      first_input: sample,
      second_input: other_sample,
    ),
  )
}
