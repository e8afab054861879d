// The empty values and lists that a delete refuses, unless it's given --allow-empty.
import server/scenarios { run_command, start_command, write_file }
import ../main { expect_failure, output, sample, with_database, with_lists }

test "an unset shell variable doesn't empty the table" with scenarios {
  with_database(sample, () => {
    message = "path^=: the value is empty, so pass --allow-empty if that's what you mean"
    expect_failure("delete db path^=", 1, message)
    expect output("find db") == sample
  })
}

test "with any comparison, an empty value needs --allow-empty, but only in a delete"
    with scenarios {
  (symbol, matches) = each(("=", 0), ("!=", 2), ("<", 0), ("<=", 0), (">", 2), (">=", 2), ("^=", 2))
  conditions = "owner=ann 'path{symbol}' size!=0"
  with_database(sample, () => {
    status = output("status db")
    message = "path{symbol}: the value is empty, so pass --allow-empty if that's what you mean"
    expect_failure("delete db {conditions}", 1, message)
    expect output("status db") == status
    expect output("count db {conditions}") == "{matches}\n"
    expect output("find db {conditions}").lines().size == matches

    _ = output("delete db {conditions} --allow-empty --steps 0")
    _ = output("resume db")
    expect output("count db") == "{3 - matches}\n"
  })
}

test "a list with a blank line or no lines needs --allow-empty, but only in a delete"
    with scenarios {
  (symbol, text, matches) = each(
    ("=", "", 0),
    ("!=", "", 6),
    ("^=", "\u{feff}", 0),
    ("!^=", "", 6),
    ("=", "/z\n\n", 1),
    ("!=", "/z\n\r\n", 5),
    ("^=", "/z\n\n", 6),
    ("!^=", "\u{feff}\n", 0),
  )
  problem = if text.contains("\n") {
    "has a blank line, so pass --allow-empty if you mean the empty value"
  } else {
    "has no lines, so pass --allow-empty if that's what you mean"
  }

  conditions = "'size>0' path@{symbol}list"
  with_lists(() => {
    write_file("list", text)
    status = output("status db")
    expect_failure("delete db {conditions}", 1, "path@{symbol}list: the list {problem}")
    expect output("status db") == status and output("count db {conditions}") == "{matches}\n"
    _ = output("delete db {conditions} --allow-empty")
    expect output("count db") == "{6 - matches}\n"
  })
}

test "an empty value is refused before a list that's missing" with scenarios {
  with_database(sample, () => {
    message = "path^=: the value is empty, so pass --allow-empty if that's what you mean"
    expect_failure("delete db owner@=missing path^=", 1, message)
    missing = `"missing": no such file or folder`
    expect_failure("delete db owner@=missing path^= --allow-empty", 3, missing)
    expect output("count db") == "3\n"
  })
}

test "a delete that's bound to be refused doesn't wait for a list" with scenarios {
  mistake = each("path^=", "owner!=", "size=", "age=3", `'path=\q'`, "'--pages=63'")
  conditions = each(
    "{mistake} owner@=-",
    "owner@=- {mistake}",
    "path@=none owner@=-",
    "path@!^=blank owner@=-",
  )
  with_database(sample, () => {
    write_file("none", "")
    write_file("blank", "/a/\n\n")
    waiting = start_command("delete db {conditions}")
    expect waiting.wait_for_exit(5s) == 1
    expect waiting.stderr() == run_command("delete db {conditions.replace("@=-", "=ann")}").stderr
  })
}
