// Queries, and the conditions that they share with deletes.
import shlex
import system
import server/scenarios { run_command, start_command }
import ../main { expect_failure, output, sample, with_database }
import ../tsv

type NamePart = backslash | tab | line_feed | carriage_return | letter_n | byte(u8) | char(Char)
type Name = List<NamePart> where it.size <= 8

// No command line can hold a zero byte, so there's none in the result.
fn bytes_of(name: Name) -> List<u8> {
  parts = name.map(it => match it {
    :backslash => concat([`\`])
    :tab => concat(["\t"])
    :line_feed => concat(["\n"])
    :carriage_return => concat(["\r"])
    :letter_n => concat(["n"])
    :byte(byte) => [byte].list()
    :char(char) => concat(["{char}"])
  })

  parts.flatten().filter(byte => byte != 0)
}

test "loaded rows are found" with scenarios {
  with_database(sample, () => {
    expect output("load db more") == "loaded 1 row\n"
    expect output("find db") == sample + "/c/three\tcy\t3\n"
  })
}

test "a query's rows meet all of its conditions" with scenarios {
  with_database(sample, () => {
    expect output("find db owner=ann 'size<30'") == "/a/one\tann\t10\n"
    expect output("count db path^=/a/") == "2\n"
    expect output("count db") == "3\n"
    expect_failure("count db age=3", 1, "age=3: there's no such column")
    message = `path=C:\a: the value has a backslash that isn't followed by \, t, n or r`
    expect_failure("{each("find", "count", "delete")} db 'path=C:\\a'", 1, message)
  })
}

test "a delete can spare a folder" with scenarios {
  with_database(sample, () => {
    message = "path!^=: the value is empty, so pass --allow-empty if that's what you mean"
    expect_failure("delete db 'path!^='", 1, message)
    _ = output("delete db owner=ann 'path!^=/a/'")
    expect output("find db") == "/a/one\tann\t10\n/a/two\tbo\t-2\n"
    expect output("status db").contains("delete: owner=ann path!^=/a/, at")
  })
}

test "a name that's copied from find spares its row" with scenarios {
  name = `C:\\new\\a`
  with_database(sample + "{name}\tcy\t1\n", () => {
    expect output("find db owner=cy") == "{name}\tcy\t1\n"
    _ = output("delete db 'path!={name}'")
    expect output("find db") == "{name}\tcy\t1\n"
    expect output("status db").contains("delete: path!={name}, at")
  })
}

test "whatever find prints for a value, a condition reads as that value" (name: Name)
    with scenarios {
  var line = List<u8>()
  tsv.escape(bytes_of(name), edit line)
  line.extend("\tcy\t1\n")
  with_database(sample, () => {
    expect run_command("load db", line).exit_code == 0
    find = start_command("find db owner=cy")
    expect find.wait_for_exit(1m) == 0
    printed = system.decode_file_name(find.stdout_bytes().cut('\t').0)
    expect output(shlex.join(["count", "db", "owner=cy", "path={printed}"])) == "1\n"
    expect output(shlex.join(["count", "db", "owner=cy", "path^={printed}"])) == "1\n"
  })
}
