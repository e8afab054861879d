import ./tsv

const columns: List<Column> = [
  Column { name: "path", kind: :text },
  Column { name: "size", kind: :int },
]

fn chooses(condition: Str, line: Str) -> Bool {
  row = tsv.parse_row(columns, line, 1000)
  parse(columns, [copy condition.bytes]).matches(row)
}

test "numbers compare as numbers" (found: Int, other: Int, is_tie: Bool) {
  wanted = if is_tie { found } else { other }
  line = "a\t{found}"
  expect chooses("size={wanted}", line) == (found == wanted)
  expect chooses("size!={wanted}", line) == (found != wanted)
  expect chooses("size<{wanted}", line) == (found < wanted)
  expect chooses("size<={wanted}", line) == (found <= wanted)
  expect chooses("size>{wanted}", line) == (found > wanted)
  expect chooses("size>={wanted}", line) == (found >= wanted)
}

test "text compares byte by byte" {
  expect chooses("path^=/tmp/", "/tmp/a\t1") and not chooses("path^=/tmp/", "/tmp\t1")
  expect chooses("path<b", "a9\t1") and chooses("path>10", "9\t1")
  expect chooses("path=", "\t1") and chooses("path=a=b", "a=b\t1")
}

test "a bad condition says what's wrong" {
  expect parse_condition(columns, "size") fails :malformed
  expect parse_condition(columns, "size = 1") fails :malformed
  expect parse_condition(columns, each("path<>/keep", "path!==/keep")) fails :malformed
  expect parse_condition(columns, "age=1") fails :unknown_column
  expect parse_condition(columns, "size=") fails :not_a_number
  expect parse_condition(columns, "size^=1") fails :prefix_of_number
}
