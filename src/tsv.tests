const columns: List<Column> = [
  Column { name: "path", kind: :text },
  Column { name: "size", kind: :int },
]

test "a printed row reads back" (path: List<u8>, size: Int) {
  var row = List<u8>(), line = List<u8>()
  rows.add_value(edit row, path + ['\\', '\t', '\n', '\r'])
  rows.add_value(edit row, rows.int_value(size))
  add_line(columns, row, edit line)
  expect line.pop() == '\n' and not line.has('\n') and not line.has('\r')
  expect parse_row(columns, line, 60_000) == row
}

test "a bad line says what's wrong" {
  expect parse_row(columns, "a", 20) fails :wrong_count(2, 1)
  expect parse_row(columns, "a\t1\t", 20) fails :wrong_count(2, 3)
  expect parse_row(columns, "a\t1k", 20) fails :not_a_number("size")
  expect parse_row(columns, "a\t9223372036854775808", 20) fails :not_a_number("size")
  expect parse_row(columns, "a\\x\t1", 20) fails :bad_escape("path")
  expect parse_row(columns, "a\\\t1", 20) fails :bad_escape("path")
  expect parse_row(columns, "12345678\t1", 20).size == 20
  expect parse_row(columns, "123456789\t1", 20) fails :too_large(20)
}
