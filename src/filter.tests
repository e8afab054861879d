import ./fixtures

const columns: List<Column> = [
  Column { name: "path", kind: :text },
  Column { name: "size", kind: :int },
]

fn chooses(condition: Str, line: Str) -> Bool {
  row = tsv.parse_row(columns, line, 1000)
  fixtures.parse_filter(columns, condition).matches(row)
}

test "numbers compare as numbers" (found: Int, other: Int, is_tie: Bool) {
  wanted = if is_tie { found } else { other }
  line = "a\t{found}"
  expect chooses("size={wanted}", line) == (found == wanted)
  expect chooses("size!={wanted}", line) == (found != wanted)
  expect chooses("size<{wanted}", line) == (found < wanted)
  expect chooses("size<={wanted}", line) == (found <= wanted)
  expect chooses("size>{wanted}", line) == (found > wanted)
  expect chooses("size>={wanted}", line) == (found >= wanted)
}

test "text compares byte by byte" {
  expect chooses("path^=/tmp/", "/tmp/a\t1") and not chooses("path^=/tmp/", "/tmp\t1")
  expect chooses("path<b", "a9\t1") and chooses("path>10", "9\t1")
  expect chooses("path=", "\t1") and chooses("path=a=b", "a=b\t1")
}

test "!^= chooses just what ^= doesn't" {
  expect chooses("path!^=/tmp/", each("/tmp\t1", "/tmp2/a\t1", "\t1", "/a/tmp/\t1"))
  expect not chooses(each("path!^=/tmp/", "path!^="), each("/tmp/\t1", "/tmp/a\t1"))
  expect not chooses(`path!^==\t`, "=\\ta\t1")
  expect parse_clause(columns, "size!^=1") fails :prefix_of_number
}

test "a list's name is taken as written" {
  (comparison, name) =
    (each(Comparison.equal, :not_equal, :starts_with, :not_starts_with), each(`C:\dir`, "=a", ">a"))
  text = "path@{comparison.symbol}{name}"
  clause = parse_clause(columns, text)
  expect clause == Clause { column: 0, comparison, value: copy name.bytes, is_list: true }
  expect clause.text(columns) == text
}

test "a list takes only four comparisons, and a number only two of those" {
  expect parse_clause(
    columns,
    each("path@", "path@a", "path@<a", "path@>=a", "path@@=a"),
  ) fails :malformed
  expect parse_clause(columns, each("size@^=a", "size@!^=a")) fails :prefix_of_number
  expect chooses("size@=1,007", "a\t7") and not chooses("size@!=1,007", "a\t7")
  expect chooses("path=@a", "@a\t1")
}

test "a bad condition says what's wrong" {
  expect parse_clause(columns, "size") fails :malformed
  expect parse_clause(columns, "size = 1") fails :malformed
  expect parse_clause(columns, each("path<>/keep", "path!==/keep")) fails :malformed
  expect parse_clause(columns, "age=1") fails :unknown_column
  expect parse_clause(columns, "size=") fails :not_a_number
  expect parse_clause(columns, each(`path=C:\dir`, `path!=a\`, `path^=\\\`)) fails :bad_escape
  expect parse_clause(columns, "size^=1") fails :prefix_of_number
}

// Every text of up to three bytes from each end of the order and its middle.
fn short_texts() -> List<List<u8>> {
  var texts: List<List<u8>> = [[]]
  for at in 0..21 {
    for byte in [u8(0), 1, 'a', 0xff] { texts.push(texts[at] + [byte]) }
  }

  texts
}

fn is_in(range: Range, value: [u8]) -> Bool {
  not value.less(range.low) and range.ends_after(value)
}

test "a condition's range has exactly the values that meet it" {
  comparison = each(Comparison.all)
  texts = short_texts()
  for value in texts {
    condition = Condition { column: 0, comparison, value }
    range = condition.range() else continue
    for found in texts { expect is_in(range, found) == condition.holds_for(found) }
  }
}

test "conditions on one column narrow its range together" {
  wanted = fixtures.parse_filter(columns, "size>=-5 size>=-1 size<=9 size<=2")
  range = try wanted.range_of(1)
  for number in -8..12 {
    expect is_in(range, rows.int_value(number)) == (-1 <= number <= 2)
  }

  expect wanted.range_of(0) is none
}
