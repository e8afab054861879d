// The plain version of the engine, which is a list of rows, and awkward input to compare them on.
import io
import random { Rng }
import ./batch { Batch, max_rows }
import ./filter { Clause, Comparison, Condition, Filter }
import ./layout { Layout }
import ./leaf { Packer }
import ./query { Query }
import ./rows { Column }
import ./tsv
import ./wide

pub const columns: List<Column> = [
  Column { name: "path", kind: :text },
  Column { name: "size", kind: :int },
  Column { name: "owner", kind: :text },
]

pub const small_layout = Layout { columns, indexed: [0, 1, 2], page_size: 256 }

// A page of 256 bytes takes a row of this size, and no generated row is larger.
pub const max_row_size = 110

pub fn parse(text: [u8]) -> List<List<u8>> {
  text.lines().map(line => tsv.parse_row(columns, line, max_row_size))
}

pub fn print(all_rows: [List<u8>]) -> List<u8> {
  var text = List<u8>()
  for row in all_rows { tsv.add_line(columns, row, edit text) }
  text
}

pub fn batch_of(text: [u8]) -> Batch {
  var batch = Batch.new(columns, max_row_size, max_rows)
  stop = batch.add_lines(concat([text, [u8(0); wide.slack]]), text.size)
  expect stop == text.size
  batch
}

// The page is followed by slack.
pub fn page_of(packer: Packer, at: Int) -> [u8] { packer.pages[at * packer.page_size..] }

pub fn output_of(query: Query) -> List<u8> {
  output = io.open_to_write("output")
  output.resize(0)
  query.print(text => output.add(text))
  output.read_all()
}

type TextStyle = constant | few | folders | crawl | odd_bytes | shared_start | mixed
type NumberStyle = constant | few | rising | any_width | extremes | mixed

fn any_text(edit rng: Rng, style: TextStyle, row: Int) -> List<u8> {
  odd: [u8; 8] = [0, 0, '/', 'a', 0xff, '\\', '\r', '\n']
  match style {
    :constant => concat(["same"])
    :few => concat(["user".repeat(rng.below(4) * rng.below(4))])
    :folders => concat(["/srv/{row / 90 % 3}/", "sub/".repeat(row / 30 % 5), "f{rng.below(2000)}"])
    :crawl => concat([
      "/{row.isqrt() * 37 % 100}/folder/",
      "long name".repeat(rng.below(2)),
      "{rng.below(99)}",
    ])
    :odd_bytes => List.filled_by(rng.below(10), _ => odd[rng.below(8)])
    :shared_start => concat(["x".repeat(14 + 7 * rng.below(4)), "{rng.below(300)}"])
    :mixed => {
      other = TextStyle.all[rng.below(6)]
      any_text(edit rng, other, row)
    }
  }
}

fn any_number(edit rng: Rng, style: NumberStyle, row: Int) -> Int {
  match style {
    :constant => 7
    :few => rng.below(5) - 2
    :rising => 3 * row
    :any_width => rng.below(1 << 62) >> rng.below(62)
    :extremes => [Int.min_value(), -1, Int.max_value() - 2][rng.below(3)] + rng.below(3)
    :mixed => {
      other = NumberStyle.all[rng.below(5)]
      any_number(edit rng, other, row)
    }
  }
}

pub fn any_rows(edit rng: Rng, count: Size) -> List<List<u8>> {
  path = TextStyle.all[rng.below(7)]
  size = NumberStyle.all[rng.below(6)]
  owner = TextStyle.all[rng.below(7)]
  List.filled_by(count, at => {
    var row = List<u8>()
    rows.add_value(edit row, any_text(edit rng, path, at))
    rows.add_value(edit row, rows.int_value(any_number(edit rng, size, at)))
    rows.add_value(edit row, any_text(edit rng, owner, at))
    row
  })
}

pub fn any_filter(edit rng: Rng, all_rows: [List<u8>]) -> Filter {
  conditions = List.filled_by(1 + rng.below(2), _ => {
    column = rng.below(columns.size)
    if rng.below(3) == 0 {
      any_list(edit rng, column, all_rows)
    } else {
      any_comparison(edit rng, column, all_rows)
    }
  })

  Filter { conditions }
}

// Its value is in one of the rows, or is the start of one that is.
pub fn any_comparison(edit rng: Rng, column: Size, all_rows: [List<u8>]) -> Condition {
  var value = copy rows.value(all_rows[rng.below(all_rows.size)], column)
  var comparison = Comparison.all[rng.below(Comparison.all.size)]
  if columns[column].kind is :int {
    if comparison is :starts_with | :not_starts_with { comparison = :equal }
  } else if rng.below(3) == 0 {
    value.truncate(rng.below(20))
  }

  Condition { column, comparison, value }
}

// Its values may be repeated, the starts of others, or in no row.
fn any_list(edit rng: Rng, column: Size, all_rows: [List<u8>]) -> Condition {
  is_text = columns[column].kind is :text
  most = [4, 4, 30, 400][rng.below(4)]
  count = rng.below(most)
  values = List.filled_by(count, _ => {
    var value = copy rows.value(all_rows[rng.below(all_rows.size)], column)
    match rng.below(4) {
      0 if is_text => value.truncate(max(value.size - rng.below(8), 0))
      1 if value.size > 0 => value[value.size - 1] ^= 1
      else => {}
    }

    value
  })

  comparisons = [Comparison.equal, :not_equal, :starts_with, :not_starts_with]
  comparison = comparisons[rng.below(if is_text { 4 } else { 2 })]
  Condition.new(Clause { column, comparison, value: copy "list".bytes, is_list: true }, values)
}

// This is what the conditions mean. It tries each of a list's items in turn.
pub fn matches(filter: Filter, row: [u8]) -> Bool {
  filter.conditions.all(condition => {
    value = rows.value(row, condition.column)
    list = condition.list else return condition.holds_for(value)
    match condition.comparison {
      :equal => list.items.any(it => value == it)
      :not_equal => list.items.all(it => value != it)
      :starts_with => list.items.any(it => value.starts_with(it))
      else => list.items.all(it => not value.starts_with(it))
    }
  })
}
