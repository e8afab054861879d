// Rows in memory, a column at a time, and the fast way to read them from tab-separated lines.
//
// It finds all the fields in a piece of text first, and then converts each column in a loop of
// its own. Whatever is unusual is left to tsv.stet, which has the rules.
import ./fields { Fields, find_starts, group_size, without_return }
import ./rows { Column }
import ./texts { Texts }
import ./tsv { BadLine }
import ./wide

// A number is kept as `rows.sortable` makes it.
pub type Values = numbers(List<u64>) | texts(Texts)

// Appends a row's value, as a row stores it.
pub fn Values.append_value(self, row: Int, edit output: List<u8>) {
  match self {
    :numbers(numbers) => output.put_be64(numbers[row])
    :texts(texts) => texts.append_value(row, edit output)
  }
}

// A row's place in a batch is 16 bits.
pub const max_rows = 1 << 16

pub type Batch {
  columns: List<Column>,
  max_row_size: Int,
  capacity: Size,
  pub readonly values: List<Values>,
  pub readonly size: Size = 0,
  starts: List<Size> = [],  // scratch space
}

pub data BadInput { line_number: Int, problem: BadLine }

pub fn BadInput.message(self) -> Text {
  "nothing was loaded: line {@line_number}: {@problem.message()}"
}

pub fn Batch.new(columns: [Column], max_row_size: Int, capacity: Size) -> Batch {
  require capacity <= max_rows

  values = columns.map(column => match column.kind {
    :int => Values.numbers([])
    :text => Values.texts(Texts.new())
  })

  Batch { columns, max_row_size, capacity, values }
}

// It keeps its memory for the next rows.
pub fn Batch.clear(edit self) {
  @size = 0
  for edit values in @values {
    match edit values {
      :numbers(numbers) => numbers.clear()
      :texts(texts) => texts.clear()
    }
  }
}

pub fn Batch.set_capacity(edit self, capacity: Size) {
  require @size < capacity <= max_rows

  @capacity = capacity
}

pub fn Batch.is_full(self) -> Bool { @size == @capacity }

// Adds as many as fit of the lines in text[..end], and returns where it stopped. Each has to end
// with a line feed, and the text has to have slack. A bad line is numbered within the batch.
pub fn Batch.add_lines(edit self, text: [u8], end: Int) -> Int {
  if @add_good_lines(text, end) is some(stop) { return stop }
  for at, line in text[..end].lines() {
    _ = tsv.parse_row(@columns, line, @max_row_size) catch problem {
      fail BadInput { line_number: @size + at + 1, problem }
    }
  }

  panic("the plain parser refuses whatever the fast one does")
}

fn Batch.add_good_lines(edit self, text: [u8], end: Size) -> Int? {
  width = @columns.size
  survey = find_starts(text, end, edit @starts)
  count = min(survey.lines, @capacity - @size)
  if survey.fields != survey.lines * width or not @are_rows(text, count) { return none }

  var group = Fields {}
  for column, edit values in @values {
    for first in 0..count by group_size {
      group.gather(@starts[first * width + column..], width, min(count - first, group_size))
      if survey.has_escapes and column == width - 1 { group.drop_returns(text) }
      match edit values {
        :numbers(numbers) => if not group.add_numbers(text, edit numbers) { return none }
        :texts(texts) if survey.has_escapes => if not add_escaped(text, group, edit texts) {
          return none
        }
        :texts(texts) => texts.add(text, group)
      }
    }
  }

  if @size < sample_rows <= @size + count { @reserve() }
  @size += count
  @starts[count * width]
}

// A batch that gets this far makes room for all its rows, since lists that grow leave their old
// memory behind.
const sample_rows = 2000

fn Batch.reserve(edit self) {
  for edit values in @values {
    match edit values {
      :numbers(numbers) => numbers.reserve_exact(@capacity - numbers.size)
      :texts(texts) => texts.reserve(@capacity)
    }
  }
}

// Whether each of the first lines has a field for each column, and isn't too large.
fn Batch.are_rows(self, text: [u8], count: Size) -> Bool {
  // A row takes at most this much more than its line.
  growth = @columns.sum(column => if column.kind is :int { 8 } else { 1 })
  var start = 0
  for row in 1..=count {
    next = @starts[row * @columns.size]
    if text[next - 1] != '\n' { return false }
    if next - start > @max_row_size - growth {
      line = text[start..without_return(text, start, next - 1)]
      _ = tsv.parse_row(@columns, line, @max_row_size) catch _ { return false }
    }

    start = next
  }

  true
}

// Returns false if an escape is bad.
fn add_escaped(text: [u8], group: Fields, edit texts: Texts) -> Bool {
  var values = List<u8>(), bounds = Fields { count: group.count }
  for row in 0..group.count {
    field = text[group.starts[row]..group.ends[row]]
    bounds.starts[row] = values.size
    if tsv.has_escapes(field) {
      values.append(tsv.unescape(field) else return false)
      texts.needs_escapes = true
    } else {
      values.extend(field)
    }

    bounds.ends[row] = values.size
  }

  values.grow_by(wide.slack, 0)
  texts.add(values, bounds)
  true
}
