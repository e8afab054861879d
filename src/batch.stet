// Rows in memory, a column at a time, and the fast way to read them from tab-separated lines.
//
// It finds all the separators in a piece of text first, and then converts each column in a loop of
// its own. Whatever is unusual is left to tsv.stet, which has the rules.
import masks
import ./rows { Column }
import ./texts { Texts }
import ./tsv { BadLine }
import ./wide

// A number is kept as `rows.sortable` makes it.
pub type Values = numbers(List<u64>) | texts(Texts)

// Appends a row's value, as a row stores it.
pub fn Values.append_value(self, row: Int, edit output: List<u8>) {
  match self {
    :numbers(numbers) => output.put_be64(numbers[row])
    :texts(texts) => texts.append_value(row, edit output)
  }
}

// A row's place in a batch is 16 bits.
pub const max_rows = 1 << 16

pub type Batch {
  columns: List<Column>,
  max_row_size: Int,
  capacity: Size,
  pub readonly values: List<Values>,
  pub readonly size: Size = 0,
  separators: List<Int> = [],  // scratch space
}

pub data BadInput { line_number: Int, problem: BadLine }

pub fn BadInput.message(self) -> Text {
  "nothing was loaded: line {@line_number}: {@problem.message()}"
}

pub fn Batch.new(columns: [Column], max_row_size: Int, capacity: Size) -> Batch {
  require capacity <= max_rows

  values = columns.map(column => match column.kind {
    :int => Values.numbers([])
    :text => Values.texts(Texts.new())
  })

  Batch { columns, max_row_size, capacity, values }
}

pub fn Batch.is_full(self) -> Bool { @size == @capacity }

// Adds as many as fit of the lines in text[..end], and returns where it stopped. Each has to end
// with a line feed, and the text has to have slack. A bad line is numbered within the batch.
pub fn Batch.add_lines(edit self, text: [u8], end: Int) -> Int {
  if @add_good_lines(text, end) is some(stop) { return stop }
  for at, line in text[..end].lines() {
    _ = tsv.parse_row(@columns, line, @max_row_size) catch problem {
      fail BadInput { line_number: @size + at + 1, problem }
    }
  }

  panic("the plain parser refuses whatever the fast one does")
}

fn Batch.add_good_lines(edit self, text: [u8], end: Int) -> Int? {
  width = @columns.size
  survey = find_separators(text, end, edit @separators)
  if survey.fields != survey.lines * width { return none }
  count = min(survey.lines, @capacity - @size)

  // A row takes at most this much more than its line.
  growth = @columns.sum(column => if column.kind is :int { 8 } else { 1 })
  for row in 0..count {
    start = @separators[row * width] + 1
    line_end = @separators[(row + 1) * width]
    if text[line_end] != '\n' { return none }
    if line_end + 1 - start + growth > @max_row_size {
      line = text[start..without_return(text, start, line_end)]
      _ = tsv.parse_row(@columns, line, @max_row_size) catch _ { return none }
    }
  }

  for column, edit values in @values {
    fields = Fields {
      text,
      separators: @separators[column..],
      width,
      count,
      may_end_in_return: survey.has_escapes and column == width - 1,
    }

    is_good = match edit values {
      :numbers(numbers) => add_numbers(fields, edit numbers)
      :texts(texts) if survey.has_escapes => add_escaped_texts(fields, edit texts)
      :texts(texts) => {
        add_texts(fields, edit texts)
        true
      }
    }

    if not is_good { return none }
  }

  @size += count
  @separators[count * width] + 1
}

// `has_escapes` is true if there may be a backslash or a carriage return.
data Survey { fields: Int, lines: Int, has_escapes: Bool }

// Stores -1, and then the position of each tab and line feed.
simd fn find_separators(text: [u8], end: Int, edit separators: List<Int>) -> Survey {
  var fields = 0, lines = 0, escapes: u64 = 0
  separators.grow_to(1, -1)
  for at in 0..end by 64 {
    bytes = text[at..at + 64]
    inside = wide.low_bits(end - at)
    line_feeds = masks.bitmask_x64(k => bytes[k] == '\n') & inside
    var found = (masks.bitmask_x64(k => bytes[k] == '\t') & inside) | line_feeds
    escapes |= masks.bitmask_x64(k => (bytes[k] == '\\') | (bytes[k] == '\r'))
    lines += line_feeds.count_ones()
    if separators.size < fields + 65 { separators.grow_by(1024, 0) }
    var next = fields + 1
    fields += found.count_ones()

    // Storing eight, whether or not there are so many, saves a branch that's hard to predict.
    loop {
      edit eight = separators[next..next + 8]
      for k in 0..8 {
        eight[k] = at + found.trailing_zeros()
        found = masks.clear_first_set_bit(found)
      }

      if found == 0 { break }
      next += 8
    }
  }

  Survey { fields, lines, has_escapes: escapes != 0 }
}

fn without_return(text: [u8], start: Int, end: Int) -> Int {
  if end > start and text[end - 1] == '\r' { end - 1 } else { end }
}

// One column's fields, in `count` lines of `width` fields each.
data Fields { text: [u8], separators: [Int], width: Int, count: Int, may_end_in_return: Bool }

inline fn Fields.bounds(self, row: Int) -> (Int, Int) {
  start = @separators[row * @width] + 1
  end = @separators[row * @width + 1]
  (start, if @may_end_in_return { without_return(@text, start, end) } else { end })
}

simd fn add_texts(fields: Fields, edit texts: Texts) {
  for row in 0..fields.count {
    (start, end) = fields.bounds(row)
    texts.add(fields.text, start, end)
  }
}

fn add_escaped_texts(fields: Fields, edit texts: Texts) -> Bool {
  for row in 0..fields.count {
    (start, end) = fields.bounds(row)
    if not tsv.has_escapes(fields.text[start..end]) {
      texts.add(fields.text, start, end)
      continue
    }

    var value = tsv.unescape(fields.text[start..end]) else return false
    size = value.size
    wide.make_room(edit value, size)
    texts.add(value, 0, size)
    texts.needs_escapes = true
  }

  true
}

simd fn add_numbers(fields: Fields, edit numbers: List<u64>) -> Bool {
  for row in 0..fields.count {
    (start, end) = fields.bounds(row)
    number =
      short_number(fields.text, start, end) else fields.text[start..end].to_int() else return false
    numbers.push(rows.sortable(number))
  }

  true
}

const zero_digits: u64 = 0x3030_3030_3030_3030

// Reads a number if it's just 1 to 16 digits.
inline fn short_number(text: [u8], start: Int, end: Int) -> Int? {
  size = end - start
  first = text.load_le64(start) ^ zero_digits
  if 1 <= size <= 8 { return eight_digits(first <<% (64 - 8 * size)) }
  if size < 1 or size > 16 { return none }
  high = try eight_digits(first <<% (128 - 8 * size))
  high * 100_000_000 + try eight_digits(text.load_le64(end - 8) ^ zero_digits)
}

// Each byte is a digit's value, and the lowest is the most significant.
inline fn eight_digits(digits: u64) -> Int? {
  if (((digits +% 0x7676_7676_7676_7676) | digits) & 0x8080_8080_8080_8080) != 0 { return none }
  pairs = ((digits *% (1 + (10 << 8))) >> 8) & 0x00ff_00ff_00ff_00ff
  fours = ((pairs *% (1 + (100 << 16))) >> 16) & 0x0000_ffff_0000_ffff
  Int((fours *% (1 + (10_000 << 32))) >> 32)
}
