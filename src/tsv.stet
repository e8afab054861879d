// Rows as lines of tab-separated values. A file's name may hold any byte, so text needn't be UTF-8,
// and a backslash, tab, line feed or carriage return in it is written as \\, \t, \n or \r.
import ./rows { Column }

part proofs/tsv

pub type BadLine =
  | wrong_count(expected: Int, found: Int)
  | not_a_number(column: Text)
  | bad_escape(column: Text)
  | too_large(limit: Int)
  | cut_off
  | stray_mark

pub fn BadLine.message(self) -> Text {
  match self {
    :wrong_count(expected, found) => "expected {expected.with_noun("value", "values")}, not {found}"
    :not_a_number(column) => "{column} isn't a 64-bit whole number"
    :bad_escape(column) => "{column} has a backslash that isn't followed by \\, t, n or r"
    :too_large(limit) => "the row takes more than {limit} bytes, which is half a page"
    :cut_off => "it has no line feed, so it may have been cut off"
    :stray_mark => "the value begins with a byte-order mark, as happens when lists are joined"
  }
}

const escaped = ascii_set("\\\t\n\r")

pub fn has_escapes(text: [u8]) -> Bool { text.find_in(escaped) is not none }

// The byte that a backslash and this letter stand for.
spec fn escaped_by(letter: u8) -> u8? {
  match letter {
    '\\' => '\\'
    't' => '\t'
    'n' => '\n'
    'r' => '\r'
    else => none
  }
}

// Whether each backslash begins one of the four escapes.
pub spec fn is_well_escaped(field: [u8]) -> Bool {
  if field.size == 0 { return true }
  if field[0] != '\\' { return is_well_escaped(field[1..]) }
  field.size > 1 and escaped_by(field[1]) is not none and is_well_escaped(field[2..])
}

// The text that a well-escaped field stands for, in a row or in a condition.
pub spec fn meaning(field: [u8]) -> [u8] {
  if field.size == 0 { return [] }
  if field[0] == '\\' and field.size > 1 and escaped_by(field[1]) is some(byte) {
    return [byte] + meaning(field[2..])
  }

  [field[0]] + meaning(field[1..])
}

// How a text is printed.
pub spec fn spelling(text: [u8]) -> [u8] {
  if text.size == 0 { return [] }
  match text[0] {
    '\\' => ['\\', '\\'] + spelling(text[1..])
    '\t' => ['\\', 't'] + spelling(text[1..])
    '\n' => ['\\', 'n'] + spelling(text[1..])
    '\r' => ['\\', 'r'] + spelling(text[1..])
    else => [text[0]] + spelling(text[1..])
  }
}

// Whatever is printed for a text stands for that same text.
pub proof fn reads_back(text: [u8]) {
  claim is_well_escaped(spelling(text)) and meaning(spelling(text)) == text

  if text.size > 0 { reads_back(text[1..]) }
}

pub fn unescape(field: [u8]) -> List<u8>? {
  claim (result is not none) == is_well_escaped(field)
  claim if result is some(text) { text == meaning(field) }

  var text = List<u8>(), rest = field
  while rest.find('\\') is some(at) {
    invariant is_well_escaped(field) == is_well_escaped(rest)
    invariant meaning(field) == text + meaning(rest)

    proof plain_start(rest, at)
    text.extend(rest[..at])
    text.push(match try rest.get(at + 1) {
      '\\' => '\\'
      't' => '\t'
      'n' => '\n'
      'r' => '\r'
      else => return none
    })

    rest = rest[at + 2..]
  }

  proof plain_start(rest, rest.size)
  text.extend(rest)
  text
}

pub fn escape(text: [u8], edit output: List<u8>) {
  claim output == old output + spelling(text)

  var rest = text
  while rest.find_in(escaped) is some(at) {
    invariant output + spelling(rest) == old output + spelling(text)

    proof plain_spelling(rest, at)
    output.extend(rest[..at])
    output.extend(match rest[at] {
      '\t' => `\t`
      '\n' => `\n`
      '\r' => `\r`
      else => `\\`
    })

    rest = rest[at + 1..]
  }

  proof plain_spelling(rest, rest.size)
  output.extend(rest)
}

pub fn parse_value(column: Column, field: [u8]) -> List<u8> {
  match column.kind {
    :text => unescape(field) else fail BadLine.bad_escape(column.name)
    :int => {
      number = field.to_int() else fail BadLine.not_a_number(column.name)
      rows.int_value(number).list()
    }
  }
}

pub fn parse_row(columns: [Column], line: [u8], max_row_size: Int) -> List<u8> {
  fields = line.split('\t').list()
  if fields.size != columns.size { fail BadLine.wrong_count(columns.size, fields.size) }
  var row = List<u8>()
  for at, column in columns {
    value = parse_value(column, fields[at])
    if row.size + rows.value_overhead + value.size > max_row_size {
      fail BadLine.too_large(max_row_size)
    }

    rows.add_value(edit row, value)
  }

  row
}

pub fn add_line(columns: [Column], row: [u8], edit output: List<u8>) {
  for at, column in columns {
    if at > 0 { output.push('\t') }
    value = rows.value(row, at)
    match column.kind {
      :text => escape(value, edit output)
      :int => output.extend("{rows.int_of(value)}")
    }
  }

  output.push('\n')
}
