import ./batch { BadInput, Batch }
import ./input

const path = Column { name: "path", kind: :text }
const size = Column { name: "size", kind: :int }

fn parse(column: Column, text: [u8], chunk_size: Size = 100) -> List<List<u8>> {
  var parser = Parser { name: "gone", column }
  for chunk in text.chunks(chunk_size) { parser.add(chunk) }
  parser.finish()
}

test "each line is a value" {
  expect parse(path, "\u{feff}=a\r\n\n>\0\\t\\\\\nb\u{feff}\r\r\n", each(1, 2, 100))
    == ["=a", "", ">\0\t\\", "b\u{feff}\r"].map(it => copy it.bytes)
  expect parse(size, "007\n-1\r\n") == [7, -1].map(it => rows.int_value(it).list())
  expect parse(each(path, size), each("", "\u{feff}")) == []
}

test "a bad line is refused by its number" {
  expect parse(path, "a\nb\\q\n") fails BadList { line_number: 2, problem: :bad_escape(_), .. }
  expect parse(path, "a\tb\n") fails BadList { line_number: 1, problem: :wrong_count(1, 2), .. }
  expect parse(size, "1\n\n") fails BadList { line_number: 2, problem: :not_a_number(_), .. }
  expect parse(path, each("a\nb", "a\n\r")) fails BadList { line_number: 2, problem: :cut_off, .. }
}

// What's read, or else the first bad line's number and its problem.
type Outcome = values(List<List<u8>>) | refused(Int, BadLine)

fn as_load_reads(column: Column, text: [u8]) -> Outcome {
  var batch = Batch.new([column], 8000, 1000)
  lines = input.Input { ..input.of_text(text), may_have_byte_order_mark: true }
  is_whole = lines.each_piece(input.Share { start: 0, end: text.size }, (piece, end) => {
    _ = batch.add_lines(piece, end)
  }) catch BadInput(bad) {
    return :refused(bad.line_number, bad.problem)
  }

  if not is_whole { return :refused(batch.size + 1, :cut_off) }
  :values(List.filled_by(batch.size, row => {
    var value = List<u8>()
    batch.values[0].append_value(row, edit value)
    value
  }))
}

// A list differs from a load only in refusing a value that begins with a byte-order mark.
fn as_list_should_read(column: Column, text: [u8]) -> Outcome {
  loaded = as_load_reads(column, text)
  lines = (text.strip_prefix(Part.mark.text) else text).split('\n').list()
  at = lines[..lines.size - 1].find_where(it => it.starts_with(Part.mark.text)) else return loaded
  if loaded is :refused(line_number, _) and line_number <= at { return loaded }
  :refused(at + 1, :stray_mark)
}

table Part | text: Str {
  digit    | "7"
  minus    | "-"
  letter   | "n"
  escape   | `\`
  tab      | "\t"
  carriage | "\r"
  line     | "1\n"
  blank    | "\n"
  mark     | "\u{feff}"
}

type Parts = List<Part> where it.size <= 12

test "wherever a list is cut, it's read or refused as a load would be, apart from marks" (
  parts: Parts,
) {
  text = parts.map(it => it.text).join("")
  (column, chunk_size) = (each(path, size), each(1, 100))
  for end in 0..=text.size {
    outcome = Outcome.values(parse(column, text.bytes[..end], chunk_size)) catch bad {
      Outcome.refused(bad.line_number, bad.problem)
    }

    expect outcome == as_list_should_read(column, text.bytes[..end])
  }
}

// A list as an editor would save it.
data Saved { has_mark: Bool, lines: Lines }

type Lines = List<Parts> where it.size <= 3
type SavedLists = List<Saved> where it.size <= 4

fn Saved.text(self) -> Text {
  lines = @lines.map(
    parts => parts.filter(it => it is not :tab | :escape).map(it => it.text).join("") + "\n"
  )
  "{if @has_mark { Part.mark.text } else { "" }}{lines.join("")}"
}

test "lists that are joined name just what they did apart, or else are refused" (
  lists: SavedLists,
) {
  texts = lists.map(it => it.text())
  joined = parse(path, texts.join(""), each(1, 100)) catch _ {
    expect texts.join("").trim_prefix(Part.mark.text).contains(Part.mark.text)
    return
  }

  expect joined == texts.flat_map(text => parse(path, text))
}
