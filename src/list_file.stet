// Reads the file that a clause names, which has a value on each line.
import system
import ./filter { Clause }
import ./input { byte_order_mark }
import ./rows { Column }
import ./source { Source }
import ./tsv { BadLine }

pub data BadList { name: Text, line_number: Int, problem: BadLine }

pub fn BadList.message(self) -> Text { "{@name}: line {@line_number}: {@problem.message()}" }

// Returns the values as rows store them. It waits for the file's end, unless a line is bad.
pub fn read(clause: Clause, columns: [Column]) -> List<List<u8>> {
  (name, column) = (clause.value, columns[clause.column])

  // The name is part of an argument, so it's the operator's choice.
  opened = Source.open(
    if clause.reads_input() { none } else { system.any_path(system.decode_file_name(name)) }
  )

  opened.unless_changed(() => {
    var reader = opened.reader(), parser = Parser { name: name.utf8_lossy(), column }
    while reader.next() is some(chunk) { parser.add(chunk) }
    parser.finish()
  })
}

type Parser { name: Text, column: Column, values: List<List<u8>> = [], line: List<u8> = [] }

fn Parser.add(edit self, chunk: [u8]) {
  var rest = chunk
  while rest.find('\n') is some(end) {
    @line.extend(rest[..end])
    value = parse_line(@column, @unmarked_line()) catch problem { fail @refusal(problem) }
    @values.push(value)
    @line.clear()
    rest = rest[end + 1..]
  }

  @line.extend(rest)
}

fn Parser.finish(take self) -> List<List<u8>> {
  if not @unmarked_line().is_empty() { fail @refusal(:cut_off) }
  take @values
}

fn Parser.unmarked_line(self) -> [u8] {
  if @values.is_empty() { @line.strip_prefix(byte_order_mark) else @line } else { @line }
}

fn Parser.refusal(self, problem: BadLine) -> BadList {
  BadList { name: @name, line_number: @values.size + 1, problem }
}

fn parse_line(column: Column, line: [u8]) -> List<u8> {
  if line.starts_with(byte_order_mark) { fail BadLine.stray_mark }
  if line.has('\t') { fail BadLine.wrong_count(1, line.split('\t').count()) }
  tsv.parse_value(column, line.strip_suffix("\r") else line)
}
