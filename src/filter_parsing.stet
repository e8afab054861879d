// Reads clauses, and words them again.
part of filter

// The clause as it would be written, and safe to show on a terminal.
pub fn Clause.text(self, columns: [Column]) -> Text {
  column = columns[@column]
  if @is_list {
    return "{column.name}@{@comparison.symbol}{printf.replace_control_chars(@value.utf8_lossy())}"
  }

  value = match column.kind {
    :text => {
      var escaped = List<u8>()
      tsv.escape(@value, edit escaped)
      printf.replace_control_chars(escaped.utf8_lossy())
    }
    :int => "{rows.int_of(@value)}"
  }

  "{column.name}{@comparison.symbol}{value}"
}

pub table Mistake  | message: Str {
  malformed        | "expected a column, one of = != < <= > >= ^= !^=, and a value, or one of @= @!= @^= @!^= and a file"
  unknown_column   | "there's no such column"
  not_a_number     | "the value isn't a 64-bit whole number"
  bad_escape       | "the value has a backslash that isn't followed by \\, t, n or r"
  prefix_of_number | "^= is only for text"
  empty_value      | "the value is empty, so pass --allow-empty if that's what you mean"
  blank_line       | "the list has a blank line, so pass --allow-empty if you mean the empty value"
  empty_list       | "the list has no lines, so pass --allow-empty if that's what you mean"
  input_used_twice | "standard input can be only one of the lists"
}

pub data BadCondition { condition: Text, mistake: Mistake }

pub fn BadCondition.message(self) -> Text { "{@condition}: {@mistake.message}" }

// The text is the column's name, the comparison's symbol, and then the value as a row has it. For
// a list, there's an @ before the symbol, and the file's name is taken as written.
spec fn is_spelled(clause: Clause, columns: [Column], text: [u8]) -> Bool {
  column = columns.get(clause.column) else return false
  if clause.is_list {
    return clause.comparison is :equal | :not_equal | :starts_with | :not_starts_with
      and text == column.name.bytes + ['@'] + clause.comparison.symbol.bytes + clause.value
  }

  start = column.name.bytes + clause.comparison.symbol.bytes
  if not start.is_prefix_of(text) { return false }
  value = text[start.size..]
  match column.kind {
    :text => tsv.is_well_escaped(value) and clause.value == tsv.meaning(value)
    :int => parsed_int(value) is some(number) and rows.is_stored_as(number, clause.value)
  }
}

// Reads a clause such as "size>=100" or "owner@=gone". Everything after the symbol is the value.
fn parse_clause(columns: [Column], text: [u8]) -> Clause {
  claim if succeeds { is_spelled(result, columns, text) }

  name = text[..rows.name_size(text)]
  is_list = text.get(name.size) == '@'
  rest = text[name.size + Int(is_list)..]
  comparison = Comparison.all.first_where(candidate => rest.starts_with(candidate.symbol))
    else fail Mistake.malformed

  if is_list and comparison is :less | :at_most | :greater | :at_least { fail Mistake.malformed }

  // Read as "<" or "!=" and a value, another language's "not equal" could doom every row.
  if not is_list and (rest.starts_with("<>") or rest.starts_with("!==")) { fail Mistake.malformed }

  column =
    columns.find_where(candidate => candidate.name.bytes == name) else fail Mistake.unknown_column
  value = rest[comparison.symbol.size..]
  is_text = columns[column].kind is :text
  if comparison.is_for_prefixes() and not is_text { fail Mistake.prefix_of_number }
  if is_list { return Clause { column, comparison, value, is_list } }
  if is_text {
    return Clause { column, comparison, value: tsv.unescape(value) else fail Mistake.bad_escape }
  }

  number = value.to_int() else fail Mistake.not_a_number
  Clause { column, comparison, value: rows.int_value(number).list() }
}

// Whether its list is on standard input.
pub fn Clause.reads_input(self) -> Bool { @is_list and @value == "-".bytes }

pub fn parse_clauses(columns: [Column], texts: [List<u8>]) -> List<Clause> {
  claim if succeeds {
    result.size == texts.size and every at, text in texts { is_spelled(result[at], columns, text) }
  }

  var clauses = List<Clause>()
  for text in texts {
    clause = parse_clause(columns, text) catch mistake {
      fail BadCondition { condition: text.utf8_lossy(), mistake }
    }

    if clause.reads_input() and clauses.any(it => it.reads_input()) {
      fail BadCondition { condition: text.utf8_lossy(), mistake: :input_used_twice }
    }

    clauses.push(clause)
  }

  clauses
}

// A number is never empty, as it's stored.
pub spec fn Condition.has_an_empty(self) -> Bool {
  list = @list else return @value.size == 0
  list.items.size == 0 or any it in list.items { it.size == 0 }
}

// What a command makes of an empty value, and of a list that has one or has no values.
pub type Empties = allowed | refused

// Checks the clauses that don't name a list.
pub fn Empties.check_values(self, clauses: [Clause], columns: [Column]) {
  claim fails == (self is :refused and any it in clauses { not it.is_list and it.value.size == 0 })

  if self is :allowed { return }
  for it in clauses {
    if not it.is_list and it.value.is_empty() { fail it.refusal(:empty_value, columns) }
  }
}

pub fn Empties.check_list(self, clause: Clause, values: [List<u8>], columns: [Column]) {
  claim fails == (self is :refused and (values.size == 0 or any it in values { it.size == 0 }))

  if self is :allowed { return }
  if values.is_empty() { fail clause.refusal(:empty_list, columns) }
  if values.any(it => it.is_empty()) { fail clause.refusal(:blank_line, columns) }
}

fn Clause.refusal(self, mistake: Mistake, columns: [Column]) -> BadCondition {
  BadCondition { condition: @text(columns), mistake }
}
