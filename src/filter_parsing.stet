// Reads conditions, and words them again.
part of filter

// The condition as it would be written, and safe to show on a terminal.
pub fn Clause.text(self, columns: [Column]) -> Text {
  column = columns[@column]
  if @is_list {
    return "{column.name}@{@comparison.symbol}{printf.replace_control_chars(@value.utf8_lossy())}"
  }

  value = match column.kind {
    :text => {
      var escaped = List<u8>()
      tsv.escape(@value, edit escaped)
      printf.replace_control_chars(escaped.utf8_lossy())
    }
    :int => "{rows.int_of(@value)}"
  }

  "{column.name}{@comparison.symbol}{value}"
}

pub table Mistake  | message: Str {
  malformed        | "expected a column, one of = != < <= > >= ^= !^=, and a value"
  unknown_column   | "there's no such column"
  not_a_number     | "the value isn't a 64-bit whole number"
  bad_escape       | "the value has a backslash that isn't followed by \\, t, n or r"
  prefix_of_number | "^= is only for text"
  empty_value      | "the value is empty, so pass --allow-empty if that's what you mean"
}

pub data BadCondition { condition: Text, mistake: Mistake }

pub fn BadCondition.message(self) -> Text { "{@condition}: {@mistake.message}" }

// The text is the column's name, the comparison's symbol, and then the value as a row has it.
spec fn is_spelled(condition: Clause, columns: [Column], text: [u8]) -> Bool {
  column = columns.get(condition.column) else return false
  start = column.name.bytes + condition.comparison.symbol.bytes
  if not start.is_prefix_of(text) { return false }
  value = text[start.size..]
  match column.kind {
    :text => tsv.is_well_escaped(value) and condition.value == tsv.meaning(value)
    :int => parsed_int(value) is some(number) and rows.is_stored_as(number, condition.value)
  }
}

// Reads a condition such as "size>=100". Everything after the symbol is the value.
fn parse_condition(columns: [Column], text: [u8]) -> Clause {
  claim if succeeds { is_spelled(result, columns, text) }

  name = text[..rows.name_size(text)]
  rest = text[name.size..]
  comparison = Comparison.all.first_where(candidate => rest.starts_with(candidate.symbol))
    else fail Mistake.malformed

  // Read as "<" or "!=" and a value, another language's "not equal" could doom every row.
  if rest.starts_with("<>") or rest.starts_with("!==") { fail Mistake.malformed }

  column =
    columns.find_where(candidate => candidate.name.bytes == name) else fail Mistake.unknown_column
  value = rest[comparison.symbol.size..]
  if columns[column].kind is :text {
    return Clause { column, comparison, value: tsv.unescape(value) else fail Mistake.bad_escape }
  }

  if comparison.is_for_prefixes() { fail Mistake.prefix_of_number }
  number = value.to_int() else fail Mistake.not_a_number
  Clause { column, comparison, value: rows.int_value(number).list() }
}

pub fn parse(columns: [Column], texts: [List<u8>]) -> List<Clause> {
  claim if succeeds {
    result.size == texts.size and every at, text in texts { is_spelled(result[at], columns, text) }
  }

  var conditions = List<Clause>()
  for text in texts {
    condition = parse_condition(columns, text) catch mistake {
      fail BadCondition { condition: text.utf8_lossy(), mistake }
    }

    conditions.push(condition)
  }

  conditions
}

// A number is never empty, as it's stored.
pub fn Filter.refuse_empty_values(self, columns: [Column]) {
  claim succeeds == every it in @conditions { it.value.size > 0 }

  if @conditions.first_where(it => it.value.is_empty()) is some(empty) {
    fail BadCondition { condition: empty.clause().text(columns), mistake: :empty_value }
  }
}
