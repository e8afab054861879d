// The conditions that choose rows for a query or a delete.
import bytes { Bytes }
import printf
import ./rows { Column, Place, Row }
import ./tsv
import ./value_list { ValueList, stands_for }

part filter_parsing, proofs/filter

// A symbol comes before any that it begins with, so the first one that matches is the right one.
pub table Comparison | symbol: Str {
  at_most            | "<="
  at_least           | ">="
  not_equal          | "!="
  starts_with        | "^="
  equal              | "="
  less               | "<"
  greater            | ">"
  not_starts_with    | "!^="
}

pub fn Comparison.is_negative(self) -> Bool { self is :not_equal | :not_starts_with }

fn Comparison.is_for_prefixes(self) -> Bool { self is :starts_with | :not_starts_with }

// A condition as it's written, and as a delete saves it. For a list, `value` is the file's name.
pub data Clause { column: Size, comparison: Comparison, value: List<u8>, is_list: Bool = false }

pub Clause is Bytes

// A clause that can be tested, since any list that it names has been read.
pub data Condition {
  column: Size,
  comparison: Comparison,
  value: List<u8>,
  list: Frozen<ValueList>? = none,
}

pub fn Condition.new(clause: Clause, take values: List<List<u8>>) -> Condition {
  claim result.clause() == clause
  claim if clause.is_list {
    result.has_an_empty() == ((old values).size == 0 or any it in old values { it.size == 0 })
  }

  claim if clause.is_list {
    every found: List<u8> {
      equals_one = any it in old values { it == found }
      starts_with_one = any it in old values { it.is_prefix_of(found) }
      match clause.comparison {
        :equal => result.is_met_by(found) == equals_one
        :not_equal => result.is_met_by(found) != equals_one
        :starts_with => result.is_met_by(found) == starts_with_one
        :not_starts_with => result.is_met_by(found) != starts_with_one
        else => true
      }
    }
  }

  Clause { column, comparison, value, is_list } = clause
  if not is_list { return Condition { column, comparison, value } }
  list = ValueList.new(comparison.is_for_prefixes(), values)
  Condition { column, comparison, value, list: Frozen.of(list) }
}

pub fn Condition.clause(self) -> Clause {
  Clause { column: @column, comparison: @comparison, value: @value, is_list: @list is not none }
}

pub fn Condition.is_range(self) -> Bool { @list is none and not @comparison.is_negative() }

// A row has to meet all of the conditions.
pub data Filter { conditions: List<Condition> }

pub spec fn Filter.is_written_as(self, clauses: [Clause]) -> Bool {
  @conditions.size == clauses.size and every at, it in @conditions { it.clause() == clauses[at] }
}

// `read_list` gives the values for a clause that names a list, and is told its place.
pub fn Filter.new<E>(
  clauses: [Clause],
  read_list: fn(Size, Clause) -> List<List<u8>> fails E,
) -> Filter {
  claim if succeeds { result.is_written_as(clauses) }

  var conditions = List<Condition>()
  for at, it in clauses {
    conditions.push(Condition.new(it, if it.is_list { read_list(at, it) } else { [] }))
  }

  Filter { conditions }
}

// What a condition means. Values are ordered byte by byte, as in a dictionary.
pub spec fn Condition.is_met_by(self, found: [u8]) -> Bool {
  if @list is some(list) { return list.contains(found) != @comparison.is_negative() }
  match @comparison {
    :equal => found == @value
    :not_equal => found.less(@value) or @value.less(found)
    :less => found.less(@value)
    :at_most => found.less(@value) or found == @value
    :greater => @value.less(found)
    :at_least => @value.less(found) or found == @value
    :starts_with => @value.size <= found.size and found[..@value.size] == @value
    :not_starts_with => found.size < @value.size or found[..@value.size] != @value
  }
}

pub spec fn Filter.is_met_by(self, row: Row) -> Bool {
  every condition in @conditions { condition.is_met_by(row.value(condition.column)) }
}

pub spec fn Filter.chooses(self, place: Place) -> Bool {
  place.row is some(row) and @is_met_by(row)
}

// Unless it's inline, a scan of the table takes a tenth longer.
pub inline fn Condition.holds_for(self, found: [u8]) -> Bool {
  claim result == @is_met_by(found)

  if @list is some(list) { return list.has(found) != @comparison.is_negative() }
  match @comparison {
    :equal => found == @value
    :not_equal => found != @value
    :less => found.less(@value)
    :at_most => not @value.less(found)
    :greater => @value.less(found)
    :at_least => not found.less(@value)
    :starts_with => found.starts_with(@value)
    :not_starts_with => not found.starts_with(@value)
  }
}

pub fn Filter.matches(self, row: [u8]) -> Bool {
  @conditions.all(condition => condition.holds_for(rows.value(row, condition.column)))
}

// Whether an index on the column can help with it.
pub fn Condition.narrows(self, column: Size) -> Bool {
  @column == column and not @comparison.is_negative()
}

// Whether a value meets those of a column's conditions that an index can help with.
pub spec fn Filter.allows(self, column: Size, found: [u8]) -> Bool {
  every it in @conditions { not it.narrows(column) or it.is_met_by(found) }
}

// The values from `low` up to, but not including, `high`.
pub data Range { low: List<u8> = [], high: List<u8>? = none }

pub spec fn Range.has(self, value: [u8]) -> Bool {
  not value.less(@low) and if @high is some(high) { value.less(high) } else { true }
}

pub fn Range.ends_after(self, value: [u8]) -> Bool {
  high = @high else return true
  value.less(high)
}

// Returns exactly the values that meet the condition, if they're a range.
fn Condition.range(self) -> Range? {
  claim (result is not none) == @is_range()
  claim if result is some(range) {
    every found: List<u8> { range.has(found) == @is_met_by(found) }
  }

  prove every found: List<u8> { found.less(@value + [0]) == not @value.less(found) } by {
    next_value(@value, found)
  }

  if @list is not none { return none }
  next = @value + [0]
  match @comparison {
    :not_equal | :not_starts_with => none
    :equal => Range { low: @value, high: next }
    :less => Range { high: @value }
    :at_most => Range { high: next }
    :greater => Range { low: next }
    :at_least => Range { low: @value }
    :starts_with => {
      last = @value.find_last_where(byte => byte < 0xff) else {
        prove every found: List<u8> { @is_met_by(found) == not found.less(@value) } by {
          last_prefix(@value, found)
        }

        return Range { low: @value }
      }

      prove every found: List<u8> {
        @is_met_by(found)
          == (not found.less(@value) and found.less(@value[..last] + [@value[last] + 1]))
      } by {
        next_prefix(@value, last, found)
      }

      Range { low: @value, high: concat([@value[..last], [@value[last] + 1]]) }
    }
  }
}

pub fn Range.of_item(is_prefix: Bool, item: [u8]) -> Range {
  claim every value: List<u8> { result.has(value) == stands_for(is_prefix, item, value) }

  comparison = if is_prefix { Comparison.starts_with } else { Comparison.equal }
  Condition { column: 0, comparison, value: item }.range() else panic("these two are ranges")
}

// Returns none if no value is in both.
pub fn Range.overlap(self, other: Range) -> Range? {
  claim every value: List<u8> {
    (result is some(both) and both.has(value)) == (@has(value) and other.has(value))
  }

  low = if @low.less(other.low) { other.low } else { @low }
  high = if other.high is some(it) and @ends_after(it) { other.high } else { @high }
  both = Range { low, high }
  if both.ends_after(low) { both } else { none }
}

// The range that a column is left by its conditions that are ranges, or none if it has none.
pub fn Filter.range_of(self, column: Size) -> Range? {
  claim every found: List<u8> {
    (if result is some(range) { range.has(found) } else { true }) == every it in @conditions {
      it.column != column or not it.is_range() or it.is_met_by(found)
    }
  }

  ranges = @conditions.filter_map(it => if it.column == column { it.range() } else { none })
  Range { low: try ranges.map(it => it.low).max(), high: ranges.filter_map(it => it.high).min() }
}

// The conditions that are left to test, for a row that's in the column's scope.
pub fn Filter.apart_from_scope(self, column: Size) -> Filter {
  claim every it in result.conditions { @conditions.has(it) }
  claim every row: Row {
    @is_met_by(row) == (result.is_met_by(row) and @allows(column, row.value(column)))
  }

  Filter { conditions: @conditions.filter(it => not it.narrows(column)) }
}
