// An index on one column.
//
// An entry's key is the start of a row's value, a zero byte and the row's slot. Since the value may
// be cut short, an index only narrows a search, and the rows that it finds are tested again.
import bytes { Bytes }
import ./filter { Filter }
import ./rows { Kind, Slot }
import ./tree { Tree }

pub data Index { column: Size, kind: Kind, max_prefix: Size, tree: Tree = Tree.new() }

pub Index is Bytes

// Short keys keep the tree wide, however long the values are.
pub fn Index.new(column: Size, kind: Kind, page_size: Size) -> Index {
  Index { column, kind, max_prefix: page_size / 16 }
}

// Text is also cut at a zero byte, so that the zero after it sorts before any longer text.
fn Index.prefix(self, value: [u8]) -> [u8] {
  from value

  if @kind is :int { value } else { value[..min(value.find_or_end(0), @max_prefix)] }
}

pub fn Index.key(self, row: [u8], slot: Slot) -> List<u8> {
  concat([@prefix(rows.value(row, @column)), [0], rows.slot_key(slot)])
}

// The keys from `low` up to, but not including, `high`.
pub data KeyRange { low: List<u8> = [], high: List<u8>? = none }

pub KeyRange is Bytes

pub fn KeyRange.ends_before(self, key: [u8]) -> Bool { @high is some(high) and not key.less(high) }

fn KeyRange.raise_low(edit self, key: [u8]) {
  if @low.less(key) { @low = key }
}

fn KeyRange.lower_high(edit self, take key: List<u8>) {
  if not @ends_before(key) { @high = key }
}

// Returns a range that has the key of every row that matches, or none if the index is no help.
pub fn Index.range_for(self, filter: Filter) -> KeyRange? {
  var range = KeyRange {}
  for condition in filter.conditions {
    if condition.column != @column { continue }
    prefix = @prefix(condition.value)
    match condition.comparison {
      :not_equal => {}
      :greater | :at_least => range.raise_low(prefix)
      :less | :at_most => range.lower_high(concat([prefix, [1]]))
      :equal => {
        range.raise_low(prefix)
        range.lower_high(concat([prefix, [1]]))
      }
      :starts_with => {
        range.raise_low(prefix)
        range.lower_high(concat([prefix, List.filled(@max_prefix + 1, u8(0xff))]))
      }
    }
  }

  if range == KeyRange {} { none } else { range }
}
