// The values that a filter leaves a column, going by the conditions that an index can help with.
import ./bucket { is_between, key_for }
import ./filter { Filter, Range }
import ./value_list { ValueList, stands_for }

// A value has to be in the range, and in each of the lists.
pub data Scope { range: Range = Range {}, lists: List<Frozen<ValueList>> = [] }

pub spec fn Scope.has(self, value: [u8]) -> Bool {
  @range.has(value) and every list in @lists { list.contains(value) }
}

// Returns none if an index on the column would be no help.
pub fn Scope.of(filter: Filter, column: Size) -> Scope? {
  claim if result is some(scope) {
    every found: List<u8> { scope.has(found) == filter.allows(column, found) }
  }

  range = filter.range_of(column)
  lists = filter.conditions.filter_map(it => if it.narrows(column) { it.list } else { none })
  if range is none and lists.is_empty() { return none }
  Scope { range: range else Range {}, lists }
}

// Returns where the items that may have a key from `low` through `high` begin and end.
fn items_between(list: ValueList, low: [u8], high: [u8], page_size: Size) -> (Size, Size) {
  claim result.0 <= list.items.size and result.1 <= list.items.size
  claim every at, item in list.items {
    every value: List<u8> {
      if stands_for(list.are_prefixes, item, value)
          and is_between(key_for(value, page_size), low, high) {
        result.0 <= at < result.1
      }
    }
  }

  first = list.first_from(low)
  end = list.items.partition_point(it => not high.less(bucket.key_of(it, page_size)))
  prove every at in end..list.items.size {
    every value: List<u8> {
      if stands_for(list.are_prefixes, list.items[at], value) {
        high.less(key_for(value, page_size))
      }
    }
  } by {
    if stands_for(list.are_prefixes, list.items[at], value) {
      value_list.stands_for_a_run(list.are_prefixes, list.items[at], value, value)
      bucket.keys_keep_order(list.items[end], value, page_size)
    }
  }

  (first, end)
}

// Whether the keys from `low` through `high` could belong to a value that it has.
pub fn Scope.may_overlap(self, low: [u8], high: [u8], page_size: Size) -> Bool {
  claim every value: List<u8> {
    if @has(value) and is_between(key_for(value, page_size), low, high) { result }
  }

  bucket.may_overlap(low, high, @range, page_size) and @lists.all(list => {
    (first, end) = items_between(list, low, high, page_size)
    first < end
  })
}

// Returns ranges that have all of its values with those keys, or none if that takes over `most`.
pub fn Scope.ranges_between(
  self,
  low: [u8],
  high: [u8],
  page_size: Size,
  most: Int,
) -> List<Range>? {
  claim if result is some(ranges) {
    every value: List<u8> {
      if is_in_any(ranges, value) {
        @has(value)
      } else {
        not @has(value) or not is_between(key_for(value, page_size), low, high)
      }
    }
  }

  var ranges: List<Range> = [@range]
  for list in @lists {
    (first, end) = items_between(list, low, high, page_size)
    if ranges.size * (end - first) > most { return none }
    ranges = overlaps(ranges, list, first, end)
  }

  ranges
}

pub spec fn is_in_any(ranges: [Range], value: [u8]) -> Bool {
  any it in ranges { it.has(value) }
}

// Returns the parts of the ranges that the list's items from `first` up to `end` stand for.
fn overlaps(ranges: [Range], list: ValueList, first: Size, end: Size) -> List<Range> {
  require end <= list.items.size
  claim every value: List<u8> {
    is_in_any(result, value)
      == (is_in_any(ranges, value)
        and any at in first..end { stands_for(list.are_prefixes, list.items[at], value) })
  }

  var parts = List<Range>()
  for next in first..end {
    add_overlaps(ranges, Range.of_item(list.are_prefixes, list.items[next]), edit parts)
  }

  parts
}

fn add_overlaps(ranges: [Range], other: Range, edit parts: List<Range>) {
  claim every value: List<u8> {
    is_in_any(parts, value)
      == (is_in_any(old parts, value) or (is_in_any(ranges, value) and other.has(value)))
  }

  for range in ranges {
    if range.overlap(other) is some(both) { parts.push(both) }
  }
}

// Whether it has every key from `low` through `high`, without a gap.
pub fn Scope.surrounds(self, low: [u8], high: [u8]) -> Bool {
  not low.less(@range.low)
    and @range.ends_after(high)
    and @lists.all(it => it.has(low) and it.first_from(high) == it.first_from(low))
}
