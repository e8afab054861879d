import ./filter { Comparison, Condition }

// The bytes at each end of the order, and the ones that a key gives a meaning to.
table Letter | byte: u8 {
  zero       | 0
  one        | 1
  a          | 'a'
  last       | 0xff
}

fn is_in_range(index: Index, filter: Filter, row: [u8], slot: Slot) -> Bool {
  range = index.range_for(filter) else return true
  key = index.key(row, slot)
  not key.less(range.low) and not range.ends_before(key)
}

fn short_texts() -> List<List<u8>> {
  var texts: List<List<u8>> = [[]]
  for at in 0..21 {
    for letter in Letter.all { texts.push(texts[at] + [letter.byte]) }
  }

  texts
}

test "an index's range has every row that matches, though values are cut short" {
  index = Index { column: 0, kind: :text, max_prefix: 2 }
  comparison = each(Comparison.all)
  texts = short_texts()
  for found in texts {
    var row = List<u8>()
    rows.add_value(edit row, found)
    for value in texts {
      filter = Filter { conditions: [Condition { column: 0, comparison, value }] }
      if filter.matches(row) { expect is_in_range(index, filter, row, 255) }
    }
  }
}

test "conditions on one column narrow its range together" {
  index = Index.new(0, :int, 256)
  columns = [rows.Column { name: "n", kind: :int }]
  wanted = filter.parse(columns, ["n>=-5", "n>=-1", "n<=9", "n<=2"].map(text => copy text.bytes))
  for number in -8..12 {
    var row = List<u8>()
    rows.add_value(edit row, rows.int_value(number))
    expect is_in_range(index, wanted, row, 0) == (-1 <= number <= 2)
  }
}
