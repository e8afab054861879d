// Marks rows through an index, and returns the stretches, and the ascents of an index on the slot.
fn census_of(slots: [Slot]) -> (Size, Size) {
  indexes = [Index.new(0, :int, 256)]
  var census = Census.new(indexes, false)
  for slot in slots {
    var row = List<u8>()
    rows.add_value(edit row, rows.int_value(slot))
    census.note_doomed(indexes, slot, row)
  }

  (census.stretches, census.spreads[0].ascents)
}

test "rows that an index finds are seen to be adjacent, and in order" {
  expect census_of([0, 1, 2, 7, 8]) == (2, 1)
  expect census_of([7, 8, 0, 1, 2]) == (2, 5)
}
