// What a delete learns about its rows as it marks them, from which the costs are estimated.
import bytes { Bytes }
import ./index { Index }
import ./node
import ./rows { Slot }

// Where the doomed rows' keys are in one index.
pub data Spread {
  lowest: List<u8> = [],
  highest: List<u8> = [],
  latest: List<u8> = [],
  ascents: Size = 0,  // In the table's order, the keys make this many ascending sequences.
  entry_bytes: Size = 0,
}

pub type Census {
  pub readonly doomed: Size = 0,
  pub readonly stretches: Size = 0,  // groups of doomed rows that are adjacent in the table
  pub readonly spreads: List<Spread>,
  sees_every_row: Bool,  // If it doesn't, only consecutive slots are known to be adjacent.
  follows_doomed_row: Bool = false,
  latest_slot: Slot = 0,
  is_in_table_order: Bool = true,
}

pub Census is Bytes

pub fn Census.new(indexes: [Index], sees_every_row: Bool) -> Census {
  Census { spreads: indexes.map(_ => Spread {}), sees_every_row }
}

pub fn Census.note_survivor(edit self) { @follows_doomed_row = false }

pub fn Census.note_doomed(edit self, indexes: [Index], slot: Slot, row: [u8]) {
  is_first = @doomed == 0
  is_adjacent = @follows_doomed_row and (@sees_every_row or slot == @latest_slot + 1)
  if not is_adjacent { @stretches += 1 }
  if slot < @latest_slot { @is_in_table_order = false }
  @follows_doomed_row = true
  @latest_slot = slot
  @doomed += 1

  for at, index in indexes {
    key = index.key(row, slot)
    edit spread = @spreads[at]
    if is_first or key.less(spread.lowest) { spread.lowest = key }
    if spread.highest.less(key) { spread.highest = key }
    if is_first or key.less(spread.latest) { spread.ascents += 1 }
    if not @is_in_table_order { spread.ascents = @doomed }  // Assume the worst.
    spread.entry_bytes += node.cell_overhead + key.size
    spread.latest = key
  }
}
