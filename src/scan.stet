// Finds the rows that may match a filter.
import ./filter { Filter }
import ./index { KeyRange }
import ./inventory { Inventory }
import ./pager { Pager }
import ./rows { Slot }

pub type Scan {
  pub readonly index: Size?,  // With none, it reads the table itself.
  remaining: KeyRange,
  pub readonly expected_rows: Size,
}

// Chooses the cheapest way to find the rows. Each that's found by an index may cost a page of the
// table, so an index has to find fewer rows than the table has leaves.
pub fn Scan.new(inventory: Inventory, edit pager: Pager, filter: Filter) -> Scan {
  var best = Scan { index: none, remaining: KeyRange {}, expected_rows: inventory.rows.entries }
  var best_cost = inventory.rows.leaves
  for at, index in inventory.indexes {
    range = index.range_for(filter) else continue
    share = index.tree.share_between(edit pager, range.low, range.high)
    expected_rows =
      (share * F64(index.tree.entries)).ceil().to_int() else panic("a share is 0 to 1")
    if expected_rows < best_cost {
      best = Scan { index: at, remaining: range, expected_rows }
      best_cost = expected_rows
    }
  }

  best
}

pub fn Scan.run<E>(
  self,
  inventory: Inventory,
  edit pager: Pager,
  visit: fn(edit Pager, Slot, [u8]) fails E,
) {
  tree = if @index is some(at) { inventory.indexes[at].tree } else { inventory.rows }
  var cursor = tree.seek(edit pager, @remaining.low)
  while not cursor.is_done() and not @remaining.ends_before(cursor.key()) {
    slot = rows.slot_of(cursor.key())
    if @index is none {
      visit(edit pager, slot, cursor.value())
    } else {
      row = inventory.row(edit pager, slot)
      visit(edit pager, slot, row)
    }

    cursor.advance(tree, edit pager)
    pager.trim_cache()
  }
}
