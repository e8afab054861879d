// Finds the rows that may match a filter. A scan can stop after any row, and be saved.
import bytes { Bytes }
import ./filter { Filter }
import ./index { KeyRange }
import ./inventory { Inventory }
import ./pager { Pager }
import ./rows { Slot }
import ./slot_set { SlotSet }
import ./tree { Tree }

pub type Scan {
  pub readonly index: Size?,  // With none, it reads the table itself.
  remaining: KeyRange,
  pub readonly expected_rows: Size,
  pub readonly visited_rows: Size = 0,
}

pub Scan is Bytes

// Chooses the cheapest way to find the rows. Each that's found by an index may cost a page of the
// table, so an index has to find fewer rows than the table has leaves.
pub fn Scan.new(inventory: Inventory, edit pager: Pager, filter: Filter) -> Scan {
  all_rows = KeyRange { high: rows.slot_key(inventory.slots.next_new).list() }
  var best = Scan { index: none, remaining: all_rows, expected_rows: inventory.rows.entries }
  var best_cost = inventory.rows.leaves
  for at, index in inventory.indexes {
    range = index.range_for(filter) else continue
    share = index.tree.share_between(edit pager, range.low, range.high)
    expected_rows =
      (share * F64(index.tree.entries)).ceil().to_int() else panic("a share is 0 to 1")
    if expected_rows < best_cost {
      best = Scan { index: at, remaining: range, expected_rows }
      best_cost = expected_rows
    }
  }

  best
}

fn Scan.tree(self, inventory: Inventory) -> Tree {
  if @index is some(at) { inventory.indexes[at].tree } else { inventory.rows }
}

// The most that it costs to get to the next row, if none are hidden.
pub fn Scan.row_cost(self, inventory: Inventory) -> Int {
  @tree(inventory).read_cost() + inventory.rows.read_cost()
}

// Visits the rows that aren't hidden, until `visit` returns false. Returns true at the end.
pub fn Scan.run<E>(
  edit self,
  inventory: Inventory,
  hidden: SlotSet,
  edit pager: Pager,
  visit: fn(edit Pager, Slot, [u8]) -> Bool fails E,
) -> Bool {
  tree = @tree(inventory)
  var cursor = tree.seek(edit pager, @remaining.low)
  while not cursor.is_done() and not @remaining.ends_before(cursor.key()) {
    slot = rows.slot_of(cursor.key())

    // An index that's yet to be cleaned may point to a hidden row that has left the table.
    if not hidden.has(edit pager, slot) {
      @visited_rows += 1
      wants_more = if @index is none {
        visit(edit pager, slot, cursor.value())
      } else {
        row = inventory.row(edit pager, slot)
        visit(edit pager, slot, row)
      }

      if not wants_more {
        @remaining.low = concat([cursor.key(), [0]])
        return false
      }
    }

    cursor.advance(tree, edit pager)
    pager.trim_cache()
  }

  true
}
