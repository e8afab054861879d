// What a query or a change can do with an open database.
import ./filter { Filter }
import ./inventory { Inventory }
import ./pager { Pager }
import ./rows { Slot }
import ./scan { Scan }

pub data Database { pager: Pager, inventory: Inventory }

pub fn Database.add_rows(edit self, new_rows: [List<u8>]) {
  var slots = List<Slot>()
  for row in new_rows {
    slot = @inventory.new_slot()
    slots.push(slot)
    @inventory.rows.put(edit @pager, rows.slot_key(slot), row)
    @pager.trim_cache()
  }

  // Sorting a batch's keys lets it visit each page of an index once.
  for edit index in @inventory.indexes {
    var keys = List.filled_by(slots.size, at => index.key(new_rows[at], slots[at]))
    keys.sort_by(key => key[..])
    for key in keys {
      index.tree.put(edit @pager, key, [])
      @pager.trim_cache()
    }
  }
}

pub fn Database.each_match<E>(edit self, filter: Filter, visit: fn([u8]) fails E) {
  scan = Scan.new(@inventory, edit @pager, filter)
  scan.run(@inventory, edit @pager, (edit _, _, row) => if filter.matches(row) { visit(row) })
}
