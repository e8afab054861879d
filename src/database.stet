// What a query or a change can do with an open database.
import ./filter { Filter }
import ./inventory { Inventory }
import ./pager { Pager }
import ./rows

pub data Database { pager: Pager, inventory: Inventory }

pub fn Database.add_rows(edit self, new_rows: [List<u8>]) {
  for row in new_rows {
    slot = @inventory.new_slot()
    @inventory.rows.put(edit @pager, rows.slot_key(slot), row)
    @pager.trim_cache()
  }
}

pub fn Database.each_match<E>(edit self, filter: Filter, visit: fn([u8]) fails E) {
  var cursor = @inventory.rows.seek(edit @pager, [])
  while not cursor.is_done() {
    if filter.matches(cursor.value()) { visit(cursor.value()) }
    cursor.advance(@inventory.rows, edit @pager)
    @pager.trim_cache()
  }
}
