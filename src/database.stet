// What a query or a change can do with an open database.
import ./deletion { Deletion }
import ./filter { Filter }
import ./inventory { Inventory, Target }
import ./pager { Pager }
import ./rows
import ./scan { Scan }
import ./slot_set { SlotSet }

pub data Database {
  pager: Pager,
  inventory: Inventory,
  deletion: Deletion? = none,  // the latest one, which may have finished
  deletes_begun: Size = 0,
}

pub data DeleteUnderWay {}

pub fn Database.is_deleting(self) -> Bool { @deletion?.is_finished() == false }

pub fn Database.hidden_slots(self) -> SlotSet { @deletion?.hidden_slots() else SlotSet.new() }

pub fn Database.add_rows(edit self, new_rows: [List<u8>]) {
  // A delete tells the rows that were loaded after it began by their slots, so those have to be
  // new.
  slots = @inventory.slots.allocate(edit @pager, new_rows.size, may_reuse: not @is_deleting())
  @inventory.row_count += new_rows.size
  for at, row in new_rows { @add_entry(:rows, rows.slot_key(slots[at]), row) }

  // Sorting a batch's keys lets it visit each page of an index once.
  for number in 0..@inventory.indexes.size {
    index = @inventory.indexes[number]
    var keys = List.filled_by(slots.size, at => index.key(new_rows[at], slots[at]))
    keys.sort_by(key => key[..])
    for key in keys { @add_entry(:index(number), key, []) }
  }
}

fn Database.add_entry(edit self, target: Target, key: [u8], value: [u8]) {
  @inventory.tree(target).put(edit @pager, key, value)
  if edit @deletion is some(deletion) { deletion.note_entry(edit @pager, target, key, value) }
  @pager.trim_cache()
}

pub fn Database.each_match<E>(edit self, filter: Filter, visit: fn([u8]) fails E) {
  var scan = Scan.new(@inventory, edit @pager, filter)
  hidden = @hidden_slots()
  _ = scan.run(@inventory, hidden, edit @pager, (edit _, _, row) => {
    if filter.matches(row) { visit(row) }
    true
  })
}

pub fn Database.begin_delete(edit self, take filter: Filter, allowance: Size) {
  if @is_deleting() { fail DeleteUnderWay {} }
  @deletion = Deletion.new(@inventory, edit @pager, filter, allowance)
  @deletes_begun += 1
}

pub fn Database.set_allowance(edit self, allowance: Size) {
  if edit @deletion is some(deletion) { deletion.set_allowance(@inventory, allowance) }
}

// Does nothing unless a delete is under way.
pub fn Database.step(edit self) {
  if edit @deletion is some(deletion) and not deletion.is_finished() {
    deletion.step(edit @inventory, edit @pager)
  }
}
