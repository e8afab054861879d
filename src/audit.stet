// Reads a whole database, and checks that its parts agree. It works at any point of a delete.
import bitset { BitSet }
import xxh
import ./database { Database }
import ./inventory { Target }
import ./pager { Pager }
import ./report { target_name }
import ./rows
import ./slot_set { SlotSet }
import ./tree { Subtree, Tree }

pub data Inconsistent { problem: Text }

// Stands for a set of keys, in any order, so that an index can be compared with the table without
// sorting either.
data Fingerprint { count: Int = 0, sum: u64 = 0 }

fn Fingerprint.add(edit self, key: [u8]) {
  @count += 1
  @sum +%= xxh.xxh64(key)
}

pub fn check(edit database: Database) {
  check_pages(edit database)
  slots = SlotUse {
    hidden: members(database.hidden_slots(), edit database.pager),
    free: members(database.inventory.slots.free, edit database.pager),
  }

  indexes = copy database.inventory.indexes
  var expected = indexes.map(_ => Fingerprint {}), row_count = 0
  each_visible_entry(edit database, :rows, slots, (key, row) => {
    row_count += 1
    for at, index in indexes { expected[at].add(index.key(row, rows.slot_of(key))) }
  })

  if row_count != database.inventory.row_count {
    fail Inconsistent { problem: "the table has {row_count} rows, and not the number recorded" }
  }

  for at in 0..indexes.size {
    var found = Fingerprint {}
    each_visible_entry(edit database, :index(at), slots, (key, _) => found.add(key))
    if found != expected[at] {
      name = target_name(database.inventory, :index(at))
      fail Inconsistent { problem: "{name} doesn't match the table" }
    }
  }
}

type SlotUse { hidden: BitSet, free: BitSet }

fn members(set: SlotSet, edit pager: Pager) -> BitSet {
  var slots = BitSet.new(), reader = set.reader(edit pager, 0), next = 0
  while reader.next_member(edit pager, next) is some(slot) {
    slots.add(slot)
    next = slot + 1
  }

  slots
}

fn each_visible_entry(
  edit database: Database,
  target: Target,
  slots: SlotUse,
  visit: fn([u8], [u8]),
) {
  tree = database.inventory.tree(target)
  name = target_name(database.inventory, target)
  var cursor = tree.seek(edit database.pager, []), previous = List<u8>()
  while not cursor.is_done() {
    key = cursor.key()
    slot = rows.slot_of(key)
    if not previous.less(key) { fail Inconsistent { problem: "{name} is out of order" } }
    if slots.free.has(slot) {
      fail Inconsistent { problem: "{name} has slot {slot}, which is free" }
    }

    if not slots.hidden.has(slot) { visit(key, cursor.value()) }
    previous.clear()
    previous.extend(key)
    cursor.advance(tree, edit database.pager)
    database.pager.trim_cache()
  }
}

// Each page that's in use has to be intact, and to be in exactly one tree.
fn check_pages(edit database: Database) {
  var pending = database.deletion?.debris() else [], reached = BitSet.new()
  for tree in database.inventory.trees() + (database.deletion?.trees() else []) {
    if tree.whole() is some(subtree) { pending.push(subtree) }
  }

  edit pager = database.pager
  while pending.pop() is some(subtree) {
    if not pager.space.is_used(subtree.page) or not reached.add(subtree.page) {
      fail Inconsistent { problem: "page {subtree.page} is in two places" }
    }

    pager.fetch(subtree.page)
    pending.append(subtree.children(edit pager))
    pager.trim_cache()
  }

  if reached.count() + pager.space.unused_count() != pager.space.size {
    fail Inconsistent { problem: "some pages are neither free nor in a tree" }
  }
}
