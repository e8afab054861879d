// Reads a whole database, and checks that its parts agree. It works at any point of a delete.
import bitset { BitSet }
import cores
import ./bitmap { Bitmap }
import ./block { Reader }
import ./bucket { Bucket }
import ./database { Database }
import ./leaf { Leaf }
import ./meter { Meter }
import ./report { run_name }
import ./segment { Segment, each_cell, each_page, table_run }

pub data Inconsistent { problem: Text }

pub fn check(database: Database) {
  row_count = if database.old is some(old) {
    old.count(database.pager.file, _ => true)
  } else {
    check_pages(database)
    if database.deletion is some(it) and not it.is_over() {
      _ = it.filter.read(database.pager.file)
    }

    cores.map(database.inventory.segments, it => check_segment(database, it)).sum()
  }

  if row_count != database.inventory.row_count {
    fail Inconsistent { problem: "the table has {row_count} rows, and not the number recorded" }
  }
}

// Each page that's in use has to be in exactly one place.
fn check_pages(database: Database) {
  var reached = BitSet.new(), meter = Meter.unlimited()
  space = database.pager.space
  var pages = database.deletion?.filter.pages() else []
  for segment in database.inventory.segments {
    if segment.row_count == 0 { continue }
    head = segment.read_head(database.pager.file, edit meter)
    pages.append(head.leaf_pages() + segment.head.pages + segment.doomed.pages)
  }

  for page in pages {
    if not space.is_used(page) or not reached.add(page) {
      fail Inconsistent { problem: "page {page} is in two places" }
    }
  }

  if reached.count() + space.unused_count() != space.size {
    fail Inconsistent { problem: "some pages are neither free nor in use" }
  }
}

data Slots { visible: Bitmap, hidden: Bitmap }

// Returns how many rows it has that aren't hidden.
fn check_segment(database: Database, segment: Segment) -> Int {
  if segment.row_count == 0 { return 0 }
  var meter = Meter.unlimited()
  head = segment.read_head(database.pager.file, edit meter)
  doomed = segment.read_doomed(database.pager.file, edit meter)
  var slots = Slots {
    visible: table_slots(database, segment, head.leaves(table_run)),
    hidden: if database.hides_doomed() { doomed } else { doomed.emptied() },
  }

  slots.visible.remove_all(slots.hidden)
  if slots.visible.count() + slots.hidden.count() != segment.row_count
      or doomed.count() != segment.doomed_count {
    fail Inconsistent { problem: "a segment doesn't have the number of rows recorded" }
  }

  for run in 1..=database.inventory.layout.indexed.size {
    keys = keys_by_slot(database, segment, head.leaves(table_run), run)
    check_index(database, run, head.leaves(run), keys, slots)
  }

  slots.visible.count()
}

fn table_slots(database: Database, segment: Segment, leaves: [Leaf]) -> Bitmap {
  if not leaf.have_rising_slots(leaves) { fail Inconsistent { problem: "table is out of order" } }
  var slots = Bitmap.empty(segment.slot_count), end = 0
  each_page(database.pager.file, leaves, (summary, page) => leaf.each_cell(page, cell => {
    first = block.first_slot(cell)
    is_in_order = max(end, summary.first_slot) <= first
    end = first + block.present(cell).bit_width()
    if not is_in_order or end > min(summary.end_slot, segment.slot_count) {
      fail Inconsistent { problem: "table is out of order" }
    }

    slots.add_bits(first, block.present(cell))
  }))

  slots
}

fn keys_by_slot(
  database: Database,
  segment: Segment,
  table_leaves: [Leaf],
  run: Size,
) -> List<List<u8>> {
  layout = database.inventory.layout
  var keys = List.filled(segment.slot_count, List<u8>()), reader = Reader.new(layout.columns)
  each_cell(database.pager.file, table_leaves, cell => {
    reader.each_value(cell, u64.max_value(), layout.column_of(run), (slot, value) => {
      keys[slot] = bucket.key_of(value, layout.page_size)
    })
  })

  keys
}

// Each visible row has to have one entry, which is where a search for its key would look.
fn check_index(database: Database, run: Size, leaves: [Leaf], keys: [List<u8>], slots: Slots) {
  name = run_name(database.inventory.layout, run)
  mismatch = Inconsistent { problem: "{name} doesn't match the table" }
  disorder = Inconsistent { problem: "{name} is out of order" }
  for at in 1..leaves.size {
    if leaves[at].low.less(leaves[at - 1].high) { fail disorder }
  }

  var found = slots.visible.emptied(), previous = List<u8>()
  each_page(database.pager.file, leaves, (summary, page) => leaf.each_cell(page, cell => {
    entries = Bucket.new(cell)
    if entries.low.less(previous) or not entries.is_sorted() { fail disorder }
    previous = entries.high
    for at, slot in entries.all_slots() {
      if slot >= keys.size { fail mismatch }
      if slots.hidden.has(slot) { continue }
      if not slots.visible.has(slot) {
        fail Inconsistent { problem: "{name} has slot {slot}, which is free" }
      }

      key = keys[slot]
      is_in_place = entries.is_in_place(at, key, database.pager.file.page_size)
      is_in_leaf = not key.less(summary.low) and not summary.high.less(key)
      if found.has(slot) or not is_in_leaf or not is_in_place { fail mismatch }
      found.add(slot)
    }
  }))

  if found != slots.visible { fail mismatch }
}
