// Reads a database that was written when the table and its indexes were B+trees.
//
// Only its rows and the state of its delete are needed. Its indexes are made again from the rows.
import bitset { BitSet }
import bytes { Bytes }
import io
import ./filter { Filter }
import ./page_file { Link, PageFile, PageSize }
import ./rows { Column }
import ./saved_filter { SavedFilter }
import ./schedule { Schedule }
import ./space { Space }
import ./tsv
import ./wide

pub data OldCatalog {
  page_size: PageSize,
  space: Space,
  inventory: OldInventory,
  deletion: OldDeletion? = none,
  deletes_begun: Size = 0,
}

pub data OldInventory {
  columns: List<Column>,
  indexes: List<OldIndex>,
  rows: OldTree = OldTree {},  // from a slot to its row
  row_count: Size = 0,
  slots: OldSlots = OldSlots {},
}

pub data OldDeletion {
  filter: SavedFilter,
  allowance: Size,
  end_slot: Size,  // Rows from here on were loaded after the delete began.
  scan: OldScan,
  census: OldCensus,
  doomed: OldSlotSet = OldSlotSet {},
  schedule: Schedule,
  steps: Size = 0,
  pages_spent: Size = 0,
}

pub data OldIndex { column: Size }
pub data OldTree { root: Size = 0, height: Size = 0 }
pub data OldSlots { free: OldSlotSet = OldSlotSet {} }
pub data OldScan { expected_rows: Size }
pub data OldCensus { doomed: Size = 0 }

// Each entry's key is a slot, and its value has a bit for each of the 64 from there on.
pub data OldSlotSet { tree: OldTree = OldTree {}, size: Size = 0 }

pub OldCatalog is Bytes { is_saved = true }
pub OldInventory is Bytes
pub OldDeletion is Bytes { removed = ["cleanup"] }
pub OldIndex is Bytes { removed = ["kind", "max_prefix", "tree"] }
pub OldTree is Bytes { removed = ["entries", "entry_bytes", "leaves", "branches"] }
pub OldSlots is Bytes { removed = ["next_new"] }
pub OldSlotSet is Bytes
pub OldScan is Bytes { removed = ["index", "remaining", "visited_rows"] }

pub OldCensus is Bytes {
  removed = [
    "stretches", "spreads", "sees_every_row", "follows_doomed_row", "latest_slot",
    "is_in_table_order",
  ]
}

// Reads a tree's entries in order, apart from those whose keys are hidden slots.
pub type Cursor { pending: List<OldTree>, hidden: BitSet = BitSet.new(), page: List<u8> = [] }

// Returns false if there are no more leaves.
//
// A page is its checksum, its number of cells, two unused bytes and each cell's offset. A cell is
// its key's size, its value's size, the key and the value, which in a branch is a child's page.
pub fn Cursor.read_leaf<E>(edit self, file: PageFile, visit: fn(Size, [u8]) fails E) -> Bool {
  while @pending.pop() is some(tree) and tree.height > 0 {
    file.read([Link { page: tree.root, checksum: none }], edit @page)
    waiting = @pending.size
    for cell in 0..Int(@page.load_le16(4)) {
      at: Int = @page.load_le16(8 + 2 * cell)
      value = @page[at + 4 + @page.load_le16(at)..][..@page.load_le16(at + 2)]
      if tree.height > 1 {
        @pending.push(OldTree { root: Int(value.load_le64(0)), height: tree.height - 1 })
      } else {
        slot = Int(@page.load_be64(at + 4))
        if not @hidden.has(slot) { visit(slot, value) }
      }
    }

    if tree.height == 1 { return true }
    @pending[waiting..].reverse()
  }

  false
}

pub fn OldCatalog.rows(self, file: PageFile) -> Cursor {
  var hidden = BitSet.new()
  if @deletion is some(deletion) and deletion.schedule.hides_rows() {
    var words = Cursor { pending: [deletion.doomed.tree] }
    while words.read_leaf(file, (first, bits) => {
      wide.each_bit(bits.load_le64(0), bit => hidden.add(first + bit))
    }) {}
  }

  Cursor { pending: [@inventory.rows], hidden }
}

pub fn OldCatalog.count(self, file: PageFile, is_wanted: fn([u8]) -> Bool) -> Int {
  var cursor = @rows(file), count = 0
  while cursor.read_leaf(file, (_, row) => count += Int(is_wanted(row))) {}
  count
}

pub fn OldCatalog.print(self, file: PageFile, filter: Filter, write: fn([u8]) fails io.Error) {
  var cursor = @rows(file), text = List<u8>()
  while cursor.read_leaf(file, (_, row) => {
    if filter.matches(row) { tsv.add_line(@inventory.columns, row, edit text) }
  }) {
    if not text.is_empty() { write(text.take()) }
  }
}
