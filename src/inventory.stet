// The table of rows, and its indexes.
import bytes { Bytes }
import ./index { Index }
import ./node
import ./pager { Pager }
import ./rows { Column, Slot }
import ./slots { Slots }
import ./tree { Tree }

pub data Inventory {
  columns: List<Column>,
  indexes: List<Index>,
  rows: Tree = Tree.new(),  // from a slot to its row
  row_count: Size = 0,      // This leaves out the rows that a delete has hidden.
  slots: Slots = Slots.new(),
}

pub Inventory is Bytes

// The table itself, or one of its indexes.
pub type Target = rows | index(Size)

pub Target is Bytes

pub type BadColumn = malformed(Text) | repeated(Text) | unknown(Text)

pub fn BadColumn.message(self) -> Text {
  match self {
    :malformed(declaration) => "expected a column such as path:text or size:int, not {declaration}"
    :repeated(name) => "the column {name} is named twice"
    :unknown(name) => "there's no column {name} to index"
  }
}

pub fn Inventory.new(declarations: [Text], indexed: [Text], page_size: Size) -> Inventory {
  var columns = List<Column>()
  for declaration in declarations {
    column = rows.parse_column(declaration) else fail BadColumn.malformed(declaration)
    if columns.any(other => other.name == column.name) { fail BadColumn.repeated(column.name) }
    columns.push(column)
  }

  var indexes = List<Index>()
  for name in indexed {
    at = columns.find_where(column => column.name == name) else fail BadColumn.unknown(name)
    if indexes.any(other => other.column == at) { fail BadColumn.repeated(name) }
    indexes.push(Index.new(at, columns[at].kind, page_size))
  }

  Inventory { columns, indexes }
}

pub fn Inventory.tree(self, target: Target) -> edit Tree {
  match target {
    :rows => @rows
    :index(at) => @indexes[at].tree
  }
}

pub fn Inventory.trees(self) -> List<Tree> {
  @indexes.map(index => index.tree) + [@rows, @slots.free.tree]
}

pub fn max_row_size(page_size: Int) -> Int { node.max_payload(page_size) - rows.slot_key_size }

// The slot has to hold a row.
pub fn Inventory.row(self, edit pager: Pager, slot: Slot) -> List<u8> {
  @rows.get(edit pager, rows.slot_key(slot)) else panic("a slot that's in use holds a row")
}
