// The table of rows.
import bytes { Bytes }
import ./node
import ./rows { Column, Slot }
import ./tree { Tree }

pub data Inventory {
  columns: List<Column>,
  rows: Tree = Tree.new(),  // from a slot to its row
  next_slot: Slot = 0,      // No row has ever had this slot, or a later one.
}

pub Inventory is Bytes

pub type BadColumn = malformed(Text) | repeated(Text)

pub fn BadColumn.message(self) -> Text {
  match self {
    :malformed(declaration) => "expected a column such as path:text or size:int, not {declaration}"
    :repeated(name) => "the column {name} is named twice"
  }
}

pub fn Inventory.new(declarations: [Text]) -> Inventory {
  var columns = List<Column>()
  for declaration in declarations {
    column = rows.parse_column(declaration) else fail BadColumn.malformed(declaration)
    if columns.any(other => other.name == column.name) { fail BadColumn.repeated(column.name) }
    columns.push(column)
  }

  Inventory { columns }
}

pub fn max_row_size(page_size: Int) -> Int { node.max_payload(page_size) - rows.slot_key_size }

pub fn Inventory.new_slot(edit self) -> Slot {
  @next_slot += 1
  @next_slot - 1
}
