// The table of rows, and its indexes.
import ./layout { Layout }
import ./page_file { PageSize }
import ./rows { Column }
import ./segment { Segment }

pub data Inventory {
  layout: Layout,
  segments: List<Segment> = [],
  row_count: Size = 0,  // This leaves out the rows that a delete has hidden.
}

pub type BadColumn = malformed(Text) | repeated(Text) | unknown(Text)

pub fn BadColumn.message(self) -> Text {
  match self {
    :malformed(declaration) => "expected a column such as path:text or size:int, not {declaration}"
    :repeated(name) => "the column {name} is named twice"
    :unknown(name) => "there's no column {name} to index"
  }
}

pub fn Inventory.new(declarations: [Text], indexed: [Text], page_size: PageSize) -> Inventory {
  var columns = List<Column>()
  for declaration in declarations {
    column = rows.parse_column(declaration) else fail BadColumn.malformed(declaration)
    if columns.any(other => other.name == column.name) { fail BadColumn.repeated(column.name) }
    columns.push(column)
  }

  var indexes = List<Size>()
  for name in indexed {
    at = columns.find_where(column => column.name == name) else fail BadColumn.unknown(name)
    if indexes.has(at) { fail BadColumn.repeated(name) }
    indexes.push(at)
  }

  Inventory { layout: Layout { columns, indexed: indexes, page_size } }
}
