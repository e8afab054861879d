// What's fixed when a database is created, and the sizes that follow from it.
import ./batch
import ./page_file { PageSize }
import ./rows { Column }

pub data Layout {
  columns: List<Column>,
  indexed: List<Size>,  // each index's column
  page_size: PageSize,
}

// An index's run comes after the table's.
pub fn Layout.column_of(self, run: Size) -> Size { @indexed[run - 1] }

// A block of one row takes less than twice what the row does, so it always fits in a leaf.
pub fn Layout.max_row_size(self) -> Size { @page_size / 2 - 18 }

// A set of this many slots fits in a page, and an index of them in a dozen or so.
pub fn Layout.segment_slots(self) -> Size { min(4 * @page_size, batch.max_rows) }

// A segment is made from about this many bytes of lines at most, which bounds a load's memory.
pub fn Layout.segment_text_size(self) -> Size { 320 * @page_size }
