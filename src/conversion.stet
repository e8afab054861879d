// Opens a database that's in the old format, and converts it when it's first changed.
import io
import ./database { Database }
import ./deletion { BulkDelete }
import ./input
import ./inventory { Inventory }
import ./layout { Layout }
import ./old_format { OldCatalog }
import ./page_file { PageFile, Pager }
import ./tsv

pub fn open(take pages: io.File, take catalog: OldCatalog) -> Database {
  page_size = catalog.page_size
  indexed = catalog.inventory.indexes.map(index => index.column)
  Database {
    pager: Pager { file: PageFile { file: pages, page_size }, space: catalog.space },
    inventory: Inventory {
      layout: Layout { columns: catalog.inventory.columns, indexed, page_size },
      row_count: catalog.inventory.row_count,
    },
    deletion: catalog.deletion.map(BulkDelete.from_old),
    deletes_begun: catalog.deletes_begun,
    old: catalog,
  }
}

// Loads the rows again, and retires all the old pages. Like any change, it overwrites none of them.
pub fn convert(edit database: Database) {
  catalog = database.old.take() else return
  database.inventory.row_count = 0
  first_spared = if database.is_deleting() { catalog.deletion?.end_slot } else { none }
  if first_spared is some(first) {
    load_rows(edit database, catalog, slot => slot < first)
    if edit database.deletion is some(deletion) { deletion.adopt_segments(database.inventory) }
    load_rows(edit database, catalog, slot => slot >= first)
  } else {
    load_rows(edit database, catalog, _ => true)
  }

  for page in 0..catalog.space.size {
    if catalog.space.is_used(page) { database.pager.space.release(page) }
  }
}

fn load_rows(edit database: Database, catalog: OldCatalog, is_wanted: fn(Size) -> Bool) {
  var old_rows = catalog.rows(database.pager.file), text = List<u8>(), has_more = true
  while has_more {
    has_more = old_rows.read_leaf(database.pager.file, (slot, row) => {
      if is_wanted(slot) { tsv.add_line(catalog.inventory.columns, row, edit text) }
    })

    if not has_more or text.size >= database.inventory.layout.segment_text_size() {
      _ = database.load(input.of_text(text.take()))
    }
  }
}
