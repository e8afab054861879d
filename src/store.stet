// Keeps a database in a folder, and makes each change to it all or nothing.
//
// The file `pages` has the segments, and `catalog` says where they are. A change writes only to
// unused pages, syncs them, and commits by replacing the catalog. Changes take turns. A query reads
// the state that was committed when it began, so it neither waits for a change nor holds one up.
//
// A command opens the folder once, and keeps to it even if something else then takes its name.
import bytes { Bytes }
import crc
import file_details
import io
import tasks
import ./conversion
import ./database { Database }
import ./deletion { BulkDelete }
import ./inventory { Inventory }
import ./layout { Layout }
import ./old_format { OldCatalog }
import ./page_file { PageFile, Pager }
import ./space { Space }

pub table StoreError | message: Str {
  no_database        | "there's no database in that folder"
  already_exists     | "there's already a database in that folder"
  damaged_catalog    | "the catalog is damaged"
  linked_pages       | "the file `pages` has another hard link, so a change could damage a copy of this database: remove that link, or give this folder its own copy of the file, and then try again or resume"
}

data CatalogV2 {
  space: Space,
  inventory: Inventory,
  deletion: BulkDelete? = none,
  deletes_begun: Size = 0,
  canceled_deletes: List<Size> = [],
}

CatalogV2 is Bytes { is_saved = true }

fn save_catalog(folder: io.Folder, catalog: CatalogV2) {
  var contents = bytes.encode(catalog)
  checksum = crc.crc32c(0, contents)
  contents.put_le32(checksum)
  folder.save("catalog", contents)
}

fn read_database(folder: io.Folder, take pages: io.File) -> Database {
  // No query or change begins with a catalog that a power cut could take back.
  claim if succeeds {
    after io.Folder.read(_) returned _ { io.Folder.sync(_, "") returned _ }
  }

  contents = folder.read("catalog")

  // The change that saved it may not have synced the folder yet, or may have been killed first. The
  // catalog before it mustn't come back once a query has answered, or a change has reused its
  // pages.
  folder.sync()

  checksum = contents.le32(contents.size - 4) else fail StoreError.damaged_catalog
  encoded = contents[..contents.size - 4]
  if checksum != crc.crc32c(0, encoded) { fail StoreError.damaged_catalog }
  if bytes.try_decode<CatalogV2>(encoded) is some(catalog) { return open(pages, catalog) }
  conversion.open(pages, bytes.try_decode<OldCatalog>(encoded) else fail StoreError.damaged_catalog)
}

// Opens a database's folder, for any number of changes.
pub fn folder_to_change(path: Path) -> io.Folder {
  require_database(path)
  folder = io.Folder.open_to_edit(path)

  // Each change asks again, but by then a command may have used up a pipe.
  require_one_link(folder.open("pages"))
  folder
}

fn require_database(path: Path) {
  if not io.exists("{path}/catalog") { fail StoreError.no_database }
}

// A copy made by `cp -al` shares the pages, and its catalog may need those that this one has freed.
fn require_one_link(pages: io.File) {
  if file_details.metadata_of(pages).links > 1 { fail StoreError.linked_pages }
}

fn open(take pages: io.File, take catalog: CatalogV2) -> Database {
  CatalogV2 { space, inventory, deletion, deletes_begun, canceled_deletes } = take catalog
  file = PageFile { file: pages, page_size: inventory.layout.page_size }
  Database { pager: Pager { file, space }, inventory, deletion, deletes_begun, canceled_deletes }
}

fn commit(folder: io.Folder, edit database: Database) {
  // A catalog is never saved until the pages that it names have been synced.
  claim before io.Folder.save(_) { io.File.sync returned _ }

  database.pager.file.file.sync()
  database.pager.space.seal()
  save_catalog(folder, CatalogV2 {
    space: database.pager.space,
    inventory: database.inventory,
    deletion: database.deletion,
    deletes_begun: database.deletes_begun,
    canceled_deletes: database.canceled_deletes,
  })
}

// Whoever is next holds `queue` while they wait. Without it, a delete would take the lock again
// straight after each step, and a load could wait until the whole delete was over. Both locks
// are on folders, since a lock file would belong to one user.
fn wait_for_turn(folder: io.Folder) -> io.Lock {
  folder.make_folders("queue", durable: false)
  _place_in_queue = folder.subfolder("queue").lock()
  folder.lock()
}

// Each query holds a shared lock on the pages. One that begins after this check reads the current
// catalog, which has no use for a retired page.
fn is_being_read(pages: io.File) -> Bool {
  pages.lock(wait: 0s) catch io.Error { reason: :busy, .. } { return true }
  pages.unlock()
  false
}

pub fn create(path: Path, take inventory: Inventory) {
  folder = io.Folder.open_or_create(path)
  _turn = wait_for_turn(folder)
  if folder.exists("catalog") { fail StoreError.already_exists }
  pages = folder.open_to_write("pages")
  if pages.size() > 0 { fail StoreError.already_exists }
  var database = open(pages, CatalogV2 { space: Space.new(), inventory })
  commit(folder, edit database)
}

// It takes no turn and no lock, so anything but the layout may soon be out of date.
pub fn inventory_of(folder: io.Folder) -> Inventory {
  read_database(folder, folder.open("pages")).inventory
}

// Runs a query on the latest committed state.
pub fn view<T: Owned, E>(path: Path, query: fn(Database) -> T fails E) -> T {
  require_database(path)
  folder = io.Folder.open_to_read(path)
  pages = folder.open("pages")
  pages.lock(shared: true)
  query(read_database(folder, pages))
}

// Has the disk write pages while `work` makes more, which leaves less for the commit's own sync.
fn syncing_meanwhile<T: Owned, E>(folder: io.Folder, work: fn() -> T fails E | io.Error) -> T {
  pages = folder.open_to_write("pages", create: false)
  start = Clock.monotonic()
  (outcome, _) = tasks.all(
    () => {
      outcome = work()
      tasks.cancel_siblings()
      outcome
    },

    // The pauses grow, so that a long load doesn't keep the disk busy.
    () => while tasks.sleep(50us + (Clock.monotonic() - start) / 50) is :woke {
      tasks.uncanceled(forever, () => pages.sync())
    },
  )

  outcome
}

// Commits all that `apply` does, or nothing if it fails.
pub fn change<T: Owned, E>(folder: io.Folder, apply: fn(edit Database) -> T fails E) -> T {
  _turn = wait_for_turn(folder)
  var database = read_database(folder, folder.open_to_write("pages", create: false))
  pages = database.pager.file.file
  require_one_link(pages)
  committed_size = database.pager.space.size * database.pager.file.page_size
  if pages.size() > committed_size { pages.resize(committed_size) }
  if not is_being_read(pages) { database.pager.space.recycle() }

  conversion.convert(edit database)
  outcome = syncing_meanwhile(folder, () => apply(edit database))
  commit(folder, edit database)
  outcome
}
