import random
import system { FakeDisk }
import ./audit
import ./fixtures { File, begin, file, ids_where, load, step }
import ./page_file { DamagedPage }

with Fs, Disk, FileInfo, FileControl = FakeDisk.new()

fn create_sample() {
  inventory = Inventory.new(["id:int", "owner:text", "size:int"], ["size"], 256)
  create("db", inventory)
}

fn commit_load(files: [File]) {
  change(folder_to_change("db"), (edit database) => load(edit database, files))
}

fn commit_begin(conditions: Str, allowance: Size) {
  change(folder_to_change("db"), (edit database) => begin(edit database, conditions, allowance))
}

fn commit_step() {
  change(folder_to_change("db"), (edit database) => step(edit database))
}

fn is_deleting() -> Bool { view("db", database => database.is_deleting()) }

// Deletes every row, and loads 100 others.
fn replace_rows(first_id: Int) {
  commit_begin("id>=0", 64)
  while is_deleting() { commit_step() }
  commit_load(List.filled_by(100, at => file(first_id + at)))
}

test "a slow query keeps its rows, and doesn't hold up a delete or a load" {
  create_sample()
  replace_rows(0)
  view("db", database => {
    replace_rows(100)
    replace_rows(200)
    expect ids_where(database, "") == List.filled_by(100, id => id)
    audit.check(database)
  })

  expect view("db", database => ids_where(database, "id<=200")) == [200]
}

test "the file doesn't grow when rows are deleted and loaded over and over" {
  create_sample()
  replace_rows(0)
  first_size = io.read("db/pages").size
  for round in 1..10 { replace_rows(round * 100) }
  expect io.read("db/pages").size <= first_size + 4 * 256
}

test "creating a database doesn't overwrite someone's file" {
  Fs.files["db/pages"] = copy "a manuscript".bytes
  expect create_sample() fails StoreError.already_exists
  expect io.read_text("db/pages") == "a manuscript"
}

test "a copy that left out the empty queue folder still works" {
  create_sample()
  io.remove("db/queue")
  replace_rows(0)
  expect view("db", database => database.inventory.row_count) == 100
}

test "rows that a query has seen disappear stay gone, even if their step was killed as it committed" {
  create_sample()
  replace_rows(0)
  commit_begin("id>0", 1000)
  before = io.read("db/catalog")
  commit_step()

  // Play the end of that step again, as far as the rename, but without syncing the folder.
  io.rename("db/catalog", "db/next")
  io.save("db/catalog", before)
  io.rename("db/next", "db/catalog", durable: false)

  expect view("db", database => ids_where(database, "")) == [0]
  Disk.restart(each(0..10))
  expect view("db", database => ids_where(database, "")) == [0]
}

test "a query works on a disk that can't sync a folder, such as a read-only image" {
  create_sample()
  replace_rows(0)
  Fs.can_sync_folders = false
  expect view("db", database => ids_where(database, "id=7")) == [7]
}

// The two files, and the rows that a query saw, at one moment.
data Snapshot { catalog: List<u8>, pages: List<u8>, ids: List<Int> }

fn snapshot() -> Snapshot {
  ids = view("db", database => ids_where(database, ""))
  Snapshot { catalog: io.read("db/catalog"), pages: io.read("db/pages"), ids }
}

// Returns one from after each change, in two rounds of a load and a delete.
fn random_history(edit rng: random.Rng) -> List<Snapshot> {
  create_sample()
  var history = List<Snapshot>()
  for round in 0..2 {
    added = List.filled_by([5, 300][rng.below(2)], at => file(1000 * round + at))
    conditions = "size<{[10, 500, 1000][rng.below(3)]}"
    commit_load(added)
    history.push(snapshot())
    commit_begin(conditions, 64)
    while is_deleting() {
      commit_step()
      history.push(snapshot())
    }
  }

  history
}

fn expect_rows(database: Database, ids: [Int]) {
  small = ids_where(database, "size<100")
  expect small == ids.filter(id => file(id).size < 100)
  all = ids_where(database, "")
  expect all == ids
  audit.check(database)
}

test "with pages from any other moments, a catalog gives its own rows or reports damage" (
  seed: u16,
) {
  var rng = random.new(seed)
  history = random_history(edit rng)
  for own in history {
    var pages = copy own.pages
    other = history[rng.below(history.size)].pages
    one_in = [1, 10][rng.below(2)]
    for at in 0..min(pages.size, other.size) by 256 {
      if rng.below(one_in) == 0 { pages[at..at + 256].copy_from(other[at..at + 256]) }
    }

    io.save("db/catalog", own.catalog)
    io.save("db/pages", pages)
    view("db", database => {
      expect_rows(database, own.ids) catch DamagedPage(_) { expect pages != own.pages }
    })
  }
}
