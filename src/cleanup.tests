import system { FakeDisk }
import ./database { Database }
import ./fixtures { restart, sample_database, used_pages }

with Fs, Disk, FileInfo, FileControl = FakeDisk.new()

const row_count = 400

type Pattern = nothing | one | scattered | stretch | nearly_all | everything

fn is_doomed(pattern: Pattern, slot: Slot) -> Bool {
  match pattern {
    :nothing => false
    :one => slot == row_count - 1
    :scattered => slot % 3 == 0
    :stretch => 60 <= slot < 260
    :nearly_all => slot % 100 != 64
    :everything => true
  }
}

fn entries(edit database: Database, target: Target) -> List<(List<u8>, List<u8>)> {
  tree = database.inventory.tree(target)
  var found = List<(List<u8>, List<u8>)>(), cursor = tree.seek(edit database.pager, [])
  while not cursor.is_done() {
    found.push((cursor.key(), cursor.value()))
    cursor.advance(tree, edit database.pager)
  }

  found
}

test "each method leaves exactly the survivors' entries, and no stray pages" {
  pattern = each(Pattern.all)
  target: Target = each(Target.rows, Target.index(2))
  var database = sample_database(row_count), doomed = SlotSet.new()
  for slot in 0..row_count {
    if is_doomed(pattern, slot) { doomed.add(edit database.pager, slot) }
  }

  expected =
    entries(edit database, target).filter(((key, _)) => not is_doomed(pattern, rows.slot_of(key)))
  other_pages = used_pages(database.pager) - database.inventory.tree(target).pages()

  var cleanup = Cleanup.new(target, each(Method.all), database.inventory, doomed)
  for step in 0..100 {
    expect step < 99
    restart(edit database.pager)
    database.pager.limit_to(40)
    if cleanup.advance(edit database.inventory, doomed, edit database.pager) { break }
  }

  restart(edit database.pager)
  expect cleanup.work_done == cleanup.work
  expect entries(edit database, target) == expected
  expect used_pages(database.pager) == other_pages + database.inventory.tree(target).pages()
}
