import system { FakeDisk }
import ./audit
import ./fixtures { File, begin, file, ids_where, load, sample_database, step }

with Fs, Disk, FileInfo, FileControl = FakeDisk.new()

test "the least allowance still does when a head grows during the delete" {
  // Long owners make so many leaves that the head sets the allowance. The delete empties none of
  // them, and moves them to pages whose numbers are longer, since no page is recycled.
  files = List.filled_by(500, id => File { id, owner: id.zero_pad(4).repeat(15), size: id % 3 })
  var database = sample_database(0), most_needed = 0
  load(edit database, files)
  without_growth = pages_for_a_step(2 * database.inventory.segments[0].head.pages.size + 1)

  begin(edit database, "size=0", least_allowance(database.inventory))
  while database.is_deleting() {
    most_needed = max(most_needed, pages_needed_now(database.inventory))
    database.pager.space.seal()
    step(edit database)
  }

  expect most_needed > without_growth
  audit.check(database)
  expect ids_where(database, "") == files.filter(it => it.size != 0).map(it => it.id)
}
