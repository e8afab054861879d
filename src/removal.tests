import system { FakeDisk }
import ./marked { expect_survivors }
import ./plain { small_layout }

with Fs, Disk, FileInfo, FileControl = FakeDisk.new()

test "individual removals leave exactly the survivors' entries, and no stray pages" {
  run = each(2, 3)
  expect_survivors(run, (edit it) => {
    advance(run, small_layout, edit it.segments, edit it.position, edit it.pager)
  })
}
