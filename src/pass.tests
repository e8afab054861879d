import system { FakeDisk }
import ./marked { Marked, expect_survivors }
import ./plain { small_layout }

with Fs, Disk, FileInfo, FileControl = FakeDisk.new()

const no_conditions = Filter { conditions: [] }

fn take_step(edit it: Marked, run: Size, is_rebuild: Bool) -> Bool {
  pass = Pass { run, is_rebuild, filter: no_conditions, layout: small_layout }
  pass.advance(edit it.segments, edit it.position, edit it.pager)
}

test "a sweep or a rebuild leaves exactly the survivors' entries, and no stray pages" {
  run = each(0, 2, 3)
  is_rebuild = each(false, true)
  expect_survivors(run, (edit it) => take_step(edit it, run, is_rebuild))
}

test "a sweep of few rows visits just the leaves that their sorted keys lead to" {
  var it = Marked.new(:three)
  head_pages = it.segments[0].head.pages.size
  it.pager.limit_to(1000)
  expect take_step(edit it, 2, false)
  expect it.pager.meter.spent == 2 * head_pages + 1 + 3 * 3
}
