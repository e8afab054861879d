import system { FakeDisk }
import ./fixtures { restart, small_pager, used_pages }
import ./rows

with Fs, Disk, FileInfo, FileControl = FakeDisk.new()

// Adds the numbers below `count` in a scattered order, in runs of 25.
fn filled_sorter(edit pager: Pager, count: Int) -> Sorter {
  var sorter = Sorter.new()
  for at in 0..count {
    sorter.add(edit pager, rows.slot_key(at * 7919 % count))
    if at % 25 == 24 { sorter.end_run() }
  }

  sorter.end_run()
  sorter
}

// Applies all the keys, with each of the allowances in turn.
fn apply_in_steps(
  edit pager: Pager,
  count: Int,
  change: Change,
  edit target: Tree,
  allowances: [Size],
) {
  var sorter = filled_sorter(edit pager, count), debris = Debris.new()
  for step in 0..1000 {
    restart(edit pager)
    pager.limit_to(allowances[step % allowances.size])
    if sorter.apply(change, edit target, edit debris, edit pager) and debris.clear(edit pager) {
      restart(edit pager)
      return
    }
  }

  panic("the sort doesn't finish")
}

test "keys arrive in order and leave nothing behind, even if the allowance changes" {
  allowances: List<Size> = each([32], [1000], [32, 32, 80])
  var pager = small_pager(), target = Tree.new()
  apply_in_steps(edit pager, 1020, :insert, edit target, allowances)
  expect target.entries == 1020 and target.leaves == 60  // Only keys in order fill every page.
  expect used_pages(pager) == target.leaves + target.branches

  apply_in_steps(edit pager, 1020, :remove, edit target, allowances)
  expect target.entries == 0 and used_pages(pager) == 0
}

test "sorting nothing is free" {
  var pager = small_pager(), target = Tree.new()
  apply_in_steps(edit pager, 0, :insert, edit target, [0])
  expect used_pages(pager) == 0
}
