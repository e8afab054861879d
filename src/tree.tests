import random
import system { FakeDisk }
import ./fixtures { restart, small_pager, used_pages }

with Fs, Disk, FileInfo, FileControl = FakeDisk.new()

fn key_of(number: Int) -> List<u8> { copy number.zero_pad(20).bytes }

// The sizes run from nothing to the largest that a page takes.
fn value_of(number: Int) -> List<u8> {
  List.filled(number * 37 % (node.max_payload(256) - 19), u8.wrap(number))
}

fn keys_from(tree: Tree, edit pager: Pager, first: Int) -> List<List<u8>> {
  var keys = List<List<u8>>(), cursor = tree.seek(edit pager, key_of(first))
  while not cursor.is_done() {
    keys.push(cursor.key())
    cursor.advance(tree, edit pager)
  }

  keys
}

test "a tree agrees with a set as it grows and empties, within its stated costs" (seed: u8) {
  var rng = random.new(seed), pager = small_pager(), tree = Tree.new(), model = Set<Int>()
  for turn in 0..300 {
    number = rng.below(200)

    // With a cold cache the costs are at their worst, and the pager panics if one is too low.
    if turn % 4 == 0 { restart(edit pager) }
    pager.limit_to(tree.read_cost())
    expect tree.get(edit pager, key_of(number))
      == if model.has(number) { value_of(number) } else { none }

    pager.limit_to(tree.write_cost())
    if model.swap_remove(number) {
      tree.remove(edit pager, key_of(number))
    } else {
      model.add(number)
      tree.put(edit pager, key_of(number), value_of(number))
    }

    expect tree.entries == model.size and tree.leaves + tree.branches == used_pages(pager)
  }

  pager.limit_to(1_000_000)
  first = rng.below(200)
  expected = model.keys().sorted().filter(number => number >= first).map(key_of)
  expect tree.height >= 3 and keys_from(tree, edit pager, first) == expected

  for number in model { tree.remove(edit pager, key_of(number)) }
  expect tree.height == 0 and tree.entry_bytes == 0 and used_pages(pager) == 0
}

test "keys that arrive in order fill their pages, even ahead of a later key" {
  var pager = small_pager(), tree = Tree.new()
  if each(true, false) { tree.put(edit pager, key_of(9999), []) }
  for number in 0..180 { tree.put(edit pager, key_of(number), []) }
  expect tree.leaves <= 21  // Nine fit in a page.
}

test "a cursor skips leaves without reading them" {
  var pager = small_pager(), tree = Tree.new()
  for number in 0..400 by 2 { tree.put(edit pager, key_of(number), []) }
  restart(edit pager)
  var cursor = tree.seek(edit pager, [])
  cursor.skip_to(tree, edit pager, key_of(3))
  expect cursor.key() == key_of(4)
  cursor.skip_to(tree, edit pager, key_of(391))
  expect cursor.key() == key_of(392) and pager.meter.spent <= 2 * tree.height
  cursor.skip_to(tree, edit pager, key_of(399))
  expect cursor.is_done()
}

test "a range's share of the entries is estimated" {
  var pager = small_pager(), tree = Tree.new()
  for number in 0..432 { tree.put(edit pager, key_of(number), []) }
  expect 0.2 < tree.share_between(edit pager, key_of(100), key_of(208)) < 0.3
  expect tree.share_between(edit pager, key_of(9), key_of(5)) == 0.0
  expect tree.share_between(edit pager, [], none) == 1.0
}
