import random
import ./filter { Condition, Filter }
import ./leaf
import ./ordering { Sorter }
import ./plain
import ./rows

fn index_of(text: [u8], column: Int, page_size: Size) -> Packer {
  var packer = Packer { page_size }, sorter = Sorter.new()
  batch = plain.batch_of(text)
  sorter.sort(batch.values[column])
  pack(batch.values[column], sorter, edit packer)
  packer
}

// Returns the certain slots and the doubtful ones.
fn search_all(index: Packer, range: Range) -> (Bitmap, Bitmap) {
  var certain = Bitmap.empty(1000), doubtful = Bitmap.empty(1000)
  for at, summary in index.leaves {
    if not may_overlap(summary.low, summary.high, range, index.page_size) { continue }
    leaf.each_cell(plain.page_of(index, at), cell => {
      Bucket.new(cell).search(range, index.page_size, edit certain, edit doubtful)
    })
  }

  (certain, doubtful)
}

test "a search misses no match, and is certain of nothing else, even after pruning" (seed: u16) {
  var rng = random.new(seed), doomed = Bitmap.empty(1000)
  all_rows = plain.any_rows(edit rng, 400)
  column = rng.below(plain.columns.size)
  var condition = plain.any_comparison(edit rng, column, all_rows)
  while not condition.is_range() { condition = plain.any_comparison(edit rng, column, all_rows) }
  filter = Filter { conditions: [condition] }
  range = try filter.range_of(column)
  var index = index_of(plain.print(all_rows), column, [256, 16384][rng.below(2)])
  for _ in 0..3 {
    (certain, doubtful) = search_all(index, range)
    for slot, row in all_rows {
      if doubtful.has(slot) {
        expect not certain.has(slot) and not doomed.has(slot)
      } else {
        expect certain.has(slot) == (filter.matches(row) and not doomed.has(slot))
      }
    }

    for _ in 0..400 { doomed.add(rng.below(400)) }
    var pruned = Packer { page_size: index.page_size }
    for at in 0..index.leaves.size {
      leaf.each_cell(plain.page_of(index, at), cell => prune(cell, doomed, edit pruned))
    }

    expect pruned.leaves.sum(it => it.entries) == 400 - doomed.count()
    index = pruned
  }
}

test "a common value is never in doubt, and few numbers are" {
  text = List.filled_by(1000, at => "a\t{at * 7919 % 1000}\tuser{at % 3}\n").join("")
  (column, value, most) = each((2, concat(["user1"]), 0), (1, rows.int_value(500).list(), 1))
  filter = Filter { conditions: [Condition { column, comparison: :equal, value }] }
  (_, doubtful) = search_all(index_of(text, column, 16384), try filter.range_of(column))
  expect doubtful.count() == most
}
