import random
import ./plain
import ./rows

test "rows come in the order that a plain sort gives, but for the insides of folders" (seed: u16) {
  var rng = random.new(seed), sorter = Sorter.new()
  count = rng.below(900)
  all_rows = plain.any_rows(edit rng, count)
  for column, values in plain.batch_of(plain.print(all_rows)).values {
    sorter.sort(values)
    var order = copy sorter.order
    for folder in sorter.folders {
      order[folder.first + 1..folder.end - 1].sort_by(row => rows.value(all_rows[row], column))
    }

    expect order.sorted() == List.filled_by(count, row => u16(row))
    expect order.map(row => rows.value(all_rows[row], column))
      == all_rows.map(row => rows.value(row, column)).sorted()
  }
}
