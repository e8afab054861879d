import system { FakeDisk }
import ./store

with Fs, Disk, FileInfo, FileControl = FakeDisk.new()

const samples = embed "old_samples/"

fn sizes_in(folder: Str) -> List<Int> {
  for (name, contents) in samples { Fs.files[name] = contents }
  store.view("./{folder}", database => {
    catalog = database.old else panic("the sample is in the old format")
    file = database.pager.file
    var cursor = catalog.rows(file), sizes = List<Int>()
    while cursor.read_leaf(file, (_, row) => sizes.push(rows.int_of(rows.value(row, 1)))) {}
    sizes
  })
}

test "an old database's rows are read, apart from those that a delete has hidden" {
  expect sizes_in("finished") == List.filled_by(120, at => 10 + at)
  expect sizes_in("marking") == List.filled_by(120, at => 10 + at) + [500]
  expect sizes_in("cleaning") == List.filled_by(40, at => 10 + at) + [500]
}
