import io
import system { FakeDisk }

with Fs, Disk, FileInfo, FileControl = FakeDisk.new()

const samples = embed "old_samples/"

fn sizes_in(folder: Str) -> List<Int> {
  for (name, contents) in samples { Fs.files[name] = contents }
  saved = io.read("./{folder}/catalog")
  catalog = bytes.try_decode<OldCatalog>(saved[..saved.size - 4]) else panic("it can't be read")
  file = PageFile { file: io.open("./{folder}/pages"), page_size: catalog.page_size }
  var cursor = catalog.rows(file), sizes = List<Int>()
  while cursor.read_leaf(file, (_, row) => sizes.push(rows.int_of(rows.value(row, 1)))) {}
  sizes
}

test "an old database's rows are read, apart from those that a delete has hidden" {
  expect sizes_in("finished") == List.filled_by(120, at => 10 + at)
  expect sizes_in("marking") == List.filled_by(120, at => 10 + at) + [500]
  expect sizes_in("cleaning") == List.filled_by(40, at => 10 + at) + [500]
}
