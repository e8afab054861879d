import random
import system { FakeDisk }
import ./fixtures { open_pages }
import ./plain
import ./space { Space }

with Fs, Disk, FileInfo, FileControl = FakeDisk.new()

test "a segment's head leads to its rows, and to an entry for each in every index" (seed: u8) {
  var rng = random.new(seed), space = Space.new(), meter = Meter.unlimited()
  file = open_pages()
  text = plain.print(plain.any_rows(edit rng, 300))
  var builder = Builder { packer: Packer { page_size: 256 } }
  segment = builder.build(
    plain.batch_of(text),
    text.size,
    plain.small_layout,
    file,
    count => space.allocate(count),
  )
  head = segment.read_head(file, edit meter)
  for run in 0..4 { expect head.leaves(run).sum(it => it.entries) == 300 }
  expect head.leaf_pages().size + segment.head.pages.size == space.size

  var reader = block.Reader.new(plain.columns), lines = block.Lines {}
  each_cell(file, head.leaves(table_run), cell => reader.print(cell, u64.max_value(), edit lines))
  expect lines.text() == text
}
