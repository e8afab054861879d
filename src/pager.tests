import system { FakeDisk }

with Fs, Disk, FileInfo, FileControl = FakeDisk.new()

fn open_pager(take space: Space) -> Pager { Pager.new(io.open_to_write("pages"), 256, space) }

fn Pager.sample(edit self, page: Size) -> u8 {
  @fetch(page)
  @bytes(page)[100]
}

// Commits one page that's full of sevens, and returns the space that it's in.
fn save_sevens() -> Space {
  var pager = open_pager(Space.new())
  expect pager.add(List.filled(256, u8(7))) == 0
  pager.sync()
  pager.space
}

test "changing a committed page leaves the old one for its readers" {
  space = save_sevens()
  var writer = open_pager(space)
  page = writer.make_writable(0)
  writer.edit_bytes(page)[100] = 8
  writer.sync()

  var old_reader = open_pager(space), new_reader = open_pager(writer.space)
  expect old_reader.sample(0) == 7
  expect new_reader.sample(page) == 8
}

test "a page is charged once for its read and once for its write" {
  var pager = open_pager(save_sevens())
  pager.limit_to(2)
  expect pager.sample(0) == 7 and pager.meter.spent == 1
  page = pager.make_writable(0)
  expect pager.make_writable(page) == page
  expect pager.sample(page) == 7 and pager.meter.spent == 2
}

test "a damaged or missing page is refused" {
  var pager = open_pager(save_sevens())
  io.open_to_write("pages").write_at(each(0, 4, 255), [1])
  expect pager.fetch(0) fails DamagedPage { page: 0 }
  expect pager.fetch(1) fails DamagedPage { page: 1 }
}
