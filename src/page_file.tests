import system { FakeDisk }
import ./fixtures { open_pages }

with Fs, Disk, FileInfo, FileControl = FakeDisk.new()

test "a blob reads back from scattered pages, and each is charged for its write and its read" {
  var space = Space.new(), meter = Meter.unlimited()
  _ = space.allocate(4)
  for page in [0, 2] { space.release(page) }
  (size, pages) = each((0, 0), (250, 1), (251, 2), (1000, 4))
  contents = List.filled_by(size, at => u8.wrap(at))
  blob = open_pages().write_blob(edit meter, contents, count => space.allocate(count))
  expect open_pages().read_blob(edit meter, blob) == contents and meter.spent == 2 * pages
}

test "replacing a committed page leaves the old one for its readers" {
  var space = Space.new(), meter = Meter.unlimited()
  committed = open_pages().write_blob(edit meter, "seven", count => space.allocate(count))
  space.seal()
  space.release(committed.pages[0])
  replacement = open_pages().write_blob(edit meter, "eight", count => space.allocate(count))
  expect open_pages().read_blob(edit meter, committed) == "seven".bytes
  expect open_pages().read_blob(edit meter, replacement) == "eight".bytes
}

test "a damaged or missing page is refused" {
  var buffer = List.filled(256, u8(7))
  checksums = open_pages().write([0], edit buffer)
  link = Link { page: 0, checksum: each(checksums.first(), none) }
  expect open_pages().read([link, Link { ..link, page: 1 }], edit buffer) fails DamagedPage {
    page: 1,
  }

  io.open_to_write("pages").write_at(each(0, 4, 255), [1])
  expect open_pages().read([link], edit buffer) fails DamagedPage { page: 0 }
}
