// The file of pages. Any number of cores can read it at once.
import crc
import io
import ./meter { Meter }
import ./space { Space }
import ./wide

// Offsets in a page are 16 bits.
pub type PageSize = Int where 256 <= it <= 32768

// Each page begins with a checksum, and the rest is its user's.
pub const checksum_size = 4

pub data DamagedPage { page: Size }

pub data PageFile { file: io.File, page_size: PageSize }

// The page's number is part of it, so a page that's written in the wrong place is noticed.
fn checksum(page: Size, bytes: [u8]) -> u32 { crc.crc32c(u32.wrap(page), bytes[checksum_size..]) }

// Whatever points to a page keeps its checksum too. Pages are reused, so a sound one may still be
// the wrong one, as in a copy whose files are from different moments. Earlier versions didn't keep
// it.
pub data Link { page: Size, checksum: u32? }

fn Link.leads_to(self, bytes: [u8]) -> Bool {
  sum = checksum(@page, bytes)
  bytes.load_le32(0) == sum and (@checksum else sum) == sum
}

// Visits the bounds of each part of the list whose pages are adjacent in the file.
inline fn each_extent<E>(pages: [Size], visit: fn(Int, Int) fails E) {
  var first = 0
  for end in 1..=pages.size {
    if end < pages.size and pages[end] == pages[end - 1] + 1 { continue }
    visit(first, end)
    first = end
  }
}

// Reads the pages into the start of the buffer, and leaves slack after them.
pub fn PageFile.read(self, links: [Link], edit buffer: List<u8>) {
  pages = links.map(link => link.page)
  wide.make_room(edit buffer, pages.size * @page_size)
  each_extent(pages, (first, end) => {
    size =
      @file.read_at(pages[first] * @page_size, edit buffer[first * @page_size..end * @page_size])
    for at in first..end {
      bytes = buffer[at * @page_size..(at + 1) * @page_size]
      if at >= first + size / @page_size or not links[at].leads_to(bytes) {
        fail DamagedPage { page: pages[at] }
      }
    }
  })
}

// Writes the start of the buffer to the pages, which have to be fresh. Returns their checksums.
pub fn PageFile.write(self, pages: [Size], edit buffer: [u8]) -> List<u32> {
  var checksums = List<u32>()
  for at, page in pages {
    edit bytes = buffer[at * @page_size..(at + 1) * @page_size]
    sum = checksum(page, bytes)
    bytes.store_le32(0, sum)
    checksums.push(sum)
  }

  each_extent(pages, (first, end) => {
    @file.write_at(pages[first] * @page_size, buffer[first * @page_size..end * @page_size])
  })

  checksums
}

// Bytes that are kept in pages of their own. Each page has a 16-bit size after its checksum.
pub data Blob { pages: List<Size> = [], checksums: List<u32> = [] }

fn Blob.links(self) -> List<Link> {
  List.filled_by(@pages.size, at => Link { page: @pages[at], checksum: @checksums.get(at) })
}

const blob_header_size = checksum_size + 2

pub fn PageFile.write_blob(
  self,
  edit meter: Meter,
  bytes: [u8],
  allocate: fn(Size) -> List<Size>,
) -> Blob {
  count = bytes.size.ceil_div(@page_size - blob_header_size)
  meter.spend(count)
  var buffer = List<u8>()
  for part in bytes.chunks(@page_size - blob_header_size) {
    buffer.grow_by(checksum_size, 0)
    buffer.put_le16(u16(part.size))
    buffer.extend(part)
  }

  buffer.grow_to(count * @page_size, 0)
  pages = allocate(count)
  checksums = @write(pages, edit buffer)
  Blob { pages, checksums }
}

pub fn PageFile.read_blob(self, edit meter: Meter, blob: Blob) -> List<u8> {
  meter.spend(blob.pages.size)
  var buffer = List<u8>(), size = 0
  @read(blob.links(), edit buffer)
  for at in 0..blob.pages.size {
    part_size = buffer.load_le16(at * @page_size + checksum_size)
    buffer.copy_items(at * @page_size + blob_header_size, size, part_size)
    size += part_size
  }

  buffer.truncate(size)
  buffer
}

pub fn Blob.release(edit self, edit space: Space) {
  space.release_all(@pages.take())
  @checksums.clear()
}

// What a change needs in order to read and write pages.
pub data Pager { file: PageFile, space: Space, meter: Meter = Meter.unlimited() }

// Starts counting again, from zero.
pub fn Pager.limit_to(edit self, allowance: Size) { @meter = Meter.new(allowance) }

pub fn Pager.has_room(self, pages: Int) -> Bool { @meter.has_room(pages) }

pub fn Pager.replace_blob(edit self, edit blob: Blob, bytes: [u8]) {
  blob.release(edit @space)
  blob = @file.write_blob(edit @meter, bytes, count => @space.allocate(count))
}
