// A leaf is a page of the table or of an index. It holds cells, which each begin with their size.
//
//     checksum | where the cells end | the cells
import bytes { Bytes }
import ./page_file { Link, PageFile, checksum_size }
import ./wide

pub const header_size = checksum_size + 2

// Where a leaf is, and what's in it. A table's leaf has slots from `first_slot` up to `end_slot`,
// and an index's has keys from `low` through `high`. Removals may leave those bounds loose.
pub data Leaf {
  page: Size = 0,
  entries: Size = 0,
  size: Size = 0,  // the bytes in use
  first_slot: Size = 0,
  end_slot: Size = 0,
  low: List<u8> = [],
  high: List<u8> = [],
  checksum: u32? = none,
}

pub Leaf is Bytes

pub fn Leaf.link(self) -> Link { Link { page: @page, checksum: @checksum } }

// Returns where the leaves of an index that may have the key begin and end.
pub fn leaves_for(key: [u8], leaves: [Leaf]) -> (Int, Int) {
  (
    leaves.partition_point(it => it.high.less(key)),
    leaves.partition_point(it => not key.less(it.low)),
  )
}

pub spec fn Leaf.covers(self, slot: Int) -> Bool { @first_slot <= slot < @end_slot }

// A table's leaves are in the order of their slots, and don't overlap.
pub spec fn are_in_order(leaves: [Leaf]) -> Bool {
  every later in 0..leaves.size {
    every at in 0..later { leaves[at].end_slot <= leaves[later].first_slot }
  }
}

pub fn have_rising_slots(leaves: [Leaf]) -> Bool {
  claim if result { are_in_order(leaves) }

  var end = 0
  for it in leaves {
    if it.first_slot < end or it.end_slot < it.first_slot { return false }
    end = it.end_slot
  }

  true
}

pub spec fn cell_starts(page: [u8]) -> [Int] { starts_from(page, header_size) }

spec fn starts_from(page: [u8], at: Int) -> [Int] {
  decreases max(page.size - at, 0)
  claim every start in result { 0 <= start <= page.size }

  if at < header_size or at + 2 > page.size or at >= page.load_le16(checksum_size) { return [] }
  size = page.load_le16(at)
  if size == 0 { [at] } else { [at] + starts_from(page, at + size) }
}

// Goes through the places in a page where its cells start.
pub type Cells { page: [u8], at: Int = header_size }
  claim @at >= header_size

pub inline fn cells(page: [u8]) -> Cells { Cells { page } }

pub spec fn Cells.remaining(self) -> [Int] { starts_from(@page, @at) }

pub Cells is Iterator {
  inline fn next(edit self) -> Int? {
    claim if result is some(start) {
      (old self).remaining() == [start] + @remaining()
    } else {
      (old self).remaining() == []
    }

    if @at >= @page.load_le16(checksum_size) { return none }
    start = @at
    size = @page.load_le16(start)
    if size == 0 { panic("a cell's size includes itself") }
    @at += size
    start
  }
}

// A cell is passed with all that follows it, so it has slack if the page has.
pub inline fn each_cell<E>(page: [u8], visit: fn([u8]) fails E) {
  for start in cells(page) { visit(page[start..]) }
}

// Fills leaves in memory. They get their page numbers when they're written.
pub data Packer {
  page_size: Size,
  pages: List<u8> = [],
  leaves: List<Leaf> = [],
  end: Size = 0,  // of the last cell
}

pub fn Packer.room(self) -> Int { @leaves.size * @page_size - @end }

// Makes the next cell go in a new leaf.
pub fn Packer.end_leaf(edit self) { @end += @room() }

pub fn Packer.drop_last_leaf(edit self) {
  @leaves.pop()
  @end = @leaves.size * @page_size
}

pub fn Packer.reserve(edit self, leaves: Size) {
  @pages.reserve_exact(leaves * @page_size + wide.slack)
}

pub fn Packer.make_room(edit self, size: Int) {
  require size <= @page_size - header_size

  if size <= @room() { return }
  @end += @room() + header_size
  @leaves.push(Leaf {})
  @pages.grow_to(@leaves.size * @page_size + wide.slack, 0)
}

// Where the next cell is to be written.
pub fn Packer.next_cell(self) -> edit [u8] { @pages[@end..] }

pub fn Packer.last_leaf(self) -> edit Leaf { @leaves[@leaves.size - 1] }

// Keeps the cell that has just been written.
pub fn Packer.keep_cell(edit self, size: Int, entries: Int) {
  require size <= @room()

  start = (@leaves.size - 1) * @page_size
  @pages.store_le16(@end, u16(size))
  @end += size
  @pages.store_le16(start + checksum_size, u16(@end - start))
  @last_leaf().entries += entries
  @last_leaf().size = @end - start
}

// Writes the leaves and returns them, which leaves the packer empty.
pub fn Packer.write(edit self, file: PageFile, allocate: fn(Size) -> List<Size>) -> List<Leaf> {
  numbers = allocate(@leaves.size)
  for at, edit leaf in @leaves {
    leaf.page = numbers[at]
    @pages[at * @page_size + leaf.size..(at + 1) * @page_size].fill(0)
  }

  for at, checksum in file.write(numbers, edit @pages) { @leaves[at].checksum = checksum }
  @end = 0
  @leaves.take()
}
