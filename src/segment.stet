// A segment is some tens of thousands of rows, with their own part of each index.
//
// Its part of the table, and of each index, is a *run* of leaves in order. A row's slot is its
// place in its segment, which is what an index's entry points to.
import bytes { Bytes }
import ./batch { Batch }
import ./bitmap { Bitmap }
import ./block
import ./bucket
import ./layout { Layout }
import ./leaf { Leaf, Packer }
import ./meter { Meter }
import ./page_file { Blob, PageFile, Pager }
import ./space { Space }

pub data Segment {
  slot_count: Size = 0,  // No row has ever had this slot, or a later one.
  row_count: Size = 0,   // This includes the doomed rows, until their slots are released.
  line_size: Size = 0,   // the average, when it was loaded
  head: Blob = Blob {},
  doomed: Blob = Blob {},  // the slots that the current delete has marked
  doomed_count: Size = 0,
}

// The table's run is the first, and then there's one for each index.
pub const table_run = 0

pub fn index_run(index: Size) -> Size { index + 1 }

// Lists each run's leaves. A list stays encoded until it's needed.
pub type Head { runs: List<List<u8>> }

Head is Bytes { is_saved = true }

pub fn Head.leaves(self, run: Size) -> List<Leaf> {
  bytes.try_decode<List<Leaf>>(@runs[run]) else panic("a head that's intact can be read")
}

pub fn Head.set_leaves(edit self, run: Size, leaves: List<Leaf>) {
  @runs[run] = bytes.encode(leaves)
}

pub fn Head.leaf_pages(self) -> List<Size> {
  List.filled_by(@runs.size, run => @leaves(run).map(it => it.page)).flatten()
}

// A segment has a head if it has any rows.
pub fn Segment.read_head(self, file: PageFile, edit meter: Meter) -> Head {
  encoded = file.read_blob(edit meter, @head)
  bytes.try_decode<Head>(encoded) else panic("a head that's intact can be read")
}

pub fn Segment.write_head(
  edit self,
  head: Head,
  file: PageFile,
  edit space: Space,
  edit meter: Meter,
) {
  @head.release(edit space)
  @head = file.write_blob(edit space, edit meter, bytes.encode(head))
}

pub fn Segment.read_doomed(self, file: PageFile, edit meter: Meter) -> Bitmap {
  if @doomed_count == 0 { return Bitmap.empty(@slot_count) }
  Bitmap.from_bytes(file.read_blob(edit meter, @doomed))
}

pub fn Segment.write_doomed(edit self, doomed: Bitmap, edit pager: Pager) {
  @doomed.release(edit pager.space)
  @doomed = pager.file.write_blob(edit pager.space, edit pager.meter, doomed.bytes())
  @doomed_count = doomed.count()
}

// This many pages at a time save on calls, and still fit in a core's cache.
const pages_per_read = 8

// This and `each_cell` leave the meter to their caller.
pub inline fn each_page<E>(file: PageFile, leaves: [Leaf], visit: fn(Leaf, [u8]) fails E) {
  var buffer = List<u8>()
  for group in leaves.chunks(pages_per_read) {
    file.read(group.map(it => it.page), edit buffer)
    for at, summary in group { visit(summary, buffer[at * file.page_size..]) }
  }
}

pub inline fn each_cell<E>(file: PageFile, leaves: [Leaf], visit: fn([u8]) fails E) {
  each_page(file, leaves, (_, page) => leaf.each_cell(page, visit))
}

pub fn write_leaves(take packer: Packer, file: PageFile, edit space: Space) -> List<Leaf> {
  pages = file.write(edit space, edit packer.pages, packer.leaves.size)
  for at, edit written in packer.leaves { written.page = pages[at] }
  packer.leaves
}

// A segment that has been made in memory.
pub type Draft { row_count: Size, line_size: Size, runs: List<Packer> }

pub fn Draft.new(layout: Layout, batch: Batch, text_size: Size) -> Draft {
  var runs = List.filled(layout.indexed.size + 1, Packer { page_size: layout.page_size })
  block.pack(batch, edit runs[table_run])
  for index, column in layout.indexed {
    bucket.pack(batch.values[column], edit runs[index_run(index)])
  }

  Draft { row_count: batch.size, line_size: text_size / batch.size, runs }
}

pub fn Draft.write(take self, file: PageFile, edit space: Space) -> Segment {
  var head = Head { runs: [] }, meter = Meter.unlimited()
  var segment = Segment { slot_count: @row_count, row_count: @row_count, line_size: @line_size }
  for run in take @runs {
    head.runs.push(bytes.encode(write_leaves(run, file, edit space)))
  }

  segment.write_head(head, file, edit space, edit meter)
  segment
}
