// A segment is some tens of thousands of rows, with their own part of each index.
//
// Its part of the table, and of each index, is a *run* of leaves in order. A row's slot is its
// place in its segment, which is what an index's entry points to.
import bytes { Bytes }
import ./batch { Batch }
import ./bitmap { Bitmap }
import ./block
import ./bucket
import ./layout { Layout }
import ./leaf { Leaf, Packer }
import ./meter { Meter }
import ./ordering { Sorter }
import ./page_file { Blob, PageFile, Pager }
import ./space { Space }

pub data Segment {
  slot_count: Size = 0,  // No row has ever had this slot, or a later one.
  row_count: Size = 0,   // This includes the doomed rows, until their slots are released.
  line_size: Size = 0,   // the average, when it was loaded
  head: Blob = Blob {},
  doomed: Blob = Blob {},  // the slots that the current delete has marked
  doomed_count: Size = 0,
  held_slots: Size = 0,  // A refill has dropped these doomed rows, but they're yet to be released.
}

pub fn Segment.free_slots(self) -> Int { @slot_count - @row_count - @held_slots }

// Whether nothing has changed but where the segments' leaves are.
pub spec fn have_same_rows(before: [Segment], now: [Segment]) -> Bool {
  now.size == before.size
    and every number, it in before { now[number] == Segment { ..it, head: now[number].head } }
}

// The table's run is the first, and then there's one for each index.
pub const table_run = 0

pub fn index_run(index: Size) -> Size { index + 1 }

// Lists each run's leaves. A list stays encoded until it's needed.
pub type Head { runs: List<List<u8>> }

Head is Bytes { is_saved = true }

pub spec fn Head.run(self, run: Int) -> [Leaf] {
  opaque
  encoded = @runs.get(run) else return []
  bytes.try_decode<List<Leaf>>(encoded) else []
}

pub fn Head.leaves(self, run: Size) -> List<Leaf> {
  claim result == @run(run)

  bytes.try_decode<List<Leaf>>(@runs[run]) else panic("a head that's intact can be read")
}

pub fn Head.set_leaves(edit self, run: Size, leaves: List<Leaf>) {
  @runs[run] = bytes.encode(leaves)
}

pub fn Head.leaf_pages(self) -> List<Size> {
  List.filled_by(@runs.size, run => @leaves(run).map(it => it.page)).flatten()
}

// A segment has a head if it has any rows.
pub fn Segment.read_head(self, file: PageFile, edit meter: Meter) -> Head {
  claim if succeeds { meter.room() == (old meter).room() - @head.pages.size }

  encoded = file.read_blob(edit meter, @head)
  bytes.try_decode<Head>(encoded) else panic("a head that's intact can be read")
}

pub fn Segment.write_head(edit self, head: Head, edit pager: Pager) {
  pager.replace_blob(edit @head, bytes.encode(head))
}

pub fn Segment.read_doomed(self, file: PageFile, edit meter: Meter) -> Bitmap {
  claim if succeeds { meter.room() >= (old meter).room() - @doomed.pages.size }
  claim if succeeds and @doomed_count == 0 {
    every slot: Size { not result.contains(slot) }
  }

  if @doomed_count == 0 { return Bitmap.empty(@slot_count) }
  Bitmap.from_bytes(file.read_blob(edit meter, @doomed))
}

pub fn Segment.write_doomed(edit self, doomed: Bitmap, edit pager: Pager) {
  claim if succeeds { @doomed_count == doomed.size() }

  pager.replace_blob(edit @doomed, doomed.bytes())
  @doomed_count = doomed.count()
}

pub fn Segment.forget_doomed(edit self, edit space: Space) {
  @doomed.release(edit space)
  @doomed_count = 0
}

// This many pages at a time save on calls, and still fit in a core's cache.
const pages_per_read = 8

// Returns where a leaf's page is in the buffer. Call it for each leaf in turn, with the same
// buffer. This and the two after it leave the meter to their caller.
pub fn read_ahead(file: PageFile, leaves: [Leaf], at: Size, edit buffer: List<u8>) -> Size {
  if at % pages_per_read == 0 {
    file.read(leaves[at..].first_items(pages_per_read).map(it => it.link()), edit buffer)
  }

  at % pages_per_read * file.page_size
}

pub inline fn each_page<E>(file: PageFile, leaves: [Leaf], visit: fn(Leaf, [u8]) fails E) {
  var buffer = List<u8>()
  for at, summary in leaves {
    start = read_ahead(file, leaves, at, edit buffer)
    visit(summary, buffer[start..])
  }
}

pub inline fn each_cell<E>(file: PageFile, leaves: [Leaf], visit: fn([u8]) fails E) {
  each_page(file, leaves, (_, page) => leaf.each_cell(page, visit))
}

// A table's leaves are written this many at a time, while they're still in the cache.
const leaves_per_write = 16

// Makes segments, one after another, in the same memory.
pub data Builder { packer: Packer, sorter: Sorter = Sorter.new() }

pub fn Builder.build(
  edit self,
  batch: Batch,
  text_size: Size,
  layout: Layout,
  file: PageFile,
  allocate: fn(Size) -> List<Size>,
) -> Segment {
  var table_leaves = List<Leaf>(), next_row = 0, meter = Meter.unlimited()
  while next_row < batch.size {
    next_row = block.pack(batch, next_row, leaves_per_write, edit @packer)
    table_leaves.append(@packer.write(file, allocate))
  }

  var head = Head { runs: [bytes.encode(table_leaves)] }
  for column in layout.indexed {
    @sorter.sort(batch.values[column])
    bucket.pack(batch.values[column], @sorter, edit @packer)
    head.runs.push(bytes.encode(@packer.write(file, allocate)))
  }

  Segment {
    slot_count: batch.size,
    row_count: batch.size,
    line_size: text_size / batch.size,
    head: file.write_blob(edit meter, bytes.encode(head), allocate),
  }
}
