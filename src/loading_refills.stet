// A load uses a segment's free slots by *refilling* it: making it again, with its rows and some new
// ones. Its own rows keep their order and take the first slots, which is how a delete tells them
// from the new ones.
part of loading

// A refill is only worth the work if the segment is less than a quarter full.
fn is_sparse(segment: Segment, layout: Layout) -> Bool {
  4 * segment.row_count < layout.segment_slots()
    and 4 * segment.row_count * segment.line_size < layout.segment_text_size()
}

// Refilling a segment that has doomed rows upsets their delete's estimates, so there has to be a
// free slot to gain by it.
fn should_refill(segment: Segment, layout: Layout) -> Bool {
  is_sparse(segment, layout) and (segment.doomed_count == 0 or segment.free_slots() > 0)
}

// Returns the numbers of the segments that may be refilled.
fn to_refill(segments: [Segment], layout: Layout) -> List<Size> {
  var numbers = List<Size>()
  for number, segment in segments {
    if should_refill(segment, layout) { numbers.push(number) }
  }

  numbers
}

// How many new rows a refill can add.
fn room_in(sparse: Segment, layout: Layout) -> Size {
  layout.segment_slots() - sparse.row_count - sparse.held_slots
}

// Doomed rows stay marked for as long as they're visible.
fn marks_to_keep(sparse: Segment, hides_doomed: Bool) -> Size {
  if hides_doomed { 0 } else { sparse.doomed_count }
}

// A refill leaves out hidden rows, but only their delete can release their slots.
fn slots_to_hold(sparse: Segment, hides_doomed: Bool) -> Size {
  sparse.held_slots + if hides_doomed { sparse.doomed_count } else { 0 }
}

// A segment that has been written to take the place of the one with this number.
data Refill { number: Size, segment: Segment }

// The delete's counts are carried over here, and not on the cores, so that `place` can prove them.
fn Refill.in_place_of(self, sparse: Segment, hides_doomed: Bool) -> Segment {
  Segment {
    ..@segment,
    doomed_count: marks_to_keep(sparse, hides_doomed),
    held_slots: slots_to_hold(sparse, hides_doomed),
  }
}

// Loads the share after a sparse segment's own rows. The first segment that this makes is the
// refill.
fn Worker.refill(edit self, number: Size, share: Share, work: Load) -> Made {
  sparse = work.segments[number]
  marked = @take_rows(sparse, work)
  if marked.size != marks_to_keep(sparse, work.hides_doomed) {
    panic("a refill keeps each row that's marked")
  }

  @batch.set_capacity(@batch.size + room_in(sparse, work.layout))
  var made = @load_share(share, work)
  if made.bad_line is not none { return made }

  // Its pages have been released, so it has to be replaced even if there are no rows to do that.
  var first = if made.segments.is_empty() { Segment {} } else { made.segments.remove(0) }
  slots_in_use = first.row_count + slots_to_hold(sparse, work.hides_doomed)
  first.slot_count = max(slots_in_use, sparse.slot_count)
  if not marked.is_empty() {
    first.doomed = write_marks(marked, first.slot_count, work.file)
  }

  made.refill = Refill { number, segment: first }
  made
}

// Adds a sparse segment's visible rows, and releases its pages. Returns the marked ones' new slots.
fn Worker.take_rows(edit self, sparse: Segment, work: Load) -> List<Size> {
  if sparse.row_count == 0 { return [] }
  var meter = Meter.unlimited(), reader = Reader.new(work.layout.columns), lines = Lines {}
  var marked = List<Size>()
  head = sparse.read_head(work.file, edit meter)
  doomed = sparse.read_doomed(work.file, edit meter)
  each_cell(work.file, head.leaves(table_run), cell => {
    marks = doomed.bits_from(block.first_slot(cell))
    kept = if work.hides_doomed { block.present(cell) & ~marks } else { block.present(cell) }
    wide.each_bit(kept & marks, bit => marked.push(@batch.size + block.rank(kept, bit)))
    lines.size = 0
    reader.print(cell, kept, edit lines)
    @add_lines(lines.bytes, lines.size, work)
  })

  SharedSpace.release_all(head.leaf_pages() + sparse.head.pages + sparse.doomed.pages)
  marked
}

fn write_marks(marked: [Size], slot_count: Size, file: PageFile) -> Blob {
  var doomed = Bitmap.empty(slot_count), meter = Meter.unlimited()
  for slot in marked { doomed.add(slot) }
  file.write_blob(edit meter, doomed.bytes(), count => SharedSpace.allocate(count))
}
