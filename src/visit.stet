// A cleanup's visit to one run of one segment. Every method begins and ends one in the same way.
import ./bitmap { Bitmap }
import ./block { Reader }
import ./bucket
import ./layout { Layout }
import ./leaf { Leaf }
import ./page_file { PageFile, Pager }
import ./segment { Head, Segment, each_cell, have_same_rows }

// Where marking or a cleanup has got to. `next` is a slot for marking and for an index's individual
// removals, and a leaf for a pass.
pub data Position {
  segment: Size = 0,
  next: Size = 0,
  searched_leaves: Size = 0,  // The next individual removal's entry isn't in the first this many.
}

pub spec fn Position.is_past(self, other: Position) -> Bool {
  @segment > other.segment or (@segment == other.segment and @next > other.next)
}

// Moves on to a segment that has doomed rows, and returns false if there are no more.
pub fn Position.find_work(edit self, segments: [Segment]) -> Bool {
  claim result == (@segment < segments.size) and @segment >= old @segment and @next == old @next
  claim every number in old @segment..@segment {
    number < segments.size and segments[number].doomed_count == 0
  }

  claim if result { segments[@segment].doomed_count > 0 }

  while @segment < segments.size and segments[@segment].doomed_count == 0 { @segment += 1 }
  @segment < segments.size
}

// A cleanup gets past a segment that has doomed rows only by completing a visit to it, and is
// complete only once it's past them all.
pub spec fn has_cleaned(
  segments: [Segment],
  from: Position,
  to: Position,
  run: Size,
  is_complete: Bool,
) -> Bool {
  from.segment <= to.segment
    and (to.segment >= segments.size or not is_complete)
    and every number in from.segment..to.segment {
      segments.get(number)?.doomed_count == 0 or is_cleaned(number, run)
    }
}

pub spec fn is_cleaned(number: Int, run: Size) -> Bool {
  any Visit.end(visit, is_complete) returned _ {
    is_complete and visit.segment == number and visit.run == run
  }
}

pub data Visit { segment: Size, run: Size, head: Head, doomed: Bitmap, leaves: List<Leaf> }

pub fn cost_to_begin(segment: Segment) -> Int {
  segment.head.pages.size + segment.doomed.pages.size
}

// The most that the new head can cost. A leaf's part of it takes less than a quarter of a page.
pub fn cost_to_end(segment: Segment, changed_leaves: Int) -> Int {
  segment.head.pages.size + changed_leaves.ceil_div(4)
}

// What a visit costs before it has read or changed any leaf.
pub fn cost_to_visit(segment: Segment) -> Int { cost_to_begin(segment) + cost_to_end(segment, 0) }

pub fn Visit.begin(segments: [Segment], number: Size, run: Size, edit pager: Pager) -> Visit {
  claim if succeeds { result.segment == number and result.run == run }
  claim if succeeds {
    pager.meter.room() >= (old pager).meter.room() - cost_to_begin(segments[number])
  }

  segment = segments[number]
  head = segment.read_head(pager.file, edit pager.meter)
  leaves = head.leaves(run)
  doomed = segment.read_doomed(pager.file, edit pager.meter)
  Visit { segment: number, run, head, doomed, leaves }
}

pub fn Visit.end(take self, is_complete: Bool, edit segments: [Segment], edit pager: Pager) {
  // Cleaning never changes which rows are hidden.
  claim have_same_rows(old segments, segments)

  // This holds because it's checked on every call.
  claim if succeeds and is_complete {
    @leaves.sum(it => it.entries) == segments[@segment].row_count - segments[@segment].doomed_count
  }

  edit segment = segments[@segment]
  if is_complete and @leaves.sum(it => it.entries) != segment.row_count - segment.doomed_count {
    panic("a run that has been cleaned has one entry for each row")
  }

  @head.set_leaves(@run, @leaves)
  segment.write_head(@head, edit pager)
}

pub data Entry { key: List<u8>, slot: Size }

// Reads some of the table's leaves, and returns an index's entries for their doomed rows.
pub fn Visit.doomed_entries(
  self,
  table_leaves: [Leaf],
  layout: Layout,
  edit pager: Pager,
) -> List<Entry> {
  claim if succeeds {
    every it in result { @doomed.contains(it.slot) }
  }

  pager.meter.spend(table_leaves.size)
  var reader = Reader.new(layout.columns), entries = List<Entry>()
  each_cell(pager.file, table_leaves, cell => {
    invariant every it in entries { @doomed.contains(it.slot) }

    wanted = @doomed.bits_from(block.first_slot(cell))
    reader.each_value(cell, wanted, layout.column_of(@run), (slot, value) => {
      invariant every it in entries { @doomed.contains(it.slot) }

      entries.push(Entry { key: bucket.key_of(value, layout.page_size), slot })
    })
  })

  entries
}
