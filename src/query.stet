// Counts or prints the rows that match a filter, on every core.
import cores
import io
import ./bitmap { Bitmap }
import ./block { Lines, Reader }
import ./filter { Filter }
import ./layout { Layout }
import ./leaf { Leaf }
import ./meter { Meter }
import ./page_file { PageFile }
import ./rows { Place }
import ./search { Candidates, is_stored }
import ./segment { Segment, each_cell }

pub data Query {
  filter: read Filter,
  layout: read Layout,
  segments: [Segment],
  hides_doomed: Bool,
  file: read PageFile,
}

fn Query.visible_rows(self, segment: Segment) -> Size {
  segment.row_count - if @hides_doomed { segment.doomed_count } else { 0 }
}

// Once a delete's rows have disappeared, a query has to read the segment's set of them, and shows
// only the slots that aren't in it. Until then it shows every slot.
spec fn Query.shows(self, segment: Segment, slot: Int) -> Bool {
  slot < segment.slot_count
    and (not @hides_doomed
      or any Segment.read_doomed(it) returned doomed {
        it == segment and not doomed.contains(slot)
      })
}

// An index that's yet to be cleaned may point to a hidden row that has left the table.
fn Query.visible_slots(self, segment: Segment) -> Bitmap {
  claim if succeeds {
    every slot: Size { result.contains(slot) == @shows(segment, slot) }
  }

  var meter = Meter.unlimited(), slots = Bitmap.starting_at(0, segment.slot_count)
  if @hides_doomed { slots.remove_all(segment.read_doomed(@file, edit meter)) }
  slots
}

pub fn Query.count(self) -> Int {
  claim if succeeds and @filter.conditions.is_empty() {
    hidden = if @hides_doomed { @segments.sum(it => it.doomed_count) } else { 0 }
    result == @segments.sum(it => it.row_count) - hidden
  }

  if @filter.conditions.is_empty() { return @segments.sum(segment => @visible_rows(segment)) }
  cores.map(@segments, segment => @count_in(segment)).sum()
}

fn Query.count_in(self, segment: Segment) -> Int {
  claim if @visible_rows(segment) == 0 and succeeds { result == 0 }

  // It counts no hidden slot, whatever the table and the indexes still hold.
  claim if @visible_rows(segment) > 0 and succeeds {
    last search.matches returned found
      and result == found.slots.size()
      and every slot: Size { @shows(segment, slot) or not found.slots.contains(slot) }
  }

  // Of the rest, it counts just those whose rows match, whichever indexes it uses.
  claim if @visible_rows(segment) > 0 and succeeds {
    last search.matches returned found
      and last Segment.read_head returned head
      and every place: Place {
        if is_stored(place, head, @layout) and @shows(segment, place.slot) {
          found.slots.contains(place.slot) == @filter.chooses(place)
        }
      }
  }

  if @visible_rows(segment) == 0 { return 0 }
  var meter = Meter.unlimited()
  head = segment.read_head(@file, edit meter)
  found = search.matches(@filter, @visible_slots(segment), head, @layout, @file, edit meter)
  if found.next is not none { panic("a query has no allowance") }
  found.slots.count()
}

// These bound a query's memory, since lines wait there for their turn to be written.
const segments_per_round = 128
const bytes_per_job = 160_000
const leaves_per_job = 48

data Found { candidates: Candidates, jobs: List<List<Leaf>> }

// Finds the leaves that may have a match, and divides them into jobs.
fn Query.find_in(self, segment: Segment) -> Found? {
  // No hidden slot is a candidate, whatever the table and the indexes still hold.
  claim if succeeds and result is some(found) {
    every slot: Size { @shows(segment, slot) or not found.candidates.has(slot) }
  }

  // Every visible row that matches is one, and one of the jobs has its leaf.
  claim if succeeds and @visible_rows(segment) > 0 {
    last Segment.read_head returned head and every place: Place {
      if is_stored(place, head, @layout)
          and @shows(segment, place.slot)
          and @filter.chooses(place) {
        result is some(found)
          and found.candidates.has(place.slot)
          and any it in found.jobs.flat_map(job => job) { it.covers(place.slot) }
      }
    }
  }

  if @visible_rows(segment) == 0 { return none }
  var meter = Meter.unlimited()
  head = segment.read_head(@file, edit meter)
  (candidates, leaves) =
    search.narrow(@filter, @visible_slots(segment), head, @layout, @file, edit meter)
  jobs = divide(leaves, candidates, segment.line_size)
  if jobs.is_empty() { none } else { Found { candidates, jobs } }
}

fn divide(leaves: [Leaf], candidates: Candidates, line_size: Size) -> List<List<Leaf>> {
  claim result.flat_map(job => job) == leaves

  var jobs = List<List<Leaf>>(), job = List<Leaf>(), bytes = 0
  for done, leaf in leaves {
    invariant jobs.flat_map(it => it) + job == leaves[..done]

    job.push(leaf)
    bytes += candidates.count_in(leaf) * line_size
    if job.size == leaves_per_job or bytes >= bytes_per_job {
      jobs.push(job.take())
      bytes = 0
    }
  }

  if not job.is_empty() { jobs.push(job) }
  jobs
}

// Passes the lines to `write` a part at a time, in the table's order.
pub fn Query.print(self, write: concurrent fn([u8]) fails io.Error) {
  for round in @segments.chunks(segments_per_round) {
    var found = List<Found>(), jobs = List<(Size, Size)>()
    for outcome in take cores.map(round, segment => @find_in(segment)) {
      some(it) = take outcome else continue
      for job in 0..it.jobs.size { jobs.push((found.size, job)) }
      found.push(it)
    }

    _ = cores.fold(
      jobs,
      :in_order,
      0,
      ((at, job)) => @lines_of(found[at], job),
      (edit _, take lines) => if lines.size > 0 { write(lines.text()) },
    )
  }
}

fn Query.lines_of(self, found: Found, job: Size) -> Lines {
  // Only a candidate is ever printed.
  claim before Reader.print(_, cell, wanted) {
    every slot: Size {
      found.candidates.has(slot) or not has_bit(wanted, block.bit_for(cell, slot))
    }
  }

  var reader = Reader.new(@layout.columns), lines = Lines {}
  lines.bytes.reserve_exact(3 * bytes_per_job / 2)
  each_cell(@file, found.jobs[job], cell => {
    matches = found.candidates.matches_in(cell, @filter, edit reader)
    reader.print(cell, matches, edit lines)
  })

  lines
}
