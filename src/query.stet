// Counts or prints the rows that match a filter, on every core.
import cores
import io
import ./bitmap { Bitmap }
import ./block { Lines, Reader }
import ./filter { Filter }
import ./layout { Layout }
import ./leaf { Leaf }
import ./meter { Meter }
import ./page_file { PageFile }
import ./search { Candidates }
import ./segment { Segment, each_cell }

pub data Query {
  filter: read Filter,
  layout: read Layout,
  segments: [Segment],
  hides_doomed: Bool,
  file: read PageFile,
}

fn Query.visible_rows(self, segment: Segment) -> Size {
  segment.row_count - if @hides_doomed { segment.doomed_count } else { 0 }
}

// An index that's yet to be cleaned may point to a hidden row that has left the table.
fn Query.visible_slots(self, segment: Segment) -> Bitmap {
  var meter = Meter.unlimited(), slots = Bitmap.starting_at(0, segment.slot_count)
  if @hides_doomed { slots.remove_all(segment.read_doomed(@file, edit meter)) }
  slots
}

pub fn Query.count(self) -> Int {
  if @filter.conditions.is_empty() { return @segments.sum(segment => @visible_rows(segment)) }
  cores.map(@segments, segment => @count_in(segment)).sum()
}

fn Query.count_in(self, segment: Segment) -> Int {
  if @visible_rows(segment) == 0 { return 0 }
  var meter = Meter.unlimited()
  head = segment.read_head(@file, edit meter)
  found = search.matches(@filter, @visible_slots(segment), head, @layout, @file, edit meter)
  if found.next is not none { panic("a query has no allowance") }
  found.slots.count()
}

// These bound a query's memory, since lines wait there for their turn to be written.
const segments_per_round = 128
const bytes_per_job = 160_000
const leaves_per_job = 48

data Found { candidates: Candidates, jobs: List<List<Leaf>> }

// Divides up the leaves that may have a match.
fn Query.find_in(self, segment: Segment) -> Found? {
  if @visible_rows(segment) == 0 { return none }
  var meter = Meter.unlimited()
  head = segment.read_head(@file, edit meter)
  (candidates, leaves) =
    search.narrow(@filter, @visible_slots(segment), head, @layout, @file, edit meter)
  var jobs = List<List<Leaf>>(), job = List<Leaf>(), bytes = 0
  for leaf in leaves {
    job.push(leaf)
    bytes += candidates.count_in(leaf) * segment.line_size
    if job.size == leaves_per_job or bytes >= bytes_per_job {
      jobs.push(job.take())
      bytes = 0
    }
  }

  if not job.is_empty() { jobs.push(job) }
  if jobs.is_empty() { none } else { Found { candidates, jobs } }
}

// Passes the lines to `write` a part at a time, in the table's order.
pub fn Query.print(self, write: concurrent fn([u8]) fails io.Error) {
  for round in @segments.chunks(segments_per_round) {
    var found = List<Found>(), jobs = List<(Size, Size)>()
    for outcome in take cores.map(round, segment => @find_in(segment)) {
      some(it) = take outcome else continue
      for job in 0..it.jobs.size { jobs.push((found.size, job)) }
      found.push(it)
    }

    _ = cores.fold(
      jobs,
      :in_order,
      0,
      ((at, job)) => @lines_of(found[at].candidates, found[at].jobs[job]),
      (edit _, take lines) => if lines.size > 0 { write(lines.text()) },
    )
  }
}

fn Query.lines_of(self, candidates: Candidates, leaves: [Leaf]) -> Lines {
  var reader = Reader.new(@layout.columns), lines = Lines {}
  lines.bytes.reserve_exact(3 * bytes_per_job / 2)
  each_cell(@file, leaves, cell => {
    matches = candidates.matches_in(cell, @filter, edit reader)
    reader.print(cell, matches, edit lines)
  })

  lines
}
