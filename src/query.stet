// Counts or prints the rows that match a filter, on every core.
import cores
import io
import ./bitmap { Bitmap }
import ./block { Lines, Reader }
import ./filter { Filter }
import ./layout { Layout }
import ./leaf { Leaf }
import ./meter { Meter }
import ./page_file { PageFile }
import ./search { Candidates }
import ./segment { Segment, each_cell }

pub data Query {
  filter: read Filter,
  layout: read Layout,
  segments: [Segment],
  hides_doomed: Bool,
  file: read PageFile,
}

fn Query.visible_rows(self, segment: Segment) -> Size {
  segment.row_count - if @hides_doomed { segment.doomed_count } else { 0 }
}

// An index that's yet to be cleaned may point to a hidden row that has left the table.
fn Query.narrow(self, segment: Segment) -> (Candidates, List<Leaf>) {
  var meter = Meter.unlimited(), slots = Bitmap.starting_at(0, segment.slot_count)
  if @hides_doomed { slots.remove_all(segment.read_doomed(@file, edit meter)) }
  head = segment.read_head(@file, edit meter)
  search.narrow(@filter, slots, head, @layout, @file, edit meter)
}

pub fn Query.count(self) -> Int {
  if @filter.conditions.is_empty() { return @segments.sum(segment => @visible_rows(segment)) }
  cores.map(@segments, segment => @count_in(segment)).sum()
}

fn Query.count_in(self, segment: Segment) -> Int {
  if @visible_rows(segment) == 0 { return 0 }
  var (candidates, leaves) = @narrow(segment)
  var count = candidates.take_settled().count(), reader = Reader.new(@layout.columns)
  leaves.retain(it => candidates.count_in(it) > 0)
  each_cell(@file, leaves, cell => {
    count += candidates.matches_in(cell, @filter, edit reader).count_ones()
  })

  count
}

// Lines wait in memory for their turn to be written, so a job has only about this much.
const bytes_per_job = 160_000
const leaves_per_job = 48

data Job { candidates: Candidates, leaves: List<Leaf>, line_size: Size }

type Jobs { next_segment: Size = 0, rest: Job? = none }

fn Jobs.next(edit self, query: Query) -> Job? {
  while @rest?.leaves.is_empty() != false {
    segment = try query.segments.get(@next_segment)
    @next_segment += 1
    if query.visible_rows(segment) == 0 { continue }
    (candidates, leaves) = query.narrow(segment)
    @rest = Job { candidates, leaves, line_size: segment.line_size }
  }

  edit rest = try @rest
  var count = 0, row_count = 0
  while count < min(rest.leaves.size, leaves_per_job)
      and row_count * rest.line_size < bytes_per_job {
    row_count += rest.candidates.count_in(rest.leaves[count])
    count += 1
  }

  later = rest.leaves.split_off(count)
  Job {
    candidates: rest.candidates,
    leaves: replace(edit rest.leaves, later),
    line_size: rest.line_size,
  }
}

// Passes the lines to `write` a part at a time, in the table's order.
pub fn Query.print(self, write: concurrent fn([u8]) fails io.Error) {
  _ = cores.fold_stream(
    Jobs {},
    (edit jobs) => jobs.next(self),
    :in_order,
    0,
    job => @lines_of(job),
    (edit _, take lines) => if lines.size > 0 { write(lines.text()) },
  )
}

fn Query.lines_of(self, job: Job) -> Lines {
  var reader = Reader.new(@layout.columns), lines = Lines {}
  lines.bytes.reserve_exact(3 * bytes_per_job / 2)
  each_cell(@file, job.leaves, cell => {
    matches = job.candidates.matches_in(cell, @filter, edit reader)
    reader.print(cell, matches, edit lines)
  })

  lines
}
