// Loads lines into segments. Each core parses, sorts and writes whole segments.
import cores
import ./batch { BadInput, Batch }
import ./bitmap { Bitmap }
import ./block { Lines, Reader }
import ./input { Cutter, Input, Share }
import ./layout { Layout }
import ./leaf { Packer }
import ./meter { Meter }
import ./page_file { PageFile }
import ./segment { Builder, Segment, each_cell, table_run }
import ./space { SharedSpace, Space }
import ./wide

part loading_jobs

// A load uses a segment's free slots by making it again, with its rows and some new ones. That's
// only worth the work if it's less than a quarter full. Its own rows keep their order and take the
// first slots, which is how a delete tells them from the new ones.
fn is_sparse(segment: Segment, layout: Layout) -> Bool {
  4 * segment.row_count < layout.segment_slots()
    and 4 * segment.row_count * segment.line_size < layout.segment_text_size()
}

// Refilling a segment that has doomed rows upsets their delete's estimates, so there has to be a
// free slot to gain by it.
fn should_refill(segment: Segment, layout: Layout) -> Bool {
  is_sparse(segment, layout) and (segment.doomed_count == 0 or segment.free_slots() > 0)
}

// Returns the numbers of the segments that may be refilled.
fn to_refill(segments: [Segment], layout: Layout) -> List<Size> {
  var numbers = List<Size>()
  for number, segment in segments {
    if should_refill(segment, layout) { numbers.push(number) }
  }

  numbers
}

// What takes the place of a sparse segment, given the first one that its job made.
fn refilled(sparse: Segment, made: Segment, hides_doomed: Bool) -> Segment {
  held_slots = slots_to_hold(sparse, hides_doomed)
  Segment {
    ..made,
    slot_count: max(made.slot_count + held_slots, sparse.slot_count),
    doomed_count: if hides_doomed { 0 } else { sparse.doomed_count },
    held_slots,
  }
}

// A refill leaves out hidden rows, but only their delete can release their slots.
fn slots_to_hold(sparse: Segment, hides_doomed: Bool) -> Size {
  sparse.held_slots + if hides_doomed { sparse.doomed_count } else { 0 }
}

// What a job has made. Its lines are counted from the start of its share.
data Made { segments: List<Segment> = [], line_count: Size = 0, bad_line: BadInput? = none }

// It has the segments that each job made.
data Loaded { by_job: List<List<Segment>> = [], line_count: Size = 0 }

// Call this for each job in order.
fn Loaded.add(edit self, take made: Made) {
  if made.bad_line is some(bad) {
    fail BadInput { ..bad, line_number: @line_count + bad.line_number }
  }

  @line_count += made.line_count
  @by_job.push(take made.segments)
}

// A job's first segment replaces the one that it refilled, and the rest go at the end.
fn place(
  by_job: [List<Segment>],
  sparse: [Size],
  hides_doomed: Bool,
  edit segments: List<Segment>,
) {
  claim keeps_doomed(old segments, segments, hides_doomed)

  for job, made in by_job {
    if sparse.get(job) is some(number) and made.first() is some(first) {
      segments[number] = refilled(segments[number], first, hides_doomed)
      segments.extend(made[1..])
    } else {
      segments.extend(made)
    }
  }
}

// Each segment has as many unreleased slots as it had. If it's been refilled, it has as many doomed
// rows too, unless those have disappeared. Then it has none, so none of its new rows is hidden.
pub spec fn keeps_doomed(before: [Segment], now: [Segment], hides_doomed: Bool) -> Bool {
  now.size >= before.size and every number, it in before {
    now[number].doomed_count + now[number].held_slots == it.doomed_count + it.held_slots
      and (now[number] == it
        or now[number].doomed_count == if hides_doomed { 0 } else { it.doomed_count })
  }
}

// What all the cores read.
data Load {
  layout: read Layout,
  file: read PageFile,
  input: read Input,
  segments: [Segment],
  hides_doomed: Bool,
}

// Returns how many rows it added.
pub fn load(
  input: Input,
  layout: Layout,
  edit segments: List<Segment>,
  hides_doomed: Bool,
  file: PageFile,
  edit space: Space,
) -> Size {
  claim keeps_doomed(old segments, segments, hides_doomed)

  jobs = plan_jobs(input, segments, layout)
  with SharedSpace = copy space {
    loaded = Load { layout, file, input, segments, hides_doomed }.run(jobs)
    space = SharedSpace.current()
    place(loaded.by_job, jobs.filter_map(it => it.refill), hides_doomed, edit segments)
    loaded.line_count
  }
}

// Hands out the jobs' numbers.
type Tickets { next: Size = 0, end: Size }

locked port TicketOffice = Tickets { take_next, close }

fn Tickets.take_next(edit self) -> Size? {
  if @next >= @end { return none }
  @next += 1
  @next - 1
}

fn Tickets.close(edit self) { @end = 0 }

// Each core keeps one worker, and so its memory, for all of its jobs.
fn Load.run(self, jobs: [Job]) -> Loaded {
  var loaded = Loaded {}
  results = with TicketOffice = Tickets { end: jobs.size } {
    cores.map(jobs.first_items(cores.count()), _ => {
      var worker = Worker.new(@layout), numbered = List<(Size, Made)>()
      while TicketOffice.take_next() is some(number) {
        made = worker.run(jobs[number], self)
        if made.bad_line is not none { TicketOffice.close() }
        numbered.push((number, made))
      }

      numbered
    })
  }

  for (_, made) in results.flatten().sorted_by(it => it.0) { loaded.add(made) }
  loaded
}

// Makes a segment each time that its batch is full, and at the end of each job.
type Worker {
  batch: Batch,
  text_size: Size = 0,  // of the batch's lines
  builder: Builder,
  segments: List<Segment> = [],
}

fn Worker.new(layout: Layout) -> Worker {
  Worker {
    batch: Batch.new(layout.columns, layout.max_row_size(), layout.segment_slots()),
    builder: Builder { packer: Packer { page_size: layout.page_size } },
  }
}

// After a bad line, the worker mustn't be used again.
fn Worker.run(edit self, job: Job, work: Load) -> Made {
  refill = job.refill.map(number => work.segments[number])
  marked: List<Size> = if refill is some(sparse) { @add_segment(sparse, work) } else { [] }
  old_rows = @batch.size
  @add_share(job, work) catch BadInput(bad) {
    line_number = @segments.sum(it => it.row_count) + bad.line_number - old_rows
    return Made { bad_line: BadInput { ..bad, line_number } }
  }

  if @batch.size > 0 { @build(work) }
  if refill is some(sparse) {
    // Its pages have been released, so it has to be replaced even if there are no rows to do that.
    if @segments.is_empty() { @segments.push(Segment {}) }
    @mark_again(marked, sparse, work)
  }

  line_count = @segments.sum(it => it.row_count) - old_rows
  Made { segments: @segments.take(), line_count }
}

// A bad line is numbered within the batch.
fn Worker.add_share(edit self, job: Job, work: Load) {
  is_whole = work.input.each_piece(job.share, (text, size) => @add_lines(text, size, work))
  if not is_whole {
    fail BadInput { line_number: @batch.size + 1, problem: :cut_off }
  }
}

fn Worker.add_lines(edit self, text: [u8], size: Size, work: Load) {
  var at = 0
  while at < size {
    used = @batch.add_lines(text[at..], size - at)
    at += used
    @text_size += used
    if @batch.is_full() { @build(work) }
  }
}

fn Worker.build(edit self, work: Load) {
  built =
    @builder.build(@batch, @text_size, work.layout, work.file, count => SharedSpace.allocate(count))
  @segments.push(built)
  @batch.clear()
  @batch.set_capacity(work.layout.segment_slots())
  @text_size = 0
}

// Adds a sparse segment's visible rows, and releases its pages. Returns the marked ones' new slots.
fn Worker.add_segment(edit self, segment: Segment, work: Load) -> List<Size> {
  @batch.set_capacity(work.layout.segment_slots() - slots_to_hold(segment, work.hides_doomed))
  if segment.row_count == 0 { return [] }
  var meter = Meter.unlimited(), reader = Reader.new(work.layout.columns), lines = Lines {}
  var marked = List<Size>()
  head = segment.read_head(work.file, edit meter)
  doomed = segment.read_doomed(work.file, edit meter)
  each_cell(work.file, head.leaves(table_run), cell => {
    marks = doomed.bits_from(block.first_slot(cell))
    kept = if work.hides_doomed { block.present(cell) & ~marks } else { block.present(cell) }
    wide.each_bit(kept & marks, bit => marked.push(@batch.size + block.rank(kept, bit)))
    lines.size = 0
    reader.print(cell, kept, edit lines)
    @add_lines(lines.bytes, lines.size, work)
  })

  SharedSpace.release_all(head.leaf_pages() + segment.head.pages + segment.doomed.pages)
  marked
}

// Saves the doomed rows' new slots with the job's first segment, which is where they all are.
fn Worker.mark_again(edit self, marked: [Size], sparse: Segment, work: Load) {
  first = refilled(sparse, @segments[0], work.hides_doomed)
  if marked.size != first.doomed_count { panic("a refill keeps each row that's marked") }
  if marked.is_empty() { return }
  var doomed = Bitmap.empty(first.slot_count), meter = Meter.unlimited()
  for slot in marked { doomed.add(slot) }
  @segments[0].doomed =
    work.file.write_blob(edit meter, doomed.bytes(), count => SharedSpace.allocate(count))
}
