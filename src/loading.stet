// Loads lines into segments. Each core parses, sorts and writes whole segments.
import cores
import ./batch { BadInput, Batch }
import ./bitmap { Bitmap }
import ./block { Lines, Reader }
import ./input { Cutter, Input, Share }
import ./layout { Layout }
import ./leaf { Packer }
import ./meter { Meter }
import ./page_file { Blob, PageFile }
import ./segment { Builder, Segment, each_cell, table_run }
import ./space { SharedSpace, Space }
import ./wide

part loading_jobs, loading_refills

// What a job has made. Its lines are counted from the start of its share.
data Made {
  refill: Refill? = none,
  segments: List<Segment> = [],  // These are all new.
  line_count: Size = 0,
  bad_line: BadInput? = none,
}

// What all the jobs have made.
data Loaded { refills: List<Refill> = [], segments: List<Segment> = [], line_count: Size = 0 }

// Call this for each job in order.
fn Loaded.add(edit self, take made: Made) {
  if made.bad_line is some(bad) {
    fail BadInput { ..bad, line_number: @line_count + bad.line_number }
  }

  @line_count += made.line_count
  if made.refill is some(refill) { @refills.push(refill) }
  @segments.append(take made.segments)
}

fn place(loaded: Loaded, hides_doomed: Bool, edit segments: List<Segment>) {
  claim keeps_doomed(old segments, segments, hides_doomed)

  for it in loaded.refills {
    segments[it.number] = it.in_place_of(segments[it.number], hides_doomed)
  }

  segments.extend(loaded.segments)
}

// Each segment has as many unreleased slots as it had. If it's been refilled, it has as many doomed
// rows too, unless those have disappeared. Then it has none, so none of its new rows is hidden.
pub spec fn keeps_doomed(before: [Segment], now: [Segment], hides_doomed: Bool) -> Bool {
  now.size >= before.size and every number, it in before {
    now[number].doomed_count + now[number].held_slots == it.doomed_count + it.held_slots
      and (now[number] == it
        or now[number].doomed_count == if hides_doomed { 0 } else { it.doomed_count })
  }
}

// What all the cores read.
data Load {
  layout: read Layout,
  file: read PageFile,
  input: read Input,
  segments: [Segment],
  hides_doomed: Bool,
}

// Returns how many rows it added.
pub fn load(
  input: Input,
  layout: Layout,
  edit segments: List<Segment>,
  hides_doomed: Bool,
  file: PageFile,
  edit space: Space,
) -> Size {
  claim keeps_doomed(old segments, segments, hides_doomed)

  jobs = plan_jobs(input, segments, layout)
  with SharedSpace = copy space {
    loaded = Load { layout, file, input, segments, hides_doomed }.run(jobs)
    space = SharedSpace.current()
    place(loaded, hides_doomed, edit segments)
    loaded.line_count
  }
}

// Hands out the jobs' numbers.
type Tickets { next: Size = 0, end: Size }

locked port TicketOffice = Tickets { take_next, close }

fn Tickets.take_next(edit self) -> Size? {
  if @next >= @end { return none }
  @next += 1
  @next - 1
}

fn Tickets.close(edit self) { @end = 0 }

// Each core keeps one worker, and so its memory, for all of its jobs.
fn Load.run(self, jobs: [Job]) -> Loaded {
  var loaded = Loaded {}
  results = with TicketOffice = Tickets { end: jobs.size } {
    cores.map(jobs.first_items(cores.count()), _ => {
      var worker = Worker.new(@layout), numbered = List<(Size, Made)>()
      while TicketOffice.take_next() is some(number) {
        made = worker.run(jobs[number], self)
        if made.bad_line is not none { TicketOffice.close() }
        numbered.push((number, made))
      }

      numbered
    })
  }

  for (_, made) in results.flatten().sorted_by(it => it.0) { loaded.add(made) }
  loaded
}

// Makes a segment each time that its batch is full, and at the end of each job.
type Worker {
  batch: Batch,
  text_size: Size = 0,  // of the batch's lines
  builder: Builder,
  segments: List<Segment> = [],
}

fn Worker.new(layout: Layout) -> Worker {
  Worker {
    batch: Batch.new(layout.columns, layout.max_row_size(), layout.segment_slots()),
    builder: Builder { packer: Packer { page_size: layout.page_size } },
  }
}

// After a bad line, the worker mustn't be used again.
fn Worker.run(edit self, job: Job, work: Load) -> Made {
  if job.refill is some(number) {
    @refill(number, job.share, work)
  } else {
    @load_share(job.share, work)
  }
}

// Makes segments of any rows that are already in the batch, followed by the share's lines.
fn Worker.load_share(edit self, share: Share, work: Load) -> Made {
  old_rows = @batch.size
  @add_share(share, work) catch BadInput(bad) {
    line_number = @segments.sum(it => it.row_count) + bad.line_number - old_rows
    return Made { bad_line: BadInput { ..bad, line_number } }
  }

  if @batch.size > 0 { @build(work) }
  line_count = @segments.sum(it => it.row_count) - old_rows
  Made { segments: @segments.take(), line_count }
}

// A bad line is numbered within the batch.
fn Worker.add_share(edit self, share: Share, work: Load) {
  is_whole = work.input.each_piece(share, (text, size) => @add_lines(text, size, work))
  if not is_whole {
    fail BadInput { line_number: @batch.size + 1, problem: :cut_off }
  }
}

fn Worker.add_lines(edit self, text: [u8], size: Size, work: Load) {
  var at = 0
  while at < size {
    used = @batch.add_lines(text[at..], size - at)
    at += used
    @text_size += used
    if @batch.is_full() { @build(work) }
  }
}

fn Worker.build(edit self, work: Load) {
  built =
    @builder.build(@batch, @text_size, work.layout, work.file, count => SharedSpace.allocate(count))
  @segments.push(built)
  @batch.clear()
  @batch.set_capacity(work.layout.segment_slots())
  @text_size = 0
}
