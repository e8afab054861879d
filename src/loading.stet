// Loads lines into segments. Each core makes whole segments in memory, and they're written in turn.
import cores
import io
import ./batch { BadInput, Batch }
import ./block { Lines, Reader }
import ./input { Input, Share, Shares, each_piece_of }
import ./layout { Layout }
import ./meter { Meter }
import ./page_file { PageFile }
import ./segment { Draft, Segment, each_cell, table_run }
import ./space { Space }

// A load uses a segment's free slots by making it again, with its rows and some new ones. That's
// only worth the work if it's less than a quarter full.
fn is_sparse(segment: Segment, layout: Layout) -> Bool {
  4 * segment.row_count < layout.segment_slots()
    and 4 * segment.row_count * segment.line_size < layout.segment_text_size()
}

data Job { share: Share, may_have_mark: Bool, refills: Size? }

type Jobs { shares: Shares, sparse: List<Size>, may_have_mark: Bool }

fn Jobs.next(edit self) -> Job? {
  share = try @shares.next()
  Job { share, may_have_mark: replace(edit @may_have_mark, false), refills: @sparse.pop() }
}

// What a job has made. Its lines are counted from the start of its share.
data Made {
  refills: Size?,
  old_pages: List<Size> = [],
  drafts: List<Draft> = [],
  line_count: Size = 0,
  bad_line: BadInput? = none,
}

data Loaded { space: Space, segments: List<Segment>, line_count: Size = 0 }

// Returns how many rows it added. The segments before `first_refillable` are left as they are.
pub fn load(
  take source: Input,
  layout: Layout,
  edit segments: List<Segment>,
  first_refillable: Size,
  file: PageFile,
  edit space: Space,
) -> Size {
  var sparse = List<Size>()
  for number in reverse first_refillable..segments.size {
    if is_sparse(segments[number], layout) { sparse.push(number) }
  }

  Input { file: input_file, shares, may_have_byte_order_mark } = take source
  (loaded, _) = cores.fold_stream(
    Jobs { shares, sparse, may_have_mark: may_have_byte_order_mark },
    Jobs.next,
    :in_order,
    Loaded { space: copy space, segments },
    job => job.run(input_file, layout, segments, file),
    (edit so_far, take made) => so_far.add(made, file),
  )

  space = loaded.space
  segments = loaded.segments
  loaded.line_count
}

const byte_order_mark: [u8; 3] = [0xef, 0xbb, 0xbf]

fn Job.run(
  self,
  input_file: io.File?,
  layout: Layout,
  segments: [Segment],
  file: PageFile,
) -> Made {
  var made = Made { refills: @refills }, drafter = Drafter { layout, batch: new_batch(layout) }
  if @refills is some(number) { made.old_pages = drafter.add_segment(segments[number], file) }
  old_rows = drafter.row_count()
  var is_at_start = @may_have_mark
  @share.each_piece(input_file, (text, size) => {
    start = if is_at_start and text.starts_with(byte_order_mark) { byte_order_mark.size } else { 0 }
    is_at_start = false
    drafter.add_lines(text[start..], size - start)
  }) catch BadInput(bad) {
    made.bad_line = BadInput {
      ..bad,
      line_number: drafter.drafted_rows + bad.line_number - old_rows,
    }

    return made
  }

  made.line_count = drafter.row_count() - old_rows
  if drafter.batch.size > 0 { drafter.draft() }
  made.drafts = take drafter.drafts
  made
}

fn Loaded.add(edit self, take made: Made, file: PageFile) {
  if made.bad_line is some(bad) {
    fail BadInput { ..bad, line_number: @line_count + bad.line_number }
  }

  @line_count += made.line_count
  for page in made.old_pages { @space.release(page) }
  for draft in take made.drafts {
    var written = draft.write(file, edit @space)
    if made.refills.take() is some(number) {
      written.slot_count = max(written.slot_count, @segments[number].slot_count)
      @segments[number] = written
    } else {
      @segments.push(written)
    }
  }
}

// Makes a draft each time that its batch is full.
type Drafter {
  layout: Layout,
  batch: Batch,
  text_size: Size = 0,  // of the batch's lines
  drafts: List<Draft> = [],
  drafted_rows: Size = 0,
}

fn new_batch(layout: Layout) -> Batch {
  Batch.new(layout.columns, layout.max_row_size(), layout.segment_slots())
}

fn Drafter.row_count(self) -> Size { @drafted_rows + @batch.size }

fn Drafter.add_lines(edit self, text: [u8], size: Size) {
  var at = 0
  while at < size {
    used = @batch.add_lines(text[at..], size - at)
    at += used
    @text_size += used
    if @batch.is_full() { @draft() }
  }
}

fn Drafter.draft(edit self) {
  @drafts.push(Draft.new(@layout, @batch, @text_size))
  @drafted_rows += @batch.size
  @batch = new_batch(@layout)
  @text_size = 0
}

// Adds a segment's rows, and returns its pages.
fn Drafter.add_segment(edit self, segment: Segment, file: PageFile) -> List<Size> {
  // An index may still point to a slot that hasn't been released.
  require segment.doomed_count == 0

  if segment.row_count == 0 { return [] }
  var meter = Meter.unlimited(), reader = Reader.new(@layout.columns), lines = Lines {}
  head = segment.read_head(file, edit meter)
  each_cell(file, head.leaves(table_run), cell => reader.print(cell, u64.max_value(), edit lines))
  each_piece_of(lines.text(), (text, size) => @add_lines(text, size)) catch _ {
    panic("a printed row reads back")
  }

  head.leaf_pages() + segment.head.pages
}
