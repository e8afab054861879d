// Shares a load's lines among the segments that it may refill, and then among new ones.
//
// If the lines overflow those segments, they're *packed*: each segment gets all that it has room
// for. Otherwise they're *spread*, so that free slots are used before any segment gets new ones.
part of loading

// `refill` is a segment's number.
data Job { share: Share, refill: Size? = none }

// The jobs are in the input's order.
fn plan_jobs(input: Input, segments: [Segment], layout: Layout) -> List<Job> {
  vacancies = vacancies_in(segments, layout)
  cutter = Cutter.new(input, vacancies.size)

  // Only packing the lines shows whether they all fit, and how many there are.
  packed = cut_refills(cutter, vacancies, :packed, layout)
  if packed.end < input.size {
    return packed.jobs + input.shares_from(packed.end).map(share => Job { share })
  }

  // Long lines can fill a segment before they've used its free slots, and leave some over.
  spread = cut_refills(cutter, vacancies, :spread(packed.line_count), layout)
  if spread.end == input.size { spread.jobs } else { packed.jobs }
}

// A segment that may be refilled. Its free slots count only if they're worth refilling.
data Vacancy {
  number: Size,
  room: Size,
  free_slots: Size,
  later_free_slots: Size,  // in all the vacancies after this one
}

fn vacancies_in(segments: [Segment], layout: Layout) -> List<Vacancy> {
  var vacancies = List<Vacancy>(), later_free_slots: Size = 0
  for number in reverse to_refill(segments, layout) {
    room = room_in(segments[number], layout)
    free_slots = slots_worth_refilling(segments[number])
    vacancies.push(Vacancy { number, room, free_slots, later_free_slots })
    later_free_slots += free_slots
  }

  vacancies.reversed()
}

// A refill rewrites a segment's own rows. Where those outnumber its free slots, no lines are kept
// back for it, or else a small load could rewrite a great many segments.
fn slots_worth_refilling(segment: Segment) -> Size {
  if segment.free_slots() < segment.row_count { 0 } else { segment.free_slots() }
}

type Sharing = packed | spread(line_count: Size)

// The most lines that it gets, once the vacancies before it have taken theirs.
fn Vacancy.quota(self, sharing: Sharing, lines_taken: Size) -> Size {
  match sharing {
    :packed => @room

    // It gets new slots only for lines that the later ones have no free slots for.
    :spread(line_count) => (line_count - lines_taken - @later_free_slots).clamp(@free_slots, @room)
  }
}

// Between them, the jobs have the input's lines up to `end`.
data RefillJobs { jobs: List<Job> = [], line_count: Size = 0, end: Size = 0 }

// Gives each vacancy in turn up to its quota of lines, and a segment's worth of text.
fn cut_refills(
  cutter: Cutter,
  vacancies: [Vacancy],
  sharing: Sharing,
  layout: Layout,
) -> RefillJobs {
  var cut = RefillJobs {}
  for vacancy in vacancies {
    if cut.end == cutter.input.size { break }
    most_lines = vacancy.quota(sharing, cut.line_count)
    if most_lines == 0 { continue }
    (share, line_count) = cutter.cut(cut.end, most_lines, layout.segment_text_size())
    cut.jobs.push(Job { share, refill: vacancy.number })
    cut.line_count += line_count
    cut.end = share.end
  }

  cut
}
