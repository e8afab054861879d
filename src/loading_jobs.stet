// Shares a load's lines among the segments that it may refill, and then among new ones.
part of loading

// `refill` is a segment's number.
data Job { share: Share, refill: Size? = none }

// The jobs are in the input's order, and those that refill a segment come first.
fn plan_jobs(input: Input, segments: [Segment], layout: Layout) -> List<Job> {
  sparse = to_refill(segments, layout)
  cutter = Cutter.new(input, sparse.size)

  // This finds out whether the lines all fit.
  packed = cut_refills(cutter, segments, layout, (it, _) => room_in(it, layout))
  if packed.end < input.size {
    return packed.jobs + input.shares_from(packed.end).map(share => Job { share })
  }

  // They do, so a segment gets new slots only for lines that the later ones have no free slots for.
  var later_slots = sparse.sum(number => slots_worth_refilling(segments[number]))
  spread = cut_refills(cutter, segments, layout, (it, lines_taken) => {
    own_slots = slots_worth_refilling(it)
    later_slots -= own_slots
    (packed.line_count - lines_taken - later_slots).clamp(own_slots, room_in(it, layout))
  })

  // Long lines can fill a segment before they've used its free slots.
  if spread.end == input.size { spread.jobs } else { packed.jobs }
}

// A refill rewrites a segment's own rows. Where those outnumber its free slots, no lines are kept
// back for it, or else a small load could rewrite a great many segments.
fn slots_worth_refilling(segment: Segment) -> Size {
  if segment.free_slots() < segment.row_count { 0 } else { segment.free_slots() }
}

// Between them, the jobs have the input's lines up to `end`.
data Refills { jobs: List<Job> = [], line_count: Size = 0, end: Size = 0 }

// Gives each segment that may be refilled up to its quota of lines, and a segment's worth of text.
// `quota` is told how many lines the segments before it have taken.
fn cut_refills(
  cutter: Cutter,
  segments: [Segment],
  layout: Layout,
  quota: fn(Segment, Size) -> Size,
) -> Refills {
  var cut = Refills {}
  for number in to_refill(segments, layout) {
    if cut.end == cutter.input.size { break }
    most_lines = quota(segments[number], cut.line_count)
    if most_lines == 0 { continue }
    (share, line_count) = cutter.cut(cut.end, most_lines, layout.segment_text_size())
    cut.jobs.push(Job { share, refill: number })
    cut.line_count += line_count
    cut.end = share.end
  }

  cut
}
