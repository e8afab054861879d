// Keeps a delete right when a load refills segments, which gives their rows new slots.
part of deletion

// Call this after each load, with the segments as they were before it and as they are now.
pub fn BulkDelete.follow_load(edit self, before: [Segment], now: [Segment]) {
  require before.size <= now.size

  claim @is_same_delete(old self) and @spares_new_rows(old self, before, now)
  claim if old @cleanup is some(was) {
    @cleanup is some(it) and it.goes_on_from(was, now)
  } else {
    @cleanup is none
  }

  if edit @cleanup is some(cleanup) { cleanup.follow_load(now) }
  if @schedule.phase is not :marking { return }
  for number in @marked.segment..@end_segment {
    // The first refill closes up the gaps between a segment's rows, so later ones move none.
    if now[number] == before[number] or @end_slots.has(number) { continue }
    @end_slots[number] = before[number].row_count
    if number == @marked.segment { @marked.next = 0 }
  }
}

// Whether nothing has changed but its places within segments.
pub spec fn BulkDelete.is_same_delete(self, was: BulkDelete) -> Bool {
  identical(self, BulkDelete { ..was, end_slots: @end_slots, marked: @marked, cleanup: @cleanup })
    and @marked.segment == was.marked.segment
}

// In each segment that it has yet to mark, it's limited to as many slots as there were rows before
// the first refill. If that refill has moved the rows that it was partway through, it skips none.
pub spec fn BulkDelete.spares_new_rows(
  self,
  was: BulkDelete,
  before: [Segment],
  now: [Segment],
) -> Bool {
  @schedule.phase is not :marking or every number in @marked.segment..@end_segment {
    if now.get(number) == before.get(number) or was.end_slots.has(number) {
      @end_slots.get(number) == was.end_slots.get(number)
        and (number != @marked.segment or @marked == was.marked)
    } else {
      @end_slots.get(number) == before.get(number)?.row_count
        and (number != @marked.segment or @marked.next == 0)
    }
  }
}
