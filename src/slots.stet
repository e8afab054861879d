// Takes back the slots of deleted rows, for loads to use.
import ./schedule { Schedule }
import ./segment { Segment }
import ./space { Space }

pub fn free_count(segments: [Segment]) -> Int { segments.sum(it => it.free_slots()) }

// This is the only way for a slot to become free. It costs no pages.
pub fn release(edit segments: [Segment], schedule: Schedule, edit space: Space) {
  // The table and every index have been cleaned, so nothing points to these slots.
  proved require schedule.tasks.size == schedule.index_count + 1
  proved require schedule.tasks.all(task => task.is_done)

  // A segment loses just its doomed rows, so the number that a query sees stays the same.
  claim segments.size == old segments.size
  claim every number, it in old segments {
    segments[number].doomed_count == 0
      and segments[number].held_slots == 0
      and segments[number].row_count == it.row_count - it.doomed_count
  }

  for edit segment in segments {
    segment.row_count -= segment.doomed_count
    segment.held_slots = 0
    segment.forget_doomed(edit space)
    if segment.row_count == 0 { segment.head.release(edit space) }
  }
}
