// The first phase of a delete, which saves the set of doomed rows a segment at a time.
part of deletion

fn BulkDelete.mark(edit self, filter: Filter, edit inventory: Inventory, edit pager: Pager) {
  proved require @schedule.phase is :marking

  // Only a row that was there when the delete began is ever doomed.
  claim inventory.segments.size == old inventory.segments.size
  claim every at in old @end_segment..inventory.segments.size {
    inventory.segments[at] == (old inventory).segments[at]
  }

  // It goes on from where the last step stopped, and begins each later segment at its first slot.
  claim before BulkDelete.mark_segment(it) { it.marked == old @marked or it.marked.next == 0 }
  claim before BulkDelete.mark_segment(_, wanted) { wanted == filter }
  claim @marked.segment >= old @marked.segment
  claim if succeeds {
    every number in old @marked.segment..@marked.segment { is_fully_marked(number) }
  }

  // The rows disappear once every segment is marked, and no sooner.
  claim if succeeds { @schedule.hides_rows() == (@marked.segment >= @end_segment) }

  claim if succeeds
      and has_whole_step(old pager, old inventory.segments)
      and are_tables_in_order() {
    @schedule.hides_rows() or @marked.is_past(old @marked)
  }

  while @marked.segment < @end_segment {
    invariant @marked.segment > old @marked.segment
      or (@marked == old @marked and identical(pager, old pager) and inventory == old inventory)

    number = @marked.segment
    if not @mark_segment(filter, edit inventory, edit pager) { return }
    @examined_rows += @end_slots.get(number) else inventory.segments[number].row_count
    @marked = Position { segment: number + 1 }
  }

  // The rows all disappear when this step commits.
  @schedule.finish_marking(@census.doomed)
  inventory.row_count -= @census.doomed
}

spec fn are_tables_in_order() -> Bool {
  every Segment.read_head returned head { are_in_order(head.run(table_run)) }
}

spec fn is_fully_marked(number: Int) -> Bool {
  any BulkDelete.mark_segment(it) returned true { it.marked.segment == number }
}

// Works while the pager has room, and returns true once the whole of the current segment is marked.
fn BulkDelete.mark_segment(
  edit self,
  filter: Filter,
  edit inventory: Inventory,
  edit pager: Pager,
) -> Bool {
  spec number = old @marked.segment
  claim @marked.segment == number and @schedule == old @schedule
  claim inventory.segments.size == old inventory.segments.size
  claim every at, it in inventory.segments { at == number or it == (old inventory).segments[at] }
  claim before Segment.read_head(it) { (old inventory).segments.get(number) == it }
  claim before Segment.read_doomed(it) { (old inventory).segments.get(number) == it }

  // A slot is doomed only if its row meets the conditions, and one that's doomed stays so.
  claim before Segment.write_doomed(_, saved) {
    last Segment.read_head returned head
      and last Segment.read_doomed returned was
      and every place: Place {
        if was.contains(place.slot) {
          saved.contains(place.slot)
        } else if saved.contains(place.slot) and is_stored(place, head, old inventory.layout) {
          filter.chooses(place)
        } else {
          true
        }
      }
  }

  // No row that a load has added to the segment is doomed.
  spec end_slot = (old @end_slots).get(number) else (old inventory).segments[number].slot_count
  claim before Segment.write_doomed(_, saved) {
    last Segment.read_doomed returned was and every slot: Size {
      slot < end_slot or saved.contains(slot) == was.contains(slot)
    }
  }

  // Every other row that meets the conditions is doomed, in the slots that it has got past.
  claim if succeeds and (old inventory).segments[number].row_count > 0 {
    every place: Place {
      is_passed = old @marked.next <= place.slot < (old inventory).segments[number].slot_count
        and place.slot < end_slot
        and (result or place.slot < @marked.next)
      not is_passed
        or not filter.chooses(place)
        or (last Segment.read_head returned head
          and (is_saved(place.slot) or not is_stored(place, head, inventory.layout)))
    }
  }

  claim if succeeds
      and has_whole_step(old pager, old inventory.segments)
      and are_tables_in_order() {
    result or @marked.next > old @marked.next
  }

  // The total decides whether there's anything to clean.
  claim if succeeds and inventory.segments[number].row_count > 0 {
    @census.doomed
      == old @census.doomed + if result { inventory.segments[number].doomed_count } else { 0 }
  }

  layout = inventory.layout
  edit segment = inventory.segments[@marked.segment]
  if segment.row_count == 0 { return true }
  if not pager.has_room(cost_to_begin(segment) + search.spare_pages) { return false }
  head = segment.read_head(pager.file, edit pager.meter)
  saved = segment.read_doomed(pager.file, edit pager.meter)
  var unmarked = Bitmap.starting_at(@marked.next, segment.slot_count)
  if @end_slots.get(@marked.segment) is some(first_new) {
    unmarked.remove_all(Bitmap.starting_at(first_new, segment.slot_count))
  }

  // The page that this leaves is for the set of doomed rows.
  Matches { slots: matched, next } =
    search.matches(filter, unmarked, head, layout, pager.file, edit pager.meter)
  var doomed = copy saved
  doomed.add_all(matched)
  if doomed != saved { segment.write_doomed(doomed, edit pager) }
  if next is some(slot) {
    @marked.next = slot
    return false
  }

  @census.add_segment(segment, head, doomed, filter, layout, edit pager)
  true
}

// Whether the slot is in the set that has been written, or if none has, in the one that was read.
spec fn is_saved(slot: Int) -> Bool {
  (last Segment.write_doomed(_, saved) returned _ and saved.contains(slot))
    or (Segment.write_doomed never called
      and last Segment.read_doomed returned was
      and was.contains(slot))
}

// Drops the sets that have been saved so far, which a later delete would otherwise take for its
// own.
pub fn BulkDelete.cancel(edit self, edit segments: [Segment], edit space: Space) {
  proved require @schedule.phase is :marking

  claim @schedule.phase is :canceled and are_unmarked(old segments, segments)

  @schedule.cancel()
  @filter.release(edit space)
  for edit segment in segments { segment.forget_doomed(edit space) }
}

// Whether no slot is doomed any longer, and nothing else has changed.
pub spec fn are_unmarked(before: [Segment], now: [Segment]) -> Bool {
  now.size == before.size and every number, it in before {
    now[number] == Segment { ..it, doomed: Blob {}, doomed_count: 0 }
  }
}
