// Cleans an index by individual removals: it looks up each doomed row's entry as it comes to the
// row.
import ./bitmap { Bitmap }
import ./bucket { Bucket }
import ./layout { Layout }
import ./leaf { Leaf, Packer }
import ./page_file { Pager }
import ./search { leaves_with }
import ./segment { Segment, have_same_rows, table_run }
import ./visit {
  Entry, Position, Visit, cost_to_begin, cost_to_end, has_cleaned, has_whole_step, is_cleaned,
}

// Works while the pager has room, and returns true once the index is clean.
pub fn advance(
  run: Size,
  layout: Layout,
  edit segments: [Segment],
  edit position: Position,
  edit pager: Pager,
) -> Bool {
  claim have_same_rows(old segments, segments)
  claim if succeeds { has_cleaned(segments, old position, position, run, result) }

  // This holds because it's checked on every call.
  claim if succeeds and has_whole_step(old pager, old segments) { result or has_made_headway() }

  while position.find_work(segments) {
    invariant if has_whole_step(old pager, old segments) {
      has_whole_step(pager, segments) or has_made_headway()
    }

    segment = segments[position.segment]
    if not pager.has_room(cost_to_begin(segment) + cost_to_end(segment, 0)) { return false }
    (is_first_of_step, first_slot) = (pager.meter.spent == 0, position.next)
    var removal = Removal.new(Visit.begin(segments, position.segment, run, edit pager))
    is_complete = removal.remove_rows(segment, layout, edit position.next, edit pager)
    if is_first_of_step and not is_complete and position.next == first_slot {
      panic("a step has room to remove at least one entry")
    }

    removal.end(is_complete, edit segments, edit pager)
    if not is_complete { return false }
    position = Position { segment: position.segment + 1 }
  }

  true
}

// Whether it has finished with a segment, or removed at least one entry.
pub spec fn has_made_headway() -> Bool {
  Visit.end(is_complete: true) returned _ or Removal.remove returned _
}

type OpenLeaf { page: List<u8>, slots: Bitmap, is_changed: Bool = false }

// It keeps the leaves that it has read, by their places in the run, so each is paid for once. The
// gaps that it leaves in one are closed up when that's written.
type Removal { visit: Visit, removed: Bitmap, read: Map<Int, OpenLeaf> = Map() }

fn Removal.new(take visit: Visit) -> Removal { Removal { removed: visit.doomed.emptied(), visit } }

fn Removal.remove_rows(
  edit self,
  segment: Segment,
  layout: Layout,
  edit next_slot: Size,
  edit pager: Pager,
) -> Bool {
  claim @visit.segment == old @visit.segment and @visit.run == old @visit.run
  claim next_slot == old next_slot or Removal.remove returned _

  if segment.doomed_count == segment.row_count {
    for dropped in @visit.leaves.take() { pager.space.release(dropped.page) }
    return true
  }

  @visit.doomed.retain_all(Bitmap.starting_at(next_slot, segment.slot_count))
  for table_leaf in leaves_with(@visit.head.leaves(table_run), @visit.doomed) {
    if not pager.has_room(1 + @cost_to_save(segment, 0)) { return false }
    for entry in @visit.doomed_entries([table_leaf], layout, edit pager) {
      (first, end) = leaf.leaves_for(entry.key, @visit.leaves)
      if not pager.has_room(end - first + @cost_to_save(segment, 1)) { return false }
      @remove(entry, first, end, edit pager)
      next_slot = entry.slot + 1
    }
  }

  true
}

fn Removal.cost_to_save(self, segment: Segment, more_changes: Int) -> Int {
  changes = more_changes + @read.count((_, open) => open.is_changed)
  changes + cost_to_end(segment, changes)
}

// The entry is in one of the leaves from `first` up to `end`.
fn Removal.remove(edit self, entry: Entry, first: Int, end: Int, edit pager: Pager) {
  for place in first..end {
    edit open = @read.get_or_insert_by(
      place,
      () => read_leaf(@visit.leaves[place], @removed.emptied(), edit pager),
    )
    if open.slots.has(entry.slot) {
      open.is_changed = true
      @removed.add(entry.slot)
      return
    }
  }

  panic("the entry to remove is in the index")
}

fn read_leaf(summary: Leaf, take slots: Bitmap, edit pager: Pager) -> OpenLeaf {
  var page = List<u8>()
  pager.meter.spend(1)
  pager.file.read([summary.link()], edit page)
  leaf.each_cell(page, cell => Bucket.new(cell).add_slots(edit slots))
  OpenLeaf { page, slots }
}

fn Removal.end(take self, is_complete: Bool, edit segments: [Segment], edit pager: Pager) {
  claim have_same_rows(old segments, segments)
  claim if succeeds and is_complete { is_cleaned(@visit.segment, @visit.run) }

  for place, old in @visit.leaves.take() {
    if @read.get(place) is some(open) and open.is_changed {
      var packer = Packer { page_size: pager.file.page_size }
      leaf.each_cell(open.page, cell => bucket.prune(cell, @removed, edit packer))
      pager.meter.spend(packer.leaves.size)
      pager.space.release(old.page)
      @visit.leaves.append(packer.write(pager.file, count => pager.space.allocate(count)))
    } else {
      @visit.leaves.push(old)
    }
  }

  @visit.end(is_complete, edit segments, edit pager)
}
