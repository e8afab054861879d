// Cleans an index by individual removals: it looks up each doomed row's entry as it comes to the
// row.
import ./allowance { has_whole_step }
import ./bitmap { Bitmap }
import ./bucket { Bucket }
import ./layout { Layout }
import ./leaf { Leaf, Packer }
import ./page_file { Pager }
import ./search { leaves_with }
import ./segment { Segment, have_same_rows, table_run }
import ./visit { Entry, Position, Visit, cost_to_end, cost_to_visit, has_cleaned, is_cleaned }

// Works while the pager has room, and returns true once the index is clean.
pub fn advance(
  run: Size,
  layout: Layout,
  edit segments: [Segment],
  edit position: Position,
  edit pager: Pager,
) -> Bool {
  claim have_same_rows(old segments, segments)
  claim if succeeds { has_cleaned(segments, old position, position, run, result) }

  // It's checked on every call that a step searches a leaf, and proved that that moves it on.
  claim if succeeds and has_whole_step(old pager, old segments) {
    result or has_made_headway(old position, position)
  }

  while position.find_work(segments) {
    invariant if has_whole_step(old pager, old segments) {
      (has_whole_step(pager, segments) and position == old position)
        or has_made_headway(old position, position)
    }

    segment = segments[position.segment]
    if not pager.has_room(cost_to_visit(segment)) { return false }
    is_first_of_step = pager.meter.spent == 0
    var removal = Removal.new(Visit.begin(segments, position.segment, run, edit pager))
    is_complete = removal.remove_rows(segment, layout, edit position, edit pager)
    if is_first_of_step and not is_complete and removal.read.is_empty() {
      panic("a step has room to search at least one leaf")
    }

    removal.end(is_complete, edit segments, edit pager)
    if not is_complete { return false }
    position = Position { segment: position.segment + 1 }
  }

  true
}

// Whether it's at a later segment or row, or else at a later leaf in the search for a row's entry.
pub spec fn has_made_headway(from: Position, to: Position) -> Bool {
  to.is_past(from)
    or (to.segment == from.segment
      and to.next == from.next
      and to.searched_leaves > from.searched_leaves)
}

type OpenLeaf { page: List<u8>, slots: Bitmap, is_changed: Bool = false }

// It keeps the leaves that it has read, by their places in the run, so each is paid for once. The
// gaps that it leaves in one are closed up when that's written.
type Removal { visit: Visit, removed: Bitmap, read: Map<Int, OpenLeaf> = Map() }

fn Removal.new(take visit: Visit) -> Removal { Removal { removed: visit.doomed.emptied(), visit } }

fn Removal.remove_rows(
  edit self,
  segment: Segment,
  layout: Layout,
  edit position: Position,
  edit pager: Pager,
) -> Bool {
  claim @visit.segment == old @visit.segment and @visit.run == old @visit.run
  claim position.segment == old position.segment
  claim if succeeds {
    has_made_headway(old position, position)
      or (position == old position and @read.size == old @read.size)
  }

  if segment.doomed_count == segment.row_count {
    for dropped in @visit.leaves.take() { pager.space.release(dropped.page) }
    return true
  }

  @visit.doomed.retain_all(Bitmap.starting_at(position.next, segment.slot_count))
  for table_leaf in leaves_with(@visit.head.leaves(table_run), @visit.doomed) {
    if not pager.has_room(1 + @cost_to_save(segment, 0)) { return false }
    for entry in @visit.doomed_entries([table_leaf], layout, edit pager) {
      if not @remove(entry, segment, edit position, edit pager) { return false }
    }
  }

  true
}

fn Removal.changed_leaves(self) -> Size { @read.count((_, open) => open.is_changed) }

fn Removal.cost_to_save(self, segment: Segment, more_changes: Int) -> Int {
  changes = more_changes + @changed_leaves()
  changes + cost_to_end(segment, changes)
}

// Returns false if the step has no room to finish. Any number of leaves may have the entry's key,
// so the search can take several steps.
fn Removal.remove(
  edit self,
  entry: Entry,
  segment: Segment,
  edit position: Position,
  edit pager: Pager,
) -> Bool {
  claim @visit == old @visit and position.segment == old position.segment
  claim if succeeds and result { position.next > entry.slot }
  claim if succeeds and not result {
    has_made_headway(old position, position)
      or (position == old position and @read.size == old @read.size)
  }

  (first, end) = leaf.leaves_for(entry.key, @visit.leaves)

  // A changed leaf may be dropped, which would make a search lose its place.
  if @changed_leaves() > 0 and not pager.has_room(end - first + @cost_to_save(segment, 1)) {
    return false
  }

  for place in max(first, position.searched_leaves)..end {
    if not pager.has_room(1 + @cost_to_save(segment, 1)) { return false }
    if @remove_from(place, entry.slot, edit pager) {
      position = Position { ..position, next: entry.slot + 1, searched_leaves: 0 }
      return true
    }

    position.searched_leaves = place + 1
  }

  panic("the entry to remove is in the index")
}

// Returns false if the leaf has no entry for the slot.
fn Removal.remove_from(edit self, place: Int, slot: Size, edit pager: Pager) -> Bool {
  edit open = @read.get_or_insert_by(
    place,
    () => read_leaf(@visit.leaves[place], @removed.emptied(), edit pager),
  )
  if not open.slots.has(slot) { return false }
  open.is_changed = true
  @removed.add(slot)
  true
}

fn read_leaf(summary: Leaf, take slots: Bitmap, edit pager: Pager) -> OpenLeaf {
  var page = List<u8>()
  pager.meter.spend(1)
  pager.file.read([summary.link()], edit page)
  leaf.each_cell(page, cell => Bucket.new(cell).add_slots(edit slots))
  OpenLeaf { page, slots }
}

fn Removal.end(take self, is_complete: Bool, edit segments: [Segment], edit pager: Pager) {
  claim have_same_rows(old segments, segments)
  claim if succeeds and is_complete { is_cleaned(@visit.segment, @visit.run) }

  for place, old in @visit.leaves.take() {
    if @read.get(place) is some(open) and open.is_changed {
      var packer = Packer { page_size: pager.file.page_size }
      leaf.each_cell(open.page, cell => bucket.prune(cell, @removed, edit packer))
      pager.meter.spend(packer.leaves.size)
      pager.space.release(old.page)
      @visit.leaves.append(packer.write(pager.file, count => pager.space.allocate(count)))
    } else {
      @visit.leaves.push(old)
    }
  }

  @visit.end(is_complete, edit segments, edit pager)
}
