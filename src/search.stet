// Finds the rows of a segment that match a filter.
import ./bitmap { Bitmap }
import ./block { Reader }
import ./filter { Filter }
import ./layout { Layout }
import ./leaf { Leaf }
import ./lookup { Answer, for_filter }
import ./meter { Meter }
import ./page_file { PageFile }
import ./segment { Head, table_run }

// What the indexes say about a segment's slots. Those that are in neither set don't match.
pub data Candidates {
  in_range: Bitmap,  // These match if they meet the conditions in `untested`.
  untested: Filter,
  doubtful: Bitmap,  // These have to be tested in full, and may not even have a row.
}

pub fn leaves_with(leaves: [Leaf], slots: Bitmap) -> List<Leaf> {
  leaves.filter(it => slots.count_in(it.first_slot, it.end_slot) > 0)
}

// The indexes leave this much of a step's allowance, so that it can get on with the table.
pub const spare_pages = 8

// Narrows down the slots, and returns them with the table's leaves that have any. It uses each
// index that has fewer leaves to read than the table has, narrowest first, unless that would take
// too much of the allowance.
pub fn narrow(
  filter: Filter,
  take slots: Bitmap,
  head: Head,
  layout: Layout,
  file: PageFile,
  edit meter: Meter,
) -> (Candidates, List<Leaf>) {
  var candidates = Candidates { in_range: slots.emptied(), untested: filter, doubtful: slots }
  var table_leaves = head.leaves(table_run), is_first = true
  for lookup in for_filter(filter, head, layout) {
    cost = lookup.leaves.size
    if cost >= table_leaves.size
        or meter.allowance < 4 * cost
        or not meter.has_room(cost + spare_pages) {
      break
    }

    meter.spend(cost)
    var Answer { certain, possible } = lookup.search(slots, file)
    possible.add_all(certain)
    slots.retain_all(possible)
    certain.retain_all(if is_first { slots } else { candidates.in_range })
    candidates = Candidates {
      in_range: certain,
      untested: candidates.untested.apart_from_range(lookup.column),
      doubtful: slots,
    }

    candidates.doubtful.remove_all(candidates.in_range)
    table_leaves = leaves_with(table_leaves, slots)
    is_first = false
  }

  (candidates, if is_first { leaves_with(table_leaves, slots) } else { table_leaves })
}

// Removes and returns the slots that are known to match without reading their rows.
pub fn Candidates.take_settled(edit self) -> Bitmap {
  nothing = @in_range.emptied()
  if @untested.conditions.is_empty() { replace(edit @in_range, nothing) } else { nothing }
}

pub fn Candidates.count_in(self, leaf: Leaf) -> Int {
  @doubtful.count_in(leaf.first_slot, leaf.end_slot)
    + @in_range.count_in(leaf.first_slot, leaf.end_slot)
}

// Returns the rows of a block that match.
pub inline fn Candidates.matches_in(self, cell: [u8], filter: Filter, edit reader: Reader) -> u64 {
  var in_range = @in_range.bits_from(block.first_slot(cell))
  var doubtful = @doubtful.bits_from(block.first_slot(cell))
  if not @untested.conditions.is_empty() { in_range = reader.matching(cell, in_range, @untested) }
  if doubtful != 0 { doubtful = reader.matching(cell, doubtful, filter) }
  in_range | doubtful
}
