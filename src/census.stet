// Estimates how many pages each method would read and write, a segment at a time as it's marked.
import ./bitmap { Bitmap }
import ./costs { Costs }
import ./estimates { is_worth_sorting }
import ./filter { Filter }
import ./layout { Layout }
import ./leaf { Leaf }
import ./page_file { Pager }
import ./segment { Head, Segment, table_run }
import ./spread { DoomedRows, Spread }
import ./visit { cost_to_visit }

// The sums for the table, or for one index.
pub data Tally {
  individual: F64 = 0.0,
  sweep: F64 = 0.0,
  rebuild: F64 = 0.0,
  revisits: F64 = 0.0,  // Divided by the allowance, it's what individual removals pay for again.
  sweep_sorts: Bool = false,
}

pub data Census {
  doomed: Size = 0,
  overhead: Size = 0,  // what every method pays to visit the segments
  tallies: List<Tally>,
}

pub fn Census.new(index_count: Size) -> Census {
  Census { tallies: List.filled(index_count + 1, Tally {}) }
}

// Call this once all of a segment's doomed rows have been marked. It may read a few pages,
// if the pager has room.
pub fn Census.add_segment(
  edit self,
  segment: Segment,
  head: Head,
  doomed: Bitmap,
  filter: Filter,
  layout: Layout,
  edit pager: Pager,
) {
  claim if succeeds { @doomed == old @doomed + segment.doomed_count }

  if segment.doomed_count == 0 { return }
  @doomed += segment.doomed_count
  @overhead += cost_to_visit(segment)

  // Its leaves will be dropped without being read.
  if segment.doomed_count == segment.row_count { return }

  table_leaves = @tallies[table_run].add_table(head.leaves(table_run), doomed, layout.page_size)
  var rows = DoomedRows { slots: doomed, count: segment.doomed_count, table_leaves, filter, layout }
  for run in 1..@tallies.size {
    leaves = head.leaves(run)
    spread = rows.spread_over(run, leaves, edit pager)
    @tallies[run].add_index(leaves, spread, segment, layout.page_size)
  }
}

// A rebuild doesn't split cells, which leaves its pages about this full.
const packed_fullness = 0.95

fn packed_pages(bytes: F64, page_size: Size) -> F64 {
  (bytes / (packed_fullness * F64(page_size))).ceil()
}

// Returns the leaves that have a doomed row.
fn Tally.add_table(edit self, leaves: [Leaf], doomed: Bitmap, page_size: Size) -> List<Leaf> {
  var with_doomed = List<Leaf>(), with_survivors = 0, surviving_bytes = 0
  for leaf in leaves {
    count = doomed.count_in(leaf.first_slot, leaf.end_slot)
    if count > 0 { with_doomed.push(leaf) }
    with_survivors += Int(count < leaf.entries)
    surviving_bytes += leaf.size * (leaf.entries - count) / leaf.entries
  }

  @sweep += 2.0 * F64(with_doomed.size + with_survivors - leaves.size)
  @individual = @sweep
  @add_rebuild(with_survivors, F64(surviving_bytes), page_size)
  with_doomed
}

fn Tally.add_rebuild(edit self, leaves: Int, surviving_bytes: F64, page_size: Size) {
  @rebuild += F64(leaves) + min(packed_pages(surviving_bytes, page_size), F64(leaves))
}

fn Tally.add_index(edit self, leaves: [Leaf], spread: Spread, segment: Segment, page_size: Size) {
  Spread { table_leaves, in_reach, changed, written } = spread
  by_keys = F64(table_leaves) + changed + written
  @individual += by_keys
  @revisits += 2.0 * min(changed, max(F64(segment.doomed_count) - changed, 0.0)) * by_keys

  sorts = is_worth_sorting(segment.doomed_count, table_leaves, in_reach)
  @sweep += if sorts { by_keys } else { F64(in_reach) + written }
  @sweep_sorts = @sweep_sorts or sorts

  surviving_share = 1.0 - F64(segment.doomed_count) / F64(segment.row_count)
  @add_rebuild(leaves.size, F64(leaves.sum(it => it.size)) * surviving_share, page_size)
}

// A sort is in memory, but it's charged a page, so that a few keys aren't sorted for nothing.
pub fn Census.costs(self, run: Size, allowance: Size) -> Costs {
  tally = @tallies[run]
  Costs {
    individual: @overhead + whole_pages(tally.individual + tally.revisits / F64(allowance)),
    sweep: @overhead + whole_pages(tally.sweep) + Int(tally.sweep_sorts),
    rebuild: @overhead + whole_pages(tally.rebuild),
  }
}

fn whole_pages(estimate: F64) -> Size {
  estimate.round().to_int(0, 1 << 56) else panic("an estimate is a number of pages")
}
