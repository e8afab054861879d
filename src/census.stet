// Estimates how many pages each method would read and write, a segment at a time as it's marked.
import ./bitmap { Bitmap }
import ./bucket { Bucket }
import ./costs { Costs }
import ./estimates { distinct_pages, is_worth_sorting }
import ./filter { Filter }
import ./layout { Layout }
import ./leaf { Leaf }
import ./lookup { is_in_reach }
import ./page_file { Pager }
import ./sample { Sample }
import ./scope { Scope }
import ./segment { Head, Segment, each_page, table_run }
import ./visit { cost_to_visit }

// The sums for the table, or for one index.
pub data Tally {
  individual: F64 = 0.0,
  sweep: F64 = 0.0,
  rebuild: F64 = 0.0,
  revisits: F64 = 0.0,  // Divided by the allowance, it's what individual removals pay for again.
  sweep_sorts: Bool = false,
}

pub data Census {
  doomed: Size = 0,
  overhead: Size = 0,  // what every method pays to visit the segments
  tallies: List<Tally>,
}

pub fn Census.new(index_count: Size) -> Census {
  Census { tallies: List.filled(index_count + 1, Tally {}) }
}

// Call this once all of a segment's doomed rows have been marked. It may read a few pages,
// if the pager has room.
pub fn Census.add_segment(
  edit self,
  segment: Segment,
  head: Head,
  doomed: Bitmap,
  filter: Filter,
  layout: Layout,
  edit pager: Pager,
) {
  claim if succeeds { @doomed == old @doomed + segment.doomed_count }

  if segment.doomed_count == 0 { return }
  @doomed += segment.doomed_count
  @overhead += cost_to_visit(segment)

  // Its leaves will be dropped without being read.
  if segment.doomed_count == segment.row_count { return }

  table_leaves = @tallies[table_run].add_table(head.leaves(table_run), doomed, layout.page_size)
  var sample: Sample? = none
  for run in 1..@tallies.size {
    column = layout.column_of(run)
    scope = Scope.of(filter, column) else Scope {}
    leaves = head.leaves(run)
    in_reach = leaves.filter(it => is_in_reach(it, scope, layout.page_size))
    var changed = distinct_pages(F64(segment.doomed_count), F64(in_reach.size))
    is_worth_it =
      may_be_patchy(filter, column) and is_worth_reading(changed, in_reach.size, table_leaves.size)
    if is_worth_it and pager.has_room(in_reach.size) {
      spread = Spread.read(table_leaves.size, in_reach, doomed, edit pager)
      @tallies[run].add_index(leaves, spread, segment, layout.page_size)
      continue
    }

    if is_worth_sampling(changed, table_leaves.size) {
      if sample is none { sample = Sample.take(table_leaves, doomed, edit pager) }
      if sample is some(it) { changed = it.leaves_hit(run, leaves, in_reach.size, layout) }
    }

    written = max(changed - F64(emptied_leaves(leaves, scope, filter, column)), 0.0)
    spread = Spread { table_leaves: table_leaves.size, in_reach: in_reach.size, changed, written }
    @tallies[run].add_index(leaves, spread, segment, layout.page_size)
  }
}

// Once a list or a spared folder is involved, a leaf's bounds say little about whether a condition
// on its column dooms all of its entries, some or none.
fn may_be_patchy(filter: Filter, column: Size) -> Bool {
  filter.conditions.any(it => it.column == column)
    and filter.conditions.any(it => it.list is not none or it.comparison is :not_starts_with)
}

// A guess about two leaves can't be far out, and the reading has to cost less than the table's
// part.
fn is_worth_reading(scattered_leaves: F64, in_reach: Int, table_leaves: Int) -> Bool {
  scattered_leaves > 2.0 and in_reach <= table_leaves
}

// Keys that are scattered over the range that the conditions allow would change this many leaves.
// If they're all in one, that overstates the cost, which matters unless the table's part is larger.
fn is_worth_sampling(scattered_leaves: F64, table_leaves: Int) -> Bool {
  2.0 * (scattered_leaves - 1.0) > F64(table_leaves)
}

// If the scope is all that the filter asks for, nothing survives in a leaf that's inside it.
fn emptied_leaves(leaves: [Leaf], scope: Scope, filter: Filter, column: Size) -> Int {
  if not filter.apart_from_scope(column).conditions.is_empty() { return 0 }
  leaves.count(it => scope.surrounds(it.low, it.high))
}

// How many leaves one segment's doomed rows are in. All but the first are an index's.
data Spread {
  table_leaves: Int,
  in_reach: Int,  // that the conditions allow
  changed: F64,   // that are likely to have a doomed entry
  written: F64,   // that have a survivor too
}

// Reads the leaves that the conditions allow, which leaves nothing to guess.
fn Spread.read(table_leaves: Int, in_reach: [Leaf], doomed: Bitmap, edit pager: Pager) -> Spread {
  var spread = Spread { table_leaves, in_reach: in_reach.size, changed: 0.0, written: 0.0 }
  pager.meter.spend(in_reach.size)
  each_page(pager.file, in_reach, (summary, page) => {
    var slots = doomed.emptied()
    leaf.each_cell(page, cell => Bucket.new(cell).add_slots(edit slots))
    slots.retain_all(doomed)
    count = slots.count()
    if count > 0 { spread.changed += 1.0 }
    if 0 < count < summary.entries { spread.written += 1.0 }
  })

  spread
}

// A rebuild doesn't split cells, which leaves its pages about this full.
const packed_fullness = 0.95

fn packed_pages(bytes: F64, page_size: Size) -> F64 {
  (bytes / (packed_fullness * F64(page_size))).ceil()
}

// Returns the leaves that have a doomed row.
fn Tally.add_table(edit self, leaves: [Leaf], doomed: Bitmap, page_size: Size) -> List<Leaf> {
  var with_doomed = List<Leaf>(), with_survivors = 0, surviving_bytes = 0
  for leaf in leaves {
    count = doomed.count_in(leaf.first_slot, leaf.end_slot)
    if count > 0 { with_doomed.push(leaf) }
    with_survivors += Int(count < leaf.entries)
    surviving_bytes += leaf.size * (leaf.entries - count) / leaf.entries
  }

  @sweep += 2.0 * F64(with_doomed.size + with_survivors - leaves.size)
  @individual = @sweep
  @add_rebuild(with_survivors, F64(surviving_bytes), page_size)
  with_doomed
}

fn Tally.add_rebuild(edit self, leaves: Int, surviving_bytes: F64, page_size: Size) {
  @rebuild += F64(leaves) + min(packed_pages(surviving_bytes, page_size), F64(leaves))
}

fn Tally.add_index(edit self, leaves: [Leaf], spread: Spread, segment: Segment, page_size: Size) {
  Spread { table_leaves, in_reach, changed, written } = spread
  by_keys = F64(table_leaves) + changed + written
  @individual += by_keys
  @revisits += 2.0 * min(changed, max(F64(segment.doomed_count) - changed, 0.0)) * by_keys

  sorts = is_worth_sorting(segment.doomed_count, table_leaves, in_reach)
  @sweep += if sorts { by_keys } else { F64(in_reach) + written }
  @sweep_sorts = @sweep_sorts or sorts

  surviving_share = 1.0 - F64(segment.doomed_count) / F64(segment.row_count)
  @add_rebuild(leaves.size, F64(leaves.sum(it => it.size)) * surviving_share, page_size)
}

// A sort is in memory, but it's charged a page, so that a few keys aren't sorted for nothing.
pub fn Census.costs(self, run: Size, allowance: Size) -> Costs {
  tally = @tallies[run]
  Costs {
    individual: @overhead + whole_pages(tally.individual + tally.revisits / F64(allowance)),
    sweep: @overhead + whole_pages(tally.sweep) + Int(tally.sweep_sorts),
    rebuild: @overhead + whole_pages(tally.rebuild),
  }
}

fn whole_pages(estimate: F64) -> Size {
  estimate.round().to_int(0, 1 << 56) else panic("an estimate is a number of pages")
}
