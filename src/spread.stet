// Judges how a segment's doomed entries are spread over the leaves of each index, for the census.
import ./bitmap { Bitmap }
import ./bucket { Bucket }
import ./estimates { distinct_pages }
import ./filter { Filter }
import ./layout { Layout }
import ./leaf { Leaf }
import ./lookup { is_in_reach }
import ./page_file { Pager }
import ./sample { Sample }
import ./scope { Scope }
import ./segment { each_page }

// How many leaves one segment's doomed rows are in. All but the first are an index's.
pub data Spread {
  table_leaves: Int,
  in_reach: Int,  // that the conditions allow
  changed: F64,   // that are likely to have a doomed entry
  written: F64,   // that have a survivor too
}

// What's known about one segment's doomed rows.
pub data DoomedRows {
  slots: read Bitmap,
  count: Size,
  table_leaves: List<Leaf>,  // the ones that they're in
  filter: read Filter,
  layout: read Layout,
  sample: Sample? = none,  // The first index that needs this takes it, and the rest share it.
}

// There are three ways to judge an index: read its leaves, sample the doomed rows, or suppose that
// their keys are scattered. This takes the first that's worth its pages, and that the step has room
// for.
pub fn DoomedRows.spread_over(edit self, run: Size, leaves: [Leaf], edit pager: Pager) -> Spread {
  column = @layout.column_of(run)
  scope = Scope.of(@filter, column) else Scope {}
  in_reach = leaves.filter(it => is_in_reach(it, scope, @layout.page_size))
  scattered = distinct_pages(F64(@count), F64(in_reach.size))

  should_read = may_be_patchy(@filter, column) and @is_worth_reading(scattered, in_reach.size)
  (changed, emptied) = if should_read and pager.has_room(in_reach.size) {
    @count_by_reading(in_reach, edit pager)
  } else {
    guess = @guess_by_sample(run, leaves, in_reach.size, scattered, edit pager) else scattered
    (guess, emptied_leaves(leaves, scope, @filter, column))
  }

  written = max(changed - F64(emptied), 0.0)
  Spread { table_leaves: @table_leaves.size, in_reach: in_reach.size, changed, written }
}

// Once a list or a spared folder is involved, a leaf's bounds say little about whether a condition
// on its column dooms all of its entries, some or none.
fn may_be_patchy(filter: Filter, column: Size) -> Bool {
  filter.conditions.any(it => it.column == column)
    and filter.conditions.any(it => it.list is not none or it.comparison is :not_starts_with)
}

// A guess about two leaves can't be far out, and the reading has to cost less than the table's
// part.
fn DoomedRows.is_worth_reading(self, scattered_leaves: F64, in_reach: Int) -> Bool {
  scattered_leaves > 2.0 and in_reach <= @table_leaves.size
}

// Returns how many of the leaves have a doomed entry, and how many of those have no other.
fn DoomedRows.count_by_reading(self, leaves: [Leaf], edit pager: Pager) -> (F64, Int) {
  var changed = 0, emptied = 0
  pager.meter.spend(leaves.size)
  each_page(pager.file, leaves, (summary, page) => {
    var slots = @slots.emptied()
    leaf.each_cell(page, cell => Bucket.new(cell).add_slots(edit slots))
    slots.retain_all(@slots)
    count = slots.count()
    if count > 0 {
      changed += 1
      emptied += Int(count >= summary.entries)
    }
  })

  (F64(changed), emptied)
}

// Keys that are scattered over the range that the conditions allow would change this many leaves.
// If they're all in one, that overstates the cost, which matters unless the table's part is larger.
fn DoomedRows.is_worth_sampling(self, scattered_leaves: F64) -> Bool {
  2.0 * (scattered_leaves - 1.0) > F64(@table_leaves.size)
}

// Returns how many leaves are likely to have a doomed entry, or none if it has no sample to go by.
fn DoomedRows.guess_by_sample(
  edit self,
  run: Size,
  leaves: [Leaf],
  in_reach: Int,
  scattered_leaves: F64,
  edit pager: Pager,
) -> F64? {
  if not @is_worth_sampling(scattered_leaves) { return none }
  if @sample is none { @sample = Sample.take(@table_leaves, @slots, edit pager) }
  @sample?.leaves_hit(run, leaves, in_reach, @layout)
}

// If the scope is all that the filter asks for, nothing survives in a leaf that's inside it.
fn emptied_leaves(leaves: [Leaf], scope: Scope, filter: Filter, column: Size) -> Int {
  if not filter.apart_from_scope(column).conditions.is_empty() { return 0 }
  leaves.count(it => scope.surrounds(it.low, it.high))
}
