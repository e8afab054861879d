// Estimates how many pages each method would read and write, and picks the cheapest.
import bytes { Bytes }
import ./census { Census, Spread }
import ./cleanup { Method }
import ./node
import ./pager { cache_capacity }
import ./pass { distinct_pages }
import ./sorter
import ./tree { Tree }

pub data Costs { individual: Size, sweep: Size, rebuild: Size }

pub Costs is Bytes

pub fn Costs.of(self, method: Method) -> Size {
  match method {
    :individual => @individual
    :sweep => @sweep
    :rebuild => @rebuild
  }
}

// A tie goes to the sweep, which is what the table's individual removals amount to.
pub fn Costs.cheapest(self) -> Method {
  claim @of(result) <= @individual and @of(result) <= @sweep and @of(result) <= @rebuild

  if @sweep <= @individual and @sweep <= @rebuild { return :sweep }
  if @individual <= @rebuild { :individual } else { :rebuild }
}

// All that the estimates depend on, apart from the index in question. At least one row is doomed.
pub data Situation {
  rows: Tree,
  census: Census,
  doomed_pages: Size,
  page_size: Size,
  allowance: Size,
}

// A run is filled in no particular order, which leaves its pages about this full.
const run_fullness = 0.69

fn whole_pages(estimate: F64) -> Size {
  estimate.round().to_int(0, 1 << 56) else panic("an estimate is a number of pages")
}

// How many branches are above some of a tree's leaves, which are among a `share` of its entries.
fn branches_above(tree: Tree, leaves: F64, share: F64) -> F64 {
  if tree.height <= 1 or leaves == 0.0 { return 0.0 }
  upper_levels = F64(tree.height - 2)
  upper_levels + distinct_pages(leaves, max((F64(tree.branches) - upper_levels) * share, 1.0))
}

// How many pages can be used before the cache is emptied, because the step ends or it's full.
fn Situation.window(self) -> Int { min(@allowance, cache_capacity(@page_size)) }

fn Situation.survivors(self) -> Int { @rows.entries - @census.doomed }

// How many of the table's leaves have a doomed row, or a survivor, if there are `count` of those.
// Each stretch of them fills some leaves, and may spill into one more.
fn Situation.leaves_with(self, count: Int) -> F64 {
  if count == 0 { return 0.0 }
  filled = F64(@rows.leaves) * F64(count) / F64(@rows.entries)
  filled + distinct_pages(F64(@census.stretches), F64(@rows.leaves) - filled)
}

// The cost of reading some of the table's leaves, with the set of doomed rows as a guide.
fn Situation.read_cost(self, leaves: F64) -> F64 {
  leaves + branches_above(@rows, leaves, 1.0) + F64(@doomed_pages)
}

fn Situation.packed_pages(self, entry_bytes: F64) -> F64 {
  (entry_bytes / F64(node.capacity(@page_size))).ceil()
}

fn Situation.rebuilt_table_leaves(self) -> F64 {
  @packed_pages(F64(@rows.entry_bytes) * F64(@survivors()) / F64(@rows.entries))
}

pub fn Situation.table_costs(self) -> Costs {
  with_doomed = @leaves_with(@census.doomed)
  with_survivors = @leaves_with(@survivors())

  // A leaf that's emptied isn't written.
  with_both = max(with_doomed + with_survivors - F64(@rows.leaves), 0.0)
  sweep = whole_pages(@read_cost(with_doomed) + with_both + branches_above(@rows, with_doomed, 1.0))
  rebuild = @read_cost(with_survivors) + @rebuilt_table_leaves() + F64(@rows.branches)
  Costs { individual: sweep, sweep, rebuild: whole_pages(rebuild) }
}

// The cost of sorting keys, apart from the `read_cost` of the rows that they come from.
fn Situation.sort_cost(self, entry_bytes: F64, read_cost: F64) -> F64 {
  packed = @packed_pages(entry_bytes)
  run_pages = @packed_pages(entry_bytes / run_fullness)
  fan_in = F64(sorter.fan_in(@window(), 2))

  // Each step of a merge reads a branch and a leaf of every run again.
  var runs = ((read_cost + run_pages) / F64(@window())).ceil()
  rereading = 2.0 * min(runs, fan_in) / F64(@window())
  var cost = 2.0 * run_pages + 4.0 * (runs - 1.0) + rereading * (run_pages + packed)
  while runs > fan_in {
    merged_share = min((runs - fan_in) / (fan_in - 1.0) * fan_in / runs, 1.0)
    cost += merged_share * 2.0 * packed * (1.0 + rereading)
    runs = max(runs / fan_in, fan_in)
  }

  cost
}

// The cost of removing entries that are scattered over a `share` of an index, if no page has to be
// read or written twice.
fn removal_cost(index: Tree, entries: F64, share: F64) -> F64 {
  leaves = distinct_pages(entries, max(F64(index.leaves) * share, 1.0))
  2.0 * (leaves + branches_above(index, leaves, share))
}

// Removals that aren't sorted come back to the same pages, and pay for them again in each step.
fn Situation.individual_cost(self, index: Tree, spread: Spread, share: F64, read_cost: F64) -> F64 {
  doomed = F64(@census.doomed)

  // Find how many rows fit in a window.
  var low = 1, high = @census.doomed
  while low < high {
    middle = (low + high + 1) / 2
    step_cost = read_cost * F64(middle) / doomed + removal_cost(index, F64(middle), share)
    if step_cost <= F64(@window()) { low = middle } else { high = middle - 1 }
  }

  // An ascending sequence of keys never comes back to a page either.
  passes = min(doomed / F64(low), F64(spread.ascents))
  read_cost + passes * removal_cost(index, doomed / passes, share)
}

// `share` is how much of the index lies between its lowest doomed key and its highest. An index is
// rebuilt after the table is cleaned, so the table's method decides how much there is to read.
pub fn Situation.index_costs(
  self,
  index: Tree,
  spread: Spread,
  share: F64,
  table_method: Method,
) -> Costs {
  read_doomed = @read_cost(@leaves_with(@census.doomed))
  sweep = read_doomed
    + @sort_cost(F64(spread.entry_bytes), read_doomed)
    + removal_cost(index, F64(@census.doomed), share)

  read_survivors = @read_cost(
    if table_method is :rebuild { @rebuilt_table_leaves() } else { @leaves_with(@survivors()) }
  )
  surviving_bytes = F64(index.entry_bytes - spread.entry_bytes)
  rebuild = read_survivors
    + @sort_cost(surviving_bytes, read_survivors)
    + @packed_pages(surviving_bytes)
    + F64(index.branches)

  Costs {
    individual: whole_pages(@individual_cost(index, spread, share, read_doomed)),
    sweep: whole_pages(sweep),
    rebuild: whole_pages(rebuild),
  }
}
