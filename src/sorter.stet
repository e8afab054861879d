// Sorts any number of keys within a page allowance, and applies them to a tree in order.
//
// The keys that one step adds go in a small tree of their own, which is a sorted run. The runs are
// merged a group at a time, until they're few enough for a step to read them all at once.
import bytes { Bytes }
import ./debris { Debris }
import ./pager { Pager }
import ./tree { Cursor, Tree, tallest }

// `next_key` is where the merge has got to, and is none once it has used the whole run.
data Run { tree: Tree, next_key: List<u8>? }

pub type Sorter {
  waiting: List<Run> = [],
  merging: List<Run> = [],
  output: Tree = Tree.new(),  // the run that's being made, from new keys or from `merging`
}

pub Sorter is Bytes

pub type Change = insert | remove

pub fn Sorter.new() -> Sorter { Sorter {} }

// How many runs can be merged at once. Each step has to find its place in all of them again, and
// this keeps that to half of the allowance at worst.
pub fn fan_in(allowance: Int, run_height: Int) -> Int { max(2, allowance / (4 * run_height)) }

pub fn Sorter.trees(self) -> List<Tree> { (@waiting + @merging).map(run => run.tree) + [@output] }

pub fn Sorter.add_cost(self) -> Int { @output.write_cost() }

pub fn Sorter.add(edit self, edit pager: Pager, key: [u8]) {
  @output.put(edit pager, key, [])
  if pager.is_cache_full() { @end_run() }
}

// Call this whenever a step has finished adding keys, since a run is only cheap to add to while
// it's all in the cache.
pub fn Sorter.end_run(edit self) {
  if @output.entries > 0 { @waiting.push(Run { tree: @output, next_key: some([]) }) }
  @output = Tree.new()
}

// Works while the pager has room, and returns true once every key has been applied to `target`.
pub fn Sorter.apply(
  edit self,
  change: Change,
  edit target: Tree,
  edit debris: Debris,
  edit pager: Pager,
) -> Bool {
  loop {
    if @waiting.is_empty() and @merging.is_empty() { return true }
    limit = fan_in(pager.meter.allowance, tallest(@trees()))

    // The allowance has shrunk since this merge began. What's merged and what's left are all runs.
    if @merging.size > limit {
      @waiting.append(replace(edit @merging, []))
      @end_run()
    }

    if @merging.is_empty() {
      if @waiting.size <= limit {
        return merge(edit @waiting, change, edit target, edit debris, edit pager)
      }

      count = min(limit, @waiting.size - limit + 1)
      @merging = @waiting[..count]
      @waiting.remove_range(0, count)
    }

    if not merge(edit @merging, :insert, edit @output, edit debris, edit pager) { return false }
    @end_run()
  }
}

// Applies the runs' keys in order. Once they've all been used, it discards them and returns true.
fn merge(
  edit runs: List<Run>,
  change: Change,
  edit target: Tree,
  edit debris: Debris,
  edit pager: Pager,
) -> Bool {
  if not pager.has_room(runs.sum(run => run.tree.read_cost())) { return false }
  var cursors = runs.map(run => {
    if run.next_key is some(key) { run.tree.seek(edit pager, key) } else { Cursor.at_end() }
  })

  var heads = Heap<Int>()
  for at, cursor in cursors {
    if not cursor.is_done() { heads.push(at, (a, b) => is_before(cursors, a, b)) }
  }

  while heads.peek() is some(first) {
    tree = runs[first].tree
    if not pager.has_room(target.write_cost() + tree.read_cost()) {
      for at, cursor in cursors {
        runs[at].next_key = if cursor.is_done() { none } else { copy cursor.key() }
      }

      return false
    }

    match change {
      :insert => target.put(edit pager, cursors[first].key(), [])
      :remove => target.remove(edit pager, cursors[first].key())
    }

    cursors[first].advance(tree, edit pager)
    if cursors[first].is_done() {
      heads.pop((a, b) => is_before(cursors, a, b))
    } else {
      heads.replace_first(first, (a, b) => is_before(cursors, a, b))
    }

    pager.trim_cache()
  }

  for run in runs { debris.add(run.tree) }
  runs.clear()
  true
}

fn is_before(cursors: [Cursor], a: Int, b: Int) -> Bool { cursors[a].key().less(cursors[b].key()) }
