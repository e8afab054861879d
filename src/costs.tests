import system { FakeDisk }
import ./cleanup { Cleanup }
import ./database { Database }
import ./fixtures { filter_of, restart, sample_database }
import ./inventory { Target }
import ./slot_set { SlotSet }

with Fs, Disk, FileInfo, FileControl = FakeDisk.new()

const allowance = 200

type Marked { database: Database, doomed: SlotSet, census: Census }

fn mark(conditions: Str) -> Marked {
  var database = sample_database(3000), doomed = SlotSet.new()
  var census = Census.new(database.inventory.indexes, true)
  wanted = filter_of(database, conditions)
  for slot in 0..3000 {
    row = database.inventory.row(edit database.pager, slot)
    if wanted.matches(row) {
      doomed.add(edit database.pager, slot)
      census.note_doomed(database.inventory.indexes, slot, row)
    } else {
      census.note_survivor()
    }
  }

  Marked { database, doomed, census }
}

fn Marked.estimate(edit self, target: Target) -> Costs {
  situation = Situation {
    rows: @database.inventory.rows,
    census: @census,
    doomed_pages: @doomed.tree.pages(),
    page_size: 256,
    allowance,
  }

  :index(at) = target else return situation.table_costs()
  tree = @database.inventory.tree(target)
  spread = @census.spreads[at]
  share = tree.share_between(edit @database.pager, spread.lowest, spread.highest)
  situation.index_costs(tree, spread, share, situation.table_costs().cheapest())
}

// Runs a cleanup, and returns how many pages it really took.
fn Marked.measure(edit self, target: Target, method: Method) -> Int {
  var cleanup = Cleanup.new(target, method, @database.inventory, @doomed), pages = 0
  loop {
    restart(edit @database.pager)
    @database.pager.limit_to(allowance)
    is_done = cleanup.advance(edit @database.inventory, @doomed, edit @database.pager)
    pages += @database.pager.meter.spent
    if is_done { return pages }
  }
}

test "each estimate is within a factor of two of the real cost" {
  conditions = each("id=7", "size<20", "owner=user3", "id<1000", "size<900")
  target: Target = each(Target.rows, Target.index(0), Target.index(2))
  method = each(Method.all)
  var marked = mark(conditions)
  estimate = marked.estimate(target).of(method)
  if target is :index(_) and method is :rebuild {
    table_method = marked.estimate(:rows).cheapest()
    _ = marked.measure(:rows, table_method)
  }

  actual = marked.measure(target, method)
  expect estimate <= 2 * actual and actual <= 2 * estimate
}

fn choice(conditions: Str, target: Target) -> Method {
  var marked = mark(conditions)
  marked.estimate(target).cheapest()
}

test "each method wins where it should" {
  expect choice("id=7", :index(2)) == :individual and choice("id=7", :rows) == :sweep
  expect choice("id<600", :index(2)) == :sweep
  expect choice("id<600", :index(0)) == :individual  // Its keys are in order already.
  expect choice("size<900", :index(2)) == :rebuild and choice("size<900", :rows) == :rebuild
  expect choice("id>=0", :index(1)) == :rebuild and choice("id>=0", :rows) == :rebuild
}

test "a huge allowance doesn't make individual removals look cheaper than the cache can" {
  var marked = mark("size<500")
  tree = marked.database.inventory.indexes[2].tree
  spread = marked.census.spreads[2]

  // Told that its pages are this large, the estimate expects the cache to hold only 64 of them.
  situation = Situation {
    rows: marked.database.inventory.rows,
    census: marked.census,
    doomed_pages: 1,
    page_size: 1 << 20,
    allowance: 1_000_000_000,
  }

  expect situation.index_costs(tree, spread, 0.5, :sweep)
    == Situation { ..situation, allowance: 64 }.index_costs(tree, spread, 0.5, :sweep)
}
