// A bulk delete, which runs as a series of steps. All of its state is saved after each one.
import bytes { Bytes }
import ./census { Census }
import ./cleanup { Cleanup }
import ./costs { Situation }
import ./filter { Filter }
import ./inventory { Inventory, Target }
import ./pager { Pager }
import ./rows { Slot }
import ./scan { Scan }
import ./schedule { Schedule, target_of }
import ./slot_set { SlotSet }
import ./tree { Subtree, Tree, tallest }

pub type Deletion {
  pub readonly filter: Filter,
  pub readonly allowance: Size,
  end_slot: Slot,  // Rows from here on were loaded after the delete began, and aren't its to take.
  pub readonly scan: Scan,
  pub readonly census: Census,
  pub readonly doomed: SlotSet = SlotSet.new(),
  pub readonly schedule: Schedule,
  pub readonly cleanup: Cleanup? = none,  // the task that's under way
  pub readonly steps: Size = 0,
  pub readonly pages_spent: Size = 0,
}

pub Deletion is Bytes

pub data TooFewPages { needed: Int }

pub fn Deletion.new(
  inventory: Inventory,
  edit pager: Pager,
  take filter: Filter,
  allowance: Size,
) -> Deletion {
  scan = Scan.new(inventory, edit pager, filter)
  census = Census.new(inventory.indexes, scan.index is none)
  schedule = Schedule.new(inventory.indexes.size)
  var deletion = Deletion {
    filter,
    allowance,
    end_slot: inventory.slots.next_new,
    scan,
    census,
    schedule,
  }

  deletion.set_allowance(inventory, allowance)
  deletion
}

pub fn Deletion.is_finished(self) -> Bool { @schedule.phase is :finished }

// The slots whose rows a query mustn't see, though the table or an index may still have them.
pub fn Deletion.hidden_slots(self) -> SlotSet {
  if @schedule.hides_rows() { @doomed } else { SlotSet.new() }
}

// Estimates how many more pages a task needs.
pub fn Deletion.task_pages_left(self, at: Size) -> Int {
  task = @schedule.tasks[at]
  if task.is_done { return 0 }
  estimate = task.costs.of(task.method)
  if @cleanup is some(cleanup) and cleanup.target == target_of(at) {
    cleanup.pages_left(estimate)
  } else {
    estimate
  }
}

// Estimates how many more pages the delete needs, once it has a plan. Releasing the slots reads the
// set of doomed rows, and writes about as much.
pub fn Deletion.pages_left(self) -> Int {
  var pages = 2 * @doomed.tree.pages()
  for at in 0..@schedule.tasks.size { pages += @task_pages_left(at) }
  pages
}

// The trees that the delete has made for itself.
pub fn Deletion.trees(self) -> List<Tree> { (@cleanup?.trees() else []) + [@doomed.tree] }

pub fn Deletion.debris(self) -> List<Subtree> { @cleanup?.debris.subtrees else [] }

// Call this for each entry that a load adds.
pub fn Deletion.note_entry(edit self, edit pager: Pager, target: Target, key: [u8], value: [u8]) {
  if edit @cleanup is some(cleanup) { cleanup.note_entry(edit pager, target, key, value) }
}

// Finding its place and handling one row can cost a step 13 pages for each level of the trees, and
// one more. Trees grow as a delete runs, so it always allows for four levels, as few ever have
// more.
pub fn Deletion.least_allowance(self, inventory: Inventory) -> Int {
  16 * max(tallest(inventory.trees() + @trees()), 4)
}

// Tasks that have been planned keep their methods.
pub fn Deletion.set_allowance(edit self, inventory: Inventory, allowance: Size) {
  needed = @least_allowance(inventory)
  if allowance < needed { fail TooFewPages { needed } }
  @allowance = allowance
}

// Does as much of the current phase as the allowance permits. A step never goes on to the next
// phase, so the rows' disappearance is committed before planning, and the plan before cleaning.
pub fn Deletion.step(edit self, edit inventory: Inventory, edit pager: Pager) {
  claim if succeeds { pager.meter.spent <= old @allowance }

  needed = @least_allowance(inventory)
  if @allowance < needed { fail TooFewPages { needed } }

  pager.limit_to(@allowance)
  match @schedule.phase {
    :marking => @mark(edit inventory, edit pager)
    :planning => @plan(inventory, edit pager)
    :cleaning => @clean(edit inventory, edit pager)
    :releasing => if inventory.slots.release(edit @doomed, @schedule, edit pager) {
      @schedule.finish_releasing()
    }
    :finished => {}
  }

  @steps += 1
  @pages_spent += pager.meter.spent
}

fn Deletion.mark(edit self, edit inventory: Inventory, edit pager: Pager) {
  // Only a row that matches, and that was there when the delete began, is ever doomed.
  claim before SlotSet.add(_, _, slot) {
    slot < old @end_slot and last Filter.matches returned true
  }

  row_cost = @scan.row_cost(inventory)
  is_complete = @scan.run(inventory, SlotSet.new(), edit pager, (edit pages, slot, row) => {
    if slot < @end_slot and @filter.matches(row) {
      @doomed.add(edit pages, slot)
      @census.note_doomed(inventory.indexes, slot, row)
    } else {
      @census.note_survivor()
    }

    pages.has_room(row_cost + @doomed.tree.write_cost())
  })

  if not is_complete { return }

  // The rows all disappear when this step commits.
  @schedule.finish_marking(@doomed.size)
  inventory.row_count -= @doomed.size
}

fn Deletion.plan(edit self, inventory: Inventory, edit pager: Pager) {
  situation = Situation {
    rows: inventory.rows,
    census: @census,
    doomed_pages: @doomed.tree.pages(),
    page_size: pager.page_size,
    allowance: @allowance,
  }

  while @schedule.phase is :planning {
    costs = match target_of(@schedule.tasks.size) {
      :rows => situation.table_costs()
      :index(at) => {
        tree = inventory.indexes[at].tree
        if not pager.has_room(tree.read_cost()) { return }
        spread = @census.spreads[at]
        share = tree.share_between(edit pager, spread.lowest, spread.highest)
        situation.index_costs(tree, spread, share, @schedule.tasks[0].method)
      }
    }

    @schedule.plan(costs)
  }
}

fn Deletion.clean(edit self, edit inventory: Inventory, edit pager: Pager) {
  while @schedule.phase is :cleaning {
    at = @schedule.next_task() else panic("cleaning ends with its last task")
    target = target_of(at)
    method = @schedule.tasks[at].method
    var cleanup = @cleanup.take() else Cleanup.new(target, method, inventory, @doomed)
    spent_before = pager.meter.spent
    is_complete = cleanup.advance(edit inventory, @doomed, edit pager)
    @schedule.charge_task(at, pager.meter.spent - spent_before)
    if not is_complete {
      @cleanup = cleanup
      return
    }

    if inventory.tree(target).entries != inventory.row_count {
      panic("a tree that has been cleaned has one entry for each row")
    }

    @schedule.finish_task(at)
  }
}
