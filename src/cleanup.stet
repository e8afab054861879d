// Clears the doomed rows out of one index, or out of the table, by one method.
//
// | Method     | Reads the rows that | And for each                                          |
// |------------|---------------------|-------------------------------------------------------|
// | individual | are doomed          | removes its entry                                     |
// | sweep      | are doomed          | sorts its key, and then removes the entries in order  |
// | rebuild    | survive             | sorts its key, and then fills a new tree in order     |
//
// Rows are read in the table's order, so the table itself needs no sort. Queries keep using the old
// tree until a rebuild is complete.
import bytes { Bytes }
import ./debris { Debris }
import ./inventory { Inventory, Target }
import ./pager { Pager }
import ./rows { Slot }
import ./slot_set { SlotSet }
import ./sorter { Change, Sorter }
import ./tree { Tree }

pub type Method = individual | sweep | rebuild

pub Method is Bytes

type Stage = reading | applying | discarding

pub type Cleanup {
  pub readonly target: Target,
  pub readonly method: Method,
  stage: Stage = :reading,
  next_slot: Slot = 0,
  end_slot: Slot,  // Rows from here on were loaded after the cleanup began.
  sorter: Sorter = Sorter.new(),
  replacement: Tree = Tree.new(),
  pub readonly debris: Debris = Debris.new(),
  work: Size,  // one for each row to read, and one for each sorted key to apply
  work_done: Size = 0,
}

pub Cleanup is Bytes

pub fn Cleanup.new(
  target: Target,
  method: Method,
  inventory: Inventory,
  doomed: SlotSet,
) -> Cleanup {
  row_count = if method is :rebuild {
    inventory.tree(target).entries - doomed.size
  } else {
    doomed.size
  }

  sorts = target is :index(_) and method is not :individual
  work = if sorts { 2 * row_count } else { row_count }
  Cleanup { target, method, end_slot: inventory.slots.next_new, work }
}

// Returns the part of the cleanup's estimated cost that's still to come.
pub fn Cleanup.pages_left(self, estimate: Size) -> Int {
  if @work_done == @work { return 1 }  // Only the debris is left.
  estimate.mul_div(@work - @work_done, @work, :ceiling) else panic("a share of a number fits")
}

// The trees that the cleanup is making for itself.
pub fn Cleanup.trees(self) -> List<Tree> { @sorter.trees() + [@replacement] }

// Call this for each entry that a load adds. A rebuild doesn't read the rows that were loaded after
// it began, so that a stream of loads can't keep it from finishing.
pub fn Cleanup.note_entry(edit self, edit pager: Pager, target: Target, key: [u8], value: [u8]) {
  if target == @target and @method is :rebuild and @stage is not :discarding {
    @replacement.put(edit pager, key, value)
  }
}

// Works while the pager has room, and returns true once the cleanup is complete.
pub fn Cleanup.advance(
  edit self,
  edit inventory: Inventory,
  doomed: SlotSet,
  edit pager: Pager,
) -> Bool {
  if @stage is :reading {
    is_read = if @target is :rows and @method is not :rebuild {
      @sweep_table(edit inventory.rows, doomed, edit pager)
    } else {
      @read_rows(edit inventory, doomed, edit pager)
    }

    @sorter.end_run()
    if not is_read { return false }
    @stage = :applying
  }

  if @stage is :applying {
    if not @apply_sorted_keys(edit inventory.tree(@target), edit pager) { return false }
    @stage = :discarding
  }

  @debris.clear(edit pager)
}

fn Cleanup.sweep_table(
  edit self,
  edit rows_tree: Tree,
  doomed: SlotSet,
  edit pager: Pager,
) -> Bool {
  if not pager.has_room(doomed.tree.read_cost()) { return false }
  var slots = doomed.reader(edit pager, @next_slot)
  while pager.has_room(2 * doomed.tree.read_cost() + rows_tree.write_cost()) {
    slot = slots.next_member(edit pager, @next_slot) else return true
    rows_tree.remove(edit pager, rows.slot_key(slot))
    @next_slot = slot + 1
    @work_done += 1
    pager.trim_cache()
  }

  false
}

// Passes each row that the method needs to `use_row`. Leaves that have none aren't read.
fn Cleanup.read_rows(
  edit self,
  edit inventory: Inventory,
  doomed: SlotSet,
  edit pager: Pager,
) -> Bool {
  source = inventory.rows
  if not pager.has_room(doomed.tree.read_cost() + source.read_cost()) { return false }
  var slots = doomed.reader(edit pager, @next_slot)
  var cursor = source.seek(edit pager, rows.slot_key(@next_slot))
  while pager.has_room(2 * doomed.tree.read_cost() + source.read_cost() + @row_cost(inventory)) {
    pager.trim_cache()
    if @method is :rebuild {
      skipped = slots.members_ahead(edit pager, @next_slot)
      @next_slot += skipped
      if skipped > 0 { continue }
    } else {
      @next_slot = slots.next_member(edit pager, @next_slot) else return true
    }

    cursor.skip_to(source, edit pager, rows.slot_key(@next_slot))
    slot = if cursor.is_done() { @end_slot } else { rows.slot_of(cursor.key()) }
    if slot >= @end_slot { return true }

    // A slot that an earlier delete freed has no row, and the next row may be a doomed one.
    if slot > @next_slot {
      @next_slot = slot
      continue
    }

    @use_row(edit inventory, edit pager, slot, cursor.value())
    @next_slot += 1
    @work_done += 1
  }

  false
}

// The most that `use_row` can cost.
fn Cleanup.row_cost(self, inventory: Inventory) -> Int {
  if @target is :rows { return @replacement.write_cost() }
  if @method is :individual { inventory.tree(@target).write_cost() } else { @sorter.add_cost() }
}

fn Cleanup.use_row(edit self, edit inventory: Inventory, edit pager: Pager, slot: Slot, row: [u8]) {
  match @target {
    :rows => @replacement.put(edit pager, rows.slot_key(slot), row)
    :index(at) => {
      edit index = inventory.indexes[at]
      key = index.key(row, slot)
      match @method {
        :individual => index.tree.remove(edit pager, key)
        :sweep | :rebuild => @sorter.add(edit pager, key)
      }
    }
  }
}

fn Cleanup.apply_sorted_keys(edit self, edit tree: Tree, edit pager: Pager) -> Bool {
  is_rebuild = @method is :rebuild
  edit changed = if is_rebuild { @replacement } else { tree }
  entries_before = changed.entries
  change: Change = if is_rebuild { :insert } else { :remove }
  is_complete = @sorter.apply(change, edit changed, edit @debris, edit pager)
  @work_done += (changed.entries - entries_before).abs()
  if is_complete and is_rebuild {
    @debris.add(tree)
    tree = replace(edit @replacement, Tree.new())
  }

  is_complete
}
