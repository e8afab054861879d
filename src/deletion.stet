// A bulk delete, which runs as a series of steps. All of its state is saved after each one.
import bytes { Bytes }
import ./allowance { TooFewPages, check_allowance, has_whole_step, pages_needed_now }
import ./bitmap { Bitmap }
import ./census { Census }
import ./cleanup { Cleanup }
import ./filter { Filter }
import ./inventory { Inventory }
import ./leaf { are_in_order }
import ./old_format { OldDeletion }
import ./page_file { Blob, Pager }
import ./rows { Place }
import ./saved_filter { FilterCache, SavedFilter }
import ./schedule { Schedule }
import ./search { Matches, is_stored }
import ./segment { Segment, have_same_rows, table_run }
import ./slots
import ./space { Space }
import ./visit { Position, cost_to_begin }

part marking, deletion_refills

pub type BulkDelete {
  pub readonly filter: SavedFilter,
  pub readonly allowance: Size,

  // Segments from here on were loaded after the delete began, and their rows aren't its to take.
  pub readonly end_segment: Size,

  // Nor are the rows from these slots on, in each segment that was refilled before it was marked.
  end_slots: Map<Size, Size> = Map(),
  marked: Position = Position {},
  pub readonly expected_rows: Size,
  pub readonly examined_rows: Size = 0,
  pub readonly census: Census,
  pub readonly schedule: Schedule,
  cleanup: Cleanup? = none,  // the task that's under way
  pub readonly steps: Size = 0,
  pub readonly pages_spent: Size = 0,
}
  // Its conditions never change, and it keeps their lists until it's over.
  claim every method { @filter.conditions == old @filter.conditions }
  claim every method { @filter == old @filter or @is_over() }

  // Only a conversion moves its limit.
  claim every method except [adopt_segments] { @end_segment == old @end_segment }

  // No step forgets which rows a load has added, or spares any others.
  claim every method except [follow_load] { identical(@end_slots, old @end_slots) }

pub BulkDelete is Bytes

pub fn BulkDelete.new(
  inventory: Inventory,
  filter: Filter,
  allowance: Size,
  edit pager: Pager,
) -> BulkDelete {
  claim if succeeds {
    filter.is_written_as(result.filter.conditions)
      and result.end_segment == inventory.segments.size
      and result.end_slots.is_empty()
      and result.marked == Position {}
      and not result.schedule.hides_rows()
  }

  check_allowance(inventory, allowance)
  BulkDelete {
    filter: SavedFilter.write(filter, edit pager),
    allowance,
    end_segment: inventory.segments.size,
    expected_rows: inventory.row_count,
    census: Census.new(inventory.layout.indexed.size),
    schedule: Schedule.new(inventory.layout.indexed.size),
  }
}

// A delete that was still marking starts that again. Otherwise its rows are left behind when the
// database is converted, so its remaining steps find nothing to clean.
pub fn BulkDelete.from_old(saved: OldDeletion) -> BulkDelete {
  var census = Census.new(saved.schedule.index_count)
  if saved.schedule.hides_rows() { census.doomed = saved.census.doomed }
  BulkDelete {
    filter: saved.filter,
    allowance: saved.allowance,
    end_segment: 0,
    expected_rows: saved.scan.expected_rows,
    census,
    schedule: saved.schedule,
    steps: saved.steps,
    pages_spent: saved.pages_spent,
  }
}

// A conversion calls this once it has loaded the rows that were there when the delete began.
pub fn BulkDelete.adopt_segments(edit self, inventory: Inventory) {
  @end_segment = inventory.segments.size
  @expected_rows = inventory.row_count
}

pub fn BulkDelete.is_over(self) -> Bool { @schedule.phase is :finished | :canceled }

// Estimates how many more pages a task needs.
pub fn BulkDelete.task_pages_left(self, at: Size) -> Int {
  task = @schedule.tasks[at]
  if task.is_done { return 0 }
  estimate = task.costs.of(task.method)
  if @cleanup is some(cleanup) and cleanup.run == at {
    cleanup.pages_left(estimate, task.pages_spent)
  } else {
    estimate
  }
}

// Estimates how many more pages the delete needs, once it has a plan. It's zero only at the end.
pub fn BulkDelete.pages_left(self) -> Int {
  var pages = 0
  for at in 0..@schedule.tasks.size { pages += @task_pages_left(at) }
  max(pages, Int(not @is_over()))
}

// Tasks that have been planned keep their methods.
pub fn BulkDelete.set_allowance(edit self, inventory: Inventory, allowance: Size) {
  check_allowance(inventory, allowance)
  @allowance = allowance
}

// Does as much of the current phase as the allowance permits. A step never goes on to the next
// phase, so the rows' disappearance is committed before planning, and the plan before cleaning.
pub fn BulkDelete.step(
  edit self,
  edit cache: FilterCache,
  edit inventory: Inventory,
  edit pager: Pager,
) {
  claim if succeeds { pager.meter.spent <= old @allowance }

  // It goes by the conditions that it began with, whatever the cache held.
  claim before BulkDelete.mark(_, wanted) { wanted.is_written_as(old @filter.conditions) }
  claim before BulkDelete.clean(_, wanted) { wanted.is_written_as(old @filter.conditions) }

  // The rows disappear only when marking is complete, and none is doomed after that.
  claim if succeeds and old @schedule.phase is :marking {
    @schedule.hides_rows() == (@marked.segment >= @end_segment)
  }

  claim if (old @schedule).hides_rows() {
    @schedule.hides_rows() and Segment.write_doomed never called
  }

  // One that has been canceled does nothing more.
  claim if old @schedule.phase is :canceled {
    @schedule == old @schedule and inventory == old inventory
  }

  // From then until their slots are released, exactly the same rows are hidden.
  claim if old @schedule.phase is :planning | :cleaning | :finished {
    have_same_rows(old inventory.segments, inventory.segments)
  }

  // Each step gets some work done, and is refused only if its allowance is too small for that.
  claim if succeeds and old @schedule.phase is not :finished | :canceled and are_tables_in_order() {
    @schedule.phase != old @schedule.phase
      or @marked.is_past(old @marked)
      or Schedule.finish_task called
      or has_made_headway(old @cleanup, @cleanup)
  }

  claim if fails TooFewPages {
    @allowance < 64 or any it in inventory.segments {
      @allowance < 2 * it.head.pages.size + it.doomed.pages.size + 31
    }
  }

  needed = pages_needed_now(inventory)
  if @allowance < needed { fail TooFewPages { needed } }

  if @schedule.phase is :marking | :cleaning { cache.refresh(@filter, pager.file) }
  pager.limit_to(@allowance)
  match @schedule.phase {
    :marking => @mark(cache.filter, edit inventory, edit pager)
    :planning => while @schedule.phase is :planning {
      @schedule.plan(@census.costs(@schedule.tasks.size, @allowance))
    }
    :cleaning => @clean(cache.filter, edit inventory, edit pager)
    :releasing => {
      slots.release(edit inventory.segments, @schedule, edit pager.space)
      @schedule.finish_releasing()
    }
    :finished | :canceled => {}
  }

  if @is_over() { @filter.release(edit pager.space) }
  @steps += 1
  @pages_spent += pager.meter.spent
}

// Whether the cleanup that's saved is further on than the last one that was, or than a new one.
spec fn has_made_headway(before: Cleanup?, saved: Cleanup?) -> Bool {
  saved is some(it) and it.has_made_headway(before?.position else Position {})
}

fn BulkDelete.clean(edit self, filter: Filter, edit inventory: Inventory, edit pager: Pager) {
  // A cleanup goes on from where the last step left it, or else starts at the first segment, by the
  // method that was planned.
  claim before Cleanup.advance(it) {
    it == old @cleanup
      or (it.position == Position {} and (old @schedule).tasks.get(it.run)?.method == it.method)
  }

  claim if succeeds and @cleanup is some(saved) and old @schedule.phase is :cleaning {
    last Cleanup.advance(it) returned false and it == saved
  }

  // It's recorded as done only when it has been through every segment.
  claim before Schedule.finish_task(_, at) {
    last Cleanup.advance(it) returned true and it.run == at
  }

  // The same rows stay hidden.
  claim have_same_rows(old inventory.segments, inventory.segments)
    and inventory.row_count == old inventory.row_count

  claim if succeeds
      and old @schedule.phase is :cleaning
      and has_whole_step(old pager, old inventory.segments) {
    Schedule.finish_task called or has_made_headway(old @cleanup, @cleanup)
  }

  while @schedule.phase is :cleaning {
    invariant Schedule.finish_task called
      or (identical(pager, old pager)
        and inventory == old inventory
        and @schedule == old @schedule
        and @cleanup == old @cleanup)
    invariant @cleanup is none or (@cleanup == old @cleanup and Cleanup.advance never called)

    var cleanup = @cleanup.take() else @next_cleanup(inventory)
    spent_before = pager.meter.spent
    is_complete = cleanup.advance(edit inventory, filter, edit pager)
    @schedule.charge_task(cleanup.run, pager.meter.spent - spent_before)
    if not is_complete {
      @cleanup = cleanup
      return
    }

    @schedule.finish_task(cleanup.run)
  }
}

fn BulkDelete.next_cleanup(self, inventory: Inventory) -> Cleanup {
  at = @schedule.next_task() else panic("cleaning ends with its last task")
  Cleanup.new(at, @schedule.tasks[at].method, inventory)
}
