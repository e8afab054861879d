// What a query or a change can do with an open database.
import io
import ./deletion { BulkDelete, are_unmarked }
import ./filter { Filter }
import ./input { Input }
import ./inventory { Inventory }
import ./loading
import ./old_format { OldCatalog }
import ./page_file { Pager }
import ./query { Query }
import ./saved_filter { FilterCache }
import ./slots

pub data Database {
  pager: Pager,
  inventory: Inventory,
  deletion: BulkDelete? = none,  // the latest one, which may be over
  deletes_begun: Size = 0,  // This is the latest one's number.
  canceled_deletes: List<Size> = [],  // by number, for any command that was running one
  old: OldCatalog? = none,  // Until it's converted, this has the rows, and there are no segments.
}

pub data DeleteUnderWay {}

pub table CancelError | message: Str {
  no_delete           | "no delete is under way"
  too_late            | "it's too late to cancel: the rows have disappeared, and resume finishes the cleanup"
}

pub fn Database.is_deleting(self) -> Bool { @deletion?.is_over() == false }

pub fn Database.hides_doomed(self) -> Bool { @deletion?.schedule.hides_rows() == true }

pub fn Database.free_slots(self) -> Int {
  @old?.inventory.slots.free.size else slots.free_count(@inventory.segments)
}

// Returns how many rows it added.
pub fn Database.load(edit self, input: Input) -> Size {
  // It releases no slot, and puts no row in a segment that has hidden slots.
  claim loading.keeps_doomed(
    old @inventory.segments,
    @inventory.segments,
    (old self).hides_doomed(),
  )

  // A delete stays at the same stage, and the rows that are loaded aren't its to take.
  claim (@deletion is none) == (old @deletion is none)
  claim if @deletion is some(now) and old @deletion is some(was) {
    now.is_same_delete(was)
      and now.spares_new_rows(was, old @inventory.segments, @inventory.segments)
  }

  (before, hides_doomed) = (@inventory.segments, @hides_doomed())
  count = loading.load(
    input,
    @inventory.layout,
    edit @inventory.segments,
    hides_doomed,
    @pager.file,
    edit @pager.space,
  )
  if edit @deletion is some(deletion) { deletion.follow_load(before, @inventory.segments) }
  @inventory.row_count += count
  count
}

fn Database.query(self, filter: Filter) -> Query {
  // A query skips the doomed rows from the moment that marking is complete, and not before.
  claim result.hides_doomed
    == (@deletion is some(it) and it.schedule.phase is not :marking | :canceled)
  claim result.segments == @inventory.segments and result.filter == filter

  Query {
    filter,
    layout: @inventory.layout,
    segments: @inventory.segments,
    hides_doomed: @hides_doomed(),
    file: @pager.file,
  }
}

pub fn Database.count(self, filter: Filter) -> Int {
  if @old is some(old) { return old.count(@pager.file, row => filter.matches(row)) }
  @query(filter).count()
}

pub fn Database.print(self, filter: Filter, write: concurrent fn([u8]) fails io.Error) {
  if @old is some(old) { return old.print(@pager.file, filter, write) }
  @query(filter).print(write)
}

pub fn Database.begin_delete(edit self, filter: Filter, allowance: Size) {
  // Its limit is the end of the segments that there are now, and it never replaces a running
  // delete.
  claim if succeeds {
    @deletion is some(it)
      and filter.is_written_as(it.filter.conditions)
      and it.end_segment == @inventory.segments.size
  }

  claim if (old self).is_deleting() { fails DeleteUnderWay and identical(@deletion, old @deletion) }

  if @is_deleting() { fail DeleteUnderWay {} }
  @deletion = BulkDelete.new(@inventory, filter, allowance, edit @pager)
  @deletes_begun += 1
}

pub fn Database.cancel_delete(edit self) {
  // It succeeds just while a delete is marking, so rows that have disappeared never come back.
  claim succeeds == ((old @deletion)?.schedule.phase == :marking)
  claim if fails {
    @inventory == old @inventory and identical(@deletion, old @deletion)
  }

  // Every row stays, and none is left doomed for a later delete to take.
  claim if succeeds {
    are_unmarked(old @inventory.segments, @inventory.segments)
      and @inventory.row_count == old @inventory.row_count
      and not @hides_doomed()
      and not @is_deleting()
  }

  claim @canceled_deletes == old @canceled_deletes + if succeeds { [@deletes_begun] } else { [] }

  edit deletion = @deletion else fail CancelError.no_delete
  if deletion.is_over() { fail CancelError.no_delete }
  if deletion.schedule.hides_rows() { fail CancelError.too_late }
  deletion.cancel(edit @inventory.segments, edit @pager.space)
  @canceled_deletes.push(@deletes_begun)
}

pub fn Database.set_allowance(edit self, allowance: Size) {
  if edit @deletion is some(deletion) { deletion.set_allowance(@inventory, allowance) }
}

// Does nothing unless a delete is under way.
pub fn Database.step(edit self, edit cache: FilterCache) {
  if edit @deletion is some(deletion) and not deletion.is_over() {
    deletion.step(edit cache, edit @inventory, edit @pager)
  }
}
