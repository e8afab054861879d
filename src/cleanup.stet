// Clears the doomed rows out of one index, or out of the table, by one method.
//
// | Method     | In each segment that has doomed rows                                      |
// |------------|---------------------------------------------------------------------------|
// | individual | reads those rows, and for each one looks up its entry and removes it      |
// | sweep      | removes their entries in sorted order, coming to each leaf just once      |
// | rebuild    | packs the survivors' entries into new leaves, and drops all the old ones  |
import bytes { Bytes }
import ./allowance { has_whole_step }
import ./filter { Filter }
import ./inventory { Inventory }
import ./page_file { Pager }
import ./pass { Pass }
import ./removal
import ./segment { Segment, have_same_rows, table_run }
import ./visit { Position, has_cleaned }

pub type Method = individual | sweep | rebuild

pub Method is Bytes

pub data Cleanup {
  run: Size,
  method: Method,
  position: Position = Position {},
  segment_count: Size,  // This and `segments_left` count only those that have doomed rows.
  segments_left: Size,
}

fn with_doomed(segments: [Segment]) -> Size { segments.count(it => it.doomed_count > 0) }

pub fn Cleanup.new(run: Size, method: Method, inventory: Inventory) -> Cleanup {
  count = with_doomed(inventory.segments)
  Cleanup { run, method, segment_count: count, segments_left: count }
}

// A refill leaves a segment nothing to clean, and a place in that one would be wrong for the next.
pub fn Cleanup.follow_load(edit self, segments: [Segment]) {
  claim @goes_on_from(old self, segments)

  if segments[@position.segment].doomed_count == 0 {
    @position = Position { segment: @position.segment }
  }
}

// Whether it's where it was, or at the start of that segment if it's no longer one to clean.
pub spec fn Cleanup.goes_on_from(self, was: Cleanup, segments: [Segment]) -> Bool {
  if segments.get(was.position.segment)?.doomed_count == 0 {
    self == Cleanup { ..was, position: Position { segment: was.position.segment } }
  } else {
    self == was
  }
}

// Returns the part of the cleanup's estimated cost that's still to come. That's the share of the
// segments that are left, and within the current one it goes by what has been spent.
pub fn Cleanup.pages_left(self, estimate: Size, spent: Size) -> Int {
  least = (estimate * (@segments_left - 1)).ceil_div(@segment_count)
  (estimate - spent).clamp(least, (estimate * @segments_left).ceil_div(@segment_count))
}

// A pass that drops the leaves that it comes to gets on without changing its position.
pub spec fn Cleanup.has_made_headway(self, from: Position) -> Bool {
  if @method is :individual and @run != table_run {
    removal.has_made_headway(from, @position)
  } else {
    pass.has_made_headway()
  }
}

// Works while the pager has room, and returns true once the cleanup is complete.
pub fn Cleanup.advance(
  edit self,
  edit inventory: Inventory,
  filter: Filter,
  edit pager: Pager,
) -> Bool {
  claim @run == old @run and @method == old @method
  claim have_same_rows(old inventory.segments, inventory.segments)
  claim if succeeds {
    has_cleaned(inventory.segments, old @position, @position, @run, result)
  }

  claim if succeeds and has_whole_step(old pager, old inventory.segments) {
    result or @has_made_headway(old @position)
  }

  // The table's doomed rows are in its own order, so removing them one at a time is a sweep.
  is_complete = if @method is :individual and @run != table_run {
    removal.advance(@run, inventory.layout, edit inventory.segments, edit @position, edit pager)
  } else {
    one_pass = Pass { run: @run, is_rebuild: @method is :rebuild, filter, layout: inventory.layout }
    one_pass.advance(edit inventory.segments, edit @position, edit pager)
  }

  @segments_left = with_doomed(inventory.segments[@position.segment..])
  is_complete
}
