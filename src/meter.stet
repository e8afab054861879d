// Counts the pages that are read and written, against an allowance.

pub type Meter { pub readonly allowance: Size, pub readonly spent: Size = 0 }
  claim @spent <= @allowance

pub fn Meter.new(allowance: Size) -> Meter { Meter { allowance } }

pub fn Meter.unlimited() -> Meter { Meter.new(1 << 56) }

pub fn Meter.room(self) -> Int { @allowance - @spent }

pub fn Meter.has_room(self, pages: Int) -> Bool { pages <= @room() }

// Work asks `has_room` for its worst case before it starts, so only a bug can overspend. The step
// then ends without committing anything.
pub fn Meter.spend(edit self, pages: Size) {
  if not @has_room(pages) { panic("a step went over its page allowance") }
  @spent += pages
}

test "room runs out" {
  var meter = Meter.new(2)
  meter.spend(1)
  expect meter.has_room(1) and not meter.has_room(2)
}
