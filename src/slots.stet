// Gives out slots for new rows, and takes back those of deleted rows.
import bytes { Bytes }
import ./pager { Pager }
import ./rows { Slot }
import ./schedule { Schedule }
import ./slot_set { SlotSet }

pub type Slots {
  pub readonly next_new: Slot = 0,  // No row has ever had this slot, or a later one.
  pub readonly free: SlotSet = SlotSet.new(),
}

pub Slots is Bytes

pub fn Slots.new() -> Slots { Slots {} }

pub fn Slots.allocate(edit self, edit pager: Pager, count: Size, may_reuse: Bool) -> List<Slot> {
  var slots = if may_reuse { @free.take_lowest(edit pager, count) } else { [] }
  while slots.size < count {
    slots.push(@next_new)
    @next_new += 1
  }

  slots
}

// This is the only way for a slot to become free. It works while the pager has room, and returns
// true once `doomed` is empty.
pub fn Slots.release(
  edit self,
  edit doomed: SlotSet,
  schedule: Schedule,
  edit pager: Pager,
) -> Bool {
  // The table and every index have been cleaned, so nothing points to these slots.
  proved require schedule.tasks.size == schedule.index_count + 1
  proved require schedule.tasks.all(task => task.is_done)

  doomed.move_to(edit @free, edit pager)
}
