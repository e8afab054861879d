// A set of slots, as a bitmap in a tree. Each entry is a word of 64 slots, and none is empty.
import bytes { Bytes }
import ./pager { Pager }
import ./rows { Slot }
import ./tree { Cursor, Tree }

pub type SlotSet { pub readonly tree: Tree = Tree.new(), pub readonly size: Size = 0 }

pub SlotSet is Bytes

pub fn SlotSet.new() -> SlotSet { SlotSet {} }

// A word's key is its first slot.
fn word_key(slot: Slot) -> [u8; 8] { rows.slot_key(slot - slot % 64) }

fn bit(slot: Slot) -> u64 { u64(1) << (slot % 64) }

fn SlotSet.word(self, edit pager: Pager, slot: Slot) -> u64 {
  word = @tree.get(edit pager, word_key(slot)) else return 0
  word.load_le64(0)
}

fn SlotSet.change_word(edit self, edit pager: Pager, slot: Slot, change: fn(u64) -> u64) {
  before = @word(edit pager, slot)
  after = change(before)
  @size += after.count_ones() - before.count_ones()
  if after == 0 {
    @tree.remove(edit pager, word_key(slot))
  } else {
    @tree.put(edit pager, word_key(slot), after.le_bytes())
  }
}

// Costs the tree's `read_cost`.
pub fn SlotSet.has(self, edit pager: Pager, slot: Slot) -> Bool {
  (@word(edit pager, slot) & bit(slot)) != 0
}

// Costs the tree's `write_cost`.
pub fn SlotSet.add(edit self, edit pager: Pager, slot: Slot) {
  @change_word(edit pager, slot, word => word | bit(slot))
}

// Removes and returns the lowest `count` slots, or all of them if there are fewer.
pub fn SlotSet.take_lowest(edit self, edit pager: Pager, count: Size) -> List<Slot> {
  var slots = List<Slot>()
  while slots.size < count and @size > 0 {
    first = rows.slot_of(@tree.seek(edit pager, []).key())
    @change_word(edit pager, first, word => {
      var left = word
      while left != 0 and slots.size < count {
        slots.push(first + left.trailing_zeros())
        left &= left - 1
      }

      left
    })
  }

  slots
}

// Moves slots to `other` while the pager has room. Returns true once they've all gone.
pub fn SlotSet.move_to(edit self, edit other: SlotSet, edit pager: Pager) -> Bool {
  while @size > 0 {
    if not pager.has_room(@tree.write_cost() + other.tree.write_cost()) { return false }
    cursor = @tree.seek(edit pager, [])
    first = rows.slot_of(cursor.key())
    other.change_word(edit pager, first, word => word | cursor.value().load_le64(0))
    @change_word(edit pager, first, _ => 0)
    pager.trim_cache()
  }

  true
}

// Reads a set that isn't changing, at slots that never go down. Making one costs the tree's
// `read_cost`, and each call costs twice that.
pub type SlotReader { tree: Tree, cursor: Cursor }

pub fn SlotSet.reader(self, edit pager: Pager, first: Slot) -> SlotReader {
  SlotReader { tree: @tree, cursor: @tree.seek(edit pager, word_key(first)) }
}

// Returns the rest of the slot's word, with that slot as its lowest bit.
fn SlotReader.bits_from(edit self, edit pager: Pager, slot: Slot) -> u64 {
  @cursor.skip_to(@tree, edit pager, word_key(slot))
  if @cursor.is_done() or @cursor.key() != word_key(slot) { return 0 }
  @cursor.value().load_le64(0) >> (slot % 64)
}

// Returns the first member that's `slot` or later.
pub fn SlotReader.next_member(edit self, edit pager: Pager, slot: Slot) -> Slot? {
  bits = @bits_from(edit pager, slot)
  if bits != 0 { return slot + bits.trailing_zeros() }
  @cursor.skip_to(@tree, edit pager, word_key(slot + 64))
  if @cursor.is_done() { return none }
  rows.slot_of(@cursor.key()) + @cursor.value().load_le64(0).trailing_zeros()
}

// Counts the consecutive members that begin at `slot`, but no further than the end of its word.
pub fn SlotReader.members_ahead(edit self, edit pager: Pager, slot: Slot) -> Int {
  (~@bits_from(edit pager, slot)).trailing_zeros()
}
