import system { FakeDisk }
import ./fixtures { restart, small_pager, used_pages }

with Fs, Disk, FileInfo, FileControl = FakeDisk.new()

fn set_of(edit pager: Pager, slots: [Slot]) -> SlotSet {
  var set = SlotSet.new()
  for slot in slots { set.add(edit pager, slot) }
  set
}

test "a set gives back its slots in order" (numbers: List<u16>) {
  slots: List<Slot> = numbers.map(number => Int(number)) + [63, 64, 127]
  var pager = small_pager()
  var set = set_of(edit pager, slots)
  expected = Set.of(slots).keys().sorted()
  expect set.size == expected.size
  for slot in 0..200 { expect set.has(edit pager, slot) == slots.has(slot) }

  var reader = set.reader(edit pager, 0), found = List<Slot>(), next = 0
  while reader.next_member(edit pager, next) is some(slot) {
    found.push(slot)
    next = slot + 1
  }

  expect found == expected
  expect set.take_lowest(edit pager, 2) == expected[..2]
  expect set.take_lowest(edit pager, 100_000) == expected[2..] and used_pages(pager) == 0
}

test "consecutive members are counted a word at a time" {
  var pager = small_pager()
  set = set_of(edit pager, List.filled_by(140, at => at + 10))
  var reader = set.reader(edit pager, 0)
  expect [9, 10, 64, 128, 150, 500].map(slot => reader.members_ahead(edit pager, slot))
    == [0, 54, 64, 22, 0, 0]
}

test "slots move to another set over several steps" {
  var pager = small_pager()
  var source = set_of(edit pager, List.filled_by(300, at => at * 50))
  var target = set_of(edit pager, [1, 20_001]), steps = 0
  loop {
    restart(edit pager)
    pager.limit_to(24)
    steps += 1
    if source.move_to(edit target, edit pager) { break }
  }

  restart(edit pager)
  expect steps > 1 and source.size == 0 and target.size == 302
  expect target.take_lowest(edit pager, 3) == [0, 1, 50]
}
