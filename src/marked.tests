// A table with some doomed rows, for the tests of each method of cleaning.
import ./bitmap { Bitmap }
import ./block
import ./bucket { Bucket }
import ./fixtures { new_pager, restart, used_pages }
import ./input
import ./loading
import ./meter { Meter }
import ./page_file { Pager }
import ./plain { small_layout }
import ./segment { Segment, each_cell, table_run }
import ./visit { Position }
import ./wide

// This is a full segment, and part of another.
const row_count = 1400

pub type Pattern = nothing | one | three | scattered | stretch | nearly_all | everything

fn is_doomed(pattern: Pattern, row: Int) -> Bool {
  match pattern {
    :nothing => false
    :one => row == row_count - 1
    :three => row is 7 | 400 | 901
    :scattered => row % 3 == 0
    :stretch => 860 <= row < 1060
    :nearly_all => row % 100 != 64
    :everything => true
  }
}

pub data Marked { pager: Pager, segments: List<Segment> = [], position: Position = Position {} }

pub fn Marked.new(pattern: Pattern) -> Marked {
  var pager = new_pager(), segments = List<Segment>()
  text = List.filled_by(row_count, at => "/{at}\t{at * 7919 % 1000}\tuser{at % 2}\n").join("")
  _ = loading.load(
    input.of_text(text.bytes),
    small_layout,
    edit segments,
    false,
    pager.file,
    edit pager.space,
  )
  for number, edit segment in segments {
    var doomed = Bitmap.empty(segment.slot_count)
    for slot in 0..segment.slot_count {
      if is_doomed(pattern, 1024 * number + slot) { doomed.add(slot) }
    }

    segment.write_doomed(doomed, edit pager)
  }

  Marked { pager, segments }
}

// Returns the rows that a run's entries are for, in order. It also checks that no page is lost.
fn Marked.entries(self, run: Size) -> List<Int> {
  var found = List<Int>(), meter = Meter.unlimited(), pages = 0
  for number, segment in @segments {
    head = segment.read_head(@pager.file, edit meter)
    pages += head.leaf_pages().size + segment.head.pages.size + segment.doomed.pages.size
    each_cell(@pager.file, head.leaves(run), cell => if run == table_run {
      wide.each_bit(
        block.present(cell),
        bit => found.push(1024 * number + block.first_slot(cell) + bit),
      )
    } else {
      for slot in Bucket.new(cell).all_slots() { found.push(1024 * number + slot) }
    })
  }

  expect pages == used_pages(@pager)
  found
}

// Calls `advance` a step at a time until it returns true, for each pattern of doomed rows.
pub fn expect_survivors<E>(run: Size, advance: fn(edit Marked) -> Bool fails E) {
  pattern = each(Pattern.all)
  var marked = Marked.new(pattern)
  expected = marked.entries(run).filter(row => not is_doomed(pattern, row))
  for step in 0..100 {
    expect step < 99
    restart(edit marked.pager)
    marked.pager.limit_to(50)
    if advance(edit marked) { break }
  }

  expect marked.entries(run) == expected
}
