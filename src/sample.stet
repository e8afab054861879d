// Reads a few of a segment's doomed rows, to see how their keys are spread over an index's leaves.
//
// Files in one folder tend to share an owner and an age, so a handful of doomed rows may well be in
// one leaf of an index, where scattered keys would each be in their own.
import ./bitmap { Bitmap }
import ./block { Reader }
import ./bucket
import ./estimates { distinct_pages }
import ./layout { Layout }
import ./leaf { Leaf, leaves_for }
import ./page_file { Pager }

const max_leaves = 3
const rows_per_leaf = 32

// It has the pages of some of the table's leaves that have doomed rows, and some slots in those.
pub type Sample { pages: List<u8> = [], read: Size, unread: Size, slots: Bitmap }

// Returns none if the step has no room left for one.
pub fn Sample.take(table_leaves: [Leaf], doomed: Bitmap, edit pager: Pager) -> Sample? {
  count = min(min(table_leaves.size, max_leaves), pager.meter.room())
  if count == 0 { return none }
  var sample = Sample { read: count, unread: table_leaves.size - count, slots: doomed.emptied() }
  chosen = spread_out(table_leaves, count)
  for it in chosen {
    slots = List
      .filled_by(it.end_slot - it.first_slot, at => it.first_slot + at)
      .into_filtered(slot => doomed.has(slot))
    for slot in spread_out(slots, min(slots.size, rows_per_leaf)) { sample.slots.add(slot) }
  }

  pager.meter.spend(count)
  pager.file.read(chosen.map(it => it.link()), edit sample.pages)
  sample
}

fn spread_out<T: Copy + Owned>(items: [T], count: Size) -> List<T> {
  List.filled_by(count, at => items[(2 * at + 1) * items.size / (2 * count)])
}

// Estimates how many of an index's leaves have a doomed entry, of the `in_reach` that could.
pub fn Sample.leaves_hit(self, run: Size, leaves: [Leaf], in_reach: Int, layout: Layout) -> F64 {
  var reader = Reader.new(layout.columns), hits = List.filled(leaves.size, 0)
  for at in 0..@read {
    var is_hit = List.filled(leaves.size, false)
    leaf.each_cell(@pages[at * layout.page_size..], cell => {
      wanted = @slots.bits_from(block.first_slot(cell))
      reader.each_value(cell, wanted, layout.column_of(run), (_, value) => {
        (first, end) = leaves_for(bucket.key_of(value, layout.page_size), leaves)
        is_hit[first..end].fill(true)
      })
    })

    for place, edit count in hits { count += Int(is_hit[place]) }
  }

  // The unread pages should lead to new leaves about as often as a page that was read led to one
  // that no other did (Good and Turing's estimate).
  seen = hits.count(count => count > 0)
  novelties = F64(hits.count(count => count == 1) * @unread) / F64(@read)
  F64(seen) + distinct_pages(novelties, F64(in_reach - seen))
}
