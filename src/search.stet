// Finds the rows of a segment that match a filter.
import ./bitmap { Bitmap }
import ./block { Reader, bit_for, has_slot, values_agree }
import ./filter { Filter }
import ./layout { Layout }
import ./leaf { Leaf, are_in_order, cell_starts }
import ./lookup { Answer, entries_agree, for_filter, has_entry, is_home }
import ./meter { Meter }
import ./page_file { PageFile }
import ./rows { Place }
import ./segment { Head, read_ahead, table_run }

part search_indexes, search_table

// A proof can't see what's in the file, so the claims about a search depend on this. It says that
// the head, and every page that has been read, agree about what's in one slot. `purge check` tests
// that for a whole database.
pub spec fn is_stored(place: Place, head: Head, layout: Layout) -> Bool {
  is_indexed(place, head, layout)
    and values_agree(place)
    and blocks_agree(place)
    and is_listed(place, head)
}

// Each index has the row's entry, in a leaf whose bounds include its key.
pub spec fn is_indexed(place: Place, head: Head, layout: Layout) -> Bool {
  entries_agree(place)
    and if place.row is some(row) {
      every index, column in layout.indexed {
        any home in head.run(index + 1) {
          is_home(home, row.value(column), layout.page_size) and has_entry(home, place.slot)
        }
      }
    } else {
      true
    }
}

spec fn is_listed(place: Place, head: Head) -> Bool {
  are_in_order(head.run(table_run))
    and (place.row is none or any home in head.run(table_run) { home.covers(place.slot) })
}

// The slot was in just that leaf of the table which covers it, or in none if it's free.
spec fn blocks_agree(place: Place) -> Bool {
  every Candidates.add_matches(_, summary, page) returned _ {
    is_in_page(page, place.slot) == (place.row is not none and summary.covers(place.slot))
  }
}

spec fn is_in_page(page: [u8], slot: Int) -> Bool {
  any start in cell_starts(page) { has_slot(page[start..], slot) }
}

// The slots that match, of those before `next`. It's none if the search got to the end.
pub data Matches { slots: Bitmap, next: Size? }

pub spec fn Matches.reach(self, slot: Int) -> Bool {
  if @next is some(next) { slot < next } else { true }
}

// Finds which of the slots match, as far as it can while leaving the meter one page.
pub fn matches(
  filter: Filter,
  take slots: Bitmap,
  head: Head,
  layout: Layout,
  file: PageFile,
  edit meter: Meter,
) -> Matches {
  // It keeps to the slots that it was given, whatever the pages hold.
  claim if succeeds {
    every slot: Size { slots.contains(slot) or not result.slots.contains(slot) }
  }

  // Each slot that it finds has a row that meets the conditions, even if the row wasn't read.
  claim if succeeds {
    every place: Place {
      if is_stored(place, head, layout) and result.slots.contains(place.slot) {
        filter.chooses(place)
      }
    }
  }

  // It misses no such row.
  claim if succeeds {
    every place: Place {
      if is_stored(place, head, layout)
          and slots.contains(place.slot)
          and filter.chooses(place)
          and result.reach(place.slot) {
        result.slots.contains(place.slot)
      }
    }
  }

  // With a few pages to spare, it gets past at least one slot.
  claim if succeeds
      and (old meter).room() >= spare_pages
      and are_in_order(head.run(table_run))
      and result.next is some(next) {
    any slot in 0..next { slots.contains(slot) }
  }

  spec wanted = slots
  var (candidates, leaves) = narrow(filter, slots, head, layout, file, edit meter)
  var found = candidates.take_settled()
  leaves.retain(it => candidates.count_in(it) > 0)
  prove if leaves.size > 0 {
    any slot in 0..leaves[0].end_slot { wanted.contains(slot) }
  }

  prove if are_in_order(head.run(table_run)) {
    every at in 1..leaves.size { leaves[0].end_slot <= leaves[at].first_slot }
  }

  later_leaves = leaves.split_off(min(leaves.size, meter.room() - 1))
  meter.spend(leaves.size)
  candidates.add_all_matches(leaves, filter, layout, file, edit found)
  Matches { slots: found, next: later_leaves.first()?.first_slot }
}
