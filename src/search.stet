// Finds the rows of a segment that match a filter.
import ./bitmap { Bitmap }
import ./block { Reader, bit_for, has_slot, values_agree }
import ./filter { Filter }
import ./layout { Layout }
import ./leaf { Leaf, are_in_order, cell_starts }
import ./lookup { Answer, entries_agree, for_filter, has_entry, is_home }
import ./meter { Meter }
import ./page_file { PageFile }
import ./rows { Place }
import ./segment { Head, read_ahead, table_run }

// A proof can't see what's in the file, so the claims about a search depend on this. It says that
// the head, and every page that has been read, agree about what's in one slot. `purge check` tests
// that for a whole database.
pub spec fn is_stored(place: Place, head: Head, layout: Layout) -> Bool {
  is_indexed(place, head, layout)
    and values_agree(place)
    and blocks_agree(place)
    and is_listed(place, head)
}

// Each index has the row's entry, in a leaf whose bounds include its key.
pub spec fn is_indexed(place: Place, head: Head, layout: Layout) -> Bool {
  entries_agree(place)
    and if place.row is some(row) {
      every index, column in layout.indexed {
        any home in head.run(index + 1) {
          is_home(home, row.value(column), layout.page_size) and has_entry(home, place.slot)
        }
      }
    } else {
      true
    }
}

spec fn is_listed(place: Place, head: Head) -> Bool {
  are_in_order(head.run(table_run))
    and (place.row is none or any home in head.run(table_run) { home.covers(place.slot) })
}

// The slot was in just that leaf of the table which covers it, or in none if it's free.
spec fn blocks_agree(place: Place) -> Bool {
  every Candidates.add_matches(_, summary, page) returned _ {
    is_in_page(page, place.slot) == (place.row is not none and summary.covers(place.slot))
  }
}

spec fn is_in_page(page: [u8], slot: Int) -> Bool {
  any start in cell_starts(page) { has_slot(page[start..], slot) }
}

// What the indexes say about a segment's slots. Those that are in neither set don't match.
pub data Candidates {
  in_range: Bitmap,  // These match if they meet the conditions in `untested`.
  untested: Filter,
  doubtful: Bitmap,  // These have to be tested in full, and may not even have a row.
}

pub spec fn Candidates.has(self, slot: Int) -> Bool {
  @in_range.contains(slot) or @doubtful.contains(slot)
}

// The conditions that won't be tested on the place's row are ones that it meets.
pub spec fn Candidates.is_right_about(self, place: Place, filter: Filter) -> Bool {
  not @in_range.contains(place.slot)
    or (place.row is some(row) and @untested.is_met_by(row) == filter.is_met_by(row))
}

// `chosen` has each of the leaves that covers one of the slots, and keeps them in order.
pub spec fn lists_all(chosen: [Leaf], leaves: [Leaf], slots: Bitmap) -> Bool {
  (are_in_order(chosen) or not are_in_order(leaves)) and every it in leaves {
    every slot in it.first_slot..it.end_slot { chosen.has(it) or not slots.contains(slot) }
  }
}

pub spec fn Candidates.are_all_in(self, chosen: [Leaf], leaves: [Leaf]) -> Bool {
  lists_all(chosen, leaves, @in_range) and lists_all(chosen, leaves, @doubtful)
}

pub fn leaves_with(leaves: [Leaf], slots: Bitmap) -> List<Leaf> {
  claim lists_all(result, leaves, slots)

  leaves.filter(it => slots.count_in(it.first_slot, it.end_slot) > 0)
}

// The indexes leave this much of a step's allowance, so that it can get on with the table.
pub const spare_pages = 8

// Narrows down the slots, and returns them with the table's leaves that have any. It uses each
// index that has fewer leaves to read than the table has, narrowest first, unless that would take
// too much of the allowance.
pub fn narrow(
  filter: Filter,
  take slots: Bitmap,
  head: Head,
  layout: Layout,
  file: PageFile,
  edit meter: Meter,
) -> (Candidates, List<Leaf>) {
  claim if succeeds {
    every slot: Size { slots.contains(slot) or not result.0.has(slot) }
  }

  claim if succeeds { meter.room() >= min((old meter).room(), spare_pages) }
  claim if succeeds { result.0.are_all_in(result.1, head.run(table_run)) }
  claim if succeeds {
    every place: Place {
      if is_indexed(place, head, layout) {
        result.0.is_right_about(place, filter)
          and (result.0.has(place.slot)
            or not slots.contains(place.slot)
            or not filter.chooses(place))
      }
    }
  }

  spec wanted = slots
  var in_range = slots.emptied(), untested = filter
  var table_leaves = head.leaves(table_run), is_first = true
  for lookup in for_filter(filter, head, layout) {
    invariant every slot: Size {
      (wanted.contains(slot) or not slots.contains(slot))
        and (slots.contains(slot) or not in_range.contains(slot))
    }

    invariant meter.room() >= min((old meter).room(), spare_pages)
    invariant lists_all(table_leaves, head.run(table_run), slots)
    invariant if is_first { untested == filter }
    invariant every it in untested.conditions { filter.conditions.has(it) }
    invariant every place: Place {
      if is_indexed(place, head, layout) and in_range.contains(place.slot) {
        place.row is some(row) and untested.is_met_by(row) == filter.is_met_by(row)
      }
    }

    invariant every place: Place {
      if is_indexed(place, head, layout) and wanted.contains(place.slot) and filter.chooses(place) {
        slots.contains(place.slot)
      }
    }

    cost = lookup.leaves.size
    if cost >= table_leaves.size
        or meter.allowance < 4 * cost
        or not meter.has_room(cost + spare_pages) {
      break
    }

    meter.spend(cost)
    var Answer { certain, possible } = lookup.search(slots, file)
    possible.add_all(certain)
    slots.retain_all(possible)
    certain.retain_all(if is_first { slots } else { in_range })
    in_range = certain
    untested = untested.apart_from_range(lookup.column)
    table_leaves = leaves_with(table_leaves, slots)
    is_first = false
  }

  if is_first { table_leaves = leaves_with(table_leaves, slots) }
  slots.remove_all(in_range)
  (Candidates { in_range, untested, doubtful: slots }, table_leaves)
}

// The slots that match, of those before `next`. It's none if the search got to the end.
pub data Matches { slots: Bitmap, next: Size? }

pub spec fn Matches.reach(self, slot: Int) -> Bool {
  if @next is some(next) { slot < next } else { true }
}

// Finds which of the slots match, as far as it can while leaving the meter one page.
pub fn matches(
  filter: Filter,
  take slots: Bitmap,
  head: Head,
  layout: Layout,
  file: PageFile,
  edit meter: Meter,
) -> Matches {
  // It keeps to the slots that it was given, whatever the pages hold.
  claim if succeeds {
    every slot: Size { slots.contains(slot) or not result.slots.contains(slot) }
  }

  // Each slot that it finds has a row that meets the conditions, even if the row wasn't read.
  claim if succeeds {
    every place: Place {
      if is_stored(place, head, layout) and result.slots.contains(place.slot) {
        filter.chooses(place)
      }
    }
  }

  // It misses no such row.
  claim if succeeds {
    every place: Place {
      if is_stored(place, head, layout)
          and slots.contains(place.slot)
          and filter.chooses(place)
          and result.reach(place.slot) {
        result.slots.contains(place.slot)
      }
    }
  }

  // With a few pages to spare, it gets past at least one slot.
  claim if succeeds
      and (old meter).room() >= spare_pages
      and are_in_order(head.run(table_run))
      and result.next is some(next) {
    any slot in 0..next { slots.contains(slot) }
  }

  spec wanted = slots
  var (candidates, leaves) = narrow(filter, slots, head, layout, file, edit meter)
  var found = candidates.take_settled()
  leaves.retain(it => candidates.count_in(it) > 0)
  prove if leaves.size > 0 {
    any slot in 0..leaves[0].end_slot { wanted.contains(slot) }
  }

  prove if are_in_order(head.run(table_run)) {
    every at in 1..leaves.size { leaves[0].end_slot <= leaves[at].first_slot }
  }

  later_leaves = leaves.split_off(min(leaves.size, meter.room() - 1))
  meter.spend(leaves.size)
  candidates.add_all_matches(leaves, filter, layout, file, edit found)
  Matches { slots: found, next: later_leaves.first()?.first_slot }
}

fn Candidates.add_all_matches(
  self,
  leaves: [Leaf],
  filter: Filter,
  layout: Layout,
  file: PageFile,
  edit found: Bitmap,
) {
  claim @adds_only_matches(old found, found, filter)
  claim if succeeds {
    every place: Place {
      every home in leaves {
        if @should_find(place, filter) and home.covers(place.slot) { found.contains(place.slot) }
      }
    }
  }

  var reader = Reader.new(layout.columns), buffer = List<u8>()
  for at, summary in leaves {
    start = read_ahead(file, leaves, at, edit buffer)
    @add_matches(summary, buffer[start..], filter, edit reader, edit found)
  }
}

spec fn Candidates.should_find(self, place: Place, filter: Filter) -> Bool {
  values_agree(place)
    and blocks_agree(place)
    and @is_right_about(place, filter)
    and @has(place.slot)
    and filter.chooses(place)
}

spec fn Candidates.adds_only_matches(self, before: Bitmap, now: Bitmap, filter: Filter) -> Bool {
  (every slot: Size {
    if before.contains(slot) { now.contains(slot) } else { @has(slot) or not now.contains(slot) }
  })
    and every place: Place {
      if values_agree(place)
          and blocks_agree(place)
          and @is_right_about(place, filter)
          and now.contains(place.slot) {
        before.contains(place.slot) or filter.chooses(place)
      }
    }
}

fn Candidates.add_matches(
  self,
  _summary: Leaf,
  page: [u8],
  filter: Filter,
  edit reader: Reader,
  edit found: Bitmap,
) {
  claim every slot: Size {
    if (old found).contains(slot) {
      found.contains(slot)
    } else {
      @has(slot) or not found.contains(slot)
    }
  }

  claim every place: Place {
    if @can_judge(place, page, filter) and found.contains(place.slot) {
      (old found).contains(place.slot) or filter.chooses(place)
    }
  }

  claim every place: Place {
    if @can_judge(place, page, filter)
        and is_in_page(page, place.slot)
        and @has(place.slot)
        and filter.chooses(place) {
      found.contains(place.slot)
    }
  }

  for start in leaf.cells(page) {
    invariant every it in _rest.remaining() { cell_starts(page).has(it) }
    invariant every slot: Size {
      if (old found).contains(slot) {
        found.contains(slot)
      } else {
        @has(slot) or not found.contains(slot)
      }
    }

    invariant every place: Place {
      if @can_judge(place, page, filter) and found.contains(place.slot) {
        (old found).contains(place.slot) or filter.chooses(place)
      }
    }

    invariant every place: Place {
      every it in cell_starts(page) {
        if @can_judge(place, page, filter)
            and has_slot(page[it..], place.slot)
            and @has(place.slot)
            and filter.chooses(place) {
          found.contains(place.slot) or _rest.remaining().has(it)
        }
      }
    }

    cell = page[start..]
    found.add_bits(block.first_slot(cell), @matches_in(cell, filter, edit reader))
  }
}

spec fn Candidates.can_judge(self, place: Place, page: [u8], filter: Filter) -> Bool {
  values_agree(place)
    and @is_right_about(place, filter)
    and (place.row is not none or not is_in_page(page, place.slot))
}

// Removes and returns the slots that are known to match without reading their rows.
fn Candidates.take_settled(edit self) -> Bitmap {
  nothing = @in_range.emptied()
  if @untested.conditions.is_empty() { replace(edit @in_range, nothing) } else { nothing }
}

pub fn Candidates.count_in(self, leaf: Leaf) -> Int {
  claim (result > 0) == any slot in leaf.first_slot..leaf.end_slot { @has(slot) }

  @doubtful.count_in(leaf.first_slot, leaf.end_slot)
    + @in_range.count_in(leaf.first_slot, leaf.end_slot)
}

// Returns the rows of a block that match.
pub inline fn Candidates.matches_in(self, cell: [u8], filter: Filter, edit reader: Reader) -> u64 {
  claim every slot: Size { @has(slot) or not has_bit(result, bit_for(cell, slot)) }
  claim every place: Place {
    if values_agree(place)
        and @is_right_about(place, filter)
        and (place.row is not none or not has_slot(cell, place.slot))
        and has_bit(result, bit_for(cell, place.slot)) {
      filter.chooses(place)
    }
  }

  claim every place: Place {
    if values_agree(place)
        and @is_right_about(place, filter)
        and has_slot(cell, place.slot)
        and @has(place.slot)
        and filter.chooses(place) {
      has_bit(result, bit_for(cell, place.slot))
    }
  }

  var in_range = @in_range.bits_from(block.first_slot(cell))
  var doubtful = @doubtful.bits_from(block.first_slot(cell))
  if not @untested.conditions.is_empty() { in_range = reader.matching(cell, in_range, @untested) }
  if doubtful != 0 { doubtful = reader.matching(cell, doubtful, filter) }
  in_range | doubtful
}
