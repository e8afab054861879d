// The first half of a search, which narrows down a segment's slots by its indexes.
part of search

// What the indexes say about a segment's slots. Those that are in neither set don't match.
pub data Candidates {
  in_range: Bitmap,  // These match if they meet the conditions in `untested`.
  untested: Filter,
  doubtful: Bitmap,  // These have to be tested in full, and may not even have a row.
}

pub spec fn Candidates.has(self, slot: Int) -> Bool {
  @in_range.contains(slot) or @doubtful.contains(slot)
}

// The conditions that won't be tested on the place's row are ones that it meets.
pub spec fn Candidates.is_right_about(self, place: Place, filter: Filter) -> Bool {
  not @in_range.contains(place.slot)
    or (place.row is some(row) and @untested.is_met_by(row) == filter.is_met_by(row))
}

// `chosen` has each of the leaves that covers one of the slots, and keeps them in order.
pub spec fn lists_all(chosen: [Leaf], leaves: [Leaf], slots: Bitmap) -> Bool {
  (are_in_order(chosen) or not are_in_order(leaves)) and every it in leaves {
    every slot in it.first_slot..it.end_slot { chosen.has(it) or not slots.contains(slot) }
  }
}

pub spec fn Candidates.are_all_in(self, chosen: [Leaf], leaves: [Leaf]) -> Bool {
  lists_all(chosen, leaves, @in_range) and lists_all(chosen, leaves, @doubtful)
}

pub fn leaves_with(leaves: [Leaf], slots: Bitmap) -> List<Leaf> {
  claim lists_all(result, leaves, slots)

  leaves.filter(it => slots.count_in(it.first_slot, it.end_slot) > 0)
}

// The indexes leave this much of a step's allowance, so that it can get on with the table.
pub const spare_pages = 8

// Narrows down the slots, and returns them with the table's leaves that have any. It uses each
// index that has fewer leaves to read than the table has, narrowest first, unless that would take
// too much of the allowance.
pub fn narrow(
  filter: Filter,
  take slots: Bitmap,
  head: Head,
  layout: Layout,
  file: PageFile,
  edit meter: Meter,
) -> (Candidates, List<Leaf>) {
  claim if succeeds {
    every slot: Size { slots.contains(slot) or not result.0.has(slot) }
  }

  claim if succeeds { meter.room() >= min((old meter).room(), spare_pages) }
  claim if succeeds { result.0.are_all_in(result.1, head.run(table_run)) }
  claim if succeeds {
    every place: Place {
      if is_indexed(place, head, layout) {
        result.0.is_right_about(place, filter)
          and (result.0.has(place.slot)
            or not slots.contains(place.slot)
            or not filter.chooses(place))
      }
    }
  }

  spec wanted = slots
  var in_range = slots.emptied(), untested = filter
  var table_leaves = head.leaves(table_run), is_first = true
  for lookup in for_filter(filter, head, layout) {
    invariant every slot: Size {
      (wanted.contains(slot) or not slots.contains(slot))
        and (slots.contains(slot) or not in_range.contains(slot))
    }

    invariant meter.room() >= min((old meter).room(), spare_pages)
    invariant lists_all(table_leaves, head.run(table_run), slots)
    invariant if is_first { untested == filter }
    invariant every it in untested.conditions { filter.conditions.has(it) }
    invariant every place: Place {
      if is_indexed(place, head, layout) and in_range.contains(place.slot) {
        place.row is some(row) and untested.is_met_by(row) == filter.is_met_by(row)
      }
    }

    invariant every place: Place {
      if is_indexed(place, head, layout) and wanted.contains(place.slot) and filter.chooses(place) {
        slots.contains(place.slot)
      }
    }

    cost = lookup.leaves.size
    if cost >= table_leaves.size
        or meter.allowance < 4 * cost
        or not meter.has_room(cost + spare_pages) {
      break
    }

    meter.spend(cost)
    var Answer { certain, possible } = lookup.search(slots, file)
    possible.add_all(certain)
    slots.retain_all(possible)
    certain.retain_all(if is_first { slots } else { in_range })
    in_range = certain
    untested = untested.apart_from_scope(lookup.column)
    table_leaves = leaves_with(table_leaves, slots)
    is_first = false
  }

  if is_first { table_leaves = leaves_with(table_leaves, slots) }
  slots.remove_all(in_range)
  (Candidates { in_range, untested, doubtful: slots }, table_leaves)
}

// Removes and returns the slots that are known to match without reading their rows.
fn Candidates.take_settled(edit self) -> Bitmap {
  nothing = @in_range.emptied()
  if @untested.conditions.is_empty() { replace(edit @in_range, nothing) } else { nothing }
}

pub fn Candidates.count_in(self, leaf: Leaf) -> Int {
  claim (result > 0) == any slot in leaf.first_slot..leaf.end_slot { @has(slot) }

  @doubtful.count_in(leaf.first_slot, leaf.end_slot)
    + @in_range.count_in(leaf.first_slot, leaf.end_slot)
}
