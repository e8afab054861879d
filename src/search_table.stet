// The second half of a search, which reads the rows that the indexes have left in doubt.
part of search

fn Candidates.add_all_matches(
  self,
  leaves: [Leaf],
  filter: Filter,
  layout: Layout,
  file: PageFile,
  edit found: Bitmap,
) {
  claim @adds_only_matches(old found, found, filter)
  claim if succeeds {
    every place: Place {
      every home in leaves {
        if @should_find(place, filter) and home.covers(place.slot) { found.contains(place.slot) }
      }
    }
  }

  var reader = Reader.new(layout.columns), buffer = List<u8>()
  for at, summary in leaves {
    start = read_ahead(file, leaves, at, edit buffer)
    @add_matches(summary, buffer[start..], filter, edit reader, edit found)
  }
}

spec fn Candidates.should_find(self, place: Place, filter: Filter) -> Bool {
  values_agree(place)
    and blocks_agree(place)
    and @is_right_about(place, filter)
    and @has(place.slot)
    and filter.chooses(place)
}

spec fn Candidates.adds_only_matches(self, before: Bitmap, now: Bitmap, filter: Filter) -> Bool {
  (every slot: Size {
    if before.contains(slot) { now.contains(slot) } else { @has(slot) or not now.contains(slot) }
  })
    and every place: Place {
      if values_agree(place)
          and blocks_agree(place)
          and @is_right_about(place, filter)
          and now.contains(place.slot) {
        before.contains(place.slot) or filter.chooses(place)
      }
    }
}

// The leaf is passed so that `blocks_agree` can say what its page should have.
fn Candidates.add_matches(
  self,
  _summary: Leaf,
  page: [u8],
  filter: Filter,
  edit reader: Reader,
  edit found: Bitmap,
) {
  claim every slot: Size {
    if (old found).contains(slot) {
      found.contains(slot)
    } else {
      @has(slot) or not found.contains(slot)
    }
  }

  claim every place: Place {
    if @can_judge(place, page, filter) and found.contains(place.slot) {
      (old found).contains(place.slot) or filter.chooses(place)
    }
  }

  claim every place: Place {
    if @can_judge(place, page, filter)
        and is_in_page(page, place.slot)
        and @has(place.slot)
        and filter.chooses(place) {
      found.contains(place.slot)
    }
  }

  for start in leaf.cells(page) {
    invariant every it in _rest.remaining() { cell_starts(page).has(it) }
    invariant every slot: Size {
      if (old found).contains(slot) {
        found.contains(slot)
      } else {
        @has(slot) or not found.contains(slot)
      }
    }

    invariant every place: Place {
      if @can_judge(place, page, filter) and found.contains(place.slot) {
        (old found).contains(place.slot) or filter.chooses(place)
      }
    }

    invariant every place: Place {
      every it in cell_starts(page) {
        if @can_judge(place, page, filter)
            and has_slot(page[it..], place.slot)
            and @has(place.slot)
            and filter.chooses(place) {
          found.contains(place.slot) or _rest.remaining().has(it)
        }
      }
    }

    cell = page[start..]
    found.add_bits(block.first_slot(cell), @matches_in(cell, filter, edit reader))
  }
}

spec fn Candidates.can_judge(self, place: Place, page: [u8], filter: Filter) -> Bool {
  values_agree(place)
    and @is_right_about(place, filter)
    and (place.row is not none or not is_in_page(page, place.slot))
}

// Returns the rows of a block that match.
pub inline fn Candidates.matches_in(self, cell: [u8], filter: Filter, edit reader: Reader) -> u64 {
  claim every slot: Size { @has(slot) or not has_bit(result, bit_for(cell, slot)) }
  claim every place: Place {
    if values_agree(place)
        and @is_right_about(place, filter)
        and (place.row is not none or not has_slot(cell, place.slot))
        and has_bit(result, bit_for(cell, place.slot)) {
      filter.chooses(place)
    }
  }

  claim every place: Place {
    if values_agree(place)
        and @is_right_about(place, filter)
        and has_slot(cell, place.slot)
        and @has(place.slot)
        and filter.chooses(place) {
      has_bit(result, bit_for(cell, place.slot))
    }
  }

  var in_range = @in_range.bits_from(block.first_slot(cell))
  var doubtful = @doubtful.bits_from(block.first_slot(cell))
  if not @untested.conditions.is_empty() { in_range = reader.matching(cell, in_range, @untested) }
  if doubtful != 0 { doubtful = reader.matching(cell, doubtful, filter) }
  in_range | doubtful
}
