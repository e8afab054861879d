// Asks one of a segment's indexes which slots have a value in some scope.
import ./bitmap { Bitmap }
import ./bucket { Bucket, is_between, key_for }
import ./filter { Filter }
import ./layout { Layout }
import ./leaf { Leaf, cell_starts }
import ./page_file { PageFile }
import ./rows { Place }
import ./scope { Scope, is_in_any }
import ./segment { Head, index_run, read_ahead }

// `leaves` are those of the index that may have such a value.
pub data Lookup { index: Size, column: Size, scope: Scope, page_size: Size, leaves: List<Leaf> }

pub spec fn Lookup.is_for(self, filter: Filter) -> Bool {
  every value: List<u8> { @scope.has(value) == filter.allows(@column, value) }
}

pub spec fn is_home(leaf: Leaf, value: [u8], page_size: Size) -> Bool {
  is_between(key_for(value, page_size), leaf.low, leaf.high)
}

// It leaves out no leaf of its index that could have a value in its scope.
pub spec fn Lookup.reaches_all_in(self, head: Head, layout: Layout) -> Bool {
  @page_size == layout.page_size
    and layout.indexed.get(@index) == @column
    and every home in head.run(@index + 1) {
      every value: List<u8> {
        not @scope.has(value) or not is_home(home, value, @page_size) or @leaves.has(home)
      }
    }
}

// Returns one for each index that can help with the filter, narrowest first.
pub fn for_filter(filter: Filter, head: Head, layout: Layout) -> List<Lookup> {
  claim every lookup in result { lookup.is_for(filter) }
  claim every lookup in result { lookup.reaches_all_in(head, layout) }

  var found = List<Lookup>()
  for index, column in layout.indexed {
    scope = Scope.of(filter, column) else continue
    leaves =
      head.leaves(index_run(index)).into_filtered(it => is_in_reach(it, scope, layout.page_size))
    found.push(Lookup { index, column, scope, page_size: layout.page_size, leaves })
  }

  found.sorted_by(lookup => lookup.leaves.size)
}

pub fn is_in_reach(leaf: Leaf, scope: Scope, page_size: Size) -> Bool {
  scope.may_overlap(leaf.low, leaf.high, page_size)
}

pub spec fn Lookup.wants(self, place: Place) -> Bool {
  place.row is some(row) and @scope.has(row.value(@column))
}

// Each entry that has been read for the place's slot was filed under its row's value.
pub spec fn entries_agree(place: Place) -> Bool {
  every Lookup.search_bucket(lookup, bucket) returned _ {
    if place.row is some(row) {
      bucket.agrees(place.slot, row.value(lookup.column), lookup.page_size)
    } else {
      not bucket.has(place.slot)
    }
  }
}

spec fn is_in_cell(page: [u8], start: Int, slot: Int) -> Bool {
  opaque
  0 <= start <= page.size and if Bucket.new(page[start..]) returns bucket { bucket.has(slot) }
}

// Whenever this leaf was read, one of its buckets had the slot.
pub spec fn has_entry(home: Leaf, slot: Int) -> Bool {
  every Lookup.search_leaf(_, summary, page) returned _ {
    summary != home or any start in cell_starts(page) { is_in_cell(page, start, slot) }
  }
}

// The slots whose values are in the scope, and those whose values may be.
pub data Answer { certain: Bitmap, possible: Bitmap }

pub spec fn Answer.has(self, slot: Int) -> Bool {
  @certain.contains(slot) or @possible.contains(slot)
}

// It leaves the meter to its caller.
pub fn Lookup.search(self, slots: Bitmap, file: PageFile) -> Answer {
  claim if succeeds {
    every place: Place {
      if entries_agree(place) and result.certain.contains(place.slot) { @wants(place) }
    }
  }

  claim if succeeds {
    every place: Place {
      every home in @leaves {
        if entries_agree(place) and has_entry(home, place.slot) and @wants(place) {
          result.has(place.slot)
        }
      }
    }
  }

  var answer = Answer { certain: slots.emptied(), possible: slots.emptied() }
  var buffer = List<u8>()
  for at, summary in @leaves {
    start = read_ahead(file, @leaves, at, edit buffer)
    @search_leaf(summary, buffer[start..], edit answer)
  }

  answer
}

// The leaf is passed so that `has_entry` can say what its page should have.
fn Lookup.search_leaf(self, _summary: Leaf, page: [u8], edit answer: Answer) {
  claim every slot: Size { answer.has(slot) or not (old answer).has(slot) }
  claim every place: Place {
    if entries_agree(place) and answer.certain.contains(place.slot) {
      @wants(place) or (old answer).certain.contains(place.slot)
    }
  }

  claim every place: Place {
    every start in cell_starts(page) {
      if entries_agree(place) and is_in_cell(page, start, place.slot) and @wants(place) {
        answer.has(place.slot)
      }
    }
  }

  for start in leaf.cells(page) {
    invariant every place: Place {
      every it in cell_starts(page) {
        if entries_agree(place) and is_in_cell(page, it, place.slot) and @wants(place) {
          answer.has(place.slot) or _rest.remaining().has(it)
        }
      }
    }

    @search_bucket(Bucket.new(page[start..]), edit answer)
  }
}

// Every bucket has to be searched through here, for `entries_agree` to see it.
inline fn Lookup.search_bucket(self, bucket: Bucket, edit answer: Answer) {
  if @scope.lists.is_empty() {
    bucket.search(@scope.range, @page_size, edit answer.certain, edit answer.possible)
  } else {
    @search_for_items(bucket, edit answer)
  }
}

// If the lists have more items here than the bucket has entries, it's quicker to test the rows.
fn Lookup.search_for_items(self, bucket: Bucket, edit answer: Answer) {
  claim every slot: Size {
    (answer.certain.contains(slot) or not (old answer).certain.contains(slot))
      and (answer.has(slot) or not (old answer).has(slot))
  }

  claim every slot: Size {
    if answer.certain.contains(slot) and not (old answer).certain.contains(slot) {
      bucket.has(slot) and every value: List<u8> {
        @scope.has(value) or not bucket.agrees(slot, value, @page_size)
      }
    }
  }

  claim every slot: Size {
    every value: List<u8> {
      if bucket.has(slot) and bucket.agrees(slot, value, @page_size) and @scope.has(value) {
        answer.has(slot)
      }
    }
  }

  proof bucket.bounds_its_keys(@page_size)
  if not @scope.may_overlap(bucket.low, bucket.high, @page_size) { return }
  ranges = @scope.ranges_between(bucket.low, bucket.high, @page_size, bucket.count())
    else return bucket.add_slots(edit answer.possible)
  for done, range in ranges {
    invariant every slot: Size {
      every value: List<u8> {
        if bucket.has(slot)
            and bucket.agrees(slot, value, @page_size)
            and is_in_any(ranges[..done], value) {
          answer.has(slot)
        }
      }
    }

    bucket.search(range, @page_size, edit answer.certain, edit answer.possible)
  }
}
