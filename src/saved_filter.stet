// A delete's conditions, as the database keeps them. Their lists are in pages, so that a long one
// doesn't slow the commands that read the catalog. Those pages count against no allowance.
import bytes { Bytes }
import ./filter { Clause, Filter }
import ./meter { Meter }
import ./page_file { Blob, PageFile, Pager }
import ./space { Space }

pub data SavedFilter {
  // These are only the clauses, which `read` makes into conditions by reading their lists back. The
  // field keeps the name that existing catalogs have it under.
  conditions: List<Clause>,
  lists: Map<Size, SavedList> = Map(),  // by their clauses' places
}

pub data SavedList { distinct_count: Size, items: Blob }

pub SavedFilter is Bytes

pub fn SavedFilter.write(filter: Filter, edit pager: Pager) -> SavedFilter {
  claim if succeeds { filter.is_written_as(result.conditions) }

  var lists = Map<Size, SavedList>(), meter = Meter.unlimited()
  for at, condition in filter.conditions {
    list = condition.list else continue
    items = pager.file.write_blob(
      edit meter,
      bytes.encode(list.items),
      count => pager.space.allocate(count),
    )
    lists[at] = SavedList { distinct_count: list.distinct_count, items }
  }

  SavedFilter { conditions: filter.conditions.map(it => it.clause()), lists }
}

pub fn SavedFilter.read(self, file: PageFile) -> Filter {
  claim if succeeds { result.is_written_as(@conditions) }

  Filter.new(@conditions, (at, _) => {
    list = @lists.get(at) else panic("each list is saved with its clause")
    list.read(file)
  })
}

pub fn SavedList.read(self, file: PageFile) -> List<List<u8>> {
  var meter = Meter.unlimited()
  bytes.try_decode<List<List<u8>>>(file.read_blob(edit meter, @items))
    else panic("a list that's intact can be read")
}

pub fn SavedFilter.pages(self) -> List<Size> { @lists.values().flat_map(it => it.items.pages) }

// Frees the lists' pages, and keeps what `status` shows.
pub fn SavedFilter.release(edit self, edit space: Space) {
  for _, edit list in @lists { list.items.release(edit space) }
}

// Keeps a filter that has been read back, from one step to the next.
pub type FilterCache { pub readonly saved: SavedFilter, pub readonly filter: Filter }
  claim @filter.is_written_as(@saved.conditions)

pub fn FilterCache.new() -> FilterCache {
  FilterCache { saved: SavedFilter { conditions: [] }, filter: Filter { conditions: [] } }
}

// A saved filter has its lists' checksums, so one whose lists have other values isn't equal to it.
pub fn FilterCache.refresh(edit self, saved: SavedFilter, file: PageFile) {
  claim if succeeds { @saved == saved }

  if @saved != saved { self = FilterCache { saved, filter: saved.read(file) } }
}
