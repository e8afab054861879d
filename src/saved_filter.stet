// A delete's conditions, as the database keeps them.
import bytes { Bytes }
import ./filter { Clause, Filter }
import ./rows { Column }

pub data SavedFilter { conditions: List<Clause> }

pub SavedFilter is Bytes

pub fn SavedFilter.write(filter: Filter) -> SavedFilter {
  claim filter.is_written_as(result.conditions)

  SavedFilter { conditions: filter.conditions.map(it => it.clause()) }
}

pub fn SavedFilter.text(self, columns: [Column]) -> Text {
  @conditions.map(it => it.text(columns)).join(" ")
}

// Keeps a filter that has been read back, from one step to the next.
pub type FilterCache { pub readonly saved: SavedFilter, pub readonly filter: Filter }
  claim @filter.is_written_as(@saved.conditions)

pub fn FilterCache.new() -> FilterCache {
  FilterCache { saved: SavedFilter { conditions: [] }, filter: Filter { conditions: [] } }
}

pub fn FilterCache.refresh(edit self, saved: SavedFilter) {
  claim @saved == saved

  if @saved != saved {
    self = FilterCache { saved, filter: Filter.new(saved.conditions) }
  }
}
