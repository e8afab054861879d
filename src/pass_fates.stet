// Decides which of a run's leaves a pass has to prune.
part of pass

// A leaf that's dropped has nothing but doomed entries, so it isn't even read.
type Fate = keep | prune | drop

// Returns each leaf's fate. It may spend up to `spare` pages to find them.
fn Pass.fates(self, segment: Segment, visit: Visit, spare: Int, edit pager: Pager) -> List<Fate> {
  claim if succeeds { result.size == visit.leaves.size }
  claim if succeeds {
    pager.meter.room() >= (old pager).meter.room() - max(spare, 0)
  }

  // A leaf is dropped only if it has no survivor, and kept only if it can have no doomed entry.
  claim if succeeds {
    every at, it in visit.leaves {
      match result[at] {
        :drop => segment.doomed_count == segment.row_count
          or (@run == table_run and visit.doomed.size_in(it.first_slot, it.end_slot) == it.entries)
        :keep => if @run == table_run {
          every slot in it.first_slot..it.end_slot { not visit.doomed.contains(slot) }
        } else {
          @cannot_reach(it) or has_no_doomed_key(it, visit.leaves)
        }
        :prune => true
      }
    }
  }

  if segment.doomed_count == segment.row_count { return visit.leaves.map(_ => Fate.drop) }
  if @run == table_run {
    return visit.leaves.map(it => {
      doomed = visit.doomed.count_in(it.first_slot, it.end_slot)
      if doomed == it.entries { Fate.drop } else { prune_if(doomed > 0 or @is_rebuild) }
    })
  }

  if @is_rebuild { return visit.leaves.map(_ => Fate.prune) }
  in_reach = @fates_by_scope(visit.leaves)
  table_leaves = leaves_with(visit.head.leaves(table_run), visit.doomed)
  is_worth_it =
    is_worth_sorting(segment.doomed_count, table_leaves.size, in_reach.count(it => it is :prune))
  if not is_worth_it or table_leaves.size > spare { return in_reach }
  entries = visit.doomed_entries(table_leaves, @layout, edit pager)
  fates_by_keys(visit.leaves, entries.map(entry => entry.key).sorted())
}

// No row that meets the conditions has its key in the leaf.
spec fn Pass.cannot_reach(self, leaf: Leaf) -> Bool {
  column = @layout.indexed.get(@run - 1) else return false
  every row: Row {
    not @filter.is_met_by(row) or not is_home(leaf, row.value(column), @layout.page_size)
  }
}

spec fn has_no_doomed_key(leaf: Leaf, leaves: [Leaf]) -> Bool {
  last Visit.doomed_entries returned entries
    and (not have_rising_keys(leaves)
      or every entry in entries { not is_between(entry.key, leaf.low, leaf.high) })
}

spec fn have_rising_keys(leaves: [Leaf]) -> Bool {
  every at in 1..leaves.size { not leaves[at].low.less(leaves[at - 1].low) }
}

fn Pass.fates_by_scope(self, leaves: [Leaf]) -> List<Fate> {
  claim result.size == leaves.size
  claim every at, fate in result {
    fate is :prune or (fate is :keep and @cannot_reach(leaves[at]))
  }

  scope = Scope.of(@filter, @layout.column_of(@run)) else Scope {}
  leaves.map(it => prune_if(is_in_reach(it, scope, @layout.page_size)))
}

fn fates_by_keys(leaves: [Leaf], keys: [List<u8>]) -> List<Fate> {
  proved require every later in 0..keys.size {
    every at in 0..later { not keys[later].less(keys[at]) }
  }

  claim result.size == leaves.size and not result.has(:drop)
  claim if have_rising_keys(leaves) { misses_no_key(result, leaves, keys) }

  var fates = List<Fate>(), next = 0
  for done, it in leaves {
    invariant if have_rising_keys(leaves) {
      misses_no_key(fates, leaves, keys)
        and every key in keys[..next] { done > 0 and key.less(leaves[done - 1].low) }
    }

    while next < keys.size and keys[next].less(it.low) { next += 1 }

    fates.push(prune_if(next < keys.size and not it.high.less(keys[next])))
  }

  fates
}

spec fn misses_no_key(fates: [Fate], leaves: [Leaf], keys: [List<u8>]) -> Bool {
  fates.size <= leaves.size and every at, fate in fates {
    fate is :prune or every key in keys { not is_between(key, leaves[at].low, leaves[at].high) }
  }
}

fn prune_if(is_needed: Bool) -> Fate {
  if is_needed { :prune } else { :keep }
}
