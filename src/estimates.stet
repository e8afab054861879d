// The formulas that the census, its samples and a sweep share. census.stet makes each method's
// estimate from them, and costs.stet chooses among those.

// How many different pages are hit by visits that each go to any of them (Cardenas's formula).
pub fn distinct_pages(visits: F64, pages: F64) -> F64 {
  if pages <= 1.0 { min(pages, visits) } else { pages * (1.0 - (1.0 - 1.0 / pages).pow(visits)) }
}

// A sweep sorts the doomed rows' keys, and visits just the leaves that they lead to. But if finding
// the keys would cost more than that saves, it visits every leaf that the conditions allow, which
// comes to the doomed entries in the same order.
pub fn is_worth_sorting(doomed: Int, table_leaves: Int, leaves_in_reach: Int) -> Bool {
  F64(table_leaves) + distinct_pages(F64(doomed), F64(leaves_in_reach)) < F64(leaves_in_reach)
}
