// How small a step's allowance may be.
//
// To get any work done, a step has to pay for a visit to a segment, and have some pages left for
// its leaves. That gives two minimums:
// - `pages_needed_now` is for the segments as they are. Each step is refused if it has less.
// - `least_allowance` is for the segments as the delete may leave them, so it's never the smaller.
//   `--pages` is refused if it's less, so that a delete isn't accepted only to be refused partway.
//
// A step can still be refused, if a head outgrows the margin or a load makes a larger one. It then
// says how many pages it needs, and `resume --pages` goes on.
import ./inventory { Inventory }
import ./page_file { Pager }
import ./segment { Segment }
import ./visit { cost_to_visit }

pub data TooFewPages { needed: Int }

// One figure does for nearly every database, since it's enough to begin with heads of 12 pages.
const fewest_pages = 64

// With the page of doomed slots, this is half of `fewest_pages`, and the other half is for reading
// and writing a head. It's generous: the most that any work needs is marking's
// `search.spare_pages`.
const pages_for_leaves = 31

fn pages_for_a_step(visit_pages: Int) -> Int { max(visit_pages + pages_for_leaves, fewest_pages) }

pub fn pages_needed_now(inventory: Inventory) -> Int { pages_for_a_step(dearest_visit(inventory)) }

fn dearest_visit(inventory: Inventory) -> Int {
  inventory.segments.map(it => cost_to_visit(it)).max() else 0
}

// A visit reads and writes the head, and reads the doomed slots, which always fit in one page.
pub fn least_allowance(inventory: Inventory) -> Int {
  largest_head = inventory.segments.map(it => it.head.pages.size).max() else 0
  pages_for_a_step(2 * grown_head(largest_head) + 1)
}

// Cleaning adds no leaves to a head, but it can give them longer page numbers and keys. A quarter
// more is a margin for that, and not a proved bound.
fn grown_head(pages: Int) -> Int { (5 * pages).ceil_div(4) }

pub fn check_allowance(inventory: Inventory, allowance: Size) {
  needed = least_allowance(inventory)
  if allowance < needed { fail TooFewPages { needed } }
}

// Whether nothing has been spent yet, and the allowance covers some work in any of the segments.
pub spec fn has_whole_step(pager: Pager, segments: [Segment]) -> Bool {
  pager.meter.spent == 0 and every it in segments {
    2 * it.head.pages.size + it.doomed.pages.size + pages_for_leaves <= pager.meter.allowance
  }
}
