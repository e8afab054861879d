// Helpers that several modules' tests share.
import io
import ./pager { Pager }
import ./space { Space }

// Its pages are tiny, so that a few hundred entries make a deep tree.
pub fn small_pager() -> Pager { Pager.new(io.open_to_write("pages"), 256, Space.new()) }

// Commits, and returns a pager with an empty cache, as the next step would have.
pub fn reopened(take pager: Pager) -> Pager {
  pager.sync()
  var space = copy pager.space
  space.recycle()
  Pager.new(io.open_to_write("pages"), 256, space)
}

pub fn used_pages(pager: Pager) -> Int { pager.space.size - pager.space.unused_count() }
