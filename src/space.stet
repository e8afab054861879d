// Keeps track of which pages of the file are in use.
//
// A page that a committed state uses is never overwritten. A change writes to fresh pages instead,
// and retires the ones that they replace. That's why a kill needs no recovery, and why a query can
// go on reading an older state while a step runs.
import bitset { BitSet }
import bytes { Bytes }

pub type Space {
  pub readonly size: Size = 0,     // The file needs no more pages than this.
  free: BitSet = BitSet.new(),     // No state that anyone can read uses these.
  retired: BitSet = BitSet.new(),  // An earlier state used these.
  fresh: BitSet = BitSet.new(),    // The change that's being made allocated these.
}

pub Space is Bytes

pub fn Space.new() -> Space { Space {} }

// Lets several cores change one space, which `current` gives back when they've finished.
pub locked port SharedSpace = Space { allocate, release_all, current }

pub fn Space.current(self) -> Space { self }

// Returns the lowest pages that can be written, so that the end of the file tends to empty.
pub fn Space.allocate(edit self, count: Size) -> List<Size> {
  var page = 0
  List.filled_by(count, _ => {
    page = @free.first_from(page) else @size
    @size = max(@size, page + 1)
    @free.remove(page)
    @fresh.add(page)
    page
  })
}

pub fn Space.release(edit self, page: Size) {
  if @fresh.remove(page) { @free.add(page) } else { @retired.add(page) }
}

pub fn Space.release_all(edit self, pages: [Size]) {
  for page in pages { @release(page) }
}

pub fn Space.is_used(self, page: Size) -> Bool {
  page < @size and not @free.has(page) and not @retired.has(page)
}

pub fn Space.unused_count(self) -> Int { @free.count() + @retired.count() }

// Makes the fresh pages part of the committed state.
pub fn Space.seal(edit self) { @fresh.clear() }

// Frees the retired pages. Call it only when no query is reading an earlier state.
pub fn Space.recycle(edit self) {
  @free.add_all(@retired)
  @retired.clear()
  while @size > 0 and @free.remove(@size - 1) { @size -= 1 }
}

test "a committed page is reused only after it's recycled" {
  var space = Space.new()
  expect space.allocate(2) == [0, 1]
  space.seal()
  space.release(0)
  expect space.allocate(1) == [2] and space.unused_count() == 1
  space.recycle()
  expect space.allocate(1) == [0]
}

test "a fresh page is reused at once" {
  var space = Space.new()
  page = space.allocate(1)[0]
  space.release(page)
  expect space.allocate(1) == [0]
}

test "recycling gives up the unused end of the file" {
  var space = Space.new()
  _ = space.allocate(4)
  space.seal()
  for page in [0, 2, 3] { space.release(page) }
  space.recycle()
  expect space.size == 2 and space.is_used(1) and not space.is_used(0)
}
