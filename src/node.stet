// The layout of a B+tree's page, which holds cells in the order of their keys.
//
//     checksum | count | start | an offset for each cell | unused | the cells, from `start` on
//
// A cell is its key's size, its value's size, the key and the value. Numbers are 16 bits. In a
// branch, a value is a child's page number and a key is the least that the child may hold, except
// that the first key is ignored.
import ./pager { checksum_size }

const count_at = checksum_size
const start_at = count_at + 2
const header_size = start_at + 2

// What a cell takes besides its key and its value, including its offset.
pub const cell_overhead = 6

pub fn capacity(page_size: Int) -> Int { page_size - header_size }

// The most that a key and its value may take. Two such cells fit in a page, so a split always
// works.
pub fn max_payload(page_size: Int) -> Int { capacity(page_size) / 2 - cell_overhead }

pub fn empty(page_size: Size) -> List<u8> {
  var page = List.filled(page_size, u8(0))
  page.store_le16(start_at, u16(page_size))
  page
}

pub fn count(page: [u8]) -> Int { page.load_le16(count_at) }

fn start(page: [u8]) -> Int { page.load_le16(start_at) }

fn offset_at(index: Int) -> Int { header_size + 2 * index }

fn offset(page: [u8], index: Int) -> Int { page.load_le16(offset_at(index)) }

pub fn key(page: [u8], index: Int) -> [u8] {
  at = offset(page, index)
  page[at + 4..at + 4 + page.load_le16(at)]
}

pub fn value(page: [u8], index: Int) -> [u8] {
  at = offset(page, index)
  value_at = at + 4 + page.load_le16(at)
  page[value_at..value_at + page.load_le16(at + 2)]
}

pub fn cell_size(page: [u8], index: Int) -> Int {
  at = offset(page, index)
  cell_overhead + page.load_le16(at) + page.load_le16(at + 2)
}

pub fn child(page: [u8], index: Int) -> Size { Int(value(page, index).load_le64(0)) }

pub fn child_value(child_page: Size) -> [u8; 8] { u64(child_page).le_bytes() }

// Returns the first index from `first` on whose key isn't before, by binary search.
fn partition(page: [u8], first: Int, is_before: fn([u8]) -> Bool) -> Int {
  var low = first, high = count(page)
  while low < high {
    middle = (low + high) / 2
    if is_before(key(page, middle)) { low = middle + 1 } else { high = middle }
  }

  low
}

// Returns where the key is in a leaf, or where it belongs.
pub fn position(page: [u8], wanted: [u8]) -> Int { partition(page, 0, found => found.less(wanted)) }

pub fn has_at(page: [u8], index: Int, wanted: [u8]) -> Bool {
  index < count(page) and key(page, index) == wanted
}

// Returns the index of the child of a branch that the key belongs under.
pub fn branch_for(page: [u8], wanted: [u8]) -> Int {
  partition(page, 1, found => not wanted.less(found)) - 1
}

// The new value has to be the same size as the old.
pub fn overwrite(edit page: [u8], index: Int, new_value: [u8]) {
  at = offset(page, index)
  value_at = at + 4 + page.load_le16(at)
  value_end = value_at + page.load_le16(at + 2)
  page[value_at..value_end].copy_from(new_value)
}

// The cell's bytes are only reclaimed when an insert needs them.
pub fn remove(edit page: [u8], index: Int) {
  left = count(page) - 1
  page.copy_items(offset_at(index + 1), offset_at(index), 2 * (left - index))
  page.store_le16(count_at, u16(left))
}

fn place(edit page: [u8], index: Int, new_key: [u8], new_value: [u8]) {
  cells = count(page)
  value_at = start(page) - new_value.size
  at = value_at - new_key.size - 4
  page.store_le16(at, u16(new_key.size))
  page.store_le16(at + 2, u16(new_value.size))
  page[at + 4..value_at].copy_from(new_key)
  page[value_at..value_at + new_value.size].copy_from(new_value)
  page.copy_items(offset_at(index), offset_at(index + 1), 2 * (cells - index))
  page.store_le16(offset_at(index), u16(at))
  page.store_le16(count_at, u16(cells + 1))
  page.store_le16(start_at, u16(at))
}

// Inserts a cell. If it doesn't fit, the page is split, and the result is its new right sibling.
pub fn insert(edit page: List<u8>, index: Int, new_key: [u8], new_value: [u8]) -> List<u8>? {
  require new_key.size + new_value.size <= max_payload(page.size)

  size = cell_overhead + new_key.size + new_value.size
  if size <= start(page) - offset_at(count(page)) {
    place(edit page, index, new_key, new_value)
    return none
  }

  room = capacity(page.size)
  target = left_share(page, index, size)
  var left = empty(page.size), right = empty(page.size), left_size = 0
  for at in 0..=count(page) {
    source = if at > index { at - 1 } else { at }
    cell_key = if at == index { new_key } else { key(page, source) }
    cell_value = if at == index { new_value } else { value(page, source) }
    new_left_size = left_size + cell_overhead + cell_key.size + cell_value.size
    edit side = if left_size < target and new_left_size <= room { left } else { right }
    end = count(side)
    place(edit side, end, cell_key, cell_value)
    left_size = new_left_size
  }

  page = left
  if count(right) == 0 { none } else { right }
}

// Returns how many bytes of cells should stay in a page that has no gap for a new cell.
fn left_share(page: [u8], index: Int, new_size: Int) -> Int {
  var total = new_size, through_new = new_size
  for at in 0..count(page) {
    total += cell_size(page, at)
    if at < index { through_new += cell_size(page, at) }
  }

  if total <= capacity(page.size) { return total }

  // When keys arrive in order, none will come back to the left page, so it's left full.
  follows_last_insert = index > 0 and offset(page, index - 1) == start(page)
  if follows_last_insert or index == count(page) { max(through_new, total / 2) } else { total / 2 }
}

test "a page reclaims removed cells before it splits" {
  var page = empty(256)
  big = [u8(0); 100]
  expect insert(edit page, 0, "a", big) is none and insert(edit page, 1, "c", big) is none
  remove(edit page, 0)
  expect insert(edit page, 0, "b", big) is none
  right = try insert(edit page, 2, "d", big)
  expect count(page) == 2 and key(page, 0) == "b".bytes and key(page, 1) == "c".bytes
  expect count(right) == 1 and key(right, 0) == "d".bytes
}
