// Sorts a batch's rows by one column.
//
// What's sorted is always *items*: numbers that have up to 48 bits of a value above a row's 16.
import masks
import sorted/numbers { sort_u64s }
import ./batch { Values }
import ./texts { Texts }

pub type Sorter {
  items: List<u64> = [],
  pub readonly order: List<u16> = [],
  pub readonly folders: List<Folder> = [],
}

// A part of the order that has consecutive rows, with the least first and the greatest last. The
// rest aren't sorted, since a search can just read them all.
pub data Folder { first: Size, end: Size }

pub const least_folder = 20
const largest_folder = 256

pub fn Sorter.new() -> Sorter { Sorter {} }

// Sets `order` to the rows, in the order of their values except inside `folders`.
pub fn Sorter.sort(edit self, values: Values) {
  @items.clear()
  @order.clear()
  @folders.clear()
  match values {
    :numbers(numbers) => @sort_numbers(numbers)
    :texts(texts) => if texts.has_tails { @sort_texts(texts) } else { @sort_by_stem(texts) }
  }
}

const row_bits = 16

inline fn item_of(key: u64, row: Int) -> u64 { (key << row_bits) | u64(row) }

inline fn row_of(item: u64) -> u16 { u16.wrap(item) }

// Returns the end of the items that have the same key as the one at `first`.
inline fn tie_end(items: [u64], first: Int) -> Int {
  var end = first + 1
  while end < items.size and (items[end] >> row_bits) == (items[first] >> row_bits) { end += 1 }
  end
}

simd fn Sorter.sort_numbers(edit self, numbers: [u64]) {
  require numbers.size <= batch.max_rows

  if numbers.is_sorted() {
    for row in 0..numbers.size { @order.push(u16(row)) }
    return
  }

  var low = numbers[0], high = numbers[0]
  for number in numbers {
    low = min(low, number)
    high = max(high, number)
  }

  dropped_bits = max((high - low).bit_width() + row_bits - 64, 0)
  edit items = @items
  items.reserve_exact(numbers.size)
  for row, number in numbers { items.push(item_of((number - low) >> dropped_bits, row)) }
  sort_u64s(edit items)
  var first = 0
  while dropped_bits > 0 and first < items.size {
    end = tie_end(items, first)
    if end > first + 1 { items[first..end].sort_by(item => numbers[row_of(item)]) }
    first = end
  }

  for item in items { @order.push(row_of(item)) }
}

// Sorts the stems, and then deals the rows out by counting.
fn Sorter.sort_by_stem(edit self, texts: Texts) {
  var stems = List.filled_by(texts.stems.count(), stem => stem)
  stems.sort_by(stem => texts.stems.get(stem))
  var places = List.filled(stems.size, 0), total = 0
  for stem in texts.stem_of { places[stem] += 1 }
  for stem in stems {
    count = replace(edit places[stem], total)
    total += count
  }

  @order.grow_to(total, 0)
  edit order = @order[..]
  for row, stem in texts.stem_of {
    order[places[stem]] = u16(row)
    places[stem] += 1
  }
}

const max_key_size = 6

// Sorts by the first six bytes, and then each tie by the next six. The items are a stack, with the
// tie that's being sorted on top. Neighbors that share a stem are a *group*, and until the sort
// gets to the stem's end, the first of them stands for them all.
fn Sorter.sort_texts(edit self, texts: Texts) {
  var row = 0
  while row < texts.stem_of.size {
    @items.push(u64(row))
    row = group_end(texts, row)
  }

  @sort_top(texts, 0, 0)
}

inline fn group_end(texts: Texts, first: Int) -> Int {
  stem = texts.stem_of[first]
  var end = first + 1
  while texts.stem_of.slice(end, end + 32) is some(next) {
    others = masks.bitmask_x32(k => next[k] != stem)
    if others != 0 { return end + others.trailing_zeros() }
    end += 32
  }

  while end < texts.stem_of.size and texts.stem_of[end] == stem { end += 1 }
  end
}

inline fn text_item(texts: Texts, row: Int, depth: Int, key_size: Int) -> u64 {
  item_of(texts.window(row, depth) >> (64 - 8 * key_size), row)
}

// Moves the items from `bottom` up to `order`. Their values agree as far as `depth`.
fn Sorter.sort_top(edit self, texts: Texts, bottom: Int, depth: Int) {
  // Stopping at the end of a group's stem keeps it together, unless another value begins with that.
  var key_size = max_key_size, longest = 0
  for item in @items[bottom..] {
    row: Int = row_of(item)
    left = texts.stem_size(row) - depth
    if 0 < left < key_size and texts.stem_of.get(row + 1) == texts.stem_of[row] { key_size = left }
  }

  for at in bottom..@items.size {
    row: Int = row_of(@items[at])
    @items[at] = text_item(texts, row, depth, key_size)
    longest = max(longest, texts.size_of(row))
    if depth <= texts.stem_size(row) < depth + key_size {
      for other in row + 1..group_end(texts, row) {
        @items.push(text_item(texts, other, depth, key_size))
      }
    }
  }

  // Values that have all ended differ only in how many zeros they end with.
  if longest < depth {
    for edit item in @items[bottom..] {
      item = item_of(u64(texts.size_of(row_of(item))), row_of(item))
    }
  }

  sort_u64s(edit @items[bottom..])
  top = @items.size
  var first = bottom
  while first < top {
    end = if longest < depth { first + 1 } else { tie_end(@items, first) }
    row = row_of(@items[first])
    if end == first + 1 and texts.stem_size(row) < depth + key_size {
      @order.push(row)
    } else if end > first + 1 or not @add_folder(texts, row) {
      for at in first..end { @items.push(@items[at]) }
      @sort_top(texts, top, if end == first + 1 { texts.stem_size(row) } else { depth + key_size })
    }

    first = end
  }

  @items.truncate(bottom)
}

// Takes a group that no other value comes inside, if it's the size of a folder.
simd fn Sorter.add_folder(edit self, texts: Texts, first: u16) -> Bool {
  end = group_end(texts, first)
  if end - first < least_folder or end - first > largest_folder { return false }
  (least, greatest) = texts.tails.extremes(first, end)
  start = @order.size
  for row in Int(first)..end { @order.push(u16(row)) }
  edit rows = @order[start..]
  rows.swap(0, least - first)
  rows.swap(rows.size - 1, (if greatest == first { least } else { greatest }) - first)
  @folders.push(Folder { first: start, end: @order.size })
  true
}
