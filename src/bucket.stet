// A cell of an index, which has the slots of some rows in the order of their values.
//
//     size | count | low key's size | high key's size | low key | high key | slots | codes
//
// A *key* is the start of a value. A bucket stores only its lowest and its highest, and each entry
// has a one-byte *code* for how far along it is between them. That settles a comparison unless the
// codes are equal, and then the row has to be read. If there's only one key, it's stored once, and
// there are no codes.
import ./batch { Values }
import ./bitmap { Bitmap }
import ./filter { Range }
import ./leaf { Packer }
import ./wide

const header_size = 8

// Short keys keep an index small, however long the values are.
fn max_key_size(page_size: Size) -> Size { page_size / 16 }

pub fn key_of(value: [u8], page_size: Size) -> [u8] { value.first_items(max_key_size(page_size)) }

// Whether the keys from `low` through `high` could belong to a value in the range.
pub fn may_overlap(low: [u8], high: [u8], range: Range, page_size: Size) -> Bool {
  not high.less(key_of(range.low, page_size)) and range.ends_after(low)
}

// A code comes from the eight bytes that follow what all of the bucket's keys begin with.
data Scale { depth: Int, key_mask: u64, least: u64, shift: Int }

fn window(value: [u8], depth: Int) -> u64 { value[depth..].load_le64_padded().swap_bytes() }

fn Scale.new(low: [u8], high: [u8], page_size: Size) -> Scale {
  depth = low.common_prefix(high).size
  least = window(low, depth)
  Scale {
    depth,
    key_mask: wide.low_bytes(max_key_size(page_size) - depth).swap_bytes(),
    least,
    shift: max((window(high, depth) - least).bit_width() - 8, 0),
  }
}

inline fn Scale.code(self, bytes: u64) -> u8 { u8(((bytes & @key_mask) - @least) >> @shift) }

pub type Bucket { pub readonly low: [u8], pub readonly high: [u8], slots: [u8], codes: [u8] }

pub inline fn Bucket.new(cell: [u8]) -> Bucket {
  high_at = header_size + Int(cell.load_le16(4))
  slots_at = high_at + cell.load_le16(6)
  codes_at = slots_at + 2 * Int(cell.load_le16(2))
  low = cell[header_size..high_at]
  Bucket {
    low,
    high: if slots_at == high_at { low } else { cell[high_at..slots_at] },
    slots: cell[slots_at..codes_at],
    codes: cell[codes_at..cell.load_le16(0)],
  }
}

pub fn Bucket.count(self) -> Int { @slots.size / 2 }

pub fn Bucket.slot(self, at: Int) -> Size { @slots.load_le16(2 * at) }

// Returns where the entries that may have this value begin and end. Those before are less, and
// those after are greater.
pub fn Bucket.around(self, value: [u8], page_size: Size) -> (Int, Int) {
  key = key_of(value, page_size)
  if key.less(@low) { return (0, 0) }
  if @high.less(key) { return (@count(), @count()) }
  if @codes.is_empty() { return (0, @count()) }
  scale = Scale.new(@low, @high, page_size)
  code = scale.code(window(key, scale.depth))
  (@codes.partition_point(it => it < code), @codes.partition_point(it => it <= code))
}

// Like `around`, but those after may also be equal, which leaves fewer in doubt.
fn Bucket.split(self, bound: [u8], page_size: Size) -> (Int, Int) {
  if @low.less(bound) { @around(bound, page_size) } else { (0, 0) }
}

// Adds the slots whose values are in the range to `certain`, and those that may be to `doubtful`.
pub simd fn Bucket.search(
  self,
  range: Range,
  page_size: Size,
  edit certain: Bitmap,
  edit doubtful: Bitmap,
) {
  (first, first_certain) = @split(range.low, page_size)
  (end_certain, end) = if range.high is some(high) {
    @split(high, page_size)
  } else {
    (@count(), @count())
  }

  for at in first..min(first_certain, end) { doubtful.add(@slot(at)) }
  for at in first_certain..end_certain { certain.add(@slot(at)) }
  for at in max(first, end_certain)..end { doubtful.add(@slot(at)) }
}

// Makes an index of a batch's column, given its rows in order.
pub fn pack(values: Values, order: [u16], edit packer: Packer) {
  page_size = packer.page_size
  var first = 0, low = List<u8>(), high = List<u8>(), probe = List<u8>()
  while first < order.size {
    var end = min(first + max(page_size / 128, 8), order.size)
    read_key(values, order[first], page_size, edit low)
    read_key(values, order[end - 1], page_size, edit high)

    // A key that doesn't end in this bucket gets its own, where nothing about it is in doubt.
    if end < order.size and has_key(values, order[end], high, page_size, edit probe) {
      if low == high {
        more = order[end..min(first + page_size / 16, order.size)]
        end += more.partition_point(row => has_key(values, row, high, page_size, edit probe))
      } else {
        end = first + order[first..end].partition_point(
          row => not has_key(values, row, high, page_size, edit probe)
        )
        read_key(values, order[end - 1], page_size, edit high)
      }
    }

    write(values, order[first..end], low, high, edit packer)
    first = end
  }
}

fn read_key(values: Values, row: Int, page_size: Size, edit key: List<u8>) {
  key.clear()
  values.append_value(row, edit key)
  key.truncate(max_key_size(page_size))
}

fn has_key(values: Values, row: Int, key: [u8], page_size: Size, edit scratch: List<u8>) -> Bool {
  read_key(values, row, page_size, edit scratch)
  scratch == key
}

simd fn write(values: Values, slots: [u16], low: [u8], high: [u8], edit packer: Packer) {
  has_codes = low != high
  high_at = header_size + low.size
  slots_at = high_at + Int(has_codes) * high.size
  codes_at = slots_at + 2 * slots.size
  size = codes_at + Int(has_codes) * slots.size
  scale = Scale.new(low, high, packer.page_size)
  packer.make_room(size)
  edit cell = packer.next_cell()
  cell.store_le16(2, u16(slots.size))
  cell.store_le16(4, u16(low.size))
  cell.store_le16(6, u16(slots_at - high_at))
  cell[header_size..high_at].copy_from(low)
  for at, slot in slots { cell.store_le16(slots_at + 2 * at, slot) }
  if has_codes {
    cell[high_at..slots_at].copy_from(high)
    write_codes(values, slots, scale, edit cell[codes_at..size])
  }

  keep(edit packer, size, slots.size, low, high)
}

inline fn write_codes(values: Values, slots: [u16], scale: Scale, edit codes: [u8]) {
  require codes.size == slots.size

  match values {
    :numbers(numbers) => for at, slot in slots {
      codes[at] = scale.code(numbers[slot] <<% (8 * scale.depth))
    }
    :texts(texts) => for at, slot in slots {
      codes[at] = scale.code(texts.window(slot, scale.depth))
    }
  }
}

fn keep(edit packer: Packer, size: Int, count: Int, low: [u8], high: [u8]) {
  edit last = packer.last_leaf()
  if last.entries == 0 { last.low = low }
  last.high.clear()
  last.high.extend(high)
  packer.keep_cell(size, count)
}

// Copies a bucket without the doomed slots.
pub simd fn prune(cell: [u8], doomed: Bitmap, edit packer: Packer) {
  bucket = Bucket.new(cell)
  var first = 0
  while first < bucket.count() and doomed.has(bucket.slot(first)) { first += 1 }
  if first == bucket.count() { return }

  size: Int = cell.load_le16(0)
  codes_at = size - bucket.codes.size
  slots_at = codes_at - bucket.slots.size
  packer.make_room(size)
  edit target = packer.next_cell()
  target[..slots_at].copy_from(cell[..slots_at])

  // Each entry is copied, and the next overwrites it if it's doomed. That needs no branch.
  var count = 0
  for at in first..bucket.count() {
    target.store_le16(slots_at + 2 * count, u16(bucket.slot(at)))
    if not bucket.codes.is_empty() { target[codes_at + count] = bucket.codes[at] }
    count += Int(not doomed.has(bucket.slot(at)))
  }

  code_count = min(count, bucket.codes.size)
  target.copy_items(codes_at, slots_at + 2 * count, code_count)
  target.store_le16(2, u16(count))
  keep(edit packer, slots_at + 2 * count + code_count, count, bucket.low, bucket.high)
}
