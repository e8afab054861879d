// A cell of an index, which has the slots of the rows whose keys are in some range.
//
//     size | how many slots are listed | low key's size | high key's size | low key | high key | body
//
// A *key* is the start of a value. A bucket stores only its lowest and its highest, or just one if
// they're the same. Its body is usually a list of slots in their keys' order, and then for each a
// one-byte *code* for how far along its key is. That settles a comparison unless the codes are
// equal, and then the row has to be read. A bucket with one key needs no codes.
//
// If the slots are close together, the body is instead a *mask* for each word of 64 that has any,
// after the word's number. Such rows are in few of the table's leaves, so they do without codes
// too.
import ./batch { Values }
import ./bitmap { Bitmap }
import ./filter { Range }
import ./leaf { Packer }
import ./ordering { Sorter }
import ./wide

part bucket_writing

const header_size = 8
const mask_size = 10

// With this many slots to a word, a bucket has masks whatever its keys. Every folder that the
// sorter leaves unsorted has as many.
const slots_per_mask = ordering.least_folder / 2

// Short keys keep an index small, however long the values are.
fn max_key_size(page_size: Size) -> Size { page_size / 16 }

pub fn key_of(value: [u8], page_size: Size) -> [u8] { value.first_items(max_key_size(page_size)) }

// Whether the keys from `low` through `high` could belong to a value in the range.
pub fn may_overlap(low: [u8], high: [u8], range: Range, page_size: Size) -> Bool {
  not high.less(key_of(range.low, page_size)) and range.ends_after(low)
}

// A code comes from the eight bytes that follow what all of the bucket's keys begin with.
data Scale { depth: Int, key_mask: u64, least: u64, shift: Shift }

type Shift = Int where 0 <= it < 64

fn window(value: [u8], depth: Int) -> u64 { value[depth..].load_le64_padded().swap_bytes() }

fn Scale.new(low: [u8], high: [u8], page_size: Size) -> Scale {
  depth = low.common_prefix(high).size
  least = window(low, depth)
  Scale {
    depth,
    key_mask: wide.low_bytes(max_key_size(page_size) - depth).swap_bytes(),
    least,
    shift: max((window(high, depth) - least).bit_width() - 8, 0),
  }
}

inline fn Scale.code(self, bytes: u64) -> u8 { u8(((bytes & @key_mask) - @least) >> @shift) }

pub type Bucket {
  pub readonly low: [u8],
  pub readonly high: [u8],
  slots: [u8],
  codes: [u8],
  masks: [u8],
}

pub inline fn Bucket.new(cell: [u8]) -> Bucket {
  high_at = header_size + Int(cell.load_le16(4))
  slots_at = high_at + cell.load_le16(6)
  codes_at = slots_at + 2 * Int(cell.load_le16(2))
  size: Int = cell.load_le16(0)
  masks_at = if codes_at == slots_at { slots_at } else { size }
  low = cell[header_size..high_at]
  Bucket {
    low,
    high: if slots_at == high_at { low } else { cell[high_at..slots_at] },
    slots: cell[slots_at..codes_at],
    codes: cell[codes_at..masks_at],
    masks: cell[masks_at..size],
  }
}

inline fn Bucket.listed_slot(self, at: Int) -> u16 { @slots.load_le16(2 * at) }

inline fn Bucket.each_mask(self, visit: fn(u16, u64)) {
  for at in 0..@masks.size by mask_size { visit(@masks.load_le16(at), @masks.load_le64(at + 2)) }
}

inline fn store_mask(edit body: [u8], at: Int, word: u16, bits: u64) {
  body.store_le16(mask_size * at, word)
  body.store_le64(mask_size * at + 2, bits)
}

pub fn Bucket.all_slots(self) -> List<Size> {
  var found: List<Size> = List.filled_by(@slots.size / 2, at => Int(@listed_slot(at)))
  @each_mask((word, bits) => wide.each_bit(bits, bit => found.push(64 * Int(word) + bit)))
  found
}

inline fn Bucket.count(self) -> Int {
  var count = @slots.size / 2
  @each_mask((_, bits) => count += bits.count_ones())
  count
}

// Returns where the entries that may have this value begin and end. Those before are less, and
// those after are greater.
pub fn Bucket.around(self, value: [u8], page_size: Size) -> (Int, Int) {
  key = key_of(value, page_size)
  if key.less(@low) { return (0, 0) }
  if @high.less(key) { return (@count(), @count()) }
  if @codes.is_empty() { return (0, @count()) }
  scale = Scale.new(@low, @high, page_size)
  code = scale.code(window(key, scale.depth))
  (@codes.partition_point(it => it < code), @codes.partition_point(it => it <= code))
}

// Like `around`, but those after may also be equal, which leaves fewer in doubt.
fn Bucket.split(self, bound: [u8], page_size: Size) -> (Int, Int) {
  if @low.less(bound) { @around(bound, page_size) } else { (0, 0) }
}

// Adds the slots whose values are in the range to `certain`, and those that may be to `doubtful`.
pub simd fn Bucket.search(
  self,
  range: Range,
  page_size: Size,
  edit certain: Bitmap,
  edit doubtful: Bitmap,
) {
  (first, first_certain) = @split(range.low, page_size)
  (end_certain, end) = if range.high is some(high) {
    @split(high, page_size)
  } else {
    (@count(), @count())
  }

  if first >= end { return }
  if not @masks.is_empty() {
    edit found = if first_certain < end_certain { certain } else { doubtful }
    @each_mask((word, bits) => found.add_bits(64 * Int(word), bits))
    return
  }

  for at in first..min(first_certain, end) { doubtful.add(@listed_slot(at)) }
  for at in first_certain..end_certain { certain.add(@listed_slot(at)) }
  for at in max(first, end_certain)..end { doubtful.add(@listed_slot(at)) }
}

fn keep(edit packer: Packer, size: Int, count: Int, low: [u8], high: [u8]) {
  edit last = packer.last_leaf()
  if last.entries == 0 { last.low = low }
  last.high.clear()
  last.high.extend(high)
  packer.keep_cell(size, count)
}

// Copies a bucket without the doomed slots.
pub simd fn prune(cell: [u8], doomed: Bitmap, edit packer: Packer) {
  bucket = Bucket.new(cell)
  size: Int = cell.load_le16(0)
  body_at = size - bucket.slots.size - bucket.codes.size - bucket.masks.size
  packer.make_room(size)
  edit target = packer.next_cell()
  target[..body_at].copy_from(cell[..body_at])
  (count, body_size) = if bucket.masks.is_empty() {
    bucket.copy_listed(doomed, edit target[body_at..size])
  } else {
    bucket.copy_masks(doomed, edit target[body_at..size])
  }

  if bucket.masks.is_empty() { target.store_le16(2, u16(count)) }
  if count > 0 {
    keep(edit packer, body_at + body_size, count, bucket.low, bucket.high)
  } else if packer.last_leaf().entries == 0 {
    packer.drop_last_leaf()
  }
}

// These two return how many slots survive, and the size of the body.
inline fn Bucket.copy_masks(self, doomed: Bitmap, edit body: [u8]) -> (Int, Int) {
  var count = 0, words = 0
  @each_mask((word, bits) => {
    survivors = bits & ~doomed.bits_from(64 * Int(word))
    store_mask(edit body, words, word, survivors)
    words += Int(survivors != 0)
    count += survivors.count_ones()
  })

  (count, mask_size * words)
}

inline fn Bucket.copy_listed(self, doomed: Bitmap, edit body: [u8]) -> (Int, Int) {
  // Each entry is copied, and the next overwrites it if it's doomed. That needs no branch.
  var count = 0
  for at in 0..@slots.size / 2 {
    slot = @listed_slot(at)
    body.store_le16(2 * count, slot)
    if at < @codes.size { body[@slots.size + count] = @codes[at] }
    count += Int(not doomed.has(slot))
  }

  code_count = min(count, @codes.size)
  body.copy_items(@slots.size, 2 * count, code_count)
  (count, 2 * count + code_count)
}
