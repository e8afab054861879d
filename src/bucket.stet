// A cell of an index, which has the slots of the rows whose keys are in some range.
//
//     size | how many slots are listed | low key's size | high key's size | low key | high key | body
//
// A *key* is the start of a value. A bucket stores only its lowest and its highest, or just one if
// they're the same. Its body is usually a list of slots in their keys' order, and then for each a
// one-byte *code* for how far along its key is. That settles a comparison unless the codes are
// equal, and then the row has to be read. A bucket with one key needs no codes.
//
// If the slots are close together, the body is instead a *mask* for each word of 64 that has any,
// after the word's number. Such rows are in few of the table's leaves, so they do without codes
// too.
import ./batch { Values }
import ./bitmap { Bitmap }
import ./filter { Range }
import ./leaf { Packer }
import ./ordering { Sorter }
import ./wide

part bucket_writing, bucket_searching, bucket_pruning, proofs/bucket

const header_size = 8
const mask_size = 10

// With this many slots to a word, a bucket has masks whatever its keys. Every folder that the
// sorter leaves unsorted has as many.
const slots_per_mask = ordering.least_folder / 2

// Short keys keep an index small, however long the values are.
fn max_key_size(page_size: Size) -> Size { page_size / 16 }

pub spec fn key_for(value: [u8], page_size: Size) -> [u8] {
  value[..min(value.size, page_size / 16)]
}

pub spec fn is_between(key: [u8], low: [u8], high: [u8]) -> Bool {
  not key.less(low) and not high.less(key)
}

pub fn key_of(value: [u8], page_size: Size) -> [u8] {
  claim result == key_for(value, page_size)

  value.first_items(max_key_size(page_size))
}

// Whether the keys from `low` through `high` could belong to a value in the range.
pub fn may_overlap(low: [u8], high: [u8], range: Range, page_size: Size) -> Bool {
  claim every value: List<u8> {
    if range.has(value) and is_between(key_for(value, page_size), low, high) { result }
  } by {
    keys_keep_order(range.low, value, page_size)
  }

  not high.less(key_of(range.low, page_size)) and range.ends_after(low)
}

// A code comes from the eight bytes that follow what all of the bucket's keys begin with.
data Scale { depth: Int, key_mask: u64, least: u64, shift: Shift }

type Shift = Int where 0 <= it < 64

fn window(value: [u8], depth: Int) -> u64 { value[depth..].load_le64_padded().swap_bytes() }

fn Scale.new(low: [u8], high: [u8], page_size: Size) -> Scale {
  depth = low.common_prefix(high).size
  least = window(low, depth)
  Scale {
    depth,
    key_mask: wide.low_bytes(max_key_size(page_size) - depth).swap_bytes(),
    least,
    shift: max((window(high, depth) - least).bit_width() - 8, 0),
  }
}

inline fn Scale.code(self, bytes: u64) -> u8 { u8(((bytes & @key_mask) - @least) >> @shift) }

spec fn exact_code(key: [u8], low: [u8], high: [u8], page_size: Size) -> Int {
  opaque
  depth = low.common_prefix(high).size
  if key.size < depth or window(high, depth) < window(low, depth) { return 0 }
  scale = Scale.new(low, high, page_size)
  (Int(window(key, depth) & scale.key_mask) - scale.least) >> scale.shift
}

// The code for a key that's from `low` through `high`.
fn code_of(key: [u8], low: [u8], high: [u8], page_size: Size) -> u8 {
  claim result == exact_code(key, low, high, page_size)

  scale = Scale.new(low, high, page_size)
  scale.code(window(key, scale.depth))
}

pub type Bucket {
  pub readonly low: [u8],
  pub readonly high: [u8],
  slots: [u8],
  codes: [u8],
  masks: [u8],
}
  claim @masks.is_empty() or (@slots.is_empty() and @codes.is_empty())

spec fn Bucket.slot_at(self, at: Int) -> Int {
  if 0 <= at < @slots.size / 2 { Int(@slots.load_le16(2 * at)) } else { -1 }
}

spec fn Bucket.is_in_mask(self, at: Int, slot: Int) -> Bool {
  0 <= at < @mask_count() and has_bit(@mask(at).1, slot - 64 * Int(@mask(at).0))
}

pub spec fn Bucket.has(self, slot: Int) -> Bool {
  (any at in 0..@slots.size / 2 { @slot_at(at) == slot })
    or any at in 0..@mask_count() { @is_in_mask(at, slot) }
}

// Whether the slot's entry, if it has one here, is where a row with this value belongs.
pub spec fn Bucket.agrees(self, slot: Int, value: [u8], page_size: Size) -> Bool {
  (every at in 0..@slots.size / 2 { @slot_at(at) != slot or @is_filed(at, value, page_size) })
    and every at in 0..@mask_count() { not @is_in_mask(at, slot) or @is_filed(0, value, page_size) }
}

// Whether a row with this value belongs at this place among the entries.
spec fn Bucket.is_filed(self, at: Int, value: [u8], page_size: Size) -> Bool {
  opaque
  key = key_for(value, page_size)
  @has_sorted_codes()
    and is_between(key, @low, @high)
    and (@codes.is_empty()
      or (0 <= at < @codes.size and @codes[at] == exact_code(key, @low, @high, page_size)))
}

spec fn Bucket.has_sorted_codes(self) -> Bool {
  @codes.is_empty()
    or (@codes.size == @slots.size / 2 and every j in 0..@codes.size {
      every i in 0..j { @codes[i] <= @codes[j] }
    })
}

// These two are how `purge check` tests that each entry is filed properly.
pub fn Bucket.is_sorted(self) -> Bool {
  claim result == @has_sorted_codes()

  @codes.is_empty() or (@codes.size == @slots.size / 2 and @codes.is_sorted())
}

pub fn Bucket.is_in_place(self, at: Size, value: [u8], page_size: Size) -> Bool {
  claim if @has_sorted_codes() { result == @is_filed(at, value, page_size) }

  key = key_of(value, page_size)
  if key.less(@low) or @high.less(key) { return false }
  @codes.is_empty() or @codes.get(at) == code_of(key, @low, @high, page_size)
}

pub inline fn Bucket.new(cell: [u8]) -> Bucket {
  high_at = header_size + Int(cell.load_le16(4))
  slots_at = high_at + cell.load_le16(6)
  codes_at = slots_at + 2 * Int(cell.load_le16(2))
  size: Int = cell.load_le16(0)
  masks_at = if codes_at == slots_at { slots_at } else { size }
  low = cell[header_size..high_at]
  Bucket {
    low,
    high: if slots_at == high_at { low } else { cell[high_at..slots_at] },
    slots: cell[slots_at..codes_at],
    codes: cell[codes_at..masks_at],
    masks: cell[masks_at..size],
  }
}

inline fn Bucket.listed_slot(self, at: Int) -> u16 { @slots.load_le16(2 * at) }

inline fn Bucket.mask_count(self) -> Int { @masks.size / mask_size }

// A word's number, and its bits.
inline fn Bucket.mask(self, at: Int) -> (u16, u64) {
  (@masks.load_le16(mask_size * at), @masks.load_le64(mask_size * at + 2))
}

inline fn Bucket.each_mask(self, visit: fn(u16, u64)) {
  for at in 0..@mask_count() { visit(@mask(at).0, @mask(at).1) }
}

inline fn store_mask(edit body: [u8], at: Int, word: u16, bits: u64) {
  body.store_le16(mask_size * at, word)
  body.store_le64(mask_size * at + 2, bits)
}

pub fn Bucket.all_slots(self) -> List<Size> {
  var found: List<Size> = List.filled_by(@slots.size / 2, at => Int(@listed_slot(at)))
  @each_mask((word, bits) => wide.each_bit(bits, bit => found.push(64 * Int(word) + bit)))
  found
}

fn keep(edit packer: Packer, size: Int, count: Int, low: [u8], high: [u8]) {
  edit last = packer.last_leaf()
  if last.entries == 0 { last.low = low }
  last.high.clear()
  last.high.extend(high)
  packer.keep_cell(size, count)
}
