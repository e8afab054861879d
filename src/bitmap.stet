// A set of one segment's slots, in memory.
import ./wide

part proofs/bitmap

// There's a word to spare at the end, so that the 64 bits from any slot on can be read.
pub type Bitmap { words: List<u64> }

// What the words stand for. Each operation's claim says what it does to this set.
pub spec fn Bitmap.contains(self, slot: Int) -> Bool {
  opaque
  0 <= slot and slot / 64 < @words.size and has_bit(@words[slot / 64], slot % 64)
}

pub fn Bitmap.empty(slot_count: Size) -> Bitmap {
  claim every slot: Size { not result.contains(slot) }

  Bitmap { words: List.filled(slot_count / 64 + 2, u64(0)) }
}

pub fn Bitmap.emptied(self) -> Bitmap {
  claim every slot: Size { not result.contains(slot) }

  Bitmap { words: List.filled(@words.size, u64(0)) }
}

// The slots from `first` up to `slot_count`.
pub fn Bitmap.starting_at(first: Size, slot_count: Size) -> Bitmap {
  claim every slot: Size { result.contains(slot) == (first <= slot < slot_count) }

  var bitmap = Bitmap.empty(slot_count)
  bitmap.words[first / 64..slot_count / 64].fill(u64.max_value())
  bitmap.words[slot_count / 64] = wide.low_bits(slot_count % 64)
  bitmap.words[first / 64] &= ~wide.low_bits(first % 64)
  bitmap
}

pub fn Bitmap.from_bytes(bytes: [u8]) -> Bitmap { Bitmap { words: bytes.load_le64s(word => word) } }

// A set that's saved is the same when it's read.
pub proof fn reads_back(bitmap: Bitmap) {
  claim if bitmap.bytes() returns saved { Bitmap.from_bytes(saved) == bitmap }
}

pub fn Bitmap.bytes(self) -> List<u8> {
  var bytes = List<u8>()
  bytes.put_le64s(@words, word => word)
  bytes
}

pub inline fn Bitmap.has(self, slot: Size) -> Bool {
  claim result == @contains(slot)

  ((@words[slot / 64] >> (slot % 64)) & 1) != 0
}

pub inline fn Bitmap.add(edit self, slot: Size) {
  claim every it: Size { @contains(it) == ((old self).contains(it) or it == slot) }

  @words[slot / 64] |= u64(1) << (slot % 64)
}

// The 64 slots from `first` on, with that as the lowest bit.
pub inline fn Bitmap.bits_from(self, first: Size) -> u64 {
  claim every slot in first..first + 64 { has_bit(result, slot - first) == @contains(slot) }

  (@words[first / 64] >> (first % 64)) | ((@words[first / 64 + 1] <<% 1) <<% (63 - first % 64))
}

pub inline fn Bitmap.add_bits(edit self, first: Size, bits: u64) {
  claim every slot: Size {
    @contains(slot) == ((old self).contains(slot) or has_bit(bits, slot - first))
  }

  @words[first / 64] |= bits <<% (first % 64)
  @words[first / 64 + 1] |= (bits >> 1) >> (63 - first % 64)
}

pub spec fn Bitmap.size_in(self, first: Int, end: Int) -> Int {
  range_list(first, end).count(slot => @contains(slot))
}

pub spec fn Bitmap.size(self) -> Int { @size_in(0, 64 * @words.size) }

pub simd fn Bitmap.count(self) -> Size {
  claim result == @size()

  proof counts_words(self, @words.size)
  @words.sum(word => word.count_ones())
}

pub simd fn Bitmap.count_in(self, first: Size, end: Size) -> Size {
  claim result == @size_in(first, end)
  claim (result == 0) == every slot in first..end { not @contains(slot) } by {
    counts_none(self, first, end)
  }

  var count = 0
  for slot in first..end by 64 {
    invariant count == @size_in(first, slot)

    proof counts_slots(self, slot, @bits_from(slot), min(end - slot, 64))
    count += (@bits_from(slot) & wide.low_bits(end - slot)).count_ones()
  }

  count
}

inline fn Bitmap.combine(edit self, other: Bitmap, join: fn(u64, u64) -> u64) {
  require @words.size == other.words.size

  for at, edit word in @words { word = join(word, other.words[at]) }
}

pub simd fn Bitmap.add_all(edit self, other: Bitmap) {
  claim every slot: Size {
    @contains(slot) == ((old self).contains(slot) or other.contains(slot))
  }

  @combine(other, (a, b) => a | b)
}

pub simd fn Bitmap.retain_all(edit self, other: Bitmap) {
  claim every slot: Size {
    @contains(slot) == ((old self).contains(slot) and other.contains(slot))
  }

  @combine(other, (a, b) => a & b)
}

pub simd fn Bitmap.remove_all(edit self, other: Bitmap) {
  claim every slot: Size {
    @contains(slot) == ((old self).contains(slot) and not other.contains(slot))
  }

  @combine(other, (a, b) => a & ~b)
}

test "bits can be added and read at any slot" (first: u8, bits: u64) {
  var bitmap = Bitmap.empty(320)
  bitmap.add_bits(first, bits)
  expect bitmap.bits_from(first) == bits and bitmap.count() == bits.count_ones()
  expect bitmap.count_in(first, Int(first) + 5) == (bits % 32).count_ones()
  expect Bitmap.from_bytes(bitmap.bytes()) == bitmap
}

test "a range has just its slots" (first: u8, count: u8) {
  end = Int(first) + count
  bitmap = Bitmap.starting_at(first, end)
  expect bitmap.count() == count and bitmap.count_in(first, end) == count
}
