// Moves short runs of bytes a word or a vector at a time, which saves a branch on each one's size.
// That reads and writes past their ends, so a buffer has to have `slack` bytes to spare.

pub const slack = 64

// Makes sure that the buffer has `size` bytes, and slack after them.
pub inline fn make_room(edit buffer: List<u8>, size: Int) {
  if buffer.size < size + slack { buffer.grow_to(size + 1024 + slack, 0) }
}

pub inline fn copy_bytes(source: [u8], from: Int, edit target: [u8], to: Int, size: Int) {
  if size <= 32 {
    target[to..to + 32].copy_from(source[from..from + 32])
  } else {
    target[to..to + size].copy_from(source[from..from + size])
  }
}

// A mask of the lowest `count` bits, or of all of them if that's 64 or more.
pub inline fn low_bits(count: Int) -> u64 {
  claim every bit in 0..64 { has_bit(result, bit) == (bit < count) }

  if count >= 64 { u64.max_value() } else { (u64(1) << count) - 1 }
}

const byte_masks: List<u64> = List.filled_by(9, count => low_bits(8 * count))

// A mask of the lowest `count` bytes, of which a word has between none and eight.
pub inline fn low_bytes(count: Int) -> u64 { byte_masks[min(max(count, 0), 8)] }

// The first eight of the bytes from `start` up to `end`, little-endian and padded with zeros.
pub inline fn word(bytes: [u8], start: Int, end: Int) -> u64 {
  bytes.load_le64(start) & low_bytes(end - start)
}

// Calls `visit` with the position of each bit that's set, from the lowest up.
pub inline fn each_bit<E>(mask: u64, visit: fn(Int) fails E) {
  var left = mask
  while left != 0 {
    invariant (left & ~mask) == 0

    visit(left.trailing_zeros())
    left &= left - 1
  }
}

expect word("abcdefghij", 1, 3) == 0x6362 and word("abcdefghij", 2, 1) == 0
