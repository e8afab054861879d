// Why keys and codes are in the same order as the values that they come from.
part of bucket

proof fn starts_keep_order(a: [u8], b: [u8], size: Int) {
  require not b.less(a), size >= 0
  claim not b[..min(b.size, size)].less(a[..min(a.size, size)])
    and not a.less(a[..min(a.size, size)])

  if size > 0 and a.size > 0 and b.size > 0 {
    starts_keep_order(a[1..], a[1..], size - 1)
    if a[0] == b[0] { starts_keep_order(a[1..], b[1..], size - 1) }
  }
}

pub proof fn keys_keep_order(a: [u8], b: [u8], page_size: Size) {
  claim b.less(a) or not key_for(b, page_size).less(key_for(a, page_size))
  claim not b.less(key_for(b, page_size))

  if not b.less(a) { starts_keep_order(a, b, page_size / 16) }
}

proof fn shares_start(key: [u8], low: [u8], high: [u8], depth: Int) {
  require is_between(key, low, high),
    0 <= depth <= min(low.size, high.size),
    low[..depth] == high[..depth]
  claim depth <= key.size and key[..depth] == low[..depth]

  if depth > 0 { shares_start(key[1..], low[1..], high[1..], depth - 1) }
}

spec fn byte_of(word: u64, at: Int) -> u8 { u8.wrap(word >> (8 * at)) }

proof fn first_difference_decides(a: u64, b: u64, same: Int) {
  require 0 <= same <= 8
  require every at in 0..8 { at >= same or byte_of(a, at) == byte_of(b, at) }
  require (same < 8 and byte_of(a, same) < byte_of(b, same))
    or every at in 0..8 { at < same or byte_of(a, at) == 0 }
  claim a.swap_bytes() <= b.swap_bytes() by bits
}

proof fn windows_keep_order(a: [u8], b: [u8], depth: Int) {
  require 0 <= depth <= min(a.size, b.size), not b[depth..].less(a[depth..])
  claim window(a, depth) <= window(b, depth)

  (x, y) = (a[depth..], b[depth..])
  same = x.common_prefix(y).size
  less_past(y, x, same)

  // Either x ends first, and is padded with zeros, or its next byte is lower.
  prove same == x.size or (same < y.size and x[same] < y[same])
  first_difference_decides(x.load_le64_padded(), y.load_le64_padded(), min(same, 8))
}

proof fn shift_keeps_order(a: Int, b: Int, shift: Shift) {
  require a <= b
  claim (a >> shift) <= (b >> shift)
}

proof fn mask_keeps_order(a: u64, b: u64, size: Int) {
  require a <= b

  spec mask = wide.low_bytes(size).swap_bytes()
  claim (a & mask) <= (b & mask)
}

proof fn codes_keep_order(a: [u8], b: [u8], low: [u8], high: [u8], page_size: Size) {
  require is_between(a, low, high), is_between(b, low, high), not b.less(a)
  claim exact_code(a, low, high, page_size) <= exact_code(b, low, high, page_size)

  // Both keys begin with all that the bounds share, so what comes after that decides their order.
  depth = low.common_prefix(high).size
  shares_start(a, low, high, depth)
  shares_start(b, low, high, depth)  // The same goes for the second key.
  less_past(b, a, depth)
  windows_keep_order(a, b, depth)
  mask_keeps_order(window(a, depth), window(b, depth), page_size / 16 - depth)
  windows_keep_order(low, high, depth)
  scale = Scale.new(low, high, page_size)
  shift_keeps_order(
    Int(window(a, depth) & scale.key_mask) - scale.least,
    Int(window(b, depth) & scale.key_mask) - scale.least,
    scale.shift,
  )
}

pub proof fn Bucket.bounds_its_keys(self, page_size: Size) {
  claim every slot: Size {
    every value: List<u8> {
      if @has(slot) and @agrees(slot, value, page_size) {
        is_between(key_for(value, page_size), @low, @high)
      }
    }
  }
}
