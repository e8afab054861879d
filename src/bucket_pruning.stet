// Copies a bucket without the doomed slots.
part of bucket

pub simd fn prune(cell: [u8], doomed: Bitmap, edit packer: Packer) {
  // The copy is kept unless it's empty.
  claim if succeeds {
    last copy_survivors(source, set) returned copied
      and source == cell
      and set == doomed
      and keep.calls.size == Int(copied.0 > 0)
  }

  bucket = Bucket.new(cell)
  size: Int = cell.load_le16(0)
  packer.make_room(size)
  (count, new_size) = copy_survivors(cell, doomed, edit packer.next_cell()[..size])
  if count > 0 {
    keep(edit packer, new_size, count, bucket.low, bucket.high)
  } else if packer.last_leaf().entries == 0 {
    packer.drop_last_leaf()
  }
}

spec fn Bucket.survives(self, slot: Int, doomed: Bitmap) -> Bool {
  @has(slot) and not doomed.contains(slot)
}

// This and the two after it return how many slots survive, and how many bytes they've written.
inline fn copy_survivors(cell: [u8], doomed: Bitmap, edit target: [u8]) -> (Int, Int) {
  proved require cell.size >= 2 and target.size == cell.load_le16(0)

  // The copy has every slot that isn't doomed, and no other.
  claim if result.0 > 0 {
    every slot: Size {
      Bucket.new(target).has(slot) == Bucket.new(cell).survives(slot, doomed)
    }
  } else {
    every slot: Size { not Bucket.new(cell).survives(slot, doomed) }
  }

  claim target.load_le16(0) == result.1

  bucket = Bucket.new(cell)
  body_at = target.size - bucket.slots.size - bucket.codes.size - bucket.masks.size
  target[..body_at].copy_from(cell[..body_at])
  (count, body_size) = if bucket.masks.is_empty() {
    bucket.copy_listed(doomed, edit target[body_at..])
  } else {
    bucket.copy_masks(doomed, edit target[body_at..])
  }

  if bucket.masks.is_empty() { target.store_le16(2, u16(count)) }
  target.store_le16(0, u16(body_at + body_size))
  (count, body_at + body_size)
}

// Whether the first `count` masks or slots of a body have this one.
spec fn is_masked(body: [u8], count: Int, slot: Int) -> Bool {
  mask_size * count <= body.size and any at in 0..count {
    has_bit(body.load_le64(mask_size * at + 2), slot - 64 * Int(body.load_le16(mask_size * at)))
  }
}

spec fn is_listed(body: [u8], count: Int, slot: Int) -> Bool {
  2 * count <= body.size and any at in 0..count { body.load_le16(2 * at) == slot }
}

inline fn Bucket.copy_masks(self, doomed: Bitmap, edit body: [u8]) -> (Int, Int) {
  claim 0 <= result.1 <= body.size and result.1 % mask_size == 0 and (result.0 > 0 or result.1 == 0)
  claim every slot: Size {
    is_masked(body, result.1 / mask_size, slot)
      == (is_masked(@masks, @mask_count(), slot) and not doomed.contains(slot))
  }

  var count = 0, words = 0
  for at in 0..@mask_count() {
    invariant 0 <= words <= count and mask_size * words <= body.size
    invariant every slot: Size {
      is_masked(body, words, slot) == (is_masked(@masks, at, slot) and not doomed.contains(slot))
    }

    (word, bits) = @mask(at)
    survivors = bits & ~doomed.bits_from(64 * Int(word))
    store_mask(edit body, words, word, survivors)
    words += Int(survivors != 0)
    count += survivors.count_ones()
  }

  (count, mask_size * words)
}

inline fn Bucket.copy_listed(self, doomed: Bitmap, edit body: [u8]) -> (Int, Int) {
  claim 0 <= 2 * result.0 <= result.1 <= body.size
  claim every slot: Size {
    is_listed(body, result.0, slot)
      == (is_listed(@slots, @slots.size / 2, slot) and not doomed.contains(slot))
  }

  // Each entry is copied, and the next overwrites it if it's doomed. That needs no branch.
  var count = 0
  for at in 0..@slots.size / 2 {
    slot = @listed_slot(at)
    body.store_le16(2 * count, slot)
    if at < @codes.size { body[@slots.size + count] = @codes[at] }
    count += Int(not doomed.has(slot))
  }

  code_count = min(count, @codes.size)
  body.copy_items(@slots.size, 2 * count, code_count)
  (count, 2 * count + code_count)
}
