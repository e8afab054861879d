// Finds a bucket's slots whose values are in a range, without reading their rows.
part of bucket

pub inline fn Bucket.count(self) -> Int {
  claim result >= 0
  claim if @masks.is_empty() { result == @slots.size / 2 }
  claim every at in 0..@mask_count() {
    every slot: Size { not @is_in_mask(at, slot) or result > 0 }
  }

  var count = @slots.size / 2
  for at in 0..@mask_count() {
    invariant count >= 0 and every done in 0..at {
      every slot: Size { not @is_in_mask(done, slot) or count > 0 }
    }

    count += @mask(at).1.count_ones()
  }

  count
}

// Returns where the entries that may have this value begin and end. Those before are less, and
// those after are greater.
fn Bucket.around(self, value: [u8], page_size: Size) -> (Int, Int) {
  claim 0 <= result.0 and 0 <= result.1
  claim @masks.is_empty()
    or ((result.0 == 0 or result.0 == @count()) and (result.1 == 0 or result.1 == @count()))
  claim every at in 0..@count() {
    every other: List<u8> {
      if @is_filed(at, other, page_size) {
        (at >= result.0 or other.less(value)) and (at < result.1 or value.less(other))
      }
    }
  } by {
    keys_keep_order(value, other, page_size)
    keys_keep_order(other, value, page_size)
    key = key_for(value, page_size)
    other_key = key_for(other, page_size)
    if is_between(key, @low, @high) and is_between(other_key, @low, @high) {
      // Whichever key is the lower, its code is no higher.
      if key.less(other_key) {
        codes_keep_order(key, other_key, @low, @high, page_size)
      } else {
        codes_keep_order(other_key, key, @low, @high, page_size)
      }
    }
  }

  key = key_of(value, page_size)
  if key.less(@low) { return (0, 0) }
  if @high.less(key) { return (@count(), @count()) }
  if @codes.is_empty() { return (0, @count()) }
  code = code_of(key, @low, @high, page_size)
  (@codes.partition_point(it => it < code), @codes.partition_point(it => it <= code))
}

// Like `around`, but those after may also be equal, which leaves fewer in doubt.
fn Bucket.split(self, bound: [u8], page_size: Size) -> (Int, Int) {
  claim 0 <= result.0 and 0 <= result.1
  claim @masks.is_empty()
    or ((result.0 == 0 or result.0 == @count()) and (result.1 == 0 or result.1 == @count()))
  claim every at in 0..@count() {
    every value: List<u8> {
      if @is_filed(at, value, page_size) {
        if value.less(bound) { at < result.1 } else { at >= result.0 }
      }
    }
  } by {
    keys_keep_order(value, value, page_size)
  }

  if @low.less(bound) { @around(bound, page_size) } else { (0, 0) }
}

// Adds the slots whose values are in the range to `certain`, and those that may be to `doubtful`.
pub simd fn Bucket.search(
  self,
  range: Range,
  page_size: Size,
  edit certain: Bitmap,
  edit doubtful: Bitmap,
) {
  // It only adds slots.
  claim every slot: Size {
    (certain.contains(slot) or not (old certain).contains(slot))
      and (doubtful.contains(slot) or not (old doubtful).contains(slot))
  }

  // It's never certain of a value that's out of the range.
  claim every slot: Size {
    if certain.contains(slot) and not (old certain).contains(slot) {
      @has(slot)
        and every value: List<u8> { range.has(value) or not @agrees(slot, value, page_size) }
    }
  }

  // It misses no value that's in the range.
  claim every slot: Size {
    every value: List<u8> {
      if @has(slot) and @agrees(slot, value, page_size) and range.has(value) {
        certain.contains(slot) or doubtful.contains(slot)
      }
    }
  }

  (first, first_certain) = @split(range.low, page_size)
  (end_certain, end) = if range.high is some(high) {
    @split(high, page_size)
  } else {
    (@count(), @count())
  }

  // Values in range are from `first` up to `end`, and no other is in the certain part of that.
  prove every at in 0..@count() {
    every value: List<u8> {
      if @is_filed(at, value, page_size) {
        if range.has(value) { first <= at < end } else { not first_certain <= at < end_certain }
      }
    }
  }

  if first >= end { return }
  if not @masks.is_empty() {
    if first_certain < end_certain { @add_masked(edit certain) } else { @add_masked(edit doubtful) }
    return
  }

  @add_listed(first, min(first_certain, end), edit doubtful)
  @add_listed(first_certain, end_certain, edit certain)
  @add_listed(max(first, end_certain), end, edit doubtful)
}

pub fn Bucket.add_slots(self, edit found: Bitmap) {
  claim every slot: Size {
    found.contains(slot) == ((old found).contains(slot) or @has(slot))
  }

  @add_listed(0, @slots.size / 2, edit found)
  @add_masked(edit found)
}

inline fn Bucket.add_listed(self, first: Int, end: Int, edit found: Bitmap) {
  claim every slot: Size {
    found.contains(slot)
      == ((old found).contains(slot) or any at in first..end { @slot_at(at) == slot })
  }

  for next in first..end { found.add(@listed_slot(next)) }
}

inline fn Bucket.add_masked(self, edit found: Bitmap) {
  claim every slot: Size {
    found.contains(slot)
      == ((old found).contains(slot) or any at in 0..@mask_count() { @is_in_mask(at, slot) })
  }

  for next in 0..@mask_count() {
    (word, bits) = @mask(next)
    found.add_bits(64 * Int(word), bits)
  }
}
