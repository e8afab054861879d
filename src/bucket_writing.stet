// Packs a batch's column into buckets.
part of bucket

// Makes an index of the column that the sorter has just sorted.
pub fn pack(values: Values, sorter: Sorter, edit packer: Packer) {
  var writer = Writer { values, page_size: packer.page_size }, first = 0
  for folder in sorter.folders {
    writer.write_sorted(sorter.order[first..folder.first], edit packer)
    writer.write(sorter.order[folder.first..folder.end], edit packer)
    first = folder.end
  }

  writer.write_sorted(sorter.order[first..], edit packer)
}

const word_count = batch.max_rows / 64

// All but its first two fields are scratch space.
type Writer {
  values: read Values,
  page_size: Size,
  low: List<u8> = [],
  high: List<u8> = [],
  words: [u64; word_count] = [u64(0); word_count],  // These are all zero between buckets.
  used_words: List<u16> = [],
}

fn Writer.write_sorted(edit self, order: [u16], edit packer: Packer) {
  var first = 0
  while first < order.size {
    var end = min(first + max(@page_size / 128, 8), order.size)
    last = order[end - 1]

    // A key that doesn't end in this bucket gets its own, where nothing about it is in doubt.
    if end < order.size and @have_same_key(last, order[end]) {
      if @have_same_key(last, order[first]) {
        more = order[end..min(first + @page_size / 16, order.size)]
        end += more.partition_point(row => @have_same_key(last, row))
      } else {
        end = first + order[first..end].partition_point(row => not @have_same_key(last, row))
      }
    }

    @write(order[first..end], edit packer)
    first = end
  }
}

fn Writer.have_same_key(edit self, row: u16, other: u16) -> Bool {
  match @values {
    :numbers(numbers) => return numbers[row] == numbers[other]
    :texts(it) => if not it.has_tails and it.stem_of[row] == it.stem_of[other] { return true }
  }

  @read_keys(row, other)
  @low == @high
}

fn Writer.read_keys(edit self, low_row: u16, high_row: u16) {
  read_key(@values, low_row, @page_size, edit @low)
  read_key(@values, high_row, @page_size, edit @high)
}

fn read_key(values: Values, row: Int, page_size: Size, edit key: List<u8>) {
  key.clear()
  values.append_value(row, edit key)
  key.truncate(max_key_size(page_size))
}

// The first slot has the lowest key, and the last the highest.
simd fn Writer.write(edit self, slots: [u16], edit packer: Packer) {
  @read_keys(slots[0], slots[slots.size - 1])
  has_one_key = @low == @high
  has_masks = @fill_words(slots, slots.size / if has_one_key { 5 } else { slots_per_mask })
  has_codes = not has_masks and not has_one_key
  high_at = header_size + @low.size
  slots_at = high_at + Int(not has_one_key) * @high.size
  codes_at = slots_at + if has_masks { mask_size * @used_words.size } else { 2 * slots.size }
  size = codes_at + Int(has_codes) * slots.size
  packer.make_room(size)
  edit cell = packer.next_cell()
  cell.store_le16(2, u16(if has_masks { 0 } else { slots.size }))
  cell.store_le16(4, u16(@low.size))
  cell.store_le16(6, u16(slots_at - high_at))
  cell[header_size..high_at].copy_from(@low)
  cell[high_at..slots_at].copy_from(@high[..slots_at - high_at])
  edit body = cell[slots_at..codes_at]
  if has_masks {
    for at, word in @used_words { store_mask(edit body, at, word, @words[word]) }
  } else {
    for at, slot in slots { body.store_le16(2 * at, slot) }
  }

  if has_codes {
    write_codes(@values, slots, Scale.new(@low, @high, @page_size), edit cell[codes_at..size])
  }

  for word in @used_words { @words[word] = 0 }
  keep(edit packer, size, slots.size, @low, @high)
}

// Sets the slots' bits, but gives up and returns false if they're in too many words.
inline fn Writer.fill_words(edit self, slots: [u16], max_words: Int) -> Bool {
  @used_words.clear()
  var least = slots[0], most = slots[0]
  for slot in slots {
    least = min(least, slot)
    most = max(most, slot)
  }

  if Int(most) - least + 1 == slots.size {
    for word in Int(least / 64)..=most / 64 {
      @used_words.push(u16(word))
      @words[word] =
        wide.low_bits(Int(most) + 1 - 64 * word) & ~wide.low_bits(max(Int(least) - 64 * word, 0))
    }

    return @used_words.size <= max_words
  }

  for slot in slots {
    bits = @words[slot / 64]
    if bits == 0 {
      if @used_words.size == max_words { return false }
      @used_words.push(slot / 64)
    }

    @words[slot / 64] = bits | (u64(1) << (slot % 64))
  }

  true
}

inline fn write_codes(values: Values, slots: [u16], scale: Scale, edit codes: [u8]) {
  require codes.size == slots.size

  match values {
    :numbers(numbers) => {
      shared_bits: Shift = 8 * scale.depth
      for at, slot in slots { codes[at] = scale.code(numbers[slot] <<% shared_bits) }
    }
    :texts(texts) => for at, slot in slots {
      codes[at] = scale.code(texts.window(slot, scale.depth))
    }
  }
}
