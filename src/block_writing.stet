// Packs a batch's rows into blocks.
part of block

// Packs rows from `start` on until there are `max_leaves`, and returns the first row that's left.
// A row's slot is its place in the batch.
pub fn pack(batch: Batch, start: Size, max_leaves: Size, edit packer: Packer) -> Size {
  var first = start, row_size = 1  // This is a guess, from the block before.
  while first < batch.size {
    if packer.room() < row_size {
      if packer.leaves.size == max_leaves { break }
      packer.make_room(packer.page_size - leaf.header_size)
    }

    room = packer.room()
    count = min((room / row_size).clamp(1, 64), batch.size - first)
    if write(batch, first, count, edit packer.next_cell(), room) is some(size) {
      keep(edit packer, size, first, wide.low_bits(count))
      first += count
      row_size = size.ceil_div(count)
    } else if count > 1 {
      row_size = room.ceil_div(count * 3 / 4)
    } else {
      if packer.last_leaf().entries == 0 { panic("a row fits in a leaf") }
      packer.end_leaf()
    }
  }

  first
}

fn keep(edit packer: Packer, size: Int, first: Int, slots: u64) {
  packer.next_cell().store_le16(2, u16(first))
  packer.next_cell().store_le64(4, slots)
  edit last = packer.last_leaf()
  if last.entries == 0 { last.first_slot = first }
  last.end_slot = first + slots.bit_width()
  packer.keep_cell(size, slots.count_ones())
}

// This and the two after it return where they ended, or none if that would be past `room`.
simd fn write(batch: Batch, first: Int, count: Int, edit block: [u8], room: Int) -> Int? {
  var at = header_size
  for values in batch.values {
    at = try match values {
      :numbers(numbers) => write_numbers(numbers[first..first + count], edit block, at, room)
      :texts(texts) => write_texts(texts, first, count, edit block, at, room)
    }
  }

  at
}

inline fn write_numbers(numbers: [u64], edit block: [u8], at: Int, room: Int) -> Int? {
  var least = numbers[0], most = numbers[0]
  for number in numbers {
    least = min(least, number)
    most = max(most, number)
  }

  width = (most - least).bit_width().ceil_div(8)
  if at + 9 + numbers.size * width > room { return none }
  block[at] = u8(width)
  block.store_le64(at + 1, least)
  var end = at + 9
  for number in numbers {
    block.store_le64(end, number - least)
    end += width
  }

  end
}

inline fn write_texts(
  texts: Texts,
  first: Int,
  count: Int,
  edit block: [u8],
  at: Int,
  room: Int,
) -> Int? {
  var stem_of = [u16(0); 64]
  stem_of[..count].copy_from(texts.stem_of[first..first + count])

  // Each pass gives a code to all the rows that have one stem.
  var wide_codes = [u16(0); 64], stems = [u16(0); 64], stem_count = 0, stem_bytes = 0
  var uncoded = wide.low_bits(count)
  while uncoded != 0 {
    stem = stem_of[uncoded.trailing_zeros()]
    code = u16(stem_count)
    for k in 0..64 {
      wide_codes[k] = if stem_of[k] == stem { code } else { wide_codes[k] }
    }

    uncoded &= masks.bitmask_x64(k => stem_of[k] != stem)
    stems[code] = stem
    stem_count += 1
    stem_bytes += texts.stems.size_of(stem)
  }

  bounds = if texts.has_tails {
    texts.tails.bounds[first..first + count + 1]
  } else {
    texts.tails.bounds[..]
  }

  tails = texts.tails.bytes[bounds[0]..bounds[bounds.size - 1]]
  stems_start = at + 1 + 2 * stem_count
  codes_end = stems_start + stem_bytes + Int(stem_count > 1) * count
  end = if tails.is_empty() { codes_end } else { codes_end + 2 * count + tails.size }
  if end > room { return none }

  block[at] = u8(stem_count - 1) | if texts.needs_escapes { needs_escapes } else { 0 }
  var next = stems_start
  for code, stem in stems[..stem_count] {
    size = texts.stems.size_of(stem)
    wide.copy_bytes(texts.stems.bytes, texts.stems.bounds[stem], edit block, next, size)
    next += size
    block.store_le16(at + 1 + 2 * code, u16(next - stems_start))
  }

  edit codes = block[next..next + 64]
  for k in 0..64 { codes[k] = u8(wide_codes[k]) }
  if tails.is_empty() { return end }
  block[at] |= has_tails
  for row, bound in bounds[1..] {
    block.store_le16(codes_end + 2 * row, u16(bound - bounds[0]))
  }

  block[end - tails.size..end].copy_from(tails)
  end
}
