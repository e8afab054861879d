// Copies a block without some of its rows.
part of block

pub simd fn prune(columns: [Column], block: [u8], doomed: u64, edit packer: Packer) {
  // The copy has every row that isn't doomed, and no other.
  claim before keep(_, _, first, slots) {
    first == first_slot(block) and slots == present(block) & ~doomed
  }

  claim if succeeds { keep.calls.size == Int((present(block) & ~doomed) != 0) }

  all = present(block)
  survivors = all & ~doomed
  if survivors == 0 { return }
  size: Int = block.load_le16(0)
  packer.make_room(size)
  edit target = packer.next_cell()
  if survivors == all {
    target[..size].copy_from(block[..size])
    keep(edit packer, size, first_slot(block), all)
    return
  }

  var ranks = [u8(0); 64], count = 0
  each_bit(survivors, bit => {
    ranks[count] = u8(rank(all, bit))
    count += 1
  })

  kept = ranks[..count]
  var at = header_size, end = header_size
  for column in columns {
    end = match column.kind {
      :int =>
        copy_numbers(block, numbers_at(block, edit at, all.count_ones()), kept, edit target, end)
      :text => copy_texts(block, texts_at(block, edit at, all.count_ones()), kept, edit target, end)
    }
  }

  keep(edit packer, end, first_slot(block), survivors)
}

// These all copy the items that `kept` lists to `start`, and return where they ended.
inline fn copy_numbers(
  block: [u8],
  numbers: NumbersAt,
  kept: [u8],
  edit target: [u8],
  start: Int,
) -> Int {
  target[start] = u8(numbers.width)
  target.store_le64(start + 1, numbers.least)
  var end = start + 9
  for row in kept {
    target.store_le64(end, block.load_le64(numbers.distances + numbers.width * row))
    end += numbers.width
  }

  end
}

inline fn copy_texts(
  block: [u8],
  texts: TextsAt,
  kept: [u8],
  edit target: [u8],
  start: Int,
) -> Int {
  var used = u64(texts.stems.count == 1)
  if texts.stems.count > 1 {
    for row in kept { used |= u64(1) << block[texts.codes + row] }
  }

  var stems = [u8(0); 64], new_codes = [u8(0); 64], stem_count = 0
  each_bit(used, code => {
    stems[stem_count] = u8(code)
    new_codes[code] = u8(stem_count)
    stem_count += 1
  })

  target[start] = (texts.flags & (has_tails | needs_escapes)) | u8(stem_count - 1)
  var end = copy_strings(block, texts.stems, stems[..stem_count], edit target, start + 1)
  if stem_count > 1 {
    for at, row in kept { target[end + at] = new_codes[block[texts.codes + row]] }
    end += kept.size
  }

  if texts.tails.count == 0 {
    end
  } else {
    copy_strings(block, texts.tails, kept, edit target, end)
  }
}

inline fn copy_strings(
  block: [u8],
  strings: StringsAt,
  kept: [u8],
  edit target: [u8],
  start: Int,
) -> Int {
  bytes = start + 2 * kept.size
  var end = bytes
  for at, string in kept {
    span = strings.span(block, string)
    wide.copy_bytes(block, span.start, edit target, end, span.size)
    end += span.size
    target.store_le16(start + 2 * at, u16(end - bytes))
  }

  end
}
