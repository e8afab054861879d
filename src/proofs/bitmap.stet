// Why counting a word's bits counts its slots.
part of bitmap

proof fn one_more_bit(word: u64, bit: Int) {
  require 0 <= bit < 64
  claim (word & wide.low_bits(bit + 1)).count_ones()
    == (word & wide.low_bits(bit)).count_ones() + Int(has_bit(word, bit)) by bits
}

// The word has the bitmap's slots from `first` on.
proof fn counts_slots(bitmap: Bitmap, first: Int, word: u64, width: Int) {
  require 0 <= width <= 64
  require every slot in first..first + width {
    has_bit(word, slot - first) == bitmap.contains(slot)
  }

  claim (word & wide.low_bits(width)).count_ones() == bitmap.size_in(first, first + width)

  if width > 0 {
    counts_slots(bitmap, first, word, width - 1)
    one_more_bit(word, width - 1)
  }
}

proof fn counts_words(bitmap: Bitmap, count: Int) {
  require 0 <= count <= bitmap.words.size
  claim bitmap.words[..count].sum(word => word.count_ones()) == bitmap.size_in(0, 64 * count)

  if count > 0 {
    counts_words(bitmap, count - 1)
    counts_slots(bitmap, 64 * (count - 1), bitmap.words[count - 1], 64)
  }
}

proof fn counts_none(bitmap: Bitmap, first: Int, end: Int) {
  decreases max(end - first, 0)
  claim (bitmap.size_in(first, end) == 0) == every slot in first..end { not bitmap.contains(slot) }

  if first < end { counts_none(bitmap, first, end - 1) }
}
