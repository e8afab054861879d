// Finds the fields in tab-separated lines, and reads a column of them as numbers, with vectors.
import masks
import ./rows
import ./wide

// `has_escapes` is true if there may be a backslash or a carriage return.
pub data Survey { fields: Int, lines: Int, has_escapes: Bool }

// Stores where each field of text[..end] starts, and then where the next would.
pub simd fn find_starts(text: [u8], end: Size, edit starts: List<Size>) -> Survey {
  require end + wide.slack <= text.size

  var fields = 0, lines = 0, escapes: u64 = 0
  starts.grow_to(1, 0)
  for at in 0..end by 64 {
    bytes = text[at..at + 64]
    inside = wide.low_bits(end - at)
    line_feeds = masks.bitmask_x64(k => bytes[k] == '\n') & inside
    var found = (masks.bitmask_x64(k => bytes[k] == '\t') & inside) | line_feeds
    escapes |= masks.bitmask_x64(k => (bytes[k] == '\\') | (bytes[k] == '\r'))
    lines += line_feeds.count_ones()
    if starts.size < fields + 72 { starts.grow_by(1024, 0) }
    var next = fields + 1
    fields += found.count_ones()

    // Storing eight, whether or not there are so many, saves a branch that's hard to predict.
    loop {
      edit eight = starts[next..next + 8]
      for k in 0..8 {
        eight[k] = at + 1 + found.trailing_zeros()
        found = masks.clear_first_set_bit(found)
      }

      if found == 0 { break }
      next += 8
    }
  }

  Survey { fields, lines, has_escapes: escapes != 0 }
}

pub const group_size = 64

// Where one column's fields are, in a group of lines.
pub data Fields {
  starts: [Size; group_size] = [0; group_size],
  ends: [Size; group_size] = [0; group_size],
  count: GroupCount = 0,
}

pub type GroupCount = Int where 0 <= it <= group_size

// Takes every `width`th of the starts.
pub inline fn Fields.gather(edit self, all_starts: [Size], width: Size, count: GroupCount) {
  @count = count
  var at = 0
  for row in 0..count {
    pair = all_starts[at..at + 2]
    @starts[row] = pair[0]
    @ends[row] = pair[1] - 1
    at += width
  }
}

pub fn without_return(text: [u8], start: Size, end: Size) -> Size {
  if end > start and text[end - 1] == '\r' { end - 1 } else { end }
}

pub fn Fields.drop_returns(edit self, text: [u8]) {
  for row in 0..@count { @ends[row] = without_return(text, @starts[row], @ends[row]) }
}

const zero_digits: u64 = 0x3030_3030_3030_3030

// Returns false if one isn't a number. Those of 1 to 16 digits are read eight at a time.
pub simd fn Fields.add_numbers(self, text: [u8], edit numbers: List<u64>) -> Bool {
  var firsts = [u64(0); group_size], lasts = [u64(0); group_size]
  for row in 0..@count {
    firsts[row] = text.load_le64(@starts[row])
    lasts[row] = text.load_le64(max(@ends[row] - 8, 0))
  }

  var found = [u64(0); group_size], unusual: u64 = 0
  for first in 0..group_size by 8 {
    var values = [u64(0); 8], faults = [u64(0); 8]
    for k in 0..8 {
      size = @ends[first + k] - @starts[first + k]
      leading = (firsts[first + k] ^ zero_digits) <<% ((-8 * size) & 63)
      high = if size > 8 { leading } else { 0 }
      low = if size > 8 { lasts[first + k] ^ zero_digits } else { leading }
      faults[k] = if 1 <= size <= 16 { non_digits(high) | non_digits(low) } else { 1 }
      values[k] = (eight_digits(high) * 100_000_000 + eight_digits(low)) ^ rows.sortable(0)
    }

    for k in 0..8 { found[first + k] = values[k] }
    var bits: u64 = 0
    for k in 0..8 {
      bits |= if faults[k] != 0 { u64(1) << k } else { 0 }
    }

    unusual |= bits <<% first
  }

  unusual &= wide.low_bits(@count)
  while unusual != 0 {
    row = unusual.trailing_zeros()
    found[row] = rows.sortable(text[@starts[row]..@ends[row]].to_int() else return false)
    unusual = masks.clear_first_set_bit(unusual)
  }

  numbers.extend(found[..@count])
  true
}

// In these two, each byte is a digit's value, and the lowest is the most significant.
inline fn non_digits(digits: u64) -> u64 {
  ((digits +% 0x7676_7676_7676_7676) | digits) & 0x8080_8080_8080_8080
}

inline fn eight_digits(digits: u64) -> u64 {
  pairs = ((digits *% (1 + (10 << 8))) >> 8) & 0x00ff_00ff_00ff_00ff
  fours = ((pairs *% (1 + (100 << 16))) >> 16) & 0x0000_ffff_0000_ffff
  (fours *% (1 + (10_000 << 32))) >> 32
}
