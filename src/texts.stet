// A column of text in memory. Each value is a *stem*, which rows share, and then a *tail*.
//
// While a column has few different values, as owners do, each whole value is a stem. After that, a
// value is cut after its last slash, so that the files of a folder share one.
import crc
import masks
import ./fields { Fields, GroupCount, group_size }
import ./wide

// Strings that are stored end to end. Each runs from its bound up to the next.
pub type Strings { pub readonly bytes: List<u8>, pub readonly bounds: List<u32> = [0] }

fn Strings.new() -> Strings { Strings { bytes: List.filled(wide.slack, u8(0)) } }

pub fn Strings.count(self) -> Int { @bounds.size - 1 }

pub fn Strings.get(self, at: Int) -> [u8] { @bytes[@bounds[at]..@bounds[at + 1]] }

pub inline fn Strings.size_of(self, at: Int) -> Size { Int(@bounds[at + 1]) - @bounds[at] }

// The eight bytes of a string from `depth` on, little-endian and padded with zeros.
inline fn Strings.word(self, at: Int, depth: Int) -> u64 {
  end: Int = @bounds[at + 1]
  wide.word(@bytes, min(depth + @bounds[at], end), end)
}

// Returns which of the strings from `first` up to `end` is the least, and which the greatest.
pub inline fn Strings.extremes(self, first: Size, end: Size) -> (Size, Size) {
  var least = first, low = @word(first, 0).swap_bytes(), greatest = first, high = low
  for at in first + 1..end {
    start = wide.word(@bytes, @bounds[at], @bounds[at + 1]).swap_bytes()
    if start <= low and (start < low or @get(at).less(@get(least))) { (least, low) = (at, start) }
    if start >= high and (start > high or @get(greatest).less(@get(at))) {
      (greatest, high) = (at, start)
    }
  }

  (least, greatest)
}

inline fn Strings.add(edit self, text: [u8], start: Int, end: Int) {
  used: Int = @bounds[@bounds.size - 1]
  wide.make_room(edit @bytes, used + end - start)
  wide.copy_bytes(text, start, edit @bytes, used, end - start)
  @bounds.push(u32(used + end - start))
}

// A value of under 16 bytes is its own signature, with its size in the last byte.
data Signature { first: u64, second: u64 }

// For each size, the bits of a signature that the value fills.
const signature_masks: List<Signature> = List.filled_by(16, size => Signature {
  first: wide.low_bytes(size),
  second: wide.low_bytes(size - 8),
})

inline fn short_signature(text: [u8], start: Size, end: Size) -> Signature? {
  mask = try signature_masks.get(end - start)
  value = text[start..start + 16]
  Signature {
    first: value.load_le64(0) & mask.first,
    second: (value.load_le64(8) & mask.second) | (u64(end - start) << 56),
  }
}

fn long_signature(value: [u8]) -> Signature {
  Signature { first: crc.crc32c(0, value), second: u64.max_value() }
}

const table_bits = 12
const table_size = 1 << table_bits

inline fn Signature.place(self) -> Int {
  Int(((@first ^ @second.rotate_left(29)) *% 0x9e37_79b9_7f4a_7c15) >> (64 - table_bits))
}

pub type Texts {
  pub readonly stems: Strings = Strings.new(),
  pub readonly stem_of: List<u16> = [],
  pub readonly has_tails: Bool = false,  // Until it has, no two stems are the same.
  pub readonly tails: Strings = Strings.new(),
  pub needs_escapes: Bool = false,
  signatures: List<Signature> = [],
  table: List<u16> = List.filled(1 << table_bits, u16(0)),  // each stem's number plus one, by hash
}

pub fn Texts.new() -> Texts { Texts {} }

pub fn Texts.clear(edit self) {
  @stems.bounds.truncate(1)
  @stem_of.clear()
  @has_tails = false
  @tails.bounds.truncate(1)
  @needs_escapes = false
  @signatures.clear()
  @table.fill(0)
}

// Makes room for this many rows in all, with tails of up to 32 bytes.
pub fn Texts.reserve(edit self, rows: Size) {
  more = rows - @stem_of.size
  @stem_of.reserve_exact(more)
  if not @has_tails { return }
  @tails.bounds.reserve_exact(more)
  @tails.bytes.reserve_exact(max(32 * rows - @tails.bytes.size, 0))
}

// Adds a row for each field. The text has to have slack.
pub fn Texts.add(edit self, text: [u8], fields: Fields) {
  var row = 0
  while row < fields.count {
    row = if @has_tails { @add_in_folder(text, fields, row) } else { @add_known(text, fields, row) }
    if row == fields.count { return }
    if @has_tails {
      @add_cut(text, fields.starts[row], fields.ends[row])
    } else {
      @add_whole(text, fields.starts[row], fields.ends[row])
    }

    row += 1
  }
}

// This and `add_in_folder` are the fast paths. Each returns the first row that it can't add.
simd fn Texts.add_known(edit self, text: [u8], fields: Fields, first: GroupCount) -> GroupCount {
  table = @table[..table_size]
  var stems = [u16(0); group_size], row = first
  while row < fields.count {
    signature = short_signature(text, fields.starts[row], fields.ends[row]) else break
    entry = table[signature.place()]
    if entry == 0 or @signatures[entry - 1] != signature { break }
    stems[row] = entry - 1
    row += 1
  }

  @stem_of.extend(stems[first..row])
  row
}

fn Texts.add_whole(edit self, text: [u8], start: Size, end: Size) {
  value = text[start..end]
  signature = short_signature(text, start, end) else long_signature(value)
  var place = signature.place()
  while @table[place] != 0 and @stems.get(@table[place] - 1) != value {
    place = (place + 1) % table_size
  }

  if @table[place] == 0 {
    @stems.add(text, start, end)
    @signatures.push(signature)
    @table[place] = u16(@stems.count())
  }

  @stem_of.push(@table[place] - 1)

  // Give up once the table is half full, or it's clear that most values are new.
  if @stems.count() >= min(table_size / 2, 128 + @stem_of.size / 2) {
    @has_tails = true
    @tails.bounds.grow_by(@stem_of.size, 0)
  }
}

// Adds values of under 64 bytes, for as long as they have the latest stem.
simd fn Texts.add_in_folder(
  edit self,
  text: [u8],
  fields: Fields,
  first: GroupCount,
) -> GroupCount {
  latest = @stems.count() - 1
  stem_size = @stems.size_of(latest)
  if stem_size >= 64 { return first }
  stem = @stems.bytes[@stems.bounds[latest]..][..64]
  in_stem = wide.low_bits(stem_size)

  var used: Size = @tails.bounds[@tails.bounds.size - 1], bounds = [u32(0); group_size], row = first
  wide.make_room(edit @tails.bytes, used + 64 * fields.count)
  edit tails = @tails.bytes[..]
  while row < fields.count {
    start = fields.starts[row]
    size = fields.ends[row] - start
    if size < stem_size or size >= 64 { break }
    value = text[start..start + 64]
    differences = masks.bitmask_x64(k => value[k] != stem[k]) & in_stem
    slashes = masks.bitmask_x64(k => value[k] == '/') & ~in_stem
    if (differences | slashes).trailing_zeros() < size { break }
    tails[used..used + 64].copy_from(text[start + stem_size..start + stem_size + 64])
    used += size - stem_size
    bounds[row] = u32(used)
    row += 1
  }

  @tails.bounds.extend(bounds[first..row])
  @stem_of.grow_by(row - first, u16(latest))
  row
}

fn Texts.add_cut(edit self, text: [u8], start: Size, end: Size) {
  cut = if text[start..end].find_last('/') is some(at) { start + at + 1 } else { start }
  if @stems.get(@stems.count() - 1) != text[start..cut] { @stems.add(text, start, cut) }
  @stem_of.push(u16(@stems.count() - 1))
  @tails.add(text, cut, end)
}

pub inline fn Texts.stem_size(self, row: Int) -> Int { @stems.size_of(@stem_of[row]) }

pub inline fn Texts.size_of(self, row: Int) -> Int {
  @stem_size(row) + if @has_tails { @tails.size_of(row) } else { 0 }
}

// The eight bytes of a value from `depth` on, padded with zeros, as a number that sorts as they do.
pub inline fn Texts.window(self, row: Int, depth: Int) -> u64 {
  in_stem = @stem_size(row) - depth
  if in_stem >= 8 or not @has_tails { return @stems.word(@stem_of[row], depth).swap_bytes() }
  if in_stem <= 0 { return @tails.word(row, -in_stem).swap_bytes() }
  (@stems.word(@stem_of[row], depth) | (@tails.word(row, 0) <<% (8 * in_stem))).swap_bytes()
}

pub fn Texts.append_value(self, row: Int, edit output: List<u8>) {
  output.extend(@stems.get(@stem_of[row]))
  if @has_tails { output.extend(@tails.get(row)) }
}
