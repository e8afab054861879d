// A column of text in memory. Each value is a *stem*, which rows share, and then a *tail*.
//
// While a column has few different values, as owners do, each whole value is a stem. After that, a
// value is cut after its last slash, so that the files of a folder share one.
import crc
import masks
import ./wide

// Strings that are stored end to end. Each runs from its bound up to the next.
pub type Strings { pub readonly bytes: List<u8>, pub readonly bounds: List<u32> = [0] }

fn Strings.new() -> Strings { Strings { bytes: List.filled(wide.slack, u8(0)) } }

pub fn Strings.count(self) -> Int { @bounds.size - 1 }

pub fn Strings.get(self, at: Int) -> [u8] { @bytes[@bounds[at]..@bounds[at + 1]] }

pub inline fn Strings.size_of(self, at: Int) -> Int { Int(@bounds[at + 1]) - @bounds[at] }

// The eight bytes of a string from `depth` on, little-endian and padded with zeros.
inline fn Strings.word(self, at: Int, depth: Int) -> u64 {
  end: Int = @bounds[at + 1]
  wide.word(@bytes, min(depth + @bounds[at], end), end)
}

inline fn Strings.add(edit self, text: [u8], start: Int, end: Int) {
  used: Int = @bounds[@bounds.size - 1]
  wide.make_room(edit @bytes, used + end - start)
  wide.copy_bytes(text, start, edit @bytes, used, end - start)
  @bounds.push(u32(used + end - start))
}

// Tells short values apart by itself. For a longer one, `second` is a checksum.
data Signature { first: u64, second: u64, size: Int }

const table_bits = 12

pub type Texts {
  pub readonly stems: Strings = Strings.new(),
  pub readonly stem_of: List<u16> = [],
  pub readonly has_tails: Bool = false,  // Until it has, no two stems are the same.
  pub readonly tails: Strings = Strings.new(),
  pub needs_escapes: Bool = false,
  signatures: List<Signature> = [],
  table: List<u16> = List.filled(1 << table_bits, u16(0)),  // each stem's number plus one, by hash
}

pub fn Texts.new() -> Texts { Texts {} }

// Adds a row, whose value is text[start..end]. The text has to have slack.
pub inline fn Texts.add(edit self, text: [u8], start: Int, end: Int) {
  if @has_tails { @add_cut(text, start, end) } else { @add_whole(text, start, end) }
}

inline fn Texts.add_whole(edit self, text: [u8], start: Int, end: Int) {
  size = end - start
  first = wide.word(text, start, end)
  second: u64 = if size <= 16 {
    wide.word(text, start + 8, end)
  } else {
    crc.crc32c(0, text[start..end])
  }

  var place = Int(((first ^ second.rotate_left(29)) *% 0x9e37_79b9_7f4a_7c15) >> (64 - table_bits))
  while @table[place] != 0 {
    stem = @table[place] - 1
    known = @signatures[stem]
    if known.first == first
        and known.second == second
        and known.size == size
        and (size <= 16 or @stems.get(stem) == text[start..end]) {
      @stem_of.push(stem)
      return
    }

    place = (place + 1) % (1 << table_bits)
  }

  @add_new_whole(text, start, Signature { first, second, size }, place)
}

fn Texts.add_new_whole(edit self, text: [u8], start: Int, signature: Signature, place: Int) {
  @stem_of.push(u16(@stems.count()))
  @stems.add(text, start, start + signature.size)
  @signatures.push(signature)
  @table[place] = u16(@stems.count())

  // Give up once the table is half full, or it's clear that most values are new.
  if @stems.count() >= min(@table.size / 2, 128 + @stem_of.size / 2) {
    @has_tails = true
    @tails.bounds.grow_by(@stem_of.size, 0)
  }
}

inline fn Texts.add_cut(edit self, text: [u8], start: Int, end: Int) {
  cut = after_last_slash(text, start, end)
  if not @is_latest_stem(text, start, cut) { @stems.add(text, start, cut) }
  @stem_of.push(u16(@stems.count() - 1))
  @tails.add(text, cut, end)
}

inline fn after_last_slash(text: [u8], start: Int, end: Int) -> Int {
  from = max(start, end - 32)
  last = text[from..from + 32]
  slashes = u64(masks.bitmask_x32(k => last[k] == '/')) & wide.low_bits(end - from)
  if slashes != 0 { return from + slashes.bit_width() }
  if text[start..from].find_last('/') is some(at) { start + at + 1 } else { start }
}

inline fn Texts.is_latest_stem(self, text: [u8], start: Int, end: Int) -> Bool {
  latest = @stems.count() - 1
  if @stems.size_of(latest) != end - start { return false }
  if end - start > 64 { return @stems.get(latest) == text[start..end] }
  from: Int = @stems.bounds[latest]
  known = @stems.bytes[from..from + 64]
  found = text[start..start + 64]
  masks.bitmask_x64(k => known[k] != found[k]).trailing_zeros() >= end - start
}

pub inline fn Texts.stem_size(self, row: Int) -> Int { @stems.size_of(@stem_of[row]) }

pub inline fn Texts.size_of(self, row: Int) -> Int {
  @stem_size(row) + if @has_tails { @tails.size_of(row) } else { 0 }
}

// The eight bytes of a value from `depth` on, padded with zeros, as a number that sorts as they do.
pub inline fn Texts.window(self, row: Int, depth: Int) -> u64 {
  in_stem = @stem_size(row) - depth
  if in_stem >= 8 or not @has_tails { return @stems.word(@stem_of[row], depth).swap_bytes() }
  if in_stem <= 0 { return @tails.word(row, -in_stem).swap_bytes() }
  (@stems.word(@stem_of[row], depth) | (@tails.word(row, 0) <<% (8 * in_stem))).swap_bytes()
}

pub fn Texts.append_value(self, row: Int, edit output: List<u8>) {
  output.extend(@stems.get(@stem_of[row]))
  if @has_tails { output.extend(@tails.get(row)) }
}
