// A cell of the table, which has the rows in up to 64 consecutive slots, a column at a time.
//
//     block    size | first slot | a bit for each slot that has a row | the columns
//     numbers  width | the least | each one's distance from the least, in `width` bytes
//     texts    flags | stems | each row's stem, unless there's only one | tails, if there are any
//
// Stems and tails are *strings*: where each one ends, in 16 bits, and then their bytes. Within a
// block, a set of rows is a mask with the same bits as the block's own.
import masks
import ./batch { Batch }
import ./filter { Condition, Filter }
import ./leaf { Packer }
import ./rows { Column, Kind, Place }
import ./texts { Texts }
import ./tsv
import ./wide { each_bit }

part block_writing, block_printing, block_pruning

const header_size = 12

// The rest of a text column's flags are its number of stems, less one.
const has_tails: u8 = 0x40
const needs_escapes: u8 = 0x80

pub fn first_slot(block: [u8]) -> Int { block.load_le16(2) }

pub fn present(block: [u8]) -> u64 { block.load_le64(4) }

// A slot's bit in a block's masks. It's not from 0 to 63 if the slot is outside the block.
pub spec fn bit_for(block: [u8], slot: Int) -> Int {
  if block.size < 4 { -1 } else { slot - first_slot(block) }
}

pub spec fn has_slot(block: [u8], slot: Int) -> Bool {
  block.size >= header_size and has_bit(present(block), bit_for(block, slot))
}

// How many of a block's rows come before the one with this bit.
pub inline fn rank(all: u64, bit: Int) -> Int { (all & wide.low_bits(bit)).count_ones() }

// The next four types say where things are in a block.
data Span { start: Int, size: Int }

data StringsAt { ends: Int, count: Int }

data NumbersAt { width: Int, least: u64, distances: Int }

data TextsAt { flags: u8, stems: StringsAt, codes: Int, tails: StringsAt }

inline fn StringsAt.bytes(self) -> Int { @ends + 2 * @count }

// Where a string starts, or where the last one ends.
inline fn StringsAt.bound(self, block: [u8], at: Int) -> Int {
  @bytes() + Int(at > 0) * block.load_le16(@ends + 2 * at - 2)
}

inline fn StringsAt.span(self, block: [u8], at: Int) -> Span {
  start = @bound(block, at)
  Span { start, size: @bytes() + block.load_le16(@ends + 2 * at) - start }
}

// This and `texts_at` move `at` on to the next column.
inline fn numbers_at(block: [u8], edit at: Int, count: Int) -> NumbersAt {
  numbers = NumbersAt { width: block[at], least: block.load_le64(at + 1), distances: at + 9 }
  at = numbers.distances + count * numbers.width
  numbers
}

inline fn texts_at(block: [u8], edit at: Int, count: Int) -> TextsAt {
  flags = block[at]
  stems = StringsAt { ends: at + 1, count: Int(flags % 64) + 1 }
  codes = stems.bound(block, stems.count)
  tails = StringsAt {
    ends: codes + Int(stems.count > 1) * count,
    count: Int((flags & has_tails) != 0) * count,
  }

  at = tails.bound(block, tails.count)
  TextsAt { flags, stems, codes, tails }
}

inline fn NumbersAt.get(self, block: [u8], row: Int) -> u64 {
  @least + (block.load_le64(@distances + row * @width) & wide.low_bytes(@width))
}

inline fn TextsAt.code(self, block: [u8], row: Int) -> Int {
  Int(@stems.count > 1) * block[@codes + row]
}

inline fn TextsAt.each_part(self, block: [u8], row: Int, visit: fn(Span)) {
  visit(@stems.span(block, @code(block, row)))
  if @tails.count > 0 { visit(@tails.span(block, row)) }
}

type ColumnAt = numbers(NumbersAt) | texts(TextsAt)

// Reads one block after another.
pub type Reader { kinds: List<Kind>, columns: List<ColumnAt> = [], value: List<u8> = [] }

pub fn Reader.new(columns: [Column]) -> Reader {
  Reader { kinds: columns.map(column => column.kind) }
}

inline fn Reader.locate_columns(edit self, block: [u8]) {
  count = present(block).count_ones()
  var at = header_size
  @columns.clear()
  for kind in @kinds {
    @columns.push(match kind {
      :int => :numbers(numbers_at(block, edit at, count))
      :text => :texts(texts_at(block, edit at, count))
    })
  }
}

inline fn Reader.begin(edit self, block: [u8]) {
  @locate_columns(block)
  wide.make_room(edit @value, block.load_le16(0))
}

// Decodes one value of the block that has been begun into `value`, and returns its size.
inline fn Reader.read_value(edit self, block: [u8], column: Int, bit: Int) -> Int {
  row = rank(present(block), bit)
  var size = 0
  match @columns[column] {
    :numbers(numbers) => {
      @value.store_be64(0, numbers.get(block, row))
      size = 8
    }
    :texts(texts) => texts.each_part(block, row, span => {
      wide.copy_bytes(block, span.start, edit @value, size, span.size)
      size += span.size
    })
  }

  size
}

// Each value that has been decoded for the place's slot was its row's.
pub spec fn values_agree(place: Place) -> Bool {
  every Reader.read_value(reader, block, column, bit) returned size {
    if place.row is some(row) and bit == bit_for(block, place.slot) {
      0 <= size <= reader.value.size and reader.value[..size] == row.value(column)
    } else {
      true
    }
  }
}

// Visits the wanted rows' slots, with their values in one column.
pub inline fn Reader.each_value<E>(
  edit self,
  block: [u8],
  wanted: u64,
  column: Int,
  visit: fn(Int, [u8]) fails E,
) {
  if (wanted & present(block)) == 0 { return }
  @begin(block)
  each_bit(wanted & present(block), bit => {
    size = @read_value(block, column, bit)
    visit(first_slot(block) + bit, @value[..size])
  })
}

// Returns those of the wanted rows that match.
pub simd fn Reader.matching(edit self, block: [u8], wanted: u64, filter: Filter) -> u64 {
  claim every bit in 0..64 {
    not has_bit(result, bit) or (has_bit(wanted, bit) and has_bit(present(block), bit))
  }

  claim every place: Place {
    bit = bit_for(block, place.slot)
    if values_agree(place)
        and place.row is some(row)
        and has_bit(wanted, bit)
        and has_slot(block, place.slot) {
      has_bit(result, bit) == filter.is_met_by(row)
    }
  }

  var matches = wanted & present(block)
  if matches == 0 { return 0 }
  @begin(block)
  for done, condition in filter.conditions {
    invariant every place: Place {
      bit = bit_for(block, place.slot)
      if values_agree(place)
          and place.row is some(row)
          and has_bit(wanted, bit)
          and has_slot(block, place.slot) {
        has_bit(matches, bit)
          == every it in filter.conditions[..done] { it.is_met_by(row.value(it.column)) }
      }
    }

    matches = @meeting(block, matches, condition)
  }

  matches
}

inline fn Reader.meeting(edit self, block: [u8], wanted: u64, condition: Condition) -> u64 {
  claim every bit in 0..64 { not has_bit(result, bit) or has_bit(wanted, bit) }
  claim every place: Place {
    bit = bit_for(block, place.slot)
    if values_agree(place) and place.row is some(row) and has_bit(wanted, bit) {
      has_bit(result, bit) == condition.is_met_by(row.value(condition.column))
    }
  }

  var left = wanted, matches: u64 = 0
  while left != 0 {
    invariant (left & matches) == 0 and ((left | matches) & ~wanted) == 0
    invariant every place: Place {
      bit = bit_for(block, place.slot)
      if values_agree(place)
          and place.row is some(row)
          and has_bit(wanted, bit)
          and not has_bit(left, bit) {
        has_bit(matches, bit) == condition.is_met_by(row.value(condition.column))
      }
    }

    bit = left.trailing_zeros()
    size = @read_value(block, condition.column, bit)
    matches |= u64(condition.holds_for(@value[..size])) << bit
    left &= left - 1
  }

  matches
}
