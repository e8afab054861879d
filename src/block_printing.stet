// Prints a block's rows as tab-separated lines.
part of block

// The text is bytes[..size], and the rest is room to write in.
pub data Lines { bytes: List<u8> = [], size: Int = 0 }

pub fn Lines.text(self) -> [u8] { @bytes[..@size] }

const max_number_size = 20

pub simd fn Reader.print(edit self, block: [u8], wanted: u64, edit lines: Lines) {
  // It prints no row but those that are wanted.
  claim before print_row(_, _, row) {
    any bit in 0..64 {
      has_bit(wanted, bit) and has_bit(present(block), bit) and row == rank(present(block), bit)
    }
  }

  all = present(block)
  if (wanted & all) == 0 { return }
  @locate_columns(block)
  longest_line = 2 * Int(block.load_le16(0)) + (max_number_size + 1) * @columns.size
  var end = lines.size
  each_bit(wanted & all, bit => {
    wide.make_room(edit lines.bytes, end + longest_line)
    end = print_row(block, @columns, rank(all, bit), edit lines.bytes, end)
  })

  lines.size = end
}

// These all write from `start` on, and return where they ended.
inline fn print_row(
  block: [u8],
  columns: [ColumnAt],
  row: Int,
  edit output: [u8],
  start: Int,
) -> Int {
  var end = start
  for column in columns {
    match column {
      :numbers(numbers) =>
        end = print_number(rows.from_sortable(numbers.get(block, row)), edit output, end)
      :texts(texts) => texts.each_part(block, row, span => {
        if (texts.flags & needs_escapes) != 0 {
          end = print_escaped(block[span.start..span.start + span.size], edit output, end)
        } else {
          wide.copy_bytes(block, span.start, edit output, end, span.size)
          end += span.size
        }
      })
    }

    output[end] = '\t'
    end += 1
  }

  output[end - 1] = '\n'
  end
}

fn print_escaped(text: [u8], edit output: [u8], start: Int) -> Int {
  if not tsv.has_escapes(text) { return print_bytes(text, edit output, start) }
  var escaped = List<u8>()
  tsv.escape(text, edit escaped)
  print_bytes(escaped, edit output, start)
}

fn print_bytes(text: [u8], edit output: [u8], start: Int) -> Int {
  output[start..start + text.size].copy_from(text)
  start + text.size
}

inline fn print_number(number: Int, edit output: [u8], start: Int) -> Int {
  if number < 0 or number >= 10_000_000_000_000_000 {
    return print_bytes("{number}", edit output, start)
  }

  if number < 100_000_000 { return print_short_number(number, edit output, start) }
  middle = print_short_number(number / 100_000_000, edit output, start)
  output.store_le64(middle, eight_digits(number % 100_000_000) | zero_digits)
  middle + 8
}

inline fn print_short_number(number: ShortNumber, edit output: [u8], start: Int) -> Int {
  digits = eight_digits(number)
  leading_zeros = (digits | (1 << 56)).trailing_zeros() / 8
  output.store_le64(start, (digits | zero_digits) >> (8 * leading_zeros))
  start + 8 - leading_zeros
}

type ShortNumber = Int where 0 <= it < 100_000_000

const zero_digits: u64 = 0x3030_3030_3030_3030

// Each byte is a digit's value, and the lowest is the most significant.
const four_digits: List<u32> = List.filled_by(10_000, number => {
  [u8(number / 1000), u8(number / 100 % 10), u8(number / 10 % 10), u8(number % 10)].load_le32(0)
})

inline fn eight_digits(number: ShortNumber) -> u64 {
  u64(four_digits[number / 10_000]) | (u64(four_digits[number % 10_000]) << 32)
}
