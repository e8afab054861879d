// Cuts shares that have a given number of lines.
part of input

// Each cut depends on the one before, so the cores first count the lines in each piece. A cut then
// reads only the pieces at its ends, and any that weren't counted.
pub type Cutter { pub readonly input: read Input, lines_by_piece: List<Size> }

// It's quick for about the first `share_count` shares.
pub fn Cutter.new(input: Input, share_count: Size) -> Cutter {
  piece_count = min(input.size, share_count * input.share_size) / piece_size
  starts = List.filled_by(piece_count, piece => piece * piece_size)
  counts = cores.map(starts.chunks(pieces_per_buffer).list(), some_starts => {
    var buffer = List<u8>()
    some_starts.map(start => {
      var count: Size = 0
      _ = input.count_lines(start, piece_size, piece_size, edit count, edit buffer)
      count
    })
  })

  Cutter { input, lines_by_piece: counts.flatten() }
}

const pieces_per_buffer = 32

// Returns a share of up to `most_lines` lines and about `max_size` bytes, and its number of lines.
pub fn Cutter.cut(self, start: Size, most_lines: Size, max_size: Size) -> (Share, Size) {
  end = @input.line_end(start + max_size, @input.size) else @input.size
  var buffer = List<u8>(), count: Size = 0, at = start
  while at < end {
    size = min(piece_size - at % piece_size, end - at)
    known = if size == piece_size { @lines_by_piece.get(at / piece_size) } else { none }
    if known is some(lines) and count + lines < most_lines {
      count += lines
    } else if @input.count_lines(at, size, most_lines, edit count, edit buffer) is some(stop) {
      return (Share { start, end: stop }, count)
    }

    at += size
  }

  (Share { start, end }, count)
}

// Adds the line feeds in `size` bytes to `count`. If that gets to `most`, it stops and says where.
fn Input.count_lines(
  self,
  start: Size,
  size: Size,
  most: Size,
  edit count: Size,
  edit buffer: List<u8>,
) -> Size? {
  wide.make_room(edit buffer, size)
  @read(start, edit buffer[..size])
  start + try count_line_feeds(buffer, size, most, edit count)
}

simd fn count_line_feeds(text: [u8], end: Size, most: Size, edit count: Size) -> Size? {
  require end + wide.slack <= text.size and count < most

  for at in 0..end by 64 {
    bytes = text[at..at + 64]
    var line_feeds = masks.bitmask_x64(k => bytes[k] == '\n') & wide.low_bits(end - at)
    if count + line_feeds.count_ones() >= most {
      for _ in count + 1..most { line_feeds = masks.clear_first_set_bit(line_feeds) }
      count = most
      return at + line_feeds.trailing_zeros() + 1
    }

    count += line_feeds.count_ones()
  }

  none
}
