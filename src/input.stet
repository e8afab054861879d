// Cuts a load's input into *shares* of whole lines, for the cores to work on.
import cores
import io
import masks
import ./wide

part input_cutting

pub data Input { text: Contents, size: Size, share_size: Size, may_have_byte_order_mark: Bool }

// A file is only read as it's parsed, so it's never all in memory.
pub type Contents = in_file(read io.File) | in_memory(List<u8>)

pub data Share { start: Size, end: Size }

pub fn of_text(take text: List<u8>) -> Input {
  size = text.size
  Input { text: :in_memory(text), size, share_size: size + 1, may_have_byte_order_mark: false }
}

pub fn of_file(file: io.File, share_size: Size) -> Input {
  Input { text: :in_file(file), size: file.size(), share_size, may_have_byte_order_mark: true }
}

fn Input.read(self, at: Size, edit buffer: [u8]) {
  match @text {
    :in_file(file) => if file.read_at(at, edit buffer) < buffer.size { fail file.error(:changed) }
    :in_memory(text) => buffer.copy_from(text[at..at + buffer.size])
  }
}

// A text that's this large is parsed in a core's cache.
const piece_size = 1 << 16

// The shares are about the same size, and come in fours, so that the cores finish together.
pub fn Input.shares_from(self, first: Size) -> List<Share> {
  size = @size - first
  least_count = size.ceil_div(@share_size)
  count = if least_count < 4 { least_count } else { least_count.round_up(4) }
  var shares = List<Share>(), start = first
  for number in 1..=count {
    end = @line_end(max(first + size.ceil_div(count) * number, start), @size) else @size
    if end > start { shares.push(Share { start, end }) }
    start = end
  }

  shares
}

// Returns the place after the first line feed from `from` up to `end`, if there is one.
fn Input.line_end(self, from: Size, end: Size) -> Size? {
  var buffer = [u8(0); 1024]
  for at in from..end by 1024 {
    edit part = buffer[..min(1024, end - at)]
    @read(at, edit part)
    if part.find('\n') is some(found) { return at + found + 1 }
  }

  none
}

pub const byte_order_mark: [u8; 3] = [0xef, 0xbb, 0xbf]

// Visits a share a few lines at a time. Each text comes with its size, ends with a line feed and is
// followed by slack. Returns false if the last line has no line feed, and so was left out.
pub fn Input.each_piece<E>(self, share: Share, visit: fn([u8], Size) fails E | io.Error) -> Bool {
  var buffer = List<u8>(), at = share.start, wanted = piece_size
  while at < share.end {
    size = min(wanted, share.end - at)
    wide.make_room(edit buffer, size)
    @read(at, edit buffer[..size])
    if @may_have_byte_order_mark and at == 0 and buffer[..size].starts_with(byte_order_mark) {
      at += byte_order_mark.size
    } else if buffer[..size].find_last('\n') is some(last) {
      visit(buffer, last + 1)
      at += last + 1
    } else {
      wanted = (@line_end(at + size, share.end) else return false) - at
    }
  }

  true
}
