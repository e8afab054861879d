// Cuts a load's input into *shares* of whole lines, for the cores to work on.
import io
import ./wide

// A share of a file is only read as it's parsed, so it's never all in memory.
pub type Share = in_file(start: Size, end: Size) | in_memory(List<u8>)

pub data Input { file: io.File? = none, shares: Shares, may_have_byte_order_mark: Bool = true }

pub type Shares = listed(Deque<Share>) | streamed(Stream)

pub fn Shares.next(edit self) -> Share? {
  match edit self {
    :listed(shares) => shares.pop_front()
    :streamed(stream) => stream.next_share()
  }
}

pub fn of_text(take text: List<u8>) -> Input {
  var shares = Deque<Share>()
  if not text.is_empty() { shares.push_back(:in_memory(text)) }
  Input { shares: :listed(shares), may_have_byte_order_mark: false }
}

pub fn of_reader(take reader: io.Reader, share_size: Size) -> Input {
  Input { shares: :streamed(Stream { reader, share_size }) }
}

// A file that seems to be empty may just not know its size.
pub fn of_file(take file: io.File, share_size: Size) -> Input {
  if file.size() == 0 { return of_reader(file.into_reader(), share_size) }
  shares = shares_of(file, share_size)
  Input { file, shares: :listed(shares) }
}

// Opens standard input if there's no path.
pub fn open(path: Path?, share_size: Size) -> Input {
  named = path else {
    file = io.open_stdin() else return of_reader(io.stdin(), share_size)
    return of_file(file, share_size)
  }

  reader = io.reader(named)
  if (reader.size() else 0) <= share_size { return of_reader(reader, share_size) }

  // A name such as /dev/fd/3 can only be opened as a reader.
  file = io.open(named) catch io.Error { reason: :denied, .. } {
    return of_reader(reader, share_size)
  }

  of_file(file, share_size)
}

// A text that's this large is parsed in a core's cache.
const piece_size = 1 << 16

// The shares are about the same size, and come in fours, so that the cores finish together.
fn shares_of(file: io.File, max_size: Size) -> Deque<Share> {
  size = file.size()
  least_count = size.ceil_div(max_size)
  count = if least_count < 4 { least_count } else { least_count.round_up(4) }
  var shares = Deque<Share>(), start = 0
  for number in 1..=count {
    from = max(size.ceil_div(count) * number, start)
    end = line_end(from, size, (at, edit part) => read_fully(file, at, edit part)) else size
    if end > start { shares.push_back(:in_file(start, end)) }
    start = end
  }

  shares
}

// Returns the place after the first line feed from `from` up to `end`, if there is one.
fn line_end<E>(from: Size, end: Size, read: fn(Size, edit [u8]) fails E) -> Size? {
  var buffer = [u8(0); 1024]
  for at in from..end by 1024 {
    edit part = buffer[..min(1024, end - at)]
    read(at, edit part)
    if part.find('\n') is some(found) { return at + found + 1 }
  }

  none
}

// It fails if the file has shrunk.
fn read_fully(file: io.File, at: Size, edit buffer: [u8]) {
  if file.read_at(at, edit buffer) < buffer.size { fail file.error(:busy) }
}

pub type Stream {
  pub reader: io.Reader,
  share_size: Size,
  unshared: List<u8> = [],
  has_ended: Bool = false,
}

fn Stream.next_share(edit self) -> Share? {
  while not @has_ended {
    chunk = @reader.next() else break
    if @unshared.size + chunk.size >= @share_size and chunk.find_last('\n') is some(last) {
      @unshared.extend(chunk[..last + 1])
      return :in_memory(replace(edit @unshared, copy chunk[last + 1..]))
    }

    if @unshared.size > piece_size {
      @unshared.reserve(max(@share_size + piece_size - @unshared.size, 0))
    }

    @unshared.extend(chunk)
  }

  @has_ended = true
  if @unshared.is_empty() { none } else { :in_memory(@unshared.take()) }
}

pub const byte_order_mark: [u8; 3] = [0xef, 0xbb, 0xbf]

// Visits the bytes from `start` up to `end` a few lines at a time. Each text comes with its size,
// ends with a line feed and is followed by slack. Returns false if the last line has no line feed,
// and so was left out.
fn each_piece<E>(
  start: Size,
  end: Size,
  may_have_mark: Bool,
  read: fn(Size, edit [u8]) fails E,
  visit: fn([u8], Size) fails E,
) -> Bool {
  var buffer = List<u8>(), at = start, wanted = piece_size
  while at < end {
    size = min(wanted, end - at)
    wide.make_room(edit buffer, size)
    read(at, edit buffer[..size])
    if may_have_mark and at == start and buffer[..size].starts_with(byte_order_mark) {
      at += byte_order_mark.size
    } else if buffer[..size].find_last('\n') is some(last) {
      visit(buffer, last + 1)
      at += last + 1
    } else {
      wanted = (line_end(at + size, end, read) else return false) - at
    }
  }

  true
}

pub fn Share.each_piece<E>(
  self,
  file: read io.File?,
  may_have_mark: Bool,
  visit: fn([u8], Size) fails E | io.Error,
) -> Bool {
  match self {
    :in_memory(text) => each_piece(
      0,
      text.size,
      may_have_mark,
      (at, edit part) => part.copy_from(text[at..at + part.size]),
      visit,
    )
    :in_file(start, end) => {
      opened = file else panic("a share of a file comes with the file")
      each_piece(
        start,
        end,
        may_have_mark,
        (at, edit part) => read_fully(opened, at, edit part),
        visit,
      )
    }
  }
}
