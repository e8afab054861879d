import random

test "a cut takes whole lines until it has enough of them or of bytes, whatever was counted first" (
  seed: u16,
) {
  var rng = random.new(seed), text = List<u8>(), ends = List<Size>()
  longest = [1, 3, 200, 100_000][rng.below(4)]
  while text.size < 4 * piece_size {
    text.grow_by(rng.below(longest), 'x')
    text.push('\n')
    ends.push(text.size)
  }

  input = Input { ..of_text(text), share_size: piece_size }
  cutter = Cutter.new(input, rng.below(6))
  var start: Size = 0, first = 0
  while first < ends.size {
    (most_lines, max_size) = (1 + rng.below(ends.size), rng.below(input.size))
    count = min(most_lines, ends.size - first)
    within_size = ends[first..].count(end => end <= start + max_size)
    taken = min(count, within_size + 1)
    end = ends[first + taken - 1]
    expect cutter.cut(start, most_lines, max_size) == (Share { start, end }, taken)
    (start, first) = (end, first + taken)
  }
}
