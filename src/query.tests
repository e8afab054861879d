import random
import system { FakeDisk }
import ./fixtures { open_pages }
import ./input
import ./loading
import ./plain { small_layout }
import ./space { Space }

with Fs, Disk, FileInfo, FileControl = FakeDisk.new()

fn segments_of(text: [u8], layout: Layout) -> List<Segment> {
  var segments = List<Segment>(), space = Space.new()
  _ = loading.load(input.of_text(text), layout, edit segments, false, open_pages(), edit space)
  segments
}

test "a query finds and counts the rows that match, whichever indexes there are" (seed: u16) {
  var rng = random.new(seed)
  layout = Layout { ..small_layout, indexed: small_layout.indexed.filter(_ => rng.below(3) > 0) }
  all_rows = plain.any_rows(edit rng, 1100)
  segments = segments_of(plain.print(all_rows), layout)
  file = open_pages()
  for _ in 0..10 {
    wanted = plain.any_filter(edit rng, all_rows)
    query = Query { filter: wanted, layout, segments, hides_doomed: false, file }
    expected = all_rows.filter(row => plain.matches(wanted, row))
    expect query.count() == expected.size and plain.output_of(query) == plain.print(expected)
  }
}

// Returns the columns whose conditions are left to the table, and how many of its leaves are.
fn left_by(conditions: Str) -> (List<Size>, Int) {
  text =
    List.filled_by(1000, at => "/{at.zero_pad(3)}\t{at * 7919 % 1000}\tuser{at % 7}\n").join("")
  var meter = Meter.unlimited()
  head = segments_of(text, small_layout)[0].read_head(open_pages(), edit meter)
  wanted = fixtures.parse_filter(plain.columns, conditions)
  (candidates, leaves) =
    search.narrow(wanted, Bitmap.starting_at(0, 1000), head, small_layout, open_pages(), edit meter)
  (candidates.untested.conditions.map(it => it.column), leaves.size)
}

test "the narrowest index is used, unless reading the table is cheaper" {
  expect left_by("path=/123") == ([], 1)
  expect left_by("path</300 size=919").0 == [0]
  expect left_by("owner=user3 size<50").0 == []
  expect left_by("size!=3").0 == [1]
}

test "a short list uses its index, however far apart its values are" {
  expect left_by("path@=/001,/998,/none") == ([], 2)
  expect left_by("path@^=/00,/99 path>=/5") == ([], left_by("path^=/99").1)
  expect left_by("owner@=user1,user5 owner@^=user5,user6").0 == []
  expect left_by("size@=3,990").1 <= 2
  expect left_by("size@!=3").0 == [1]
}

test "a find prints more segments than a round has, in order" {
  var segments = List<Segment>(), space = Space.new(), text = List<u8>()
  file = open_pages()
  for number in 0..=segments_per_round {
    line = concat(["a\t{number}\tb\n"])
    var made = List<Segment>()
    _ = loading.load(input.of_text(line), small_layout, edit made, false, file, edit space)
    segments.append(made)
    text.extend(line)
  }

  everything = Filter { conditions: [] }
  query = Query { filter: everything, layout: small_layout, segments, hides_doomed: false, file }
  expect segments.size > segments_per_round and plain.output_of(query) == text
}
