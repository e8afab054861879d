import random
import ./plain

type Outcome = read(List<List<u8>>) | refused(BadInput)

fn read_fast(text: [u8]) -> Outcome {
  batch = plain.batch_of(text) catch e { return :refused(e) }
  :read(List.filled_by(batch.size, at => {
    var row = List<u8>()
    for values in batch.values {
      var value = List<u8>()
      values.append_value(at, edit value)
      rows.add_value(edit row, value)
    }

    row
  }))
}

fn read_plainly(text: [u8]) -> Outcome {
  var found = List<List<u8>>()
  for at, line in text.lines() {
    row = tsv.parse_row(plain.columns, line, plain.max_row_size) catch problem {
      return :refused(BadInput { line_number: at + 1, problem })
    }

    found.push(row)
  }

  :read(found)
}

test "a batch reads what the plain parser does, and refuses the same line" (seed: u16) {
  var rng = random.new(seed)
  var text = plain.print(plain.any_rows(edit rng, 400))
  for _ in 0..3 {
    expect read_fast(text) == read_plainly(text)
    at = rng.below(text.size)
    text.insert(at, "\t\n\r\\-+9:/"[rng.below(9)])
  }
}

test "numbers of every length are read as the plain parser reads them" {
  digits = "98765432109876543210"[..each(0..=20)]
  for start in ["", "0", "-", "+", " ", ":", "/"] {
    for end in ["", ":", "é"] {
      text = "a\t{start}{digits}{end}\tb\n"
      expect read_fast(text) == read_plainly(text)
    }
  }
}

test "a row's size is counted without its escapes and its line ending" {
  text = "{each("a", `\\`).repeat(each(94..98))}\t1\tb{each("\n", "\r\n", "\r\r\n")}"
  expect read_fast(text) == read_plainly(text)
}

test "a short line doesn't make up for a long one" {
  text = "a\t1\nb\tc\t2\td\n"
  expect read_fast(text) == :refused(BadInput { line_number: 1, problem: :wrong_count(3, 2) })
}

test "a batch stops when it's full" {
  var batch = Batch.new(plain.columns, 100, 2)
  text = concat(["a\t1\tb\n".repeat(3), [u8(0); wide.slack]])
  expect batch.add_lines(text, 18) == 12 and batch.is_full()
}
