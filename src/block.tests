import random { Rng }
import ./plain

fn packed(all_rows: [List<u8>], page_size: Size) -> Packer {
  var packer = Packer { page_size }
  expect pack(plain.batch_of(plain.print(all_rows)), 0, 1000, edit packer) == all_rows.size
  packer
}

fn any_page_size(edit rng: Rng) -> Size { [256, 4096, 32768][rng.below(3)] }

fn each_block(packer: Packer, visit: fn([u8])) {
  for at, summary in packer.leaves {
    var entries = 0
    leaf.each_cell(plain.page_of(packer, at), block => {
      expect summary.first_slot <= first_slot(block)
      expect first_slot(block) + present(block).bit_width() <= summary.end_slot
      entries += present(block).count_ones()
      visit(block)
    })

    expect entries == summary.entries and entries > 0
  }
}

fn matching_slots(packer: Packer, filter: Filter) -> List<Int> {
  var reader = Reader.new(plain.columns), slots = List<Int>()
  each_block(packer, block => {
    matches = reader.matching(block, u64.max_value(), filter)
    each_bit(matches, bit => slots.push(first_slot(block) + bit))
  })

  slots
}

test "blocks give back their values, and match the rows that a filter does" (seed: u16) {
  var rng = random.new(seed), reader = Reader.new(plain.columns)
  all_rows = plain.any_rows(edit rng, 500)
  packer = packed(all_rows, any_page_size(edit rng))
  column = rng.below(3)
  var found = List<List<u8>>()
  each_block(packer, block => {
    reader.each_value(block, u64.max_value(), column, (_, value) => found.push(value))
  })

  expect found == all_rows.map(row => copy rows.value(row, column))
  filter = plain.any_filter(edit rng, all_rows)
  expect matching_slots(packer, filter)
    == List.filled_by(500, slot => slot).filter(slot => filter.matches(all_rows[slot]))
}

test "the widest row fits in a leaf" {
  (value, kind, width) = each(("", Kind.text, 55), ("a", Kind.text, 36), ("1", Kind.int, 11))
  var batch = Batch.new(List.filled(width, Column { name: "c", kind }), plain.max_row_size, 9)
  text = (List<Text>.filled(width, value).join("\t") + "\n").repeat(2)
  _ = batch.add_lines(concat([text, [u8(0); wide.slack]]), text.size)
  var packer = Packer { page_size: 256 }
  expect pack(batch, 0, 2, edit packer) == 2
}

fn printed(packer: Packer) -> List<u8> {
  var reader = Reader.new(plain.columns), lines = Lines {}
  each_block(packer, block => reader.print(block, u64.max_value(), edit lines))
  lines.text()
}

test "blocks print as the plain version does, however often they're pruned" (seed: u16) {
  var rng = random.new(seed), slots = List.filled_by(400, slot => slot)
  all_rows = plain.any_rows(edit rng, slots.size)
  var packer = packed(all_rows, any_page_size(edit rng))
  for odds in [100, 4, 2, 1] {
    expect printed(packer) == plain.print(slots.map(slot => all_rows[slot]))
    var pruned = Packer { page_size: packer.page_size }
    slots.clear()
    each_block(packer, block => {
      var doomed: u64 = 0
      each_bit(present(block), bit => {
        if rng.below(odds) == 0 {
          doomed |= u64(1) << bit
        } else {
          slots.push(first_slot(block) + bit)
        }
      })

      prune(plain.columns, block, doomed, edit pruned)
    })

    expect pruned.end <= packer.end
    packer = pruned
  }

  expect packer.leaves.is_empty()
}

test "numbers of every length are printed" {
  number = each(1, -1) * (10.pow(each(0..=18)) - each(0, 1))
  var output = [u8(0); 32]
  end = print_number(number, edit output, 0)
  expect output[..end] == "{number}".bytes
}
