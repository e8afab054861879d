import random { Rng }
import system { FakeDisk }
import ./allowance { least_allowance }
import ./audit
import ./fixtures { empty_database, lines_where, restart }
import ./plain

with Fs, Disk, FileInfo, FileControl = FakeDisk.new()

fn expect_same_answers(database: Database, model: [List<u8>], filter: Filter) {
  found = plain.parse(lines_where(database, filter))
  expect found.sorted() == model.filter(row => plain.matches(filter, row)).sorted()
}

test "loads, deletes and queries of awkward rows agree with the plain version" (seed: u16) {
  var rng = random.new(seed), model = List<List<u8>>()
  names: List<Text> = ["path", "size", "owner"]
  indexed = names.filter(_ => rng.below(4) > 0)
  var database = empty_database(["path:text", "size:int", "owner:text"], indexed)
  for _ in 0..3 {
    most = [30, 300, 1500][rng.below(3)]
    count = 1 + rng.below(most)
    added = plain.any_rows(edit rng, count)
    _ = database.load(input.of_text(plain.print(added)))
    model.extend(added)

    doomed = plain.any_filter(edit rng, model)
    database.begin_delete(doomed, least_allowance(database.inventory))
    while database.is_deleting() {
      fixtures.step(edit database)
      restart(edit database.pager)
      if database.deletion?.schedule.hides_rows() == true {
        model.retain(row => not plain.matches(doomed, row))
      }

      expect_same_answers(database, model, plain.any_filter(edit rng, added))
    }

    expect_same_answers(database, model, Filter { conditions: [] })
    audit.check(database)
  }
}
