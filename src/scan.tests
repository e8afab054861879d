import system { FakeDisk }
import ./fixtures { file, filter_of, ids_where, sample_database }

with Fs, Disk, FileInfo, FileControl = FakeDisk.new()

fn chosen_index(conditions: Str) -> Size? {
  var database = sample_database(300)
  wanted = filter_of(database, conditions)
  Scan.new(database.inventory, edit database.pager, wanted).index
}

test "the narrowest index is used, unless reading the table is cheaper" {
  expect chosen_index("id>=10 id<15") == 0
  expect chosen_index("id<30 size=919") == 2
  expect chosen_index("size>100") is none
  expect chosen_index("id!=3") is none
}

test "a query finds the rows that match" (low: u8, width: u8) {
  var database = sample_database(150)
  high = Int(low) + width
  files = List.filled_by(150, file)
  expect ids_where(edit database, "size>{low} size<={high}")
    == files.filter(it => low < it.size <= high).map(it => it.id)
  expect ids_where(edit database, "id>={low} id<{high} owner=user3")
    == files.filter(it => low <= it.id < high and it.owner == "user3").map(it => it.id)
}
