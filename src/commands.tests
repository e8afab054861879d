import system { FakeDisk, FakeStdout }
import ./fixtures

with Fs, Disk, FileInfo, FileControl = FakeDisk.new(), Stdout = FakeStdout.new()

type Ending = canceled | finished

fn delete_and_end(ending: Ending) {
  delete("db", ["id=1"], false, 64, 0)
  if ending is :canceled { cancel("db") } else { resume("db", none, none) }
}

test "a runner learns how its own delete ended, whatever has begun since" {
  endings = List.filled_by(each(1..=5), _ => each(Ending.all))
  create("db", ["id:int", "owner:text", "size:int"], [], 256)
  folder = store.folder_to_change("db")
  store.change(
    folder,
    (edit database) => fixtures.load(edit database, List.filled_by(3, fixtures.file)),
  )
  for ending in endings { delete_and_end(ending) }
  delete("db", ["id>=0"], false, 64, 0)

  for at, ending in endings {
    if ending is :canceled {
      expect run_steps(folder, at + 1, none) fails DeleteCanceled {}
    } else {
      run_steps(folder, at + 1, none)
    }
  }

  expect store.view("db", database => database.deletion?.steps) == 0
}
