// The command line, and the message and exit code for each way that a command can fail.
import cli
import file_details
import io
import system
import ./allowance { TooFewPages }
import ./audit { Inconsistent }
import ./batch { BadInput }
import ./commands { DeleteCanceled }
import ./database { CancelError, DeleteUnderWay }
import ./deletion
import ./filter { BadCondition }
import ./inventory { BadColumn }
import ./list_file { BadList }
import ./page_file { DamagedPage }
import ./schedule
import ./segment
import ./slots
import ./source { SourceChanged }
import ./store { StoreError }

// A delete begins only by the command that checks its conditions.
claim never uses database.Database.begin_delete except [commands.delete]

// Rows are doomed, hidden and let off, and cleanups recorded as done, only by the functions whose
// claims say when they may be.
claim never uses segment.Segment.write_doomed except [deletion.BulkDelete.mark_segment]
claim never uses segment.Segment.forget_doomed except [deletion.BulkDelete.cancel, slots.release]
claim never uses schedule.Schedule.finish_marking except [deletion.BulkDelete.mark]
claim never uses schedule.Schedule.finish_task except [deletion.BulkDelete.clean]

// Changing one database never changes another, so no change writes pages that have a second name.
claim before page_file.PageFile.write(_) inside store.change { has_seen_one_link() }
claim before io.File.resize(_) inside store.change { has_seen_one_link() }

spec fn has_seen_one_link() -> Bool {
  last file_details.metadata_of returned found and found.links <= 1
}

// Keeps an indexed table in a folder, and deletes huge numbers of its rows in small steps.
// A condition is a column, one of = != < <= > >= ^= (starts with) or !^=, and a value: 'size>=100'.
// Text takes the same escapes there as in rows: \\, \t, \n and \r.
// With @= @!= @^= or @!^= it names a file that has a value on each line, or - for standard input.
type Command =
  | create(database: cli.File, columns: Declarations, Create)  // columns are NAME:text or NAME:int
  | load(database: cli.File, file: cli.File?)  // add tab-separated rows
  | find(database: cli.File, conditions: List<Text>)  // print the rows that match
  | count(database: cli.File, conditions: List<Text>)  // count the rows that match
  | delete(database: cli.File, conditions: Conditions, Delete)  // delete the rows that match
  | resume(database: cli.File, Resume)  // go on with a delete that was paused or killed
  | cancel(database: cli.File)  // end a delete whose rows haven't disappeared yet
  | status(database: cli.File)  // show the plan and the work remaining
  | check(database: cli.File)  // test that the table and the indexes agree

type Declarations = List<Text> where it.size > 0
type Conditions = List<Text> where it.size > 0

data Create {
  index: List<Text>,                // a column to index
  page_size: DiskPageSize = 16384,  // a row may take up to half a page
}

data Delete {
  pages: Size = 1000,  // how many pages a step may read and write
  steps: Size?,        // pause after this many steps
  allow_empty: Bool,   // accept a condition whose value or list is empty, or has a blank line
}

data Resume {
  pages: Size?,  // change how many pages a step may read and write
  steps: Size?,  // pause after this many steps
}

// A page is whole blocks of the disk, so that a torn write can't harm its neighbor.
type DiskPageSize = Int
  where 4096 <= it <= 32768 and it % 4096 == 0, "must be a multiple of 4096, up to 32768"

Command is cli.Cli
Create is cli.Cli { index as "--index NAME", page_size as "--page-size BYTES" }
Delete is cli.Cli { pages as "--pages N", steps as "--steps N" }
Resume is cli.Cli { pages as "--pages N", steps as "--steps N" }

fn run(command: Command) {
  match command {
    :create(database, columns, options) =>
      commands.create(database.path(), columns, options.index, options.page_size)
    :load(database, file) => commands.load(database.path(), file?.path())
    :find(database, conditions) => commands.find(database.path(), conditions)
    :count(database, conditions) => commands.count(database.path(), conditions)
    :delete(database, conditions, options) => commands.delete(
      database.path(),
      conditions,
      options.allow_empty,
      options.pages,
      options.steps,
    )
    :resume(database, options) => commands.resume(database.path(), options.pages, options.steps)
    :cancel(database) => commands.cancel(database.path())
    :status(database) => commands.status(database.path())
    :check(database) => commands.check(database.path())
  }
}

const refused: u8 = 1
const storage_failed: u8 = 3

fn report(exit_code: u8, message: Str) -> u8 {
  io.report(exit_code, "purge: {system.unquoted_line(message)}")
}

fn main() -> u8 {
  command = cli.read<Command>("purge") catch e { return cli.report(e) }
  run(command) catch failure {
    return match failure {
      BadInput(e) => report(refused, e.message())
      BadCondition(e) => report(refused, e.message())
      BadList(e) => report(refused, e.message())
      BadColumn(e) => report(refused, e.message())
      DeleteUnderWay(_) =>
        report(refused, "a delete is under way, and resume has to finish it first")
      DeleteCanceled(_) => report(refused, "the delete was canceled, and took no rows")
      CancelError(e) => report(refused, e.message)
      TooFewPages(e) => report(refused, "a step needs at least --pages {e.needed}")
      StoreError(e) if e is :damaged_catalog | :linked_pages => report(storage_failed, e.message)
      StoreError(e) => report(refused, e.message)
      DamagedPage(e) => report(storage_failed, "page {e.page} is damaged")
      Inconsistent(e) => report(storage_failed, e.problem)
      SourceChanged(e) => report(storage_failed, e.message())
      io.Error(e) => report(storage_failed, "{e}")
    }
  }

  0
}
