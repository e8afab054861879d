# purge

purge is a storage engine for one heavily indexed table, such as a file server's inventory, from which
millions of rows have to be deleted. Removing them one at a time would revisit the same pages endlessly.
So purge makes them all disappear at once, and then cleans the table and each index by whichever of
three methods it estimates to be the cheapest. It works in small steps, queries and loads go on
meanwhile, and a delete that's killed can be resumed.

## Running a delete

Build it with `stet build`, which writes tmp/main, and put that on your PATH as `purge`. This makes a
database in the folder `files`, and loads half a million rows:

    $ purge create files path:text owner:text size:int --index path --index owner --index size
    $ awk 'BEGIN { for (i = 0; i < 500000; i++)
        printf "/srv/%d/%d\tuser%d\t%d\n", i / 100, i, i % 50, i * 7919 % 100000 }' | purge load files
    loaded 500,000 rows

This deletes the small files, at no more than 500 pages a step, and pauses after two steps:

    $ purge delete files 'size<30000' --pages 500 --steps 2
    step 1 (55 pages): 150,000 rows gone, with 4 cleanups to plan
    pages        individual  sweep  rebuild  method   spent   left
    table             1,219  1,219    1,062  rebuild      0  1,062
    index path          678     75       67  rebuild      0     67
    index owner         787    167      145  rebuild      0    145
    index size          672     67      203  sweep        0     67
    step 2 (0 pages): cleaning index size (sweep), about 1,341 pages to go
    paused: run resume to go on

The plan shows how many pages each method is estimated to take. The doomed entries are side by side in
the index on size, so a sweep is cheapest there. Elsewhere they're scattered, and a rebuild wins.
`purge status files` shows the plan again, with the work that remains. The rows are already gone, and
`resume` finishes the cleanup:

    $ purge count files 'size<30000'
    0
    $ purge resume files
    step 3 (480 pages): cleaning table (rebuild), about 861 pages to go
    step 4 (478 pages): cleaning table (rebuild), about 383 pages to go
    step 5 (429 pages): releasing slots, about 1 page to go
    step 6 (0 pages): finished: deleted 150,000 rows in 6 steps and 1,442 pages
    $ purge find files 'path^=/srv/7/' owner=user3
    /srv/7/703	user3	67057
    /srv/7/753	user3	63007
    $ purge check files
    ok

The exit code is 1 for a request that's refused, 2 for a wrong command line, 3 if a file can't be used or
is damaged, and 101 if output was lost or the program met a bug.

## Rows and conditions

Rows are lines of tab-separated values, in which `\\`, `\t`, `\n` and `\r` are escapes. A condition is a
column, one of `=` `!=` `<` `<=` `>` `>=` `^=` (starts with) `!^=` (doesn't), and a value with the same
escapes, so a name can be copied from `find`. A row has to meet all of a command's conditions.

A condition can also name a *list*, which is a file with a value on each line, written as in a row. Its
name is taken as written, and one list may be `-` for standard input. Prefixes are only for text.

| Condition | The row's value |
|-|-|
| `COLUMN@=FILE` | equals one in the list |
| `COLUMN@!=FILE` | equals none |
| `COLUMN@^=FILE` | starts with at least one |
| `COLUMN@!^=FILE` | starts with none |

So `purge delete files owner@=gone 'path@!^=keep'` deletes the files of the owners in `gone`, apart from
those in the folders in `keep`. A delete begins once its lists have ended, and keeps them in the database
until it's over, so it no longer needs their files.

## What can cost you rows

`purge cancel files` ends a delete, but only until its rows disappear, which may be in its first step.
To look at a delete before then, begin it with `--steps 0`.

- **A list of what to spare can be out of date.** If `path@!=` is given a long scan of the files that
  still exist, rows that are loaded during the scan aren't in it, and are deleted. Hold off loads until
  the delete has begun, or add a condition that spares new rows.
- **Input that stops at the end of a line looks complete,** as when a pipe's writer dies or a file is half
  written. The lines so far are loaded, or taken as the whole list, so `@!=` and `@!^=` spare too little.
  Save such a list to a file first, or use `--steps 0` and see how many values `status` shows.
- **Everything after the comparison is the value.** `path==/a` looks for `=/a`, and `path=>/a` for `>/a`.
  So `path!^==/hold/` doesn't spare /hold/.
- **A change to an input file can go unnoticed,** if another program pipes it in, or if its size and
  modification time stay as they were. That can happen when the time is put back (`cp -p`), within one
  tick of the disk's clock, with a write through a memory mapping, or on a network disk.
- **A load that fails may have added all its rows,** even with exit 101, as when only its last sync or
  its output fails. Look for them before you try again, or they may be loaded twice.
- **A copy that's made during a change may be damaged,** and says so wherever its two files disagree.
  Hold off changes with `flock files cp -r files backup`.
- **Upgrading is one-way.** Once this version has changed a database, an earlier one may refuse it as
  damaged, so keep a copy if you might go back.

Some slips are caught before they cost anything:
- `delete` refuses an empty value, as from an unset shell variable, unless it's given `--allow-empty`.
  A list that has a blank line, or no lines, needs that option too.
- A load or a list is refused if its last line has no line feed, since that may have been cut off.
- A load or a list is refused with exit 3 if its file's size or modification time changes while it's in
  use, even on standard input. Moving or removing the file, or replacing it by `mv`, does no harm.

## Smaller limits

- A condition's value can't hold a zero byte, and one that begins with `=` or `>` can merge with the
  comparison: `path<=a` is never `<` and `=a`, and `!==` and `<>` are refused. A list has neither limit.
- A list's value can't begin with a byte-order mark (U+FEFF), since that's likely to come from joining
  lists with `cat`.
- Deleted values aren't erased, nor are lists. They can still be read in the file, and in copies of it.
- A database from before *segments* (see below) still opens. Queries read its whole table until the first
  `load`, `delete`, `resume` or `cancel` converts it, which takes a second for five million rows.
- A copy made of hard links, as by `cp -al`, shares the original's pages. Both answer queries, but those
  four commands exit with 3, and a running delete stops before its next step. To go on, remove one of the
  two, or give it its own pages, and then resume any delete:

      flock files sh -c 'cp -p files/pages files/own && sync files/own && mv files/own files/pages'

## How it works

The table is cut into segments of some 60,000 rows, and each has its own part of every index, so each
core can load, search or clean segments by itself. A row's *slot* is its place in its segment, which is
what an index's entry points to. A *leaf* is a page of the table or of an index. All the pages are in one
file. A change writes only to unused pages, and commits by replacing a small catalog that points to them.

Each step of a delete reads and writes at most `--pages` pages (1,000 by default), and then commits.

1. **Mark.** It saves the doomed rows' slots in a bitmap for each segment. Queries see those rows until
   the last bitmap is complete, and from then on skip them all.
2. **Plan.** It estimates three methods for each index and for the table, and takes the cheapest.
   - *individual* looks up each doomed row's entry and removes it, as it comes to the row. That wins
     when only a few rows are doomed, or their keys are in a few clumps.
   - *sweep* removes the doomed entries in one pass over the index. It sorts their keys to find the
     leaves if that saves pages, and otherwise visits every leaf that the conditions could reach.
   - *rebuild* packs an index's own surviving entries into new pages, and drops the old ones.
3. **Clean.** Removals and sweeps of indexes go first, then the table, and then the indexes that are
   rebuilt. Segments with no doomed rows are left alone, and those with no survivors are dropped unread.
4. **Release.** Only now do the slots become free for new rows.

A load reuses free slots by *refilling* segments that are less than a quarter full, even during a delete.
It makes each again, indexes and all, with its own rows first and then some new ones. Free slots in
fuller segments stay unused. A load's rows arrive together, once its input has ended, so one from a pipe
needs disk space for all its lines in the database's folder.

To read the code, start with src/segment.stet, src/deletion.stet, src/census.stet, src/cleanup.stet and
src/store.stet. NOTES.md has the finer rules.

## Speed

`python3 bench/run.py tmp/main tmp/bench` times an inventory of five million rows with six indexes, whose
file takes 188 MB. These are its results on four cores and a fast disk.

| Work | Time | Memory |
|-|-|-|
| Loading it | 0.17 s | 20 MB |
| Four deletes, of 2% to 60% of the rows | 0.36 s | 9 MB |
| 48 counts and finds while those are paused | 0.36 s | 11 MB |
| Four loads of a million more rows | 0.18 s | 19 MB |

- Looking up one value reads a few pages of every segment, which takes 2 ms and grows with the table.
  `!=`, `!^=` and their forms for lists can't use an index.
- A load takes about 4.5 MB for each core, plus its longest line. It takes four to six times as long
  from a pipe as from a file, and about a quarter longer if it refills segments.
- With a list of a million paths, a count takes 1 to 2 s and 100 MB, and a delete at `--pages 64` takes
  2 to 8 s and 170 MB. The longer times are for rows that were loaded in no order.
- A year of nightly purges and loads of 20,000 rows (`test/nightly.sh 365`) leaves 445,600 rows and
  307,200 free slots in 30 MB. At 90,000 a night, it leaves two million and three million in 99 MB.

## What's proved, and what's only tested

The proofs cover the engine's decisions, and they all stop at the same places:
- A proof can't see what's in the file. A statement with a dagger (†) assumes that a segment's pages
  are in order, and that each row is in the table and has an entry under its value in each index.
  `purge check` tests that. It's only tested that loads and cleanups write such pages, and that pages,
  values and saved lists read back as they were written.
- Each proof is about one step, load or query. It's only tested that the next begins with the state
  that was committed.
- No proof says which rows a refill writes, though rules 1, 2, 4 and 6 depend on that. It's only tested
  that it puts every visible row before the new ones, keeps the same rows doomed, and leaves out the
  rows that have disappeared and the old index entries.
- The proofs about copying a leaf cover one part of it at a time, given a set of doomed slots. It's
  only tested that a cleanup goes through every part, and with the right set.
- No proof covers a database from before segments, or its conversion.

The tests compare the engine with a plain list of rows, run commands side by side, and simulate kills,
power cuts and disk failures. Scripts try the built program on millions of rows, with real kills. The
rules below are numbered as in NOTES.md.

1. **A query sees all of a delete's rows or none.** It's proved that the rows disappear when marking is
   complete and no sooner, that planning and cleaning leave the same slots doomed, and that queries
   then skip those slots. A count with no conditions subtracts their recorded number. It's proved that
   a commit syncs before it saves the catalog, and a reader before it uses one, but only tested that
   those syncs are enough.

2. **A delete takes exactly the rows that it was asked to.** It's proved that conditions and lists mean
   what this page says, and that a delete keeps to those that it began with, none of them empty unless
   that's allowed. It's proved that marking dooms just the rows that meet them,† apart from those in
   segments or slots that a later load added, and that a cancel works just while it's marking and leaves
   no slot doomed. A sweep or a rebuild is proved to pick every surviving slot, and to drop a leaf unread
   only if the recorded counts show no survivor.

   It's only tested which symbol is taken where two fit, as `<` and `<=` do, that a list's values are its
   file's lines, that only `--allow-empty` allows an empty one, that a cut or damaged list costs no row,
   that the survivors keep their values, and that individual removals take only doomed entries.

3. **Each cleanup gets the method with the lowest estimate.** That's proved, but the estimates
   themselves are only tested. They're within a factor of two of the real cost on a few thousand rows,
   and the chosen ones are within a quarter for twelve deletes of five million. They can be further off
   for other data, such as paths that share their first kilobyte, or if marked segments are refilled.

4. **A slot isn't reused while an index points to it.** It's proved that slots are released only after
   the table and every index have been cleaned in every segment that has doomed rows, and that a load
   doesn't change how many are waiting. A sweep or a rebuild is proved to pick no doomed slot, and to skip
   only leaves whose bounds rule out every doomed slot, matching row, or doomed key that was read.† It's
   only tested that those decisions are carried out, and that individual removals find every entry. Each
   cleanup also checks, as it runs, that it leaves as many entries as there are survivors.

5. **A step stays within its allowance, and gets some work done.** The allowance is checked as each step
   runs, and one that would go over stops without committing. It's only tested that its count is what
   the disk really does. A step that succeeds is proved to get further,† though for individual removals
   that rests on a check, as they run, that they search a leaf. It's proved that a step is refused for
   its allowance only if that's under 64 pages, or a segment's bookkeeping would leave under 31. The
   check on `--pages` is a little stricter, and is only tested.

6. **A query gives the same rows whichever index answers it.** It's proved that in each segment that it
   searches, a query picks out the visible rows that match,† and that a delete whose rows have
   disappeared hides none in a segment that's then refilled. Adding up the counts, printing just those
   rows, and how many free slots a load reuses are only tested.

7. **A value that `find` prints means the same in a condition.** It's proved that escaping any text and
   reading it back gives that text, and that a condition is read in that way. It's only tested that
   `find` escapes what it prints, and that a condition accepts it.

8. **A load adds all of its rows or none.** This is only tested.

9. **Waiting for input holds up no other command.** It's proved that a delete reads its lists before it
   makes any other change wait. For a load, this is only tested.

10. **Changing one database never changes another.** It's proved that a change writes a page, or shortens
    the file, only after finding that a file has no second hard link. It's only tested that it asks
    about the right file, and once it has its turn.
