# purge

A storage engine for one heavily indexed table, such as a file server's inventory, that deletes
millions of rows in small steps. Queries and loads go on meanwhile, and a delete that's killed can
be resumed.

## Running it

Build it with `stet build`, which writes tmp/main, and put that on your PATH as `purge`.

    purge create files path:text owner:text size:int --index path --index owner --index size
    awk 'BEGIN { for (i = 0; i < 500000; i++)
      printf "/srv/%d/%d\tuser%d\t%d\n", i / 100, i, i % 50, i * 7919 % 100000 }' | purge load files

    purge delete files 'size<30000' --pages 100 --steps 12   # pause after 12 steps
    purge count files 'size<30000'                           # 0, though the cleanup isn't over
    purge status files                                       # the plan, and the work remaining
    purge resume files
    purge find files 'path^=/srv/7/' owner=user3
    purge check files

Rows are lines of tab-separated values, in which `\\`, `\t`, `\n` and `\r` are escapes. A condition
is a column, one of `=` `!=` `<` `<=` `>` `>=` `^=` (starts with) `!^=` (doesn't), and a value with
the same escapes, so a name can be copied from `find`. A row has to meet all of them. The exit code is
1 for a request that's refused, 2 for a wrong command line, 3 if a file can't be used or is damaged, and
101 if output was lost or the program met a bug.

A condition can also name a list, which is a file with a value on each line, written as in a row. Its
name is taken as written, and one list may be `-` for standard input. Prefixes are only for text.

| Condition | The row's value |
|-|-|
| `COLUMN@=FILE` | equals one in the list |
| `COLUMN@!=FILE` | equals none |
| `COLUMN@^=FILE` | starts with at least one |
| `COLUMN@!^=FILE` | starts with none |

    printf 'user3\nuser17\n' > gone
    echo /srv/7/ | purge delete files owner@=gone 'path@!^=-'   # spare one folder

A delete begins once its lists have ended, and keeps them in the database, so it no longer needs
their files.

Some slips are caught before they cost any rows:
- `purge cancel files` ends a delete, as long as it's still marking and its rows haven't disappeared.
- `delete` refuses an empty value, as from an unset shell variable, unless it's given `--allow-empty`.
  It does that before it opens any list. A list that has a blank line, or no lines, needs that option too.
- A load or a list is refused if its last line has no line feed, since that may have been cut off.
- A load exits with 3, and adds nothing, if its file's size or modification time changes between its
  opening it and finishing reading it. That includes a file on standard input, and a list is refused in
  the same way. Moving or removing the file, or replacing it by `mv`, does no harm.

**Careful:**
- A delete takes rows that were loaded while its list was being made. If `path@!=` is given a long scan
  of the files that still exist, newer rows aren't in it, and are deleted. Hold off loads from the start
  of the scan until the delete has begun, or add a condition that spares new rows.
- A load that fails, even with exit 101, may have added all its rows, as when only its last sync or its
  output fails. Look for them before you try again, or they may be loaded twice.
- Upgrading is one-way. Once this version has changed a database, an earlier one may refuse it as
  damaged, so keep a copy if you might go back.
- A change to an input file can't be noticed if it leaves both the size and the modification time as they
  were. That can happen when the time is put back (`touch -r`, `cp -p`, `rsync --inplace -t`), within one
  tick of the disk's clock, with a write through a memory mapping, or on a network disk that caches those
  details. Nor can a file that's half written be told from a whole one, if its writer has paused at the
  end of a line, or a change to a file that another program pipes in.
- Everything after the comparison is the value. `path==/a` looks for `=/a`, and `path=>/a` for `>/a`.
- A value that begins with `=` or `>` can merge with the comparison. `path<=a` is never `<` and `=a`,
  nor `path>=a` `>` and `=a`, and `!==` and `<>` are refused.
- A value with a zero byte can't be written in a condition. A list has neither of these limits.
- A value that begins with a byte-order mark (U+FEFF) can't be written in a list. One mark at the
  list's start is dropped, and after that such a value is refused, since it's likely to come from
  joining lists with `cat`. A mark later in a value is ordinary text.
- Deleted values aren't erased, nor are lists. They can still be read in the file, and in copies of it.
- A pipe whose writer dies just after a line feed looks complete, so the lines so far are loaded, or
  taken as the whole list. With `@!=` or `@!^=`, a delete then spares too little. Save such a list to
  a file first, or pause with `--steps 0` and see how many values `status` shows.

To copy a database that's in use, hold off its changes with `flock files cp -r files backup`. A copy
whose two files are from different moments is reported as damaged wherever they disagree.

A copy made of hard links, as by `cp -al`, shares the original's pages. While it does, both answer
queries, but `load`, `delete`, `resume` and `cancel` exit with 3, and a running delete stops before its
next step. To go on, remove one of them, or give either its own pages, and then resume any delete:

    flock files sh -c 'cp -p files/pages files/own && sync files/own && mv files/own files/pages'

## How it's stored

The table is cut into *segments* of some 60,000 rows, and each has its own part of every index, so
each core can load, search or clean segments by itself. Rows are packed by column, 64 to a block,
and an index takes at most about three bytes a row. All the pages are in one file. A change writes
only to unused pages, and commits by replacing a small catalog that points to them.

The price is that looking up one value reads a few pages of every segment. That's 2 ms on five
million rows, and grows in step with the table.

A load reuses free slots by *refilling* segments that are less than a quarter full. It makes each
again, indexes and all, with its own rows first and then some new ones. It fills all of those before it
adds a segment. Free slots in fuller segments stay unused.

A load from a pipe keeps its lines in a file with no name, in the database's folder, until the pipe
ends. So it holds up no other command while it waits, but needs disk space for its whole input.

A delete's lists are in pages of their own, which are freed when it ends. A command that takes its
steps reads them once, outside the allowance. If they're damaged it stops, as at any damaged page.

A database from before segments still opens. Queries read its whole table until the first `load`,
`delete`, `resume` or `cancel` converts it, which takes a second for five million rows and can't be
undone.

## How a delete works

Each step reads and writes at most `--pages` pages (1,000 by default), commits, and prints a line.

1. **Mark.** It saves the doomed rows' slots in a bitmap for each segment. The step that completes
   the last makes them all disappear, since from then on queries skip whatever is in the bitmaps.
2. **Plan.** It estimates three methods for each index and for the table, and takes the cheapest.
   - *individual* looks up each doomed row's entry and removes it, as it comes to the row.
   - *sweep* sorts a segment's doomed keys, and removes them in one pass over the index. Where
     reading the keys would cost more than it saves, it takes the order from the index itself, and
     tests each entry that the conditions could reach against the bitmap.
   - *rebuild* packs the survivors' entries into new pages, and drops the old ones.
3. **Clean.** Removals go first, then the table, and then the indexes that are rebuilt. Segments
   with no doomed rows are left alone, and those with no survivors are dropped unread.
4. **Release.** Only now do the slots become free for new rows.

A load can refill segments at any of those stages. If a segment is yet to be marked, the delete notes
where its own rows end, and marks none after them. Marks that are already saved move with their rows.
Once the rows have disappeared, a refill leaves them out, so there's nothing left to clean in that
segment, though their slots still wait to be released. A segment that has doomed rows and no free slot
is left alone. The estimates go by each segment as it was when it was marked.

This is the plan for the oldest 60% of five million rows, as `status` shows it at the end. That
delete took 24 steps, 0.07 seconds and 10 MB of memory.

    pages           individual   sweep  rebuild  method    spent  left
    table               18,032  18,032   13,215  rebuild  13,488  done
    index path          10,571   1,092      854  rebuild     848  done
    index owner         10,004     588      504  rebuild     504  done
    index kind          10,571   1,092      840  rebuild     914  done
    index size          11,935   2,282    1,718  rebuild   1,760  done
    index modified       9,969     544      753  sweep       544  done
    index inode         10,004     588      504  rebuild     504  done

Individual removals win when only a few rows are doomed, or when their keys are in a few clumps, as
the ages of one folder's files are. To tell clumps from scattered keys, marking reads up to three of
a segment's pages that have doomed rows, wherever that could change an estimate by much. With a list or
`!^=`, it may instead read the leaves that the conditions reach in their columns' indexes.

To read the code, start with src/segment.stet, src/deletion.stet, src/search.stet, src/cleanup.stet
and src/store.stet.

## Speed

`python3 bench/run.py tmp/main tmp/bench` times an inventory of five million rows with six indexes.
These are its results on four cores and a fast disk, beside those of the earlier B+tree engine.

| | B+trees | Segments |
|-|-|-|
| Loading it | 17.6 s, 138 MB | 0.12 s, 20 MB |
| Four deletes, of 2% to 60% of the rows | 29.2 s, 17 MB | 0.26 s, 10 MB |
| 48 counts and finds while those are paused | 25.3 s, 66 MB | 0.28 s, 10 MB |
| Four loads of a million more rows | 18.9 s, 135 MB | 0.12 s, 17 MB |
| The file, after the first load | 1,517 MB | 188 MB |

A load takes about 4.5 MB for each core, plus its longest line. From a pipe that's never idle, it
takes four to six times as long as from a file.

A load that refills segments counts its lines first, which adds about a quarter to its time.

This is what's left after a year of nightly purges and loads. The first line is `test/nightly.sh 365`,
and the others vary it.

| Rows a night | Rows at the end | Free slots and file, loading after each purge | Loading during it |
|-|-|-|-|
| 20,000 | 445,600 | 307,200 and 30 MB | 192,000 and 27 MB |
| 20,000, with `--page-size 4096` | 445,600 | 694,628 and 26 MB | 702,461 and 27 MB |
| 90,000 | 2,005,200 | 3,071,360 and 99 MB | 3,113,784 and 102 MB |
| 90,000, sparing no kind | 720,000 | 0 and 31 MB | 90,000 and 35 MB |

With a list of a million paths, a count of those rows takes 1 s and 100 MB, and a delete at
`--pages 64` takes 2 to 3 s and 170 MB. If the rows were loaded in no order, it's 2 s and 6 to 8 s.
`@=` and `@^=` use their column's index. Their opposites and `!^=` don't, just as `!=` doesn't.

## What's proved, and what's only tested

The proofs cover the engine's decisions, and they all stop at the same places:
- A proof can't see what's in the file. A statement with a dagger (†) assumes that a segment's pages
  are in order, and that each row is in the table and has an entry under its value in each index.
  `purge check` tests that. It's only tested that loads and cleanups write such pages, and that pages,
  values and saved lists read back as they were written.
- Each proof is about one step, load or query. It's only tested that the next begins with the state
  that was committed.
- No proof says which rows a refill writes, though rules 1, 2, 4 and 6 depend on that. It's only tested
  that it puts every visible row before the new ones, keeps the same rows doomed, and leaves out the
  rows that have disappeared and the old index entries.
- The proofs about copying a leaf cover one part of it at a time, given a set of doomed slots. It's
  only tested that a cleanup goes through every part, and with the right set.
- No proof covers a database from before segments, or its conversion.

The tests compare the engine with a plain list of rows, run commands side by side, and simulate kills,
power cuts and disk failures. Scripts try the built program on millions of rows, with real kills. The
rules below are numbered as in NOTES.md, and each of them is tested as a whole.

1. **A query sees all of a delete's rows or none.** It's proved that the rows disappear when marking is
   complete and no sooner, that planning and cleaning leave the same slots doomed, and that queries
   then skip those slots. A count with no conditions subtracts their recorded number. It's proved that
   a commit and a reader of the catalog each sync first, but only tested that this is enough.
2. **A delete takes exactly the rows that it was asked to.** It's proved that conditions and lists mean
   what this page says, and that a delete keeps to those that it began with, none of them empty unless
   that's allowed. It's proved that marking dooms just the rows that meet them,† apart from those in
   segments or slots that a later load added, and that a cancel works just while it's marking and leaves
   no slot doomed. A sweep or a rebuild is proved to pick every surviving slot, and to drop a leaf unread
   only if the recorded counts show no survivor. It's only tested which symbol is taken where two fit,
   as `<` and `<=` do, that a list's values are its file's lines, that only `--allow-empty` allows an
   empty one, that a cut or damaged list costs no row, that the survivors keep their values, and that
   individual removals take only doomed entries.
3. **Each cleanup gets the method with the lowest estimate.** That's proved, but the estimates
   themselves are only tested. They're within a factor of two of the real cost on a few thousand rows,
   and the chosen ones are within a quarter for twelve deletes of five million. They can be further off
   for other data, such as paths that share their first kilobyte, or if marked segments are refilled.
4. **A slot isn't reused while an index points to it.** It's proved that slots are released only after
   the table and every index have been cleaned in every segment that has doomed rows, and that a load
   doesn't change how many are waiting. A sweep or a rebuild is proved to pick no doomed slot, and to skip
   only leaves whose bounds rule out every doomed slot, matching row, or doomed key that was read.† It's
   only tested that those decisions are carried out, and that individual removals find every entry. Each
   cleanup also checks, as it runs, that it leaves as many entries as there are survivors.
5. **A step stays within its allowance, and gets some work done.** The allowance is checked as each step
   runs, and one that would go over stops without committing. It's only tested that its count is what
   the disk really does. A step that succeeds is proved to get further,† though for individual removals
   that rests on a check, as they run, that they search a leaf. It's proved that a step is refused for
   its allowance only if that's under 64 pages, or a segment's bookkeeping would leave under 31. The
   check on `--pages` is a little stricter, and is only tested.
6. **A query gives the same rows whichever index answers it.** It's proved that in each segment that it
   searches, a query picks out the visible rows that match,† and that a delete whose rows have
   disappeared hides none in a segment that's then refilled. Adding up the counts, printing just those
   rows, and how many free slots a load reuses are only tested.
7. **A value that `find` prints means the same in a condition.** It's proved that escaping any text and
   reading it back gives that text, and that a condition is read in that way. It's only tested that
   `find` escapes what it prints, and that a condition accepts it.
8. **A load adds all of its rows or none.** This is only tested.
9. **Waiting for input holds up no other command.** It's proved that a delete reads its lists before it
   makes any other change wait. For a load, this is only tested.
10. **Changing one database never changes another.** It's proved that a change writes a page, or shortens
    the file, only after finding that a file has no second hard link. It's only tested that it asks
    about the right file, and once it has its turn.
