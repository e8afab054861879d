# purge

A storage engine for one heavily indexed table, such as a file server's inventory, that deletes
millions of rows in small steps. Queries and loads go on meanwhile, and a delete that's killed can
be resumed.

## Running it

Build it with `stet build`, which writes tmp/main, and put that on your PATH as `purge`.

    purge create files path:text owner:text size:int --index path --index owner --index size
    awk 'BEGIN { for (i = 0; i < 500000; i++)
      printf "/srv/%d/%d\tuser%d\t%d\n", i / 100, i, i % 50, i * 7919 % 100000 }' | purge load files

    purge delete files 'size<30000' --pages 100 --steps 12   # pause after 12 steps
    purge count files 'size<30000'                           # 0, though the cleanup isn't over
    purge status files                                       # the plan, and the work remaining
    purge resume files
    purge find files 'path^=/srv/7/' owner=user3
    purge check files

Rows are lines of tab-separated values, in which `\\`, `\t`, `\n` and `\r` are escapes. A condition
is a column, one of `=` `!=` `<` `<=` `>` `>=` `^=` (starts with) `!^=` (doesn't), and a value with
the same escapes, so a name can be copied from `find`. A row has to meet all of them. The exit code is
1 for a request that's refused, 2 for a wrong command line, 3 if a file can't be used or is damaged, and
101 if output was lost or the program met a bug.

A condition can also name a list, which is a file with a value on each line, written as in a row. Its
name is taken as written, and one list may be `-` for standard input. Prefixes are only for text.

| Condition | The row's value |
|-|-|
| `COLUMN@=FILE` | equals one in the list |
| `COLUMN@!=FILE` | equals none |
| `COLUMN@^=FILE` | starts with at least one |
| `COLUMN@!^=FILE` | starts with none |

    printf 'user3\nuser17\n' > gone
    echo /srv/7/ | purge delete files owner@=gone 'path@!^=-'   # spare one folder

A delete begins once its lists have ended, and keeps them in the database, so it no longer needs
their files.

Some slips are caught before they cost any rows:
- `purge cancel files` ends a delete, as long as it's still marking and its rows haven't disappeared.
- `delete` refuses an empty value, as from an unset shell variable, unless it's given `--allow-empty`.
  It does that before it opens any list. A list that has a blank line, or no lines, needs that option too.
- A load or a list is refused if its last line has no line feed, since that may have been cut off.
- A load exits with 3, and adds nothing, if its file's size or modification time changes between its
  opening it and finishing reading it. That includes a file on standard input, and a list is refused in
  the same way. Moving or removing the file, or replacing it by `mv`, does no harm.

**Careful:**
- A delete takes rows that were loaded while its list was being made. If `path@!=` is given a long scan
  of the files that still exist, newer rows aren't in it, and are deleted. Hold off loads from the start
  of the scan until the delete has begun, or add a condition that spares new rows.
- A load that fails, even with exit 101, may have added all its rows, as when only its last sync or its
  output fails. Look for them before you try again, or they may be loaded twice.
- Upgrading is one-way. Once this version has changed a database, an earlier one may refuse it as
  damaged, so keep a copy if you might go back.
- A change to an input file can't be noticed if it leaves both the size and the modification time as they
  were. That can happen when the time is put back (`touch -r`, `cp -p`, `rsync --inplace -t`), within one
  tick of the disk's clock, with a write through a memory mapping, or on a network disk that caches those
  details. Nor can a file that's half written be told from a whole one, if its writer has paused at the
  end of a line, or a change to a file that another program pipes in.
- Everything after the comparison is the value. `path==/a` looks for `=/a`, and `path=>/a` for `>/a`.
- A value that begins with `=` or `>` can merge with the comparison. `path<=a` is never `<` and `=a`,
  nor `path>=a` `>` and `=a`, and `!==` and `<>` are refused.
- A value with a zero byte can't be written in a condition. A list has neither of these limits.
- A value that begins with a byte-order mark (U+FEFF) can't be written in a list. One mark at the
  list's start is dropped, and after that such a value is refused, since it's likely to come from
  joining lists with `cat`. A mark later in a value is ordinary text.
- Deleted values aren't erased, nor are lists. They can still be read in the file, and in copies of it.
- A pipe whose writer dies just after a line feed looks complete, so the lines so far are loaded, or
  taken as the whole list. With `@!=` or `@!^=`, a delete then spares too little. Save such a list to
  a file first, or pause with `--steps 0` and see how many values `status` shows.

To copy a database that's in use, hold off its changes with `flock files cp -r files backup`. A copy
whose two files are from different moments is reported as damaged wherever they disagree.

A copy made of hard links, as by `cp -al`, shares the original's pages. While it does, both answer
queries, but `load`, `delete`, `resume` and `cancel` exit with 3, and a running delete stops before its
next step. To go on, remove one of them, or give either its own pages, and then resume any delete:

    flock files sh -c 'cp -p files/pages files/own && sync files/own && mv files/own files/pages'

## How it's stored

The table is cut into *segments* of some 60,000 rows, and each has its own part of every index, so
each core can load, search or clean segments by itself. Rows are packed by column, 64 to a block,
and an index takes at most about three bytes a row. All the pages are in one file. A change writes
only to unused pages, and commits by replacing a small catalog that points to them.

The price is that looking up one value reads a few pages of every segment. That's 2 ms on five
million rows, and grows in step with the table.

A load reuses free slots by *refilling* segments that are less than a quarter full. It makes each
again, indexes and all, with its own rows first and then some new ones. It fills all of those before it
adds a segment. Free slots in fuller segments stay unused.

A load from a pipe keeps its lines in a file with no name, in the database's folder, until the pipe
ends. So it holds up no other command while it waits, but needs disk space for its whole input.

A delete's lists are in pages of their own, which are freed when it ends. A command that takes its
steps reads them once, outside the allowance. If they're damaged it stops, as at any damaged page.

A database from before segments still opens. Queries read its whole table until the first `load`,
`delete`, `resume` or `cancel` converts it, which takes a second for five million rows and can't be
undone.

## How a delete works

Each step reads and writes at most `--pages` pages (1,000 by default), commits, and prints a line.

1. **Mark.** It saves the doomed rows' slots in a bitmap for each segment. The step that completes
   the last makes them all disappear, since from then on queries skip whatever is in the bitmaps.
2. **Plan.** It estimates three methods for each index and for the table, and takes the cheapest.
   - *individual* looks up each doomed row's entry and removes it, as it comes to the row.
   - *sweep* sorts a segment's doomed keys, and removes them in one pass over the index. Where
     reading the keys would cost more than it saves, it takes the order from the index itself, and
     tests each entry that the conditions could reach against the bitmap.
   - *rebuild* packs the survivors' entries into new pages, and drops the old ones.
3. **Clean.** Removals go first, then the table, and then the indexes that are rebuilt. Segments
   with no doomed rows are left alone, and those with no survivors are dropped unread.
4. **Release.** Only now do the slots become free for new rows.

A load can refill segments at any of those stages. If a segment is yet to be marked, the delete notes
where its own rows end, and marks none after them. Marks that are already saved move with their rows.
Once the rows have disappeared, a refill leaves them out, so there's nothing left to clean in that
segment, though their slots still wait to be released. A segment that has doomed rows and no free slot
is left alone. The estimates go by each segment as it was when it was marked.

This is the plan for the oldest 60% of five million rows, as `status` shows it at the end. That
delete took 24 steps, 0.07 seconds and 10 MB of memory.

    pages           individual   sweep  rebuild  method    spent  left
    table               18,032  18,032   13,215  rebuild  13,488  done
    index path          10,571   1,092      854  rebuild     848  done
    index owner         10,004     588      504  rebuild     504  done
    index kind          10,571   1,092      840  rebuild     914  done
    index size          11,935   2,282    1,718  rebuild   1,760  done
    index modified       9,969     544      753  sweep       544  done
    index inode         10,004     588      504  rebuild     504  done

Individual removals win when only a few rows are doomed, or when their keys are in a few clumps, as
the ages of one folder's files are. To tell clumps from scattered keys, marking reads up to three of
a segment's pages that have doomed rows, wherever that could change an estimate by much. With a list or
`!^=`, it may instead read the leaves that the conditions reach in their columns' indexes.

To read the code, start with src/segment.stet, src/deletion.stet, src/search.stet, src/cleanup.stet
and src/store.stet.

## Speed

`python3 bench/run.py tmp/main tmp/bench` times an inventory of five million rows with six indexes.
These are its results on four cores and a fast disk, beside those of the earlier B+tree engine.

| | B+trees | Segments |
|-|-|-|
| Loading it | 17.6 s, 138 MB | 0.12 s, 20 MB |
| Four deletes, of 2% to 60% of the rows | 29.2 s, 17 MB | 0.26 s, 10 MB |
| 48 counts and finds while those are paused | 25.3 s, 66 MB | 0.28 s, 10 MB |
| Four loads of a million more rows | 18.9 s, 135 MB | 0.12 s, 17 MB |
| The file, after the first load | 1,517 MB | 188 MB |

A load takes about 4.5 MB for each core, plus its longest line. From a pipe that's never idle, it
takes four to six times as long as from a file.

A load that refills segments counts its lines first, which adds about a quarter to its time.

This is what's left after a year of nightly purges and loads. The first line is `test/nightly.sh 365`,
and the others vary it.

| Rows a night | Rows at the end | Free slots and file, loading after each purge | Loading during it |
|-|-|-|-|
| 20,000 | 445,600 | 307,200 and 30 MB | 192,000 and 27 MB |
| 20,000, with `--page-size 4096` | 445,600 | 694,628 and 26 MB | 702,461 and 27 MB |
| 90,000 | 2,005,200 | 3,071,360 and 99 MB | 3,113,784 and 102 MB |
| 90,000, sparing no kind | 720,000 | 0 and 31 MB | 90,000 and 35 MB |

With a list of a million paths, a count of those rows takes 1 s and 100 MB, and a delete at
`--pages 64` takes 2 to 3 s and 170 MB. If the rows were loaded in no order, it's 2 s and 6 to 8 s.
`@=` and `@^=` use their column's index. Their opposites and `!^=` don't, just as `!=` doesn't.

## What's proved, and what isn't

The rules are numbered as in NOTES.md. A row's *slot* is its place in its segment, which is what an
index's entry points to. A *leaf* is a page of the table or of an index. A *refill* is when a load
rewrites a mostly empty segment, to add new rows to it.

The proofs all stop at the same places:
- A proof can't see what's in the file. So a statement with a dagger (†) assumes that a segment's
  pages are in order and agree with each other: each row is in the table, and has an entry under its
  value in each index. `purge check` tests that. That loads and cleanups write such pages, and that
  pages and values read back as they were written, is only tested.
- Each proof is about one step, load or query. It's only tested that the next begins with the state
  that was committed.
- No proof says which rows a refill writes. It's only tested that it keeps every visible row, puts
  those before the new ones, keeps the same rows doomed, leaves out the rows that have disappeared,
  and leaves no old index entry. Rules 1, 2, 4, 8, 11 and 13 all depend on that.
- The proofs about copying a leaf cover one part of it at a time, given a set of doomed slots. It's
  only tested that a cleanup goes through every part, and with that segment's own set.
- None covers a database from before segments, or its conversion.

**1. A query sees all of a delete's rows or none**
- *Proved:* The rows disappear once every segment that was there when the delete began has been
  marked, and no sooner. Marking puts each row that meets the conditions in its segment's saved set
  of doomed slots, apart from the slots that a refill has left for new rows (see rule 2).†
- *Proved:* From then on no more rows are marked, and planning and cleaning leave those sets alone.
- *Proved:* From then on a count or a find skips every slot in those sets, whatever the table and
  the indexes still hold. A count with no conditions subtracts the sets' recorded sizes.
- *Proved:* A commit syncs before it saves the catalog, and whoever reads the catalog syncs its
  folder before using it. That those syncs are enough is tested.
- *Tested:* Queries see all or none after simulated kills, power cuts and disk failures, beside
  other commands, and after real kills on two million rows. A power cut doesn't undo what a query
  has seen, and a load doesn't bring back a row that has disappeared.

**2. A delete takes only what it was asked to, and no row is lost**
- *Proved:* Marking dooms a row only if it meets the conditions, even when the indexes settle that
  and the row isn't read.†
- *Proved:* A condition is read as a column, a comparison and the value that was written. It
  compares text byte by byte, and numbers as numbers. Which symbol is taken where two fit, such as
  `<` and `<=`, is tested.
- *Proved:* Given a list's values, each of the four conditions on a list means what "Running it" says,
  whatever their order, repeats or overlaps. That those values are the file's lines is only tested.
- *Proved:* No delete begins with an empty value, or with a list that has one or has no values, unless
  that's allowed. That only `--allow-empty` allows it is tested.
- *Proved:* A delete marks only the segments that were there when it began. If one that's yet to be
  marked had, say, 100 rows before its first refill, marking takes in just its first 100 slots, and
  skips none of them.
- *Proved:* Until the rows disappear, a load doesn't change how many are doomed in any segment.
- *Tested:* A delete takes the same rows, and no new one, whichever step a load comes after. That
  holds even if the load is killed, or an earlier version began the delete.
- *Proved:* When a sweep or a rebuild copies a leaf, it picks every slot that isn't doomed. It
  decides to drop a leaf unread only if that leaf, or its segment, has as many doomed slots as it's
  recorded to have rows.
- *Tested:* The copies keep the survivors' values, and individual removals take only doomed entries.
  Loads keep every line, and the rows of a segment that they refill. Parsing, sorting and printing
  agree with plain versions on generated, awkward rows. Old databases open and convert, even partway
  through a delete, or if the conversion is killed. A command leaves alone a database that's moved
  into the place of its own.

**3. Each cleanup gets the method with the lowest estimate**
- *Proved:* The method in each plan has the lowest of its three estimates, and each cleanup is begun
  with its planned method. Nothing is proved about the estimates themselves.
- *Tested:* Every method's estimate is within a factor of two of its real cost, on a few thousand
  rows that are scattered or in generated folders. On five million rows in folders, the chosen
  methods' estimates are within a quarter, for twelve deletes, four of them with lists. Other data
  can be further off, such as thousands of paths that share their first kilobyte. So can a delete
  whose segments are refilled after they're marked.

**4. A slot isn't reused while an index points to it**
- *Proved:* Slots are released only after the table and every index have been cleaned, in every
  segment that has doomed rows. The table isn't picked for cleaning while an index still needs the
  doomed rows' keys.
- *Proved:* When a sweep or a rebuild copies a leaf, it picks no doomed slot. It decides to skip a
  leaf only if that covers no doomed slot, or if its lowest and highest keys rule out every row that
  meets the conditions, or every doomed key that was read.†
- *Proved:* A load doesn't change how many of a segment's slots are waiting to be released.
- *Checked as it runs:* Once a segment's table or index is cleaned, it has exactly as many entries
  as the segment has survivors.
- *Tested:* Those decisions are carried out, and individual removals find every entry, so no doomed
  entry is left. After every step of random deletes, with each method and with loads in between,
  nothing points to a free slot and no page is lost.

**5. A step stays within its allowance, and gets some work done**
- *Checked as it runs:* A step whose count of pages would go over its allowance stops without
  committing. A step of individual removals has to search at least one leaf, or finish a segment.
- *Proved:* Given that, a step of individual removals ends its cleanup, or else moves the saved
  position forward, to a later segment, a later row, or a later leaf in the search for a row's entry.
- *Proved:* Any other step that succeeds marks further,† takes on another leaf, or finishes a
  segment, a cleanup or a phase.
- *Proved:* A step is refused for its allowance only if that's under 64 pages, or if some segment's
  bookkeeping would leave it under 31. The check on `--pages` is a little stricter, and isn't proved.
- *Tested:* A step's count is what the disk really reads and writes, apart from lists. What's saved is
  further on after every step, with each method and the least allowance, even where many leaves have
  the same key.

**6. A query gives the same rows whichever index answers it**
- *Proved:* In each segment that it searches, a count counts just the visible rows that match, and a
  find picks them all out to be read, whichever indexes are used.†
- *Tested:* The segments' counts are added up, and a find prints just the rows that match. After
  every step of random deletes, queries agree with a plain list, and the indexes with the table.

**7. A value that `find` prints means the same in a condition**
- *Proved:* Escaping any text and reading it back gives that text. A condition's text value is read
  in that way, and is never accepted with any other backslash.
- *Tested:* `find` escapes what it prints, and a condition accepts that and finds the row, for
  generated names. A delete that an earlier version began keeps its meaning.

**8. A canceled delete takes no row**
- *Proved:* A delete can be canceled while it's marking, and at no other time. That empties every
  segment's set of doomed slots, so none is left for a later delete, and changes nothing else in any
  segment. From then on the delete hides no row, and a step of it would change no segment.
- *Tested:* Later deletes take only their own rows, wherever earlier ones were canceled. After a
  simulated kill, power cut or disk failure, the delete is canceled or as it was. A command that was
  running it stops and says so, whatever has begun since.

**9 and 10. A load adds all of its rows or none, and waiting for input holds up no other command**
- *Tested:* A load is all or none from a file or a pipe, after simulated kills, power cuts and disk
  failures, and the next load from a pipe leaves no extra file. An input that's cut partway through a
  line adds nothing. Beside a waiting load, other commands act as if it hadn't begun. Its memory was
  measured by hand, at 22 MB for 60 million rows from a pipe.
- *Tested:* That holds for a load that refills several segments. Whenever its file is rewritten, a load
  adds all of one version or says that it changed, however the file was passed.
- *Proved:* A delete reads its lists before it makes any other change wait. Unless empty values are
  allowed, it opens no list if a condition has one, or after a list that has one or has no values.
- *Tested:* Other commands go on beside a delete that's waiting for a list.

**11 and 12. A delete takes the rows that `find` would have, and a cut or damaged list costs none**
- *Proved:* A delete begins with the conditions and lists that it read. It saves those conditions,
  never changes them, keeps its lists' pages until it's over, and marks and cleans by those
  conditions. That the lists' values are saved and read back unchanged is only tested.
- *Tested:* A delete takes the right rows after its files are changed or removed, in a copy of the
  database, after simulated kills, power cuts and disk failures, and after real kills with a million
  paths. A list that's cut anywhere is read or refused as a load would be, apart from byte-order marks.
  Lists that are joined name what they did apart, or are refused. One that's rewritten as it's read is
  all of one version, or is refused. A delete whose saved list is damaged before it's marked stops with
  no row lost, and can be canceled.

**13. A row that's loaded into a reused slot is found at once**
- *Proved:* Once a delete's rows have disappeared, a segment that a load refills has no doomed slots,
  so that delete hides none of its rows.
- *Tested:* After any step, with each method, the new rows take free slots and are found by each
  column. Over 60 nights of 20,000 rows, loads during purges leave the same rows as loads after them,
  and at most a quarter more file and free slots, apart from the slots that the last purge frees.
- *Tested:* A load adds a segment only when none is left to refill, with short or long lines and at any
  stage of a delete. A table that's emptied and loaded again is left with no free slot.
- Nothing is proved about how many free slots a load reuses.

**14. Changing one database never changes another**
- *Proved:* A change writes a page, or shortens the file, only after it has asked how many hard links a
  file has, and found no second one. That it asks about the database's pages, and only once it has its
  turn, is tested.
- *Tested:* While there's a second link, no command changes either copy's files, at any stage of a delete
  or in an old database. Whenever the link is made, a running delete stops after at most the step that
  it's in, both copies are sound, and it can be resumed.

Each page, and the catalog, is also checked against its checksum as it's read. Whatever points to a
page keeps that checksum too, unless an earlier version wrote the page.
