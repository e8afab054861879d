# purge

A storage engine for one heavily indexed table, such as a file server's inventory, that deletes
millions of rows in small steps. Queries and loads go on meanwhile, and a delete that's killed can
be resumed.

## Running it

Build it with `stet build`, which writes tmp/main, and put that on your PATH as `purge`.

    purge create files path:text owner:text size:int --index path --index owner --index size
    awk 'BEGIN { for (i = 0; i < 500000; i++)
      printf "/srv/%d/%d\tuser%d\t%d\n", i / 100, i, i % 50, i * 7919 % 100000 }' | purge load files

    purge delete files 'size<30000' --pages 100 --steps 12   # pause after 12 steps
    purge count files 'size<30000'                           # 0, though the cleanup isn't over
    purge status files                                       # the plan, and the work remaining
    purge resume files
    purge find files 'path^=/srv/7/' owner=user3
    purge check files

Rows are lines of tab-separated values, in which `\\`, `\t`, `\n` and `\r` are escapes. A condition
is a column, one of `=` `!=` `<` `<=` `>` `>=` `^=` (starts with), and a value. A row has to meet
all of them. The exit code is 1 for a request that's refused, 2 for a wrong command line, and 3 if a
file can't be used or is damaged.

## How it's stored

The table is cut into *segments* of some 60,000 rows, and each has its own part of every index, so
each core can load, search or clean segments by itself. Rows are packed by column, 64 to a block,
and an index takes at most about three bytes a row. All the pages are in one file. A change writes
only to unused pages, and commits by replacing a small catalog that points to them.

The price is that looking up one value reads a few pages of every segment. That's 2 ms on five
million rows, and grows in step with the table.

A database from before segments still opens. Queries read its whole table until the first `load`,
`delete` or `resume` converts it, which takes a second for five million rows and can't be undone.

## How a delete works

Each step reads and writes at most `--pages` pages (1,000 by default), commits, and prints a line.

1. **Mark.** It saves the doomed rows' slots in a bitmap for each segment. The step that completes
   the last makes them all disappear, since from then on queries skip whatever is in the bitmaps.
2. **Plan.** It estimates three methods for each index and for the table, and takes the cheapest.
   - *individual* looks up each doomed row's entry and removes it, as it comes to the row.
   - *sweep* sorts a segment's doomed keys, and removes them in one pass over the index. Where
     reading the keys would cost more than it saves, it takes the order from the index itself, and
     tests each entry that the conditions could reach against the bitmap.
   - *rebuild* packs the survivors' entries into new pages, and drops the old ones.
3. **Clean.** Removals go first, then the table, and then the indexes that are rebuilt. Segments
   with no doomed rows are left alone, and those with no survivors are dropped unread.
4. **Release.** Only now do the slots become free for new rows.

This is the plan for the oldest 60% of five million rows, as `status` shows it at the end. That
delete took 24 steps, 0.07 seconds and 10 MB of memory.

    pages           individual   sweep  rebuild  method    spent  left
    table               18,032  18,032   13,215  rebuild  13,488  done
    index path          10,571   1,092      854  rebuild     848  done
    index owner         10,004     588      504  rebuild     504  done
    index kind          10,571   1,092      840  rebuild     914  done
    index size          11,935   2,282    1,718  rebuild   1,760  done
    index modified      10,094     668      753  sweep       544  done
    index inode         10,004     588      504  rebuild     504  done

Individual removals win when only a few rows are doomed. The estimates assume that an index's doomed
keys are scattered over the range that the conditions allow, so they run high when the keys come in
a few clumps.

To read the code, start with src/segment.stet, src/deletion.stet, src/cleanup.stet and
src/store.stet.

## Speed

`python3 bench/run.py tmp/main tmp/bench` times an inventory of five million rows with six indexes.
These are its results on four cores and a fast disk, beside those of the earlier B+tree engine.

| | B+trees | Segments |
|-|-|-|
| Loading it | 17.6 s, 138 MB | 0.12 s, 20 MB |
| Four deletes, of 2% to 60% of the rows | 29.2 s, 17 MB | 0.26 s, 10 MB |
| 48 counts and finds while those are paused | 25.3 s, 66 MB | 0.28 s, 10 MB |
| Four loads of a million more rows | 18.9 s, 135 MB | 0.12 s, 17 MB |
| The file, after the first load | 1,517 MB | 188 MB |

A load takes about 4.5 MB for each core, and twice that from a pipe.

## What's proved, and what isn't

**Proved**
- The method in each plan has the lowest of its three estimates. The estimates are only tested.
- Slots are released only after the cleanups of the table and of every index are recorded as done.
  That a finished cleanup leaves no doomed entry is only tested.
- The table's cleanup isn't picked to run while an index still needs the doomed rows' keys.
- No change to a delete's schedule takes it back to the phase in which its rows are visible. That
  queries skip them from then on is only tested.
- Marking leaves alone every segment past the delete's starting limit. That it marks just the rows
  that match, and that new rows go in segments past that limit, are only tested.
- A commit syncs before it saves the catalog.

**Checked as it runs**
- A step that would go over its allowance stops without committing. Tests compare its count with the
  disk's real reads and writes.
- A segment's table or index that has been cleaned has exactly as many entries as it has rows.
- A load never refills a segment whose doomed slots are yet to be released.
- Each page, and the catalog, matches its checksum.

**Tested**
- Queries see all of a delete's rows or none after simulated kills, power cuts and disk failures,
  beside other commands, and after real kills on two million rows.
- After every step of random deletes, with each method and with loads in between, queries agree with
  a plain list, the indexes agree with the table, nothing points to a free slot and no page is lost.
- Parsing, sorting, searching and printing agree with plain versions on generated, awkward rows.
- Old databases open and convert, even partway through a delete, or if the conversion is killed.
- Each estimate is within a factor of two of the real cost, for a set of sample deletes.
