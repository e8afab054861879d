# purge

A storage engine for one heavily indexed table, such as a file server's inventory, that deletes
millions of rows in small steps. Queries and loads go on meanwhile, and a delete that's killed can
be resumed.

## Running it

Build it with `stet build`, which writes tmp/main, and put that on your PATH as `purge`.

    purge create files path:text owner:text size:int --index path --index owner --index size
    awk 'BEGIN { for (i = 0; i < 500000; i++)
      printf "/srv/%d/%d\tuser%d\t%d\n", i / 100, i, i % 50, i * 7919 % 100000 }' | purge load files

    purge delete files 'size<30000' --pages 500 --steps 12   # pause after 12 steps
    purge count files 'size<30000'                           # 0, though the cleanup isn't over
    purge status files                                       # the plan, and the work remaining
    purge resume files
    purge find files 'path^=/srv/7/' owner=user3
    purge check files

Rows are lines of tab-separated values, in which `\\`, `\t`, `\n` and `\r` are escapes. A condition
is a column, one of `=` `!=` `<` `<=` `>` `>=` `^=` (starts with), and a value. A row has to meet
all of them. The exit code is 1 for a request that's refused, 2 for a wrong command line, and 3 if a
file can't be used or is damaged.

## How a delete works

Each step reads and writes at most `--pages` pages (1,000 by default), commits, and prints a line.

1. **Mark.** It saves the doomed rows' slots in a bitmap. The step that completes the bitmap makes
   them all disappear, since from then on queries skip whatever is in it.
2. **Plan.** It estimates three methods for each index and for the table, and takes the cheapest.
   - *individual* removes each doomed row's entry as it comes to the row.
   - *sweep* sorts the doomed keys on disk, and removes them in one pass over the index.
   - *rebuild* sorts the survivors' keys, fills a new tree, and drops the old one.
3. **Clean.** Removals go first, then the table, and then the indexes that are rebuilt.
4. **Release.** Only now do the slots become free for new rows.

This is the plan for a fifth of five million rows, as `status` shows it at the end. That delete took
444 steps, 13 seconds and 18 MB of memory.

    pages           individual   sweep  rebuild  method       spent  left
    table               67,431  67,431   60,596  rebuild     61,427  done
    index path       2,449,913  86,251   93,009  sweep       93,408  done
    index owner      2,034,774  52,074   48,596  rebuild     54,290  done
    index kind          36,320  39,840   44,955  individual  35,285  done
    index size       2,086,154  56,405   49,995  rebuild     52,826  done
    index modified   2,086,896  56,673   49,995  rebuild     53,042  done
    index inode         47,845  52,305   49,985  individual  48,379  done

The estimates assume that an index's doomed keys are scattered between the lowest and the highest,
so they run high when the keys come in a few clumps.

The trees are copy-on-write B+trees in one file, and a commit replaces a small catalog that points
to them. To read the code, start with src/deletion.stet, src/cleanup.stet and src/store.stet.

## What's proved, and what isn't

**Proved**
- The method in each plan has the lowest of its three estimates. The estimates are only tested.
- Slots are released only after the cleanups of the table and of every index are recorded as done.
  That a finished cleanup leaves no doomed entry is only tested.
- The table's cleanup isn't picked to run while an index still needs the doomed rows' keys.
- No change to a delete's schedule takes it back to the phase in which its rows are visible. That
  queries skip them from then on is only tested.
- A slot is marked as doomed only if it's below the delete's starting limit, and straight after the
  conditions have matched. What the conditions match, and that new rows get slots past that limit,
  are only tested.
- A commit syncs before it saves the catalog.

**Checked as it runs**
- A step that would go over its allowance stops without committing. Tests compare its count with the
  disk's real reads and writes.
- A tree that has been cleaned has exactly as many entries as there are rows.
- Each page, and the catalog, matches its checksum.

**Tested**
- Queries see all of a delete's rows or none after simulated kills, power cuts and disk failures,
  beside other commands, and after real kills on two million rows.
- After every step of random deletes, with each method and with loads in between, queries agree with
  a plain list, the indexes agree with the table, nothing points to a free slot and no page is lost.
- Each estimate is within a factor of two of the real cost, for a set of sample deletes.
