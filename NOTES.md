# Notes

## Open questions about the spec
None.

## Rules that must always hold
1. A query sees all of a delete's rows or none of them, even after a kill or a power cut. Once they
   have disappeared, they never come back.
2. A delete takes exactly the rows that `find` would have printed for the same conditions when it
   began, whatever happens to its lists' files, and however often it's killed. No other row is ever
   lost: not to a canceled delete, then or later, nor to a list that's cut partway through a line or
   damaged in the database.
3. Each index, and the table, gets the method with the lowest estimated page cost.
4. A row's slot is never reused while any index still points to it.
5. A step never uses more pages than its allowance, and each step gets some work done.
6. A query gives the same rows whichever index answers it, at every point of a cleanup. It finds a row
   as soon as that's loaded, even into a reused slot.
7. A value that `find` prints means that same value in a condition, within the limits that README.md
   gives.
8. A load adds all of its rows or none, even if it's killed, and however many segments it refills.
9. A load that's waiting for input, or a delete for its lists, holds up no other command.
10. Changing one database never changes another.

## Other rules

### Rows and input
- Columns and indexes are fixed when a database is created, and each index is on one column.
- A row may take up to half a page, which is 8,174 bytes by default. Each value takes two bytes more
  than its text, or ten for a number.
- Text compares byte by byte, and needn't be UTF-8.
- The lines of a load or a list end with LF or CR LF. A bad line in a pipe is refused as soon as it
  arrives, and an empty input loads no rows.
- One byte-order mark is dropped from the start of a load or a list. Any other is ordinary text, except
  that a list's line that begins with one is a bad line.
- A file that changes while a load or a list is using it is reported in place of any bad line. For a
  load, that includes the time that it waits for its turn.

### Conditions and lists
- A backslash in a condition has to begin one of the four escapes, and `status` shows conditions with
  them.
- Every condition is checked before any list is opened, and so are a delete's empty values and its
  allowance. Lists are then read in the order that they're written, and one that needs `--allow-empty`
  is refused before the next is opened.
- A blank line in a list of numbers is a bad number. A list's value may be longer than any row.
- `status` counts a prefix that's inside another as a distinct value, and `7` and `007` as one.
- Only `check`, and the steps that mark or clean, read a delete's saved lists. They exit with 3 if those
  are damaged, and `cancel` still works until the rows have disappeared.

### Deletes
- A delete needs at least one condition, and one runs at a time. It finds out whether another is under
  way only once its lists have ended.
- `cancel` exits with 1 once the rows have disappeared, or if no delete is under way. If it's killed,
  the delete is canceled or as it was.
- A `delete` or `resume` whose delete is canceled exits with 1 and says so, however many deletes have
  begun since.
- The allowance counts each page that a step reads from the file or writes to it, but not the catalog,
  or the saving and reading back of lists.
- An allowance has to be at least 64 pages. It has to be more if a segment's list of its pages takes
  over 12 itself, which needs around a thousand indexes, or very long values in them.
- `resume --pages` changes the allowance from then on, but not the methods that are already planned.
- The table's doomed rows are in its own order, so removing them one at a time is a sweep.
- If estimates tie, a sweep comes first, and then individual removals. A sweep that sorts any keys has
  one page added to its estimate, though it sorts them in memory.

### Loads and refills
- A load has no allowance, so once its input has ended, steps wait until it's over.
- A load fills every segment that it may refill before it adds one. Doomed rows count toward the quarter
  that makes a segment too full for that, and a segment that has some is left alone if it has no free
  slot. A segment is full when it has as many rows as it can, or has taken 320 pages' worth of lines.
  If a load fits in those segments, it uses their free slots before it gives any of them more, unless
  its lines are too long to be shared out that way. It keeps no lines back for a segment that has more
  rows than free slots.
- A refill takes no step of a delete, changes none of its estimates and frees none of its slots. If it's
  the first refill of the segment that's partly marked, marking begins that segment again.

### Queries and files
- A query sees the database as it was when the query began, which is before it reads its lists. `find`
  promises no order.
- Replaced pages are reused only once a change begins with no query running, so until then the file
  grows. It shrinks only when its end is unused.
- A cleanup needs disk space for the pages of about one step, and killed loads don't pile any up.
- An index keeps the start of some values as bounds, which may outlast the rows that they came from.
- A command keeps to the folder that it began with, even if that's moved or a link to it is changed.
  The folder can be reached through a link, but the files in it can't be symbolic links.
- A second hard link to `pages` stops a change before it reads any input, and even if it would have had
  nothing to do. A step or a load that already has its turn still finishes.
- Converting an old database needs space for the new pages beside the old, and doesn't shrink its file.
  A delete that was marking starts that again, and one that had hidden its rows has nothing left to
  clean. Until then `check` reads only its table, and `status` counts a begun cleanup as all to do.
