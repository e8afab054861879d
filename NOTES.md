# Notes

## Open questions about the spec
None.

## Rules that must always hold
1. A query sees all of a delete's rows or none of them, even after a kill or a power cut. Once they
   have disappeared, they never come back.
2. A delete never takes a row that it wasn't asked to, and no row that was loaded is lost.
3. Each index, and the table, gets the method with the lowest estimated page cost.
4. A row's slot is never reused while any index still points to it.
5. A step never uses more pages than its allowance, and each step gets some work done.
6. A query gives the same rows whichever index answers it, at every point of a cleanup.
7. A value that `find` prints means that same value in a condition, within the three limits that
   README.md gives.
8. A canceled delete takes no row, then or during any later delete.
9. A load adds all of its rows or none, even if it's killed, and however many segments it refills.
10. A load that's waiting for input, or a delete for its lists, holds up no other command.
11. A delete takes exactly the rows that `find` would have printed for the same conditions when it
    began, whatever happens to the lists' files, and however often it's killed.
12. A list that's cut partway through a line, or damaged in the database, never costs a row.
13. A row that's loaded into a reused slot is found at once, by any of its columns.
14. Changing one database never changes another.

## Other rules
- Columns and indexes are fixed when a database is created, and each index is on one column.
- A row may take up to half a page, which is 8,174 bytes by default. Each value takes two bytes more
  than its text, or ten for a number.
- Text compares byte by byte, and needn't be UTF-8.
- A backslash in a condition has to begin one of the four escapes, and `status` shows conditions with
  them. A delete that an earlier version began keeps its meaning.
- `delete` refuses an empty text value, with any comparison, unless it's given `--allow-empty`. The
  same goes for a list that has a blank line, or no lines.
- Every condition is checked before any list is opened, and so are a delete's empty values and its
  allowance. Lists are then read one after another, in the order that they're written. A bad line is
  refused as soon as it arrives, and a list that needs `--allow-empty` before the next is opened.
- A list's lines end as a load's do, and a byte-order mark at its start is dropped. After that, a
  value that begins with one is a bad line, unless a delete has already saved it. A blank line in a
  list of numbers is a bad number. A value may be longer than any row.
- `status` counts a prefix that's inside another as a distinct value, and `7` and `007` as one.
- A delete finds out whether another is under way only once its lists have ended. A query begins
  before it reads its lists.
- If a delete's saved lists are damaged, `check` exits with 3, and so does a step that marks or cleans.
  `cancel` still works until the rows have disappeared.
- A delete's lists take pages until it's finished or canceled. Only a command that takes its steps, or
  `check`, reads them.
- `find` promises no order.
- A load drops a byte-order mark at the start of its input. Every line has to end with LF or CR LF,
  even the last. An input that's empty, or only the mark, loads no rows.
- A load's rows arrive together, after its input ends. It has no allowance, so from then on steps wait
  until it's over. Its memory doesn't grow with its input, and killed loads don't pile up disk space.
- A load exits with 3 and adds nothing if its file's size or modification time changes between its
  opening it and having read it in its turn. That's reported in place of any bad line. A list's file is
  refused in the same way if it changes while it's being read.
- A bad line in a pipe is refused as soon as it arrives, without waiting for the input to end.
- A delete never takes rows that arrive after it began, even if they match and are in reused slots.
- A delete needs at least one condition, and one runs at a time.
- Until marking is complete, the doomed rows are still visible, even if the delete is paused, and
  `cancel` can end it. A `delete` or `resume` that was running it then exits with 1 and says so,
  however many deletes have begun since. A `cancel` that's killed leaves it canceled or as it was.
- `cancel` exits with 1 once the rows have disappeared, or if no delete is under way.
- The allowance counts each page that a step reads from the file or writes to it, but not the catalog,
  or the saving and reading back of lists.
- An allowance has to be at least 64 pages. It has to be more if a segment's list of its pages takes
  over 12 itself, which needs around a thousand indexes, or very long values in them.
- `resume --pages` changes it from then on, but not the methods that are already planned.
- The table's doomed rows are in its own order, so removing them one at a time is a sweep.
- A sweep sorts a segment's doomed keys only when that saves pages. An index is rebuilt from its own
  surviving entries, and not from the table.
- If estimates tie, a sweep comes first, and then individual removals. A sweep that sorts any keys has
  one page added to its estimate, though it sorts them in memory.
- A load reuses a segment's free slots only if the segment is less than a quarter full, whether or not
  a delete is under way. Doomed rows count toward that quarter, and a segment that has some is left
  alone if it has no free slot.
- A load adds a segment only once it has filled all those that it may refill. A segment is full when it
  has as many rows as it can, or has taken 320 pages' worth of lines, so long lines can leave slots free.
- If a load fits in those segments, it uses their free slots before it gives any of them more, unless its
  lines are too long to be shared out that way. It keeps no lines back for a segment that has more rows
  than free slots.
- A delete's own slots become free only when it finishes, even in a segment that a load has refilled.
- A load takes no step of a delete, and changes none of its estimates. If it refills the segment that's
  partly marked, marking begins that segment again, but only the first time.
- A query sees the database as it was when the query began. Pages that are replaced meanwhile are
  reused only once a change begins with no query running, so until then the file grows.
- A command keeps to the folder that it began with, even if that's moved or a link to it is changed.
  The folder can be reached through a link, but the files in it can't be symbolic links.
- While `pages` has a second hard link, `load`, `delete`, `resume` and `cancel` exit with 3, before they
  read any input and even if they'd have had nothing to do. A step or a load that already has its turn
  when the link is made still finishes, since it writes to no page that the copy needs.
- Freed pages are reused, but the file shrinks only when its end is unused. They aren't erased.
- An index keeps the start of some values as bounds, which may outlast the rows that they came from.
- A cleanup needs disk space for the pages of about one step.
- Converting an old database needs space for the new pages beside the old, and doesn't shrink its file.
  A delete that was marking starts that again, and one that had hidden its rows has nothing left to
  clean. Until then `check` reads only its table, and `status` counts a begun cleanup as all to do.
