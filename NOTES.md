# Notes

## Open questions about the spec
- **What does the allowance count?** Here, each page that a step reads from the file or writes to it
  counts once. The small catalog file, which each step reads and replaces, isn't counted.
- **Does a delete take rows that are loaded while it runs?** Here it never does, even if they match.
- **Does the table choose among all three methods?** Its doomed rows are already in its own order, so
  removing them one at a time *is* a sweep. Its real choice is between that and a rebuild.
- **Must a sorted sweep always do its own sort?** Here it sorts a segment's doomed keys only when that
  saves pages. Otherwise it goes through the index, which is in sorted order, dropping doomed entries.
- **Must a rebuild start from the table?** Here an index is rebuilt from its own surviving entries.
- REVIEWS.md has more for the owner to decide, such as whether a delete can be canceled while it's
  marking, and whether an empty value in a condition should be refused.

## Rules that must always hold
1. A query sees all of a delete's rows or none of them, even after a kill or a power cut. Once they
   have disappeared, they never come back.
2. A delete never takes a row that it wasn't asked to, and no row that was loaded is lost.
3. Each index, and the table, gets the method with the lowest estimated page cost.
4. A row's slot is never reused while any index still points to it.
5. A step never uses more pages than its allowance, and each step gets some work done.
6. A query gives the same rows whichever index answers it, at every point of a cleanup.

## Other rules
- Columns and indexes are fixed when a database is created, and each index is on one column.
- A row may take up to half a page, which is 8,174 bytes by default. Each value takes two bytes more
  than its text, or ten for a number.
- Text compares byte by byte, and needn't be UTF-8. A condition's value has no escapes.
- `<>` and `!==` are refused, since as `<` or `!=` and a value they would match nearly every row.
- `find` promises no order.
- A load drops a byte-order mark at the start of its input. A line ends with LF or CR LF, and the last
  needs neither.
- A load adds all of its rows or none. It has no allowance, and steps wait until it's over.
- A delete needs at least one condition. One runs at a time, and it can be paused but not canceled.
- Until marking is complete, the doomed rows are still visible, even if the delete is paused.
- An allowance has to be at least 64 pages. It has to be more if a segment's list of its pages takes
  over 12 itself, which needs around a thousand indexes, or very long values in them.
- `resume --pages` changes it from then on, but not the methods that are already planned.
- If estimates tie, a sweep comes first, and then individual removals. A sweep that sorts any keys has
  one page added to its estimate, though it sorts them in memory.
- While a delete is under way, new rows take new slots, and no free one is reused. At other times,
  a load reuses a segment's free slots only if the segment is less than a quarter full.
- A query sees the database as it was when the query began. Pages that are replaced meanwhile are
  reused only once a change begins with no query running, so until then the file grows.
- A command keeps to the folder that it began with, even if that's moved or a link to it is changed.
  The folder can be reached through a link, but the files in it can't be links.
- Freed pages are reused, but the file shrinks only when its end is unused. They aren't erased.
- An index keeps the start of some values as bounds, which may outlast the rows that they came from.
- A cleanup needs disk space for the pages of about one step.
- Once this version has changed a database, an earlier one may refuse it as damaged.
- Converting an old database needs space for the new pages beside the old, and doesn't shrink its file.
  A delete that was marking starts that again, and one that had hidden its rows has nothing left to
  clean. Until then `check` reads only its table, and `status` counts a begun cleanup as all to do.
