# Reviews

## 2027-01-08: independent review

### What was tried
- Some 700 random histories through the built program, against a list in Python: page sizes from
  4,096 to 32,768, awkward text and numbers, long shared prefixes, allowances from 64 to 2^56, and
  loads and queries between steps. Another 460 began with the last B+tree build, and were converted
  at a random step. None gave a wrong answer. The estimates were compared in 250 of them, and no
  cleanup cost over twice its estimate or under half.
- Files that are cut short, missing, linked, copied or replaced while in use. Full and closed
  streams, the program piped into itself, and 380 MB with no line feed.
- `stet test --for 3m`, which found bug 3 too.

### Bugs, worst first
All five have since been fixed.

1. **A database that takes another's name during a change is destroyed.** Start
   `(sleep 1; printf '/x\t1\n') | purge load db`, and meanwhile `mv db old; mv new db`, as in
   restoring a backup. Repointing a link does the same. The row should go in one database, and both
   should stay whole. It printed `loaded 1 row`, and the row was in neither. The 200,000 rows of
   `new` were lost: `count` said 1,001, and `find` and `check` panicked.
2. **A catalog with pages from another moment isn't noticed.** Run `cp db/catalog db/pages copy/`
   during a delete. The copy should either answer rightly or exit with 3, as README.md says of
   damage. In four tries of eight, `count` panicked, and `check` did in three. After
   `cp -al db copy`, deleting db's 1,000 rows and loading 1,000 others, `find copy` printed the
   others and `check copy` said `ok`.
3. **Rows that a query saw disappear can come back.** In a simulation, the step that hides the rows
   replaces the catalog but doesn't get to sync the folder. `find` shows that the rows are gone, and
   then the power is cut. They should stay gone, by rule 1 of NOTES.md. The next `find` printed them.
4. **A delete can panic at the same step on every resume.** With `--page-size 4096 --index path`,
   load 3,800 paths that share their first 256 bytes, in folders of 20 that each have a row too, and
   12,000 short paths. Delete the short ones, load 4,700 more long ones, and delete one of the last
   with `--pages 64`. That allowance is accepted, so by rule 5 each step should get some work done.
   It panicked with "a step has room to remove at least one entry".
5. **An empty file with a byte-order mark isn't empty.** `printf '\357\273\277' | purge load db`
   should load no rows. With one text column it added a blank row, and with more it refused "line 1".

### For the owner to decide
Each of these was tried, and worked as it was built to. The owner has since settled them all. A delete
can now be canceled and refuses an empty value, conditions take escapes, and a load waits for its
input first and needs its last line feed. The rest stay as built.
- **Should a delete be cancelable while it's marking?** After a mistyped `delete --steps 0`, no other
  delete can run until that one has been carried out, though none of its rows has disappeared yet.
- **Should an empty or doubled value be refused?** `path^=` and `path!=`, as from an unset shell
  variable, match every row. `path==/a` looks for `=/a`, and `path=>/a` for `>/a`, and find nothing.
- **Should conditions take escapes?** `find` prints a backslash as `\\`, so a name that's copied from
  it doesn't match its own row, and `delete 'path!=NAME'` would take the one row it was meant to keep.
- **Should deleted values be erased?** A deleted name can still be found in `pages` with grep.
- **Should a load wait for its input before it takes its turn?** One that's reading an idle pipe holds
  up every step, and `{ purge find db …; purge delete db …; } | purge load db` waits forever.
- **Should the last line need a line feed?** If a pipe's writer dies in the last value of a line, the
  part that arrived is loaded as the value.
- **Should a byte-order mark be dropped?** If the first row that `find` prints begins with U+FEFF,
  piping it to `load` loses that character.
- **Do the estimates need to cover very long shared prefixes?** Where thousands of values share their
  first sixteenth of a page, removing one entry was estimated at 14 pages and took 48.
- **Should `check` read an old database's indexes?** It reads only the table. No query uses them, and
  conversion makes new ones, so this seems harmless.

## 2027-01-08: second review, after lists and refills during a delete

### What was tried
- 151 random histories of 45 commands, against a list in Python: awkward text and numbers, all four
  kinds of list, five page sizes, cancels, and loads from files and pipes between steps. About a
  quarter began with the previous build. None gave a wrong answer, and `check` always passed.
- 524 deletes and 1,795 loads with real signals at random moments, beside two readers and a second
  `resume`. Each was all or none, and no stray file was left.
- The ticket's cases, and years of nightly use at several sizes, which found the bug.
- Values of 16,000 bytes that nest or repeat, 1,630 indexed columns, and standard input that's closed,
  partly read or named twice. `stet test --for 3m` found nothing.
- Refills after marking. One index's cleanup took 360 pages where 142 were estimated, which README.md
  allows for, and which does no harm.

### Bugs, worst first
This has since been fixed.

1. **A large load leaves most free slots unused, so they pile up for good.** After
   `purge create db n:int --index n`, repeat `seq 500000 | purge load db`, `purge status db` and
   `purge delete db 'n>0'`. Each later load finds 500,000 free slots, all in empty segments, so it
   should leave about none. README.md says that a load refills segments that are less than a quarter
   full, and the ticket is about slots that pile up. `status` showed 434,464 after the second load,
   868,928 after the third and 1,303,392 after the fourth. It's the same from a file, during a paused
   delete, and in the previous build. No row was lost or wrong.

   Nightly use runs into it too. These are 365 nights of test/nightly.sh's rows, each loaded after its
   purge. The first line is the one that README.md reports.

   | Rows a night | What's different | Rows at the end | Free slots | File |
   |-|-|-|-|-|
   | 20,000 | | 445,600 | 307,200 | 30 MB |
   | 20,000 | `--page-size 4096` | 445,600 | 2,241,213 | 42 MB |
   | 90,000 | | 2,005,200 | 12,118,652 | 151 MB |
   | 90,000 | no kind of file is spared | 720,000 | 8,897,936 | 31 MB |

### For the owner to decide
Each of these was tried, and worked as README.md or NOTES.md said. The first three can cost rows. The
owner has since settled them all. A mark in the middle of a list is now refused, and the rest stay as built.
- **Should a delete spare rows that are loaded while it waits for its list?** With
  `(sleep 1; echo /a) | purge delete db 'path@!=-'`, a row that was loaded during that second was
  deleted. If the list is a long scan of the files that still exist, a nightly load of newer files
  would be purged.
- **Should a list of what to spare be taken from a pipe at all?** A writer that was killed after
  `/a/`, and before `/b/`, made `delete 'path@!^=-'` take all of /b/ with no warning. README.md warns
  of this, but only `--steps 0` gives time to cancel.
- **Should a byte-order mark in the middle of a list be refused?** After `cat k1 k2 > keep`, where each
  file begins with one, k2's first folder matched nothing, so `delete 'path@!^=keep'` took its rows.
- **Should a delete be able to finish without its lists?** With one byte of a saved list changed after
  the rows had disappeared, `resume` exits with 3, and `cancel` and every later `delete` are refused.
  Queries and loads still work, but the only way to delete again is to copy the rows to a new database.
- **Should a query that's waiting for its list keep pages from being reused?** Beside an idle
  `purge count db path@=-`, 500 loads of one row took the file from 147 KB to 74 MB. It shrank again
  after the query had ended.
- **Should an upgrade warn that there's no way back?** After one load by this build, the previous one
  says "the catalog is damaged" of a sound database. Only NOTES.md mentions it.

## 2027-01-08: third review, where the second didn't look

### What was tried
- 216 random histories of 40 actions, against a list in Python, on crawls whose subfolders interrupt
  their files, with loads of up to 120,000 rows and at a segment's exact size. They ran on one, three
  and four cores, and five ran under valgrind. No answer was wrong, nor any bad line's number.
- 1,737 runs with an error injected into a real system call, and a limit on the file's size. Each load
  and delete was all or none, and `check` and `resume` then worked.
- 130 million rows in a 5 GB file, and a list of 48 million paths. The counts were right. A step of 64
  pages takes 5 ms at that size, or 11 ms with `--page-size 4096`.
- 84 deletes on crawled, shuffled and already purged tables. Each cleanup had its lowest estimate and
  cost within 40% of it, and the work remaining never rose.
- Six `resume`s at once, 300 loads at once, racing `create`s, and 25 backups by `flock` during a delete.
- Input from a terminal that hangs up, a socket that's reset and a pipe that doesn't block. Every
  Unicode character that needs no escape in a condition, odd folder names, and a database inside another.
- A load's file that's changed while the load waits for its turn, which found bug 1.

### Bugs, worst first
Both are small, and have since been fixed.

1. **A load whose file is rewritten while it waits can load just the start of the new one.** After
   `purge create db n:int --index n` and `seq 1000 1999 > in`, hold off changes as a backup would, with
   `flock db sh -c 'sleep 0.4; seq 2000 9999 > in' &`, and meanwhile run `purge load db in`. By rule 9
   of NOTES.md it should load the old 1,000 rows, the new 8,000, or none. It printed `loaded 1,000 rows`
   and exited with 0, as if it had loaded the old file, but the rows were 2000 to 2999. This needs one
   of the new lines to end just where the old file did. Other rewrites were refused, and replacing the
   file by `mv` did no harm.
2. **An empty value is refused only after the lists have been read.** With text columns `path` and
   `owner`, run `(sleep 5; echo ann) | purge delete db 'path^=' owner@=-`. NOTES.md says that every
   condition is checked before any list is read, so it should be refused at once, as `path^=\q` is. It
   was refused after the five seconds, so an unset variable would waste a piped scan that took hours.
   With `owner@=missing` it exited with 3, and didn't mention the empty value. No row was lost.

### For the owner to decide
Each of these was tried. The first two can cost rows. The owner has since settled them all. A second
hard link now stops changes, and the rest stay as built.
- **Should a delete ask before it goes on with a condition that spares nothing?** `path!^=D:\reports`
  holds the escape `\r`, so it took every row, even those under that folder. So did `path!^=@keep` and
  `path!^=keep`, meant as `path@!^=keep`, and `path!^==/hold/`, though `!==` is refused.
- **Should a change be refused if `pages` has a second hard link?** After `cp -al db trial`, a delete
  and a load of one row in `trial` damaged `db` for good. `find db` printed 36,951 of its 100,000 rows,
  and then "page 4 is damaged". NOTES.md says that the files can't be links, but nothing refuses these.
- **Should there be a way past a damaged page?** With one byte of an index changed, a delete hid its
  rows, and then it and every `resume` exited with 3. `cancel` and all later deletes were refused,
  though the table was whole. A damaged page in the segment that's next to be refilled stops loads too.
- **Should a load that fails say whether its rows are in?** It exits with 3 if the folder's last sync
  fails, and with 101 if its output goes to a full disk. Both times all the rows had been loaded, so a
  script that tries again would load them twice. README.md doesn't list 101.
- **Should a refused load give its disk space back at once?** Five million rows and then a bad line left
  an empty database at 154 MB, while `status` showed 0 pages. It stays so until the next change.
