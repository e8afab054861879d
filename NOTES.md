# Notes

## Open questions about the spec
- **What does the allowance count?** Here, each page that a step reads from the file or writes to it
  counts once. The small catalog file, which each step reads and replaces, isn't counted.
- **Does a delete take rows that are loaded while it runs?** Here it never does, even if they match.
- **Does the table choose among all three methods?** Its doomed rows are already in its own order, so
  removing them one at a time *is* a sweep. Its real choice is between that and a rebuild.

## Rules that must always hold
1. A query sees all of a delete's rows or none of them, even after a kill or a power cut. Once they
   have disappeared, they never come back.
2. A delete never takes a row that it wasn't asked to, and no row that was loaded is lost.
3. Each index, and the table, gets the method with the lowest estimated page cost.
4. A row's slot is never reused while any index still points to it.
5. A step never uses more pages than its allowance, and each step gets some work done.
6. A query gives the same rows whichever index answers it, at every point of a cleanup.
