#!/bin/sh
# Deletes most of two million rows with the built program, $PROGRAM, killing it over and over, and
# compares what's left with what awk would keep.
set -eu

fail() {
  echo "$1"
  exit 1
}

# Checks that the database has just the rows that an awk condition keeps.
expect_rows() {
  "$PROGRAM" check db
  awk -F '\t' "$1" rows | cksum > expected
  "$PROGRAM" find db | cksum | cmp - expected
}

total=2000000
awk -v total=$total 'BEGIN {
  for (i = 0; i < total; i++) {
    printf "/srv/dir%d/file%d\tuser%d\t%d\t%d\n", i / 200, i, i % 97, i * 7919 % 100000, i
  }
}' > rows
"$PROGRAM" create db path:text owner:text modified:int inode:int \
  --index path --index owner --index modified --index inode
"$PROGRAM" load db rows

"$PROGRAM" delete db 'modified<60000' --pages 200 --steps 0
survivors=800000
most=$total
round=0
until "$PROGRAM" status db | grep -q '^finished'; do
  "$PROGRAM" resume db >> log &
  runner=$!
  round=$((round + 1))
  sleep "$(printf '%d.%03d' $((round / 1000)) $((round % 1000)))"
  during=$("$PROGRAM" count db 'inode!=-1')  # This has to read the table.
  kill -9 $runner 2> /dev/null || true  # It may have finished.
  code=0
  wait $runner 2> /dev/null || code=$?
  [ $code = 0 ] || [ $code = 137 ] || fail "resume exited with $code"

  for seen in "$during" "$("$PROGRAM" count db)" "$("$PROGRAM" count db 'modified>=0')"; do
    [ "$seen" = $most ] || [ "$seen" = $survivors ] || fail "a query saw $seen rows"
    most=$seen
  done
done
expect_rows '$3 >= 60000'

# The least allowance needs several steps for a segment, and a huge one several rounds for a step.
"$PROGRAM" delete db 'inode<200000' --pages 64 > small_steps
"$PROGRAM" delete db 'modified<65000' --pages 64 >> small_steps
grep -q 'index modified (sweep)' small_steps
awk '/^step/ && substr($3, 2) + 0 > 64 { print; exit 1 }' small_steps
"$PROGRAM" delete db owner=user5 --pages 1000000000
expect_rows '$3 >= 65000 && $4 >= 200000 && $2 != "user5"'

# A load from a pipe refills the segments that those deletes have left sparse.
awk -F '\t' '$3 < 65000' rows | "$PROGRAM" load db
"$PROGRAM" check db
awk -F '\t' '$3 < 65000 || ($4 >= 200000 && $2 != "user5")' rows | LC_ALL=C sort | cksum > expected
"$PROGRAM" find db | LC_ALL=C sort | cksum | cmp - expected
