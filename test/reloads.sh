#!/bin/sh
# Loads the same rows over and over with the built program, $PROGRAM, and deletes them in between.
# Each load has to use every slot that the last one left.
set -eu

expect_all_reused() {
  "$PROGRAM" status db > status
  if ! grep -q '^free slots: 0$' status || [ "$("$PROGRAM" count db 'n>0')" != $rows ]; then
    echo "$rows rows, at a page size of $page_size: $(cat status)" >&2
    exit 1
  fi
}

for rows in 500000 3000000; do
  seq $rows > in
  for page_size in 4096 16384 32768; do
    rm -rf db
    "$PROGRAM" create db n:int --index n --page-size $page_size
    "$PROGRAM" load db in
    "$PROGRAM" delete db 'n>0'

    seq $rows | "$PROGRAM" load db
    expect_all_reused
    "$PROGRAM" delete db 'n>0'

    "$PROGRAM" delete db 'n>0' --steps 0
    "$PROGRAM" load db in
    expect_all_reused
    "$PROGRAM" resume db
    "$PROGRAM" check db
    "$PROGRAM" find db | cmp - in >&2
  done
done > /dev/null
