#!/bin/sh
# Runs nights of a purge and a load, with the load at each stage of the purge. The rows have to come
# out the same, and the file and the free slots at most a quarter more. Pass 365 for a whole year.
set -eu

nights=${1:-60}
pauses="0 1 2 3"

for db in after $pauses; do
  "$PROGRAM" create "db_$db" path:text owner:text kind:text size:int night:int inode:int \
    --index path --index owner --index kind --index size --index night --index inode
done

# It takes what's over a week old, apart from one kind of file.
purge() {
  db=$1
  shift
  "$PROGRAM" delete "$db" "night<$((night - 7))" kind!=kind0 "$@"
}

for night in $(seq "$nights"); do
  awk -v night="$night" 'BEGIN {
    for (i = 20000 * night; i < 20000 * (night + 1); i++) {
      printf "/srv/%d/file%d\tuser%d\tkind%d\t%d\t%d\t%d\n",
        i / 100, i, i % 97, i % 25, i * 7919 % 100000, night, i
    }
  }' > rows
  purge db_after
  "$PROGRAM" load db_after rows
  for steps in $pauses; do
    purge "db_$steps" --steps "$steps"
    "$PROGRAM" load "db_$steps" rows
    "$PROGRAM" resume "db_$steps"
  done
done > /dev/null

rows_in() { "$PROGRAM" find "$1" | LC_ALL=C sort | cksum; }
free_slots() { "$PROGRAM" status "$1" | sed -n 's/^free slots: //p' | tr -d ,; }
file_size() { wc -c < "$1/pages"; }

for db in db_*; do
  echo "$db: $(free_slots "$db") free slots, $(file_size "$db") bytes"
  "$PROGRAM" check "$db"
  [ "$(rows_in "$db")" = "$(rows_in db_after)" ]

  # A load that comes during a purge is too soon for the night's worth of slots that it frees.
  [ "$(free_slots "$db")" -le $(($(free_slots db_after) * 5 / 4 + 20000)) ]
  [ "$(file_size "$db")" -le $(($(file_size db_after) * 5 / 4)) ]
done
