#!/bin/sh
# Runs the built program, $PROGRAM, with a million paths against five million rows, and compares what
# it finds and deletes with what awk would.
set -eu

fail() {
  echo "$1"
  exit 1
}

# A fifth of the rows are listed, out of order. No path is the start of another.
awk 'function path(i) { return "/srv/dir" int(i / 200) * 7919 % 25000 "/file" i ".dat" }
BEGIN {
  for (i = 0; i < 5000000; i++) print path(i) "\tuser" i % 97 "\t" i > "rows"
  for (i = 0; i < 1000000; i++) print path(i * 7919 % 1000000 * 5) > "paths"
}'
awk '$3 % 5 == 0' rows | cksum > listed
awk '$3 % 5 != 0' rows | cksum > unlisted
"$PROGRAM" create loaded path:text owner:text inode:int --index path --index owner --index inode
"$PROGRAM" load loaded rows
rm rows

fresh_copy() {
  rm -rf db
  cp -R loaded db
}

# Takes a comparison, and the checksums of the rows that it should choose and should leave.
expect_delete() {
  fresh_copy
  timeout 60 "$PROGRAM" find db "path$1paths" | cksum | cmp - "$2"
  timeout 60 "$PROGRAM" delete db "path$1-" --pages 64 < paths > steps
  awk '/^step/ && substr($3, 2) + 0 > 64 { print; exit 1 }' steps
  "$PROGRAM" find db | cksum | cmp - "$3"
}

expect_delete @= listed unlisted
expect_delete @!= unlisted listed
expect_delete @^= listed unlisted
expect_delete '@!^=' unlisted listed

# A copy of the database finishes the delete without the list's file, though it's killed over and
# over.
fresh_copy
"$PROGRAM" delete db path@!=paths --steps 0
rm paths
cp -R db copy
round=0
until "$PROGRAM" status copy | grep -q '^finished'; do
  round=$((round + 1))
  code=0
  timeout -s KILL "$((round / 20)).$((round % 20 / 2))5" "$PROGRAM" resume copy > log || code=$?
  [ $code = 0 ] || [ $code = 137 ] || fail "resume exited with $code"
  seen=$("$PROGRAM" count copy 'inode!=-1')
  [ "$seen" = 5000000 ] || [ "$seen" = 1000000 ] || fail "a query saw $seen rows"
done
"$PROGRAM" find copy | cksum | cmp - listed
"$PROGRAM" status copy | grep -q '^delete: path@!=paths (1,000,000 values), at'
"$PROGRAM" check copy

# These owners have rows in every leaf of the table, so only their index can mark them in one step.
fresh_copy
printf 'user1\nuser50\nuser96\n' | "$PROGRAM" delete db owner@=- --pages 1500 --steps 1 | grep gone
