#!/bin/sh
# Compares each plan's estimates with what its cleanups really take, on five million rows in folders
# that share an owner and an age.
set -eu

awk 'BEGIN {
  for (i = 0; i < 5000000; i++) {
    if (left-- == 0) {
      left = random(200); folder = random(1000000); owner = random(500); age = random(400000000)
    }
    printf "/srv/%d/%d\tuser%d\tkind%d\t%d\t%d\t%d\n",
      folder, i, owner, random(30), random(1000000), age + random(30000000), i
  }
}

# Unlike rand, this gives the same numbers in every awk.
function random(limit) {
  seed = (seed + 1) * 16807 % 2147483647
  return seed % limit
}' > rows
"$PROGRAM" create db path:text owner:text kind:text size:int modified:int inode:int \
  --index path --index owner --index kind --index size --index modified --index inode
"$PROGRAM" load db rows
rm rows

# A cleanup's line ends with its three estimates, its method, what it spent and "done".
expect_close_estimates() {
  "$PROGRAM" delete db "$@" > /dev/null
  "$PROGRAM" status db | tr -d , | awk -v conditions="$*" '
    $NF == "done" {
      cleanups++
      spent = $(NF - 1)
      method = $(NF - 2)
      estimate = method == "individual" ? $(NF - 5) : method == "sweep" ? $(NF - 4) : $(NF - 3)
      if (4 * estimate > 5 * spent || 4 * spent > 5 * estimate) {
        print conditions ": the estimate is off by more than a quarter: " $0
        failed = 1
      }
    }
    END { exit failed || cleanups != 7 }'
}

expect_close_estimates owner=user7 kind=kind3
expect_close_estimates owner=user8
expect_close_estimates inode=1234567
expect_close_estimates 'size<100'
expect_close_estimates 'path^=/srv/12'
expect_close_estimates 'inode<1000000'
expect_close_estimates kind=kind4
cp -R db for_lists
expect_close_estimates 'modified<250000000'
"$PROGRAM" check db

# These lists are scattered over an index, spare most of its leaves, and empty some.
rm -r db
mv for_lists db
seq 10 12 480 | sed 's/^/user/' > owners
seq 1 29 | sed 's/^/kind/' > kinds
seq 0 299999 > sizes
printf '/srv/5\n/srv/77\n' > held
expect_close_estimates owner@=owners
expect_close_estimates kind@!=kinds
expect_close_estimates size@=sizes
expect_close_estimates 'modified<250000000' 'path@!^=held'
"$PROGRAM" check db
