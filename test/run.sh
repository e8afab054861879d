#!/bin/sh
# Runs the built program, $PROGRAM, on real files.
set -eu

printf '/a/one\t10\n/a/tw\377o\t-2\n' > rows
"$PROGRAM" create db path:text size:int
"$PROGRAM" load db rows
"$PROGRAM" find db | cmp - rows
