#!/bin/sh
# Runs the built program, $PROGRAM, on real files.
set -eu

# A name that isn't UTF-8 can be loaded, printed and deleted.
printf '/a/one\t10\n/a/tw\377o\t-2\n' > rows
"$PROGRAM" create db path:text size:int --index path
"$PROGRAM" load db rows
"$PROGRAM" find db | cmp - rows
"$PROGRAM" delete db "$(printf 'path=/a/tw\377o')"
[ "$("$PROGRAM" find db)" = "$(head -n 1 rows)" ]

# The default page takes the longest path that Linux allows.
awk 'BEGIN { while (length(path) < 4096) path = path "/dir"; print path "\t1" }' > long
"$PROGRAM" load db long
"$PROGRAM" find db "path=$(cut -f 1 long)" | cmp - long

# One database can be both ends of a pipe.
"$PROGRAM" find db | "$PROGRAM" load db
[ "$("$PROGRAM" count db)" = 4 ]
"$PROGRAM" check db

# A database that takes another's name during a load is left alone. The pipe holds less than these
# rows, so the load has begun by the time of the moves.
"$PROGRAM" create restored path:text size:int
"$PROGRAM" load restored rows
{
  awk 'BEGIN { for (i = 0; i < 200000; i++) print "/more/" i "\t" i }'
  mv db replaced
  mv restored db
} | "$PROGRAM" load db
"$PROGRAM" find db | cmp - rows
[ "$("$PROGRAM" count replaced)" = 200004 ]
"$PROGRAM" check replaced

# Paths that share their whole key can fill more of an index's leaves than one step can read.
deep_paths() {
  awk -v first="$1" -v end="$2" 'BEGIN {
    while (length(top) < 256) top = top "/dir"
    for (i = first; i < end; i++) printf "%s/%03d%s\t%d\n", top, i / 21, i % 21 ? "/" i % 21 : "", i
  }'
}
"$PROGRAM" create deep path:text id:int --index path --page-size 4096
{
  deep_paths 0 3800
  awk 'BEGIN { for (i = 0; i < 12000; i++) print "/tmp/" i "\t-1" }'
} | "$PROGRAM" load deep
"$PROGRAM" delete deep 'path^=/tmp/'
deep_paths 3800 8500 | "$PROGRAM" load deep
"$PROGRAM" delete deep id=8400 --pages 64 > steps
grep -q 'index path (individual)' steps
[ "$("$PROGRAM" count deep)" = 8499 ]
"$PROGRAM" check deep

# A load that's waiting for input holds up no other command, even one that its input waits for.
"$PROGRAM" create piped path:text size:int --index path
"$PROGRAM" load piped rows
{
  "$PROGRAM" find piped size=10
  timeout 30 "$PROGRAM" delete piped size=10 >&2 || echo "the delete failed"
} | "$PROGRAM" load piped
[ "$("$PROGRAM" count piped size=10)" = 1 ]

# The same goes for a named pipe, and a load that's killed there leaves no rows and no file.
mkfifo fifo
"$PROGRAM" load piped fifo &
loader=$!
exec 3> fifo
deep_paths 0 5000 >&3
timeout 30 "$PROGRAM" delete piped size=10
kill -9 $loader
wait $loader 2> /dev/null || [ $? = 137 ]
exec 3>&-
[ "$("$PROGRAM" count piped)" = 1 ]
[ "$(ls -A piped | tr '\n' ' ')" = "catalog pages queue " ]

# A list's name is taken as written, and may be a link, a descriptor or outside the working folder.
"$PROGRAM" create listed path:text size:int --index path
"$PROGRAM" load listed rows
name=$(printf '=a\\n\377')
cut -f 1 rows > "$name"
ln -s "$name" link
[ "$("$PROGRAM" count listed "path@=$name" path@=link path@=/dev/fd/4 4< link)" = 2 ]
(mkdir below && cd below && [ "$("$PROGRAM" count ../listed path@^=../link)" = 2 ])

# A delete that's waiting for a named pipe holds up no other, and can be fed by its own database.
"$PROGRAM" delete listed path@=fifo &
deleter=$!
exec 3> fifo
timeout 30 "$PROGRAM" delete listed size=10
"$PROGRAM" find listed | cut -f 1 >&3
exec 3>&-
wait $deleter
[ "$("$PROGRAM" count listed)" = 0 ]
