# These databases were made by running this with $PROGRAM as the last build that used B+trees.
# The folder segments is what cleaning came to with the last build whose links had no checksums.
"$PROGRAM" create finished path:text size:int --index size --page-size 4096
seq 0 129 | awk '{ print "/srv/file" $1 "\t" $1 }' | "$PROGRAM" load finished
"$PROGRAM" delete finished 'size<10'
for state in marking:0 cleaning:2; do
  folder=${state%:*}
  cp -R finished "$folder"
  "$PROGRAM" delete "$folder" 'size>=50' --steps "${state#*:}"
  printf '/srv/file500\t500\n' | "$PROGRAM" load "$folder"
done

# This one was made with the last build whose conditions had no escapes.
"$PROGRAM" create backslash path:text size:int --page-size 4096
printf '%s\t%d\n' 'C:\\new' 1 'C:\new' 2 | "$PROGRAM" load backslash
"$PROGRAM" delete backslash 'path^=C:\new' 'path!=C:\dir' 'path!=' --steps 0
rmdir ./*/queue
