#!/bin/sh
# Changes a real file while the built program, $PROGRAM, waits for its turn to load it. It tries each
# kind of change with each way of passing the file.
set -eu

by_name() { "$PROGRAM" load db in; }
redirected() { "$PROGRAM" load db < in; }
writable() { "$PROGRAM" load db <> in; }
by_descriptor() { "$PROGRAM" load db /dev/fd/4 4< in; }
after_header() { { read -r _ && "$PROGRAM" load db; } < in; }

# Takes a way to load, a change to make meanwhile, the exit code, and the rows that should be added.
expect_load() {
  rm -rf db
  "$PROGRAM" create db n:int --page-size 4096
  touch -t 200001010000 in long_ago
  exec 3< db
  flock 3
  "$1" > /dev/null 2> error &
  loader=$!

  # A load has opened its file by the time that it joins the queue.
  timeout 30 sh -c 'while flock -n db/queue true; do sleep 0.01; done'
  eval "$2"
  flock -u 3
  code=0
  wait $loader || code=$?
  if [ $code != "$3" ] || [ "$("$PROGRAM" count db 'n<2000000')" != "$4" ]; then
    echo "$1 exited with $code after $2: $(cat error)"
    exit 1
  fi
  [ "$("$PROGRAM" count db)" = "$4" ]
  [ $code = 0 ] || grep -q changed error
}

# The larger file is shared among the cores.
for rows in 1000 400000; do
  seq 1000001 $((1000000 + rows)) > original
  for way in by_name redirected writable by_descriptor after_header; do
    for change in 'seq 2000000 2500000 > in' ': > in' 'printf x 1<> in' 'touch in' \
      'echo 1 >> in; touch -r long_ago in' 'mv in moved; echo 1 >> moved'; do
      cp original in
      expect_load $way "$change" 3 0
    done

    added=$rows
    [ $way != after_header ] || added=$((rows - 1))
    for change in 'mv in moved' 'rm in' 'echo 2000000 > new; mv new in' 'chmod 600 in'; do
      cp original in
      expect_load $way "$change" 0 $added
    done
  done
done

# A file that's empty may be one whose writer has only just begun.
for way in by_name redirected; do
  : > in
  expect_load $way 'echo 1 > in' 3 0
done
