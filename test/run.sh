#!/bin/sh
# Runs the built program, $PROGRAM, on the example, from a file and through a pipe.
set -e
example=$(dirname "$0")/../example

"$PROGRAM" "$example/taps.csv" "$example/tunnel.log" from-file > summary
grep -q '^ *1  *90  *2  *3.577709 ' summary

cat "$example/tunnel.log" | "$PROGRAM" "$example/taps.csv" - from-pipe | diff summary -
diff -r from-file from-pipe

# A folder that's there already is refused, even if it's empty. It keeps its inode, mode and group.
mkdir -m 750 empty
before=$(ls -ldi empty)
code=0
"$PROGRAM" "$example/taps.csv" "$example/tunnel.log" empty > /dev/null 2> errors || code=$?
test "$code" = 3
grep -q 'it already exists' errors
test "$(ls -ldi empty)" = "$before"
test -z "$(ls -A empty)"

# A summary that can't be written gives exit code 3, and the results are still saved.
if [ -w /dev/full ]; then
  code=0
  "$PROGRAM" "$example/taps.csv" "$example/tunnel.log" unseen > /dev/full 2> errors || code=$?
  test "$code" = 3
  grep -q 'the summary was lost' errors
  diff -r from-file unseen
fi
