#!/bin/sh
# Runs the built program, $PROGRAM, on the example, from a file and through a pipe.
set -e
example=$(dirname "$0")/../example

"$PROGRAM" "$example/taps.csv" "$example/tunnel.log" from-file > summary
grep -q '^ *1  *90  *2  *3.577709 ' summary

cat "$example/tunnel.log" | "$PROGRAM" "$example/taps.csv" - from-pipe | diff summary -
diff -r from-file from-pipe
