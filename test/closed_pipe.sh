#!/bin/sh
# Checks that the built program, $PROGRAM, gives its notes even if the table isn't read to its end.
set -eu

# The table is far larger than a pipe can hold.
awk 'BEGIN { print "name,city"; for (row = 0; row < 100000; row++) print "José,Kyoto" }' > in
"$PROGRAM" --width 10 in 2> notes | head -n 2 > out

test "$(tail -n 1 out)" = '| name |'
grep -q 'dropped column 2 "city"' notes
grep -q 'ambiguous width' notes
test "$(wc -l < notes)" = 2
