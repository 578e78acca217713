#!/bin/sh
# Runs the built program, $PROGRAM, on a long table, a huge cell, a great many columns and many numbers.
set -eu

# The input is ASCII, so a line's length is its width.
check() {
  "$PROGRAM" --width "$1" in > out 2> notes
  awk -v screen="$1" 'NR == 1 { width = length } length != width || width > screen { exit 1 }' out
  test "$(grep -c '^|' out)" = "$(wc -l < in)"
}

awk 'BEGIN { for (row = 0; row < 200000; row++) print row ",Le Mans,a note that has to wrap " row }' > in
check 40
test ! -s notes

awk 'BEGIN { for (word = 0; word < 1000000; word++) printf "word "; print ",b" }' > in
check 200
test "$(grep -o word out | wc -l)" = 1000000

# That takes about a second, even on the widest screen.
timeout 20 "$PROGRAM" --width 65535 in > out
test "$(grep -o word out | wc -l)" = 1000000

# A cap holds there too, and loses none of the cell.
{ echo note,b; cat in; } | timeout 20 "$PROGRAM" --width 65535 --max note=9 > out
test "$(grep -c '^[|:] word word [|:] . [|:]$' out)" = 500000

awk 'BEGIN { for (column = 1; column < 20000; column++) printf "a b c,"; print "z" }' > in
check 65535
test "$(wc -l < notes)" = $((20000 - 65534 / 4))

# This is too large for the search to finish. At its shortest, only the huge cell wraps, four words
# to a line.
awk 'BEGIN {
  for (word = 1; word < 30000; word++) printf "word "
  for (row = 0; row <= 20000; row++) {
    printf "word"
    for (column = 0; column < 10; column++) printf ",ab cd"
    print ""
  }
}' > in
check 104
test "$(grep -vc '^+' out)" = $((30000 / 4 + 20000))

# Every whole part ends at the same place, though the widest one is in the last row.
awk 'BEGIN {
  print "note,amount"
  for (row = 1; row <= 200000; row++) print "a note that wraps," row * 5 substr(".125", 1, row % 5) "%"
}' > in
"$PROGRAM" --width 26 --find-numbers in > out 2> notes
test ! -s notes
test "$(grep -c '^| a note | [ 0-9]\{6\}[0-9][.%].\{4\} |$' out)" = 200000

# A number that's wider than any screen isn't cut.
awk 'BEGIN { print "a,b"; printf "x,"; for (group = 0; group < 1000000; group++) printf "123 "; print "" }' > in
"$PROGRAM" --width 65535 --find-numbers in > out 2> notes
test "$(cat notes)" = 'lineup: dropped column 2 "b" to fit the screen'

# A run of punctuation is read ahead only once, however many places to break it has.
awk 'BEGIN { printf "a\n山"; for (pair = 0; pair < 500000; pair++) printf "」「"; print "山" }' > in
timeout 20 "$PROGRAM" --width 80 in > out
test "$(grep -o 「 out | wc -l)" = 500000

# Of the 199 spare cells, 49 columns take four each to save a line, and one takes two for its word.
awk 'BEGIN { for (column = 1; column < 4000; column++) printf "abcdefghijklmn o,"; print "z" }' > in
"$PROGRAM" --width 60189 in > out 2> notes
test ! -s notes
test "$(grep -o abcdefghijklmn out | wc -l)" = 50
