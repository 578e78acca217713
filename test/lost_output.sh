#!/bin/sh
# Checks that the built program, $PROGRAM, says so and exits with 2 if the table can't be written.
set -eu

if [ ! -c /dev/full ]; then
  echo "there's no /dev/full" > "$SKIP_FILE"
  exit 0
fi

# A short table fails as the output is flushed, and a long one while it's being drawn.
for rows in 1 100000; do
  code=0
  seq "$rows" | "$PROGRAM" > /dev/full 2> notes || code=$?
  test "$code" = 2
  grep -q 'standard output' notes
done
