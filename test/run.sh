#!/bin/sh
# Runs the built program, $PROGRAM, on real files.
set -eu

echo '2024-10-03 B7: C1 20x8 new 20@0; S1 25 new' > log
test "$("$PROGRAM" check log)" = '1 inspection, 2 parts, no faults'
test "$("$PROGRAM" compare log)" = '1 line, no differences'
test "$("$PROGRAM" sheet log --date 2025-10-01)" = '2025-10-01 B7: C1 20x8; S1 25'

# A report that can't be written mustn't look like a finished one.
if [ -w /dev/full ]; then
  code=0
  "$PROGRAM" work log > /dev/full 2> errors || code=$?
  test "$code" = 3
fi
