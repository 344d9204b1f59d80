#!/bin/sh
# Runs the built program, $PROGRAM, on real files.
set -eu

echo '2024-10-03 B7: C1 20x8 new 20@0; S1 25 new' > log
test "$("$PROGRAM" check log)" = '1 inspection, 2 parts, no faults'
test "$("$PROGRAM" compare log)" = '1 line, no differences'
test "$("$PROGRAM" sheet log --date 2025-10-01)" = '2025-10-01 B7: C1 20x8; S1 25'
