#!/bin/sh
# Tests the output and exit codes of the built program, $PROGRAM. It runs in an empty folder.
set -eu

"$PROGRAM" "2 3 1 5 4" > out
grep -qF '(1 2 3)(4 5)' out

code=0
"$PROGRAM" "(1 2" 2> err || code=$?
[ "$code" = 2 ]
grep -qF brackets err
