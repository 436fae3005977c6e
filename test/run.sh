#!/bin/sh
# Runs the built program, $PROGRAM, in an empty folder.
set -eu

"$PROGRAM" Oo.O > out
grep -qF 'O o . O' out

code=0
"$PROGRAM" 'O z' > out 2> err || code=$?
test "$code" = 2
grep -qF "isn't a stroke" err
