#!/bin/sh
# Runs the built program, $PROGRAM, in an empty folder.
set -eu

# A whole lifetime, from a line of input, is the same on every run.
echo 'O o . O' | "$PROGRAM" > typed 2> prompt
"$PROGRAM" Oo.O > given
cmp typed given
grep -qF 'Type the first rhythm' prompt
grep -qF 'Maud O o . O' given
grep -qF 'every old mistake in its place' given

# Every frame of the smith's own rhythm stays as it is, both plain and in color.
"$PROGRAM" 'O o o O . O o . O' > hers
test "$(grep -c 'SEEDS FROM THE ANVIL' hers)" = 700
test "$(cksum < hers)" = '3005831538 1888177'
test "$("$PROGRAM" --color 'O o o O . O o . O' | cksum)" = '1880325022 5237177'

# There's no limit on a rhythm's length. This one has 30,000 beats.
long=$(yes 'Oo.' | head -n 10000 | tr -d '\n')
"$PROGRAM" --packets "$long" > album
test "$(grep -c 'SEEDS FROM THE ANVIL' album)" = 12
test "$(grep -o -e '◢◤' -e '◥◣' album | wc -l)" -eq 120000

code=0
"$PROGRAM" 'O z' > out 2> err || code=$?
test "$code" = 2
test ! -s out
grep -qF "isn't a stroke" err
