#!/bin/sh
# Runs the built program, $PROGRAM, in an empty folder.
set -eu

# A whole lifetime, from a line of input, is the same on every run.
echo 'O o . O' | "$PROGRAM" > typed 2> prompt
"$PROGRAM" Oo.O > given
cmp typed given
grep -qF 'Type the first rhythm' prompt
grep -qF 'Maud O o . O' given
grep -qF 'every old mistake in its place' given

# Fails unless the program, given the other arguments, prints what has this checksum.
prints() {
  checksum=$1
  shift
  "$PROGRAM" "$@" > printed
  test "$(cksum < printed)" = "$checksum" || { echo "wrong output for: $*" >&2; exit 1; }
}

# Every frame of a life, plain and in color. The first is the smith's own.
test "$("$PROGRAM" 'O o o O . O o . O' | grep -c 'SEEDS FROM THE ANVIL')" = 700
prints '1884160354 1888229' 'O o o O . O o . O'
prints '289127916 5237229' --color 'O o o O . O o . O'
prints '1874076879 961729' 'O .'
prints '1493046540 2587150' --color 'O .'
prints '3296197963 2995501' 'X..X..X...X.X...'
prints '1096401823 8215852' --color 'X..X..X...X.X...'

# Every frame of one spring: a faultless one, a miss on the call's last beat, and one with --scroll.
prints '1157943398 45321' --springs 4 O
prints '976080139 131491' --springs 17 .O..oo
prints '786061399 69720' --scroll --springs 18 O

# Finished packets from all down the smith's own line.
prints '2878783390 22165' --packets --color --springs 2-4 'O o o O . O o . O'
prints '2792138232 2580' --packets --springs 18 'O o o O . O o . O'
prints '4047224084 2628' --packets --springs 24 'O o o O . O o . O'
prints '2644547570 2758' --packets --springs 61 'O o o O . O o . O'
prints '3009297093 4411' --packets --springs 301 'O o o O . O o . O'

# A low shoot is in front of a smith's hair.
prints '1583292740 31000' --packets ......O

# A dash is a rest, unless it's a -- ahead of the rhythm on the command line.
prints '499879908 30610' --packets X -- x
prints '755113183 30229' --packets -- X x
echo '-- X x' | prints '3511277636 30890' --packets

# Mistakes' marks and bars are read, so spring 18's call can be sown again.
prints '3955132985 2579' --packets --springs 1 'O !:*v | O ~?^&'
prints '953842837 2602' --packets --springs 1 'O o o O . v O o . ^ O & ?'

# Only the first line of input is read, and it needs no line ending.
printf 'o | O .\nnot a rhythm\n' | prints '163337824 2572' --packets --springs=30
printf 'O o .' | prints '1576963306 2517' --packets --springs 1

# A span's ends needn't have packets, and the last span that's given counts.
echo X..X..X...X.X... | prints '2527950085 8250' --springs 5-17 --packets
prints '3598368420 5262' --packets --springs 26-31 -xX
prints '509445627 2537' --packets --springs 4 --springs 2 ooooooo

# --compact leaves out the strip of sky under the title, with any other option.
prints '1426038564 30020' --compact --packets 'O o o O . O o . O'
echo | prints '2559589790 2552' --packets --springs 32 --compact
prints '2766043674 43339' --compact --scroll --springs 2 O
echo 'o o O .' | prints '2968463491 9994' --springs 24-31 --compact --packets
prints '1871331221 6694' --packets --color --springs 1 --compact -xX

# --compact keeps a strip that a flower reaches.
prints '622390601 2707' --packets --compact --springs 1 X..X..X...X.X...
prints '4227222599 2503' --packets --compact --springs 1 OOOOOOOO

# Every frame of a whole line is the same, however it's cut into spans.
for span in 1-31 32 33-100 101-300 301; do "$PROGRAM" --color --springs $span 'O .'; done | cksum > parts
prints "$(cat parts)" --color --springs 1-301 'O .'

# There's no limit on a rhythm's length. This one has 30,000 beats.
long=$(yes 'Oo.' | head -n 10000 | tr -d '\n')
"$PROGRAM" --packets "$long" > album
test "$(grep -c 'SEEDS FROM THE ANVIL' album)" = 12
test "$(grep -o -e '◢◤' -e '◥◣' album | wc -l)" -eq 120000
"$PROGRAM" --packets --springs 300-301 "$long" > album
test "$(grep -c 'SEEDS FROM THE ANVIL' album)" = 2
test "$(grep -o -e '◢◤' -e '◥◣' album | wc -l)" -eq 20000

# All that --compact takes from a plant so tall is the strips that have nothing in them.
"$PROGRAM" --packets "$long" | sed '/SEEDS FROM THE ANVIL/{n;/^║) *(║$/d;}' | cksum > trimmed
prints "$(cat trimmed)" --compact --packets "$long"

# A mistyped rhythm is refused, and nothing is printed.
code=0
"$PROGRAM" 'O z' > out 2> err || code=$?
test "$code" = 2
test ! -s out
grep -qF "isn't a stroke" err
