# Reviews

## 2027-01-06, at da1d4b1
One small bug, on a terminal. I found nothing wrong in the packets themselves.

### Bug: after Ctrl-Z and `fg`, a frame is printed over other output
**Input.** In bash, in a window of 80 by 24:
1. Run `tmp/main --tempo 600 --springs 1 OooO.Oo.O`, and press Ctrl-Z after two seconds.
2. Run `tmp/main --packets --springs 24 O`, which prints one finished packet.
3. Run `fg`.

**The right answer.** Spring 1 goes on below, and the packet of spring 24 stays whole. NOTES.md's
rule 11 says that earlier packets are never printed over, and README.md says that finished packets
stay in the scrollback. The only key that it warns of is Enter, which erases nothing.

**What it did.** Spring 1 was printed over the last 21 of that packet's 23 rows, and over the `fg`
line. Only the title and the row under it were left, on the screen and in the scrollback.

With no step 2, the top four rows of a stale frame are left above the finished packet. Rule 15 says
that a spring leaves just its finished packet.

### For the owner to decide
- **An everyday rhythm can be too tall for 80 by 24.** Every packet of the 16-beat clave
  `X..X..X...X.X...` has 24 rows, with `--compact` too. So all 1,042 frames scroll, and bury the
  finished packets, with no word of why. NOTES.md allows it, but README.md asks only for 80 by 24,
  and warns only of old plants. Should a window that's too short get a warning, as a narrow one does?
- **`--compact` saves nothing where a flower reaches the strip,** as in `OOOOOOOO`, whose packets
  stay at 23 rows and so still scroll in the ticket's window. This is NOTES.md's open question.
- **Enter leaves a spare top border in the scrollback,** as README.md says. Rule 15 makes no
  exception for it.
- **A very long rhythm is cut short at the prompt, with no warning.** Of 5,000 pasted beats, 4,095
  were sown, which is the terminal's limit for a line. Arguments and pipes take more.

### What I tried
- 669 rhythms through all 111 packets, with and without `--compact`: every one of up to five plain
  beats, 300 random ones of up to 81, some with mistakes' marks, and 11 edge cases in every frame. A
  separate script checked the score, the fills, descent, names and parents, every shoot's glyphs,
  faces, borders and heights, and that `--compact` takes just the empty strips.
- Odd rhythms and options: dashes and `--`, Unicode spaces, bad UTF-8, control characters, CR LF, a
  byte order mark, 25 forms of span, repeated options, the largest tempo, and 1,200,000 beats.
- Pipes: a writer and a reader that each wait 70 seconds, closed input, a full disk, and the program
  piped into itself.
- Real pseudo-terminals: the ticket's four windows, 78 and 79 columns, no size, `NO_COLOR`, several
  values of `TERM`, Ctrl-C, Ctrl-D, a mistyped rhythm, and the whole line in place in 37 rows. In
  tmux: resizing during a spring, Enter and Ctrl-Z.

## 2027-01-06, a second review, at 47f7fa8
One more small bug on a terminal, which spoils only a border. The code is the same as above.

### Bug: a key pressed between two springs spoils the next packet's top border
**Input.** In tmux, run `tmp/main --springs 1-2 OooO.Oo.O`. Spring 1's finished packet stands still
for six seconds, from about 17 seconds in. Press Space or the down arrow once then, as if to go on.

**The right answer.** Two finished packets, with their usual borders. NOTES.md's rule 15 says that
a spring leaves just its finished packet, and README.md warns only of Enter's spare line. A letter
or an arrow in the middle of a spring leaves no trace.

**What it did.** With Space, at 80 by 24, spring 2's top border ended in `<❖>╗╗`. With the arrow, at
100 by 24, it ended in `<❖>╗<❖>╗`. Both stayed on the finished packet. With the arrow at 80 by 24, a
second title was left in the scrollback:

    ^[[B╔<❖>═══<❖>═══<❖>═══╡    SEEDS FROM THE ANVIL · SPRING 2    ╞═══<❖>═══<❖>═══<
    ╔<❖>═══<❖>═══<❖>═══╡    SEEDS FROM THE ANVIL · SPRING 2    ╞═══<❖>═══<❖>═══<❖>╗

Spring 1 gets a second title too, if `O o .` is ended at the prompt by Ctrl-D twice, with no Enter.

### For the owner to decide
- **A row copied from a packet can sow the wrong phrase, with no warning.** README.md says that you
  can copy a phrase from any packet, but not which marks to take. The smith's own spring 18 has 13
  beats. Maud's row sows 11, without those that she missed, and Tam's sows 15, with his fills first.
  Only his answer is the phrase. Should README.md say what to copy?
- **The caption for her first missed beat can be too brief to read.** In spring 17 of `.O..oo`, "Her
  hammer hangs in the air. His is already there." stays for 0.6 seconds. It's as brief in 12 of the
  1,086 plain rhythms of up to six beats. In the smith's own it stays for over four seconds.
- **With 16 colors, a mistake doesn't always shift the color,** though NOTES.md says that each does.
  With `TERM=xterm`, the smith's own varieties of springs 2 and 4 are named in the same bright red.

### What I tried
- 40 rhythms through all 111 packets, most with mistakes' marks. A separate script checked the order
  in which blows are missed, the last blow left, that no fumble is made twice in a life, the label's
  marks and years, and when masters wear spectacles and sit. All were right.
- 144 calls from five springs of those lines, sown again. Each raised the same plant as in its own
  line, in glyphs and in color.
- Frames read by eye: springs 17 to 33, a score that wraps, and a fumble dropped from a runner.
  README.md's picture is a real frame, and its heights for the smith's own line are right.
- The color codes under 22 settings of the environment. With 16 colors, no ink is black on black.
- Captions timed on a real clock, five signals during a spring, and more forms of the options.
- In tmux: keys during and between springs, Ctrl-S and Ctrl-Q, two lines typed at the prompt, and
  the prompt with the output piped into `less`.
