# Notes

## Rules that must always hold
1. The same phrase always grows the same plant: heavy strokes lengthen the stem, light ones open
   leaves, and rests curl into tendrils.
2. Each packet visibly descends from the last, however many lives go by. All of last spring's plant
   is still there, and a mistake that the master liked has been added to it.
3. Each newcomer is taught the first rhythm, with every mistake that was ever kept.
4. No two varieties in a line share a name.
5. A spring is the same, frame for frame, whichever span it's played in.
6. The hammers never land together.
7. No beat is lost. Every beat of the score is shown, rests included, and leaves its seed in its
   player's furrow. When the master misses one, the apprentice fills it with the same stroke.
8. A spring reads in silence, and without color. The beats of a call, an answer or a playing back
   are evenly spaced. A heavy blow, a light one and a rest each look different, and so do the two at
   the anvil.
9. Nothing ever hides a face, the word for what landed, the label, the advice, the caption or any
   part of a hammer. Every frame shows both hammers with their arms, in their own colors, and a
   finished packet shows its whole plant.
10. All the frames of a spring are equally tall. Only `--compact` ever leaves out a row, and only
    the one under the top border, in just the springs whose flower won't reach it. It changes no
    other row, no frame and no timing.
11. A frame is printed over the last only if the window is at least as wide as the packet, and
    taller than the rows that are printed. `--scroll` never moves the cursor.
12. A spring that plays in place covers nothing but its own last frame, even if it's suspended and
    continued. In the scrollback it leaves just its finished packet, with its usual border whatever
    was typed between springs, and any frame at which it was suspended. There are two exceptions:
    Enter, or enough keys to fill a row, may leave spare lines, and a spring that's left running in
    the background can cover other output.

## Other rules
### The line
- A newcomer's spring both ends one life and begins the next. A fumble is kept in years 1, 3, 9, 17,
  24 and 31 of a life, and dropped in 2 and 10. The first rhythm decides which fumbles they are,
  where they fall, and the wording of names and advice.
- A fumble is one extra stroke, and no kind of fumble is made twice in a life, counting both ends.
- The master misses blows in years 17 to 30 of each life, and this apprentice's mistakes go last.
  The first rhythm and earlier apprentices' mistakes count as the master's own, whatever their
  marks. The last blow left is this apprentice's first mistake.
- The old apprentice is the next master, on the left. Masters wear spectacles from year 18 of a
  life, and sit from year 25. Only men grow beards. The pear tree stays grown.
- A newcomer's spring shows the last master's things on the stool, in that master's color.
- Springs 32 to 61 have their own advice, opening lines and verdicts. After that, a life has the
  wording of the life before last, with its own people's names.

### The packet
- A packet is named for the phrase that is called on it. It ends by showing the plant of the phrase
  that is saved, so a kept mistake flowers one spring before its variety gets a packet.
- A variety is named for its newest mistake. Each kind of mistake has four names in a line. The last
  three then come round again with a number, as in 'Ding Dong 2'.
- The label lists the newest five inherited mistakes, oldest first, with their true years. A line
  below them counts any others, as `and 1 older`.
- A flower's family comes from the phrase's plain strokes. Each mistake shifts its color, and that
  of the variety's name, with 16 colors too, where a pink flower is magenta. It gets fuller at one,
  three and five mistakes.
- A joint holds six shoots. More climb on a thin runner, which isn't stem.
- A hammer is in front of the plant, and hides only the spots that it fills. The plant is in front
  of the sparks, and a low, wide shoot can cover the tip of a smith's hair.
- The word `(rest)` stands right beside its player's lowered hammer, on the anvil's side: `▀▀▀(rest)`
  for the master, and `(rest)▀▀▀` for the apprentice.
- A tall plant or a long score makes a taller packet.
- The caption for a missed blow stays for at least six beats. The pause between call and answer is
  one beat, or else just enough for that, so it may end on a half beat.

### The rhythm and the options
- A rhythm needs one blow, and may be any length. Spaces and `|` in it are ignored.
- An argument that has only a rhythm's marks is part of the rhythm, even if it begins with a dash,
  as `-xX` and `-v` do.
- Only the first line of piped input is the rhythm, and a blank one means the smith's own.
- A mistyped rhythm is asked for again at a terminal. From a pipe or the command line, it ends the
  program with exit code 2. The prompt and all messages go to standard error.
- `--springs` takes one year or one span, in digits. Any other form, or a missing value, is refused
  with the option's limits. That refusal, and the one of a span with no packet, exit with code 2
  before a rhythm is asked for or read.
- If `--springs` or `--tempo` is given twice, the last one counts.

### On a terminal
- The window is measured again for every frame. A dumb terminal always scrolls.
- If standard output is a terminal whose size is known, a window that's too small is warned of, and
  after one wait of four seconds the packets play anyway. One that's too narrow is always warned of,
  and first. One that's too short for any spring of the span is asked for the tallest printed
  packet's rows and one for the cursor, but never with `--packets` or `--scroll`, or on a dumb
  terminal.
- A rhythm that's ended with Ctrl-D stays on its own line, as if ended with Enter.
- Keys that are typed between springs are erased as the next packet begins, if it plays in place.
  What's on the cursor's row before the first packet stays, and the packet begins below it.
- When a spring that plays in place is continued, its next frame begins a row below the cursor, so
  `fg` is followed by a blank line. No frame is skipped. If it was stopped in the instant of
  printing a frame, the shell's lines may lie on top of the interrupted one.
