# Notes

## Rules that must always hold
1. The same phrase always grows the same plant: heavy strokes lengthen the stem, light ones open
   leaves, and rests curl into tendrils.
2. However many lives go by, each packet visibly descends from the last. All of last spring's plant
   is still there, and a mistake that the master liked has been added to it.
3. The hammers never land together.
4. The rhythm reads in silence, and without color: the beats of a call, an answer or a playing back
   are evenly spaced, and a heavy blow, a light one and a rest each look different.
5. No beat is lost when the master misses it. The apprentice fills it with the same stroke.
6. Each newcomer is taught the first rhythm, with every mistake that was ever kept.
7. Nothing ever hides any part of a hammer. In every frame both are seen whole, with the arms that
   hold them and in their own colors.
8. A finished packet shows its whole plant.
9. Nothing ever hides a face, the word for what landed, the label, the advice or the caption.
10. Every beat of the score is shown, rests included, and leaves its seed in its player's furrow.
11. A frame is printed over the last only if the window is at least as wide as the packet, and
    taller than the rows that are printed. Earlier packets are never printed over. Being suspended
    and continued never makes a spring cover anything but its own last frame, though one that's left
    running in the background can. `--scroll` never moves the cursor.
12. A spring is the same, frame for frame, whichever span it's played in.
13. No two varieties in a line share a name.
14. The two at the anvil can always be told apart without color.
15. All the frames of a spring are equally tall, and a spring that plays in place leaves just its
    finished packet in the scrollback, and any frame at which it was suspended. Whatever is typed
    between springs, that packet has its usual border. Enter, or enough keys to fill a row, may
    leave spare lines.
16. `--compact` leaves out at most the row under the top border, and changes no other row, no frame
    and no timing. Without it, every row is printed, however small the window.

## Other rules
- A line has ten lives, and a newcomer's spring both ends one and begins the next. Every life has
  packets in its years 1, 2, 3, 4, 9, 10, 17, 18, 24, 25, 30 and 31. A fumble is kept in years 1, 3,
  9, 17, 24 and 31, and dropped in 2 and 10. The first rhythm decides which fumbles they are, where
  they fall, and the wording of names and advice.
- A fumble is one extra stroke, and no kind of fumble is made twice in a life, counting both ends.
- The old apprentice is the next master, on the left. Masters wear spectacles from year 18 of a
  life, and sit from year 25. Only men grow beards. The pear tree stays grown.
- A newcomer's spring shows the last master's things on the stool, in that master's color.
- Springs 32 to 61 have their own advice, opening lines and verdicts. After that, a life has the
  wording of the life before last, with its own people's names.
- A variety is named for its newest mistake. Each kind of mistake has four names in a line. The last
  three then come round again with a number, as in 'Ding Dong 2'.
- The label lists the newest five inherited mistakes, oldest first, with their true years. A line
  below them counts any others, as `and 1 older`.
- A packet is named for the phrase that is called on it. It ends by showing the plant of the phrase
  that is saved, so a kept mistake flowers one spring before its variety gets a packet.
- A flower's family comes from the phrase's plain strokes. Each mistake shifts its color, and that
  of the variety's name, with 16 colors too, where a pink flower is magenta. It gets fuller at one,
  three and five mistakes.
- A joint holds six shoots. More climb on a thin runner, which isn't stem.
- A hammer is in front of the plant, and hides only the spots that it fills. The plant is in front
  of the sparks, and a low, wide shoot can cover the tip of a smith's hair.
- The word `(rest)` stands right beside its player's lowered hammer, on the anvil's side: `▀▀▀(rest)`
  for the master, and `(rest)▀▀▀` for the apprentice.
- The master misses blows in years 17 to 30 of each life, and this apprentice's mistakes go last.
  The first rhythm and earlier apprentices' mistakes count as the master's own, whatever their
  marks. The last blow left is this apprentice's first mistake.
- The caption for a missed blow stays for at least six beats. The pause between call and answer is
  one beat, or else just enough for that, so it may end on a half beat.
- A rhythm needs one blow, and may be any length. Spaces and `|` in it are ignored. A tall plant or
  a long score makes a taller packet, and one that doesn't fit the window scrolls.
- `--compact` goes spring by spring. If the flower will reach the row under the top border, every
  frame of that spring keeps the row, even before the flower opens. Every other spring loses it.
- `--springs` takes one year or one span, in digits, from 1 to 301. Any other form, or a missing
  value, is refused with the option's limits. A span with no packet is refused with the nearest
  springs that have one. Both exit with code 2, before a rhythm is asked for or read. If the option
  is given twice, the last one counts, as with `--tempo`.
- An argument that has only a rhythm's marks is part of the rhythm, even if it begins with a dash,
  as `-xX` and `-v` do.
- In a window that's too narrow, a warning stays for four seconds, and then the packets play anyway.
- If any spring of the span is too tall to play in place, a warning asks for the tallest printed
  packet's rows, and one for the cursor. It follows any warning of a narrow window, and they share
  one wait of four seconds. It never comes with `--packets` or `--scroll`, when standard output
  isn't a terminal, on a dumb terminal, or when the size is unknown.
- Keys that are typed between springs are erased as the next packet begins, if it plays in place.
  What's on the cursor's row before the first packet stays, and the packet begins below it.
- A rhythm that's ended with Ctrl-D at a terminal stays on its own line, as if ended with Enter.
- When a spring that plays in place is continued, its next frame begins a row below the cursor, so
  `fg` is followed by a blank line. No frame is skipped. If it was stopped in the instant of
  printing a frame, the shell's lines may lie on top of the interrupted one.
- The window is measured again for every frame. A dumb terminal always scrolls.
- Only the first line of piped input is the rhythm, and a blank one means the smith's own.
- A mistyped rhythm is asked for again at a terminal. From a pipe or the command line, it ends the
  program with exit code 2. The prompt and all messages go to standard error.
