# Notes

## Rules that must always hold
1. The same phrase always grows the same plant: heavy strokes lengthen the stem, light ones open
   leaves, and rests curl into tendrils.
2. Each packet visibly descends from the last. All of last spring's plant is still there, and a
   mistake that she liked has been added to it.
3. The hammers never land together.
4. The rhythm reads in silence, and without color: the beats are evenly spaced, and a heavy blow, a
   light one and a rest each look different.
5. No beat is lost when she misses it. He fills it with the stroke that she would have played.
6. The new apprentice is taught the first rhythm, with every mistake that was ever kept.
7. Nothing ever hides any part of a hammer. In every frame both are seen whole, with the arms that
   hold them and in their own colors.
8. A finished packet shows its whole plant.
9. Nothing ever hides a face, the word for what landed, the label, the advice or the caption.
10. Every beat of the score is shown, rests included, and leaves its seed in its player's furrow.
11. A frame is printed over the last only if the window is at least as wide as the packet, and
    taller. Earlier packets are never printed over.

## Other rules
- Every life has the same twelve chapters. A fumble is kept in springs 1, 3, 9, 17, 24 and 31, and
  dropped in 2 and 10. The first rhythm decides which fumbles they are, where they fall, and the
  wording of names and advice.
- A fumble is one extra stroke, and no kind of fumble is made twice in a life.
- A packet is named for the phrase that is called on it. It ends by showing the plant of the phrase
  that is saved, so a kept mistake flowers one spring before its variety gets a packet.
- A flower's family comes from the phrase's plain strokes. Each mistake shifts its color, and it
  gets fuller at one, three and five mistakes.
- A joint holds six shoots. More climb on a thin runner, which isn't stem.
- A hammer is in front of the plant, and hides only the spots that it fills. The plant is in front
  of the sparks, and a low, wide shoot can cover the tip of a smith's hair.
- The word `(rest)` stands right beside its player's lowered hammer, on the anvil's side: `▀▀▀(rest)`
  for the master, and `(rest)▀▀▀` for the apprentice.
- She misses beats from spring 17 on, her own before his. All of the first rhythm is hers, even an
  odd stroke. The last blow that she has left is his first mistake.
- A rhythm needs one blow, and may be any length. Spaces and `|` in it are ignored. A tall plant or
  a long score makes a taller packet, and one that doesn't fit the window scrolls.
- An argument that has only a rhythm's marks is part of the rhythm, even if it begins with a dash,
  as `-xX` and `-v` do.
- In a window that's too narrow, a warning stays for four seconds, and then the packets play anyway.
- The window is measured again for every frame. A dumb terminal always scrolls.
- Only the first line of piped input is the rhythm, and a blank one means the smith's own.
- A mistyped rhythm is asked for again at a terminal. From a pipe or the command line, it ends the
  program with exit code 2. The prompt and all messages go to standard error.
