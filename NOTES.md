# Notes

## Open questions
- SPEC.md asks for animation from a program that "reads and prints whole lines". Every frame is
  printed as whole lines, and no single key is ever read. On a terminal that can hold the packet, a
  frame begins by moving the cursor up over the one before it. Is that one move allowed? If not,
  `--scroll` should become the default.

## Rules that must always hold
1. The same phrase always grows the same plant: heavy strokes lengthen the stem, light ones open
   leaves, and rests curl into tendrils.
2. Each packet visibly descends from the last. All of last spring's plant is still there, and a
   mistake that she liked has been added to it.
3. The hammers never land together.
4. The rhythm reads in silence, and without color: the beats are evenly spaced, and a heavy blow, a
   light one and a rest each look different.
5. No beat is lost when she misses it. He fills it with the stroke that she would have played.
6. The new apprentice is taught the first rhythm, with every mistake that was ever kept.
