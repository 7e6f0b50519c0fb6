# Notes

## Open questions about the spec
- **Which paint is "older"?** We take it to be all of the wet paint that was in the cell, even a primary that the finger also carries. Green laid on orange dries the whole orange, and not only its red.
- **Do fingers count as wet cells?** We say yes, since a muddy finger could only lay mud. So a finger never picks up the primary that would be its third.
- **Does a trace count as a primary?** We say yes, since no wet cell may hold all three. So blue dries a yellow that has a little red in it, where a child might expect green.
- **What counts as brown or gray?** We use the limits in README.md, which nobody has tried on a child. They allow a bright lime in shadow, and a faint blue stain that's a neutral off-white.

## Rules that must always hold
1. Smearing never makes or loses paint. The red on the canvas and the fingers adds up to the same whole number afterward, and so do the yellow and the blue.
2. No wet paint holds all three primaries, on the canvas or on a finger.
3. Dry paint never moves, and nor does the color that it shows.
4. Paint dries only when a third primary lands on it. Otherwise it stays wet, and mixes.
5. A stroke can run off the edge, however far, and no paint is lost and nothing crashes.
6. The screen keeps up: after a smear, every pixel shows the paint that's there now.
7. The picture never turns brown or gray.

## Other rules
- Paint never dries with time.
- A stroke is made by the finger that it names. It leaves the other fingers alone, and any paint that's beyond its ridges.
- A thin layer keeps its color when it dries, including what showed through it.
- What doesn't fit in a full cell or on a full spot of a finger stays where it was. If a cell's dry layer is too full to take the older paint, the third primary stays on the finger.
- The part of a finger that's off the canvas keeps its paint, and lays it when it comes back.
- A finger that's dragged far enough over blank paper comes completely clean. A faint stain, of up to about 80 of each primary, can't be dragged, whatever the finger's size.
- A finger with a radius over 20 presses every few cells as it moves, from every 2nd up to every 13th at radius 255. So a shorter move than that may leave no mark, and a very wide trail has fine ripples.
- A tap leaves a fingerprint and no ridges. A finger of radius 0 never leaves ridges.
- Where thin wet paint lies over dry, the two colors blend, or look pale if together they'd have all three primaries.
- Only wet paint has highlights and shadows. They reach one cell past its edge, and the light comes from the top left. Dry paint looks flat.
