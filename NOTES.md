# Notes

## Open questions about the spec
- **Which paint is "older"?** We take it to be all of the wet paint that was in the cell, even a primary that the finger also carries. Green laid on orange dries the whole orange, and not only its red.
- **Do fingers count as wet cells?** We say yes, since a muddy finger could only lay mud. So a finger never picks up the primary that would be its third.
- **Does a trace count as a primary?** We say yes, since no wet cell may hold all three. So blue dries a yellow that has a little red in it, where a child might expect green. And a finger with too little blue to see, such as a coat of 40, still dries the orange that it crosses. The alternative is for a trace to stay on the finger, or to dry by itself.
- **May a thin third primary look white?** We cancel equal parts of the three, so that they can't look brown. So a blue trail over orange turns as white as the paper where it has thinned to about 340, and then orange again, though the paint is all still there. The alternative is to go from one color to the other by way of a hue, such as purple.
- **Should ridges show in every direction?** There's one light, at the top left, so a stroke that runs straight toward it or away from it looks flat. Its ridges are there, but have no shine or shadow. The alternative is a second, weaker light.
- **Should the library pour paint?** We leave that to the game, which is aborted if it adds a third primary to a wet cell. The alternative is a call that pours, and dries what's there if it has to.
- **What counts as brown or gray?** We use the limits in README.md, which nobody has tried on a child. They allow a bright lime in shadow, and a faint blue stain that's a neutral off-white.

## Rules that must always hold
1. Smearing never makes or loses paint. The red on the canvas and the fingers adds up to the same whole number afterward, and so do the yellow and the blue.
2. No wet paint holds all three primaries, on the canvas or on a finger.
3. Dry paint never moves, and nor does the color that it shows.
4. Paint dries only when a third primary lands on it. Otherwise it stays wet, and mixes.
5. A stroke can run off the edge, however far, and no paint is lost and nothing crashes.
6. The screen keeps up: after a smear, every pixel shows the paint that's there now.
7. The picture never turns brown or gray.

## Other rules
- Paint never dries with time.
- A stroke is made by the finger that it names. It leaves the other fingers alone, and any paint that's beyond its ridges.
- A thin layer keeps its color when it dries, including what showed through it.
- What doesn't fit in a full cell or on a full spot of a finger stays where it was. If a cell's dry layer is too full to take the older paint, the third primary stays on the finger.
- The part of a finger that's off the canvas keeps its paint, and lays it when it comes back.
- A finger that's dragged far enough over blank paper comes completely clean. A faint stain, of up to about 80 of each primary, can't be dragged, whatever the finger's size.
- A finger with a radius over 20 presses every few cells as it moves, from every 2nd up to every 13th at radius 255. So a shorter move than that may leave no mark, and a very wide trail has fine ripples.
- A tap leaves a fingerprint and no ridges. A finger of radius 0 never leaves ridges.
- Where thin wet paint lies over dry, the two colors blend, or look pale if together they'd have all three primaries.
- Only wet paint has highlights and shadows. They reach one cell past its edge, and the light comes from the top left. Dry paint looks flat.
