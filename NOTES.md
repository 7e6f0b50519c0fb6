# Notes

## Open questions about the spec
- **Which paint is "older"?** We take it to be all of the wet paint that was in the cell, even a primary that the finger also carries. Green laid on orange dries the whole orange, and not only its red.
- **Do fingers count as wet cells?** We say yes, since a muddy finger could only lay mud. So a finger never picks up the primary that would be its third.

## Rules that must always hold
1. Smearing never makes or loses paint. The red on the canvas and the fingers adds up to the same whole number afterward, and so do the yellow and the blue.
2. No wet paint holds all three primaries, on the canvas or on a finger.
3. Dry paint never moves.
4. Paint dries only when a third primary lands on it. Otherwise it stays wet, and mixes.
5. A stroke can run off the edge, however far, and no paint is lost and nothing crashes.
6. The screen keeps up: after a smear, every pixel shows the paint that's there now.
7. The picture never turns brown or gray.
