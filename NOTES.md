# Notes

## Open questions about the spec
None.

## Rules that must always hold
1. Smearing never makes or loses paint, and never crashes, even if a finger changes its size, or a stroke runs off the edge, however far. The red on the canvas and the fingers adds up to the same whole number afterward, and so do the yellow and the blue.
2. No wet paint holds all three primaries, on the canvas or on a finger. Fingers count as wet cells, so a finger never picks up the primary that would be its third.
3. Dry paint never moves, and nor does the color that it shows. A cell's `surface` changes only when more dries there, and gains no more paint than dried. That goes for each primary too, unless the old surface and what dried have all three between them.
4. Nothing dries unless all three primaries meet, where a spot of a finger or a tube's drop lands on a cell, and even then a trace never dries another color. Otherwise paint stays wet, and mixes.
5. The screen keeps up: after a smear, a squirt or a wipe, every pixel shows the paint that's there now.
6. The picture never turns brown or gray. Brown means that 200 > red ≥ green ≥ blue. Gray means that the channels differ by less than 50 and are all under 200, or by less than 10 and are all under 230. A faint stain can still be a neutral off-white.
7. New paint never makes solid dry paint look white. Dry paint is *solid* if its `surface` hides at least 15/16 of the paper, as 960 of one or two primaries does. It stays solid whatever dries on it, and its pixel always has a channel below 170. On it, a flat coat of any color and thickness has highest and lowest channels that differ by at least 100.
8. The canvas's paint, wet and dry together, changes by exactly what a squirt or a wipe reports, in each primary.
9. Holding a tube still adds nothing: the same blob twice in a row is the same as once, so long as nothing else touches those cells in between.
10. A stroke leaves no mark beyond the reach of a finger of its own size, which is 1¼ radii plus 2½ cells from its line, across and down.
11. A change of size keeps a finger's streaks. A *streak* is a patch of spots in which none has over 2½ times as much of a primary as the one beside it. However narrow it is, each keeps:
    - **Its own paint.** It can come out thicker or thinner than the rest, and so can one part of it, but an even coat stays even. The exception is thousands of changes with no painting in between, which can make it lumpy.
    - **Its order and its place,** give or take two spots of the narrower finger. They're counted across and down, between the spot that a color is on and its exact place. However often the size changes, it blurs no further than it would at the smallest size that the finger has had.
    - **Its color,** apart from rounding, and from blending with the paint right beside it. Differences of under 1% in its mixture count as rounding, and can shift it by a small part of that. Streaks that shrink into one spot mix, starting with the one at its middle, and a color that would make mud there waits under that spot as spare paint, whole.
12. Smearing one mixture by itself never changes its color, apart from rounding.

## Other rules
### Drying
- Where a spot and a cell hold all three primaries between them, a primary is a *trace* if the cell has at most 80 of it and the spot at most 640. That goes for taps, drags and ridges alike.
- A trace dries alone: all of it, from both the cell and the spot, into that cell's dry paint. The other two primaries then mix as if it had never been there, so the spot picks paint up as well as laying it.
- Of several traces, only the one with the least on the cell and spot together dries. On a tie that's red, and then yellow.
- A trace sinks out of sight. The color that the cell's dry paint shows doesn't change.
- With no trace, the older paint dries. That's all of the cell's wet paint, even a primary that the finger also carries, so green laid on orange dries the whole orange.
- If the dry layer has no room for the trace, or for the older paint, nothing passes between that spot and that cell.
- A layer of up to 1,024 keeps its color when it dries, including what showed through it, unless it's a trace.
- Paint never dries with time.

### Smearing
- Paint that's too much for a cell, or for a spot of a finger, mixes in all the same, and the excess goes back where it came from, in the mixed color. So different mixtures mix however thick they are, and a full ridge can tint the finger.
- Each primary is rounded by itself, which can take a mixture two units further from its proportions each time that paint passes. So hundreds of rubs over one place can shift a mixture's hue where it has worn thin.
- The part of a finger that's off the canvas keeps its paint, and lays it when it comes back.
- A finger that's dragged far enough over blank paper comes completely clean.
- A stain can be too faint to drag, and how faint depends on the finger. One of radius 5 drags as little as 23 of a primary, and one of radius 20 needs 83. No finger needs more than that.
- A finger with a radius over 20 presses at the first cell of a drag, and then every few cells that it moves, from every 2nd up to every 13th at radius 255. So a very wide trail has fine ripples, and can stop that far short of the drag's end. A stroke that starts where the finger's last drag ended carries that drag on, even after a tap, a dip or a change of size, unless the finger was clean when its size changed.
- A tap leaves a fingerprint and no ridges. A finger of radius 0 never leaves ridges.

### Changing a finger's size
- A stroke that gives a radius goes by that size in everything. A clean finger paints exactly as one that was made at that size would.
- A change of size dries none of the finger's paint, and lays none on the canvas.
- A change of size fills a spot no further than 57,000 of a primary. The rest stays on the finger as *spare paint*, under that spot. It tops the spot up to that line after each press, unless that would make mud, and it stretches with the rest. A dip wipes it off.

### Squirting and wiping
- A tube's or a sponge's stroke acts at its start, and then at each cell that a finger's center would pass, up to its end. It skips none, whatever its radius. If its ends are the same, it acts once.
- At each point it covers the cells where D < R. D is the square of the cell's distance from the point, and R is radius × radius + radius + 1. What's off the canvas is skipped, and isn't counted.
- A tube offers each covered cell a *drop*, which has depth × (R − D) / R of each primary, rounded down. Each primary becomes the greater of the cell's amount and the drop's.
- Where a cell and a drop hold all three primaries between them, that's settled first, by the rules for drying. But a drop lands whole, so a primary is a trace only if each has at most 80 of it. Only the cell's part of a trace dries. The drop's part stays in the tube, and isn't counted.
- If the dry layer has no room for what must dry, the cell stays as it is.

### Refusals
- A tube with all three primaries is refused even if it's off the canvas.
- If a grid is the wrong size, that's the problem that's returned, whatever other mistake the call has.

### How paint looks
- A pixel depends only on its own cell, and on the depth of wet paint in the four beside it.
- Where thin wet paint lies over dry, the two colors blend. If they have all three primaries between them, the hue goes round the color wheel from the dry color to the wet one as the coat thickens, and loses none of its strength.
- To choose the way round, each color counts as the nearest of red, orange, yellow, green, blue and purple, and the shorter way is taken. Opposites go in the reverse of that order, so blue on orange goes by red and purple, and orange on blue by green and yellow.
- So the way round switches at three parts of one primary to one of the other, and a thin trail shows a seam where the dry paint crosses that mixture.
- If the game itself writes all three primaries into a dry cell's `surface`, equal parts of them cancel, and the paper shows through in their place.
- Only wet paint has highlights and shadows, and they reach one cell past its edge. An even coat and dry paint look flat.
- Ridges show whichever way a stroke runs: one of a ridge's two faces gets light in proportion to its steepness, up to a limit. The strongest shine faces the top left, and slopes that face the top right or the bottom left have a weaker one.
