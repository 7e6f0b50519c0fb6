# Reviews
Bugs 1 to 4 below have been fixed, and the owner has answered each question, in the ticket at 59dd30e.

## 2027-01-07, at 76ee233
All of this was tried from C, against a release build. Amounts are (red, yellow, blue), and points are (x, y).

- 60,000 random dips, smears, changes of size, squirts and wipes, on canvases from 0 × 0 to 60 × 60, with points out to the limits of an int32 and radii up to 255. The paint always added up, none was mud, and the pixels always matched `shade`.
- Changes of size on fingers streaked by ropes, or by lines of each width and place, 100,000 changes in a row, and their time and memory. Streaks don't keep drifting, and nothing leaks.
- Slow drags at many angles and speeds, a stain of 83 at every radius, shrunken fingers dragged until they're clean, and tubes held still.

### Bugs, worst first
**1. When a finger shrinks, a narrow streak can jump to the other side of the trail.**
- Input: the canvas is 301 × 101. In columns 0 to 80, rows 0 to 59 are wet (10000, 10000, 0), and rows 60 to 100 are (0, 20000, 0). But row 37 is a blue line, (0, 0, 20000), and row 64 has a stain too faint to see, (0, 20000, 10). A clean finger of radius 20 taps at (50, 50), and then drags from (150, 50) to (250, 50), giving radius 19.
- Right answer: the blue streak stays in the upper half of the trail, and the lower half stays yellow. The ticket says that the trail "carries on in the same colors" and that "its streaks keep their order from side to side", and so does NOTES.md. With no radius, the drag lays 88,645 of blue in the upper half and 96 in the lower.
- What it did: it lays no blue in the upper half, and 93,935 in the lower. A bright green line runs through the yellow, 26 rows from where the blue was: (170, 63) is (0, 558, 588).
- The same happens from radius 25 to 15, and from 20 to 10 with the line in rows 39 and 40.
- Tubes alone can set it up, though that was rare among random ropes. On a blank 300 × 121 canvas, squirt ropes of depth 20,000 from x = 10 to 70, in this order: red at y = 64 (radius 1), blue at 40 (8), yellow at 41 (6), yellow at 67 (3) and blue at 58 (6). Drag a clean finger of 20 from (20, 60) to (100, 60). Over 99% of its red is 3 or 5 rows below its center. Once it takes radius 10, all of the red is 9 rows below, at the rim.
- NOTES.md does say that paint "goes to the other spots that have those primaries", but the ticket doesn't allow that to reorder streaks.

**2. A wide finger can be dragged a long way and leave no mark.**
- Input: on a blank 600 × 600 canvas, a finger of radius 50 is dipped in red 50,000. It goes from (102, 101) to (402, 401) in 200 strokes, with no taps. They move by (2, 1) and (1, 2) in turn, as a slow, steady diagonal does once it's rounded to cells.
- Right answer: a trail. NOTES.md says that a wide finger "presses every few cells as it moves", and that only a shorter move than that may leave no mark. One stroke between the same ends paints 58,344 cells, and the same 200 strokes from (102, 102) paint 57,134.
- What it did: no cell is painted.
- It takes a radius over 40 and a very steady hand, so it's rare.

**3. The smallest change of size can turn an orange streak much yellower.**
- Input: the canvas is 301 × 101. Columns 0 to 80 are wet (20000, 0, 0), but for rows 37 and 38, which are (20000, 20000, 0). The finger and its strokes are as in bug 1.
- Right answer: an even orange streak, as with no radius, where (170, 38) is (563, 563, 0). The ticket asks for the same colors, and NOTES.md allows at most about one and a half times as much yellow as red.
- What it did: (170, 38) is (598, 1125, 0), which is 1.9 times. From radius 25 to 15, a streak of three rows reached 1.7 times. Streaks that were a quarter of the finger wide kept to NOTES.md's limits, except at radius 2.

### For the owner to decide
- **Should a streak vanish when the finger shrinks?** Without the stain in bug 1, going from radius 20 to 19 takes the blue streak out of the trail altogether. It waits on the finger as spare paint, as NOTES.md says.
- **Should two tubes that are held still keep adding paint?** An orange tube (7000, 7000, 0) at (45, 50) and a blue one (0, 0, 7000) at (55, 50), both of radius 20, dry each other in every frame. Each frame after the first reports another 3,740,107 of each primary. That follows the rule for drops, but a game that counts what's left in its tubes would see them drain.
- **Is compiling an old game again enough?** The ticket says so, but one that fills in a `Stroke` field by field, without zeroing it, passes whatever was in memory as the radius. With bytes of 1 there, a finger of radius 5 became 1, with no error. README.md warns of it.

## 2027-01-07, second review, at 1fb6895
This looks where the review above didn't. The code hasn't changed since, so its bugs are still open. It was all tried from C, against a release build, and amounts and points are written as above.

- Fingers that grow, and paint at the rim: 136,000 taps among random blobs, each followed by a change of size between 15 and 25.
- 20,000 random calls with no change of size, on this library and on the one from before the ticket (da645eb). The canvas, loads, pixels, regions and reports were identical.
- Pictures of ridges on slow diagonals and circles, and of streaks under a size that jitters or swells. They looked right, though a slow drag's ridges are softer.
- Very thick mixtures, a full dry layer, and the time that slow fingers take to change size.
- README.md's example, a finger that's passed from thread to thread, a load in the game's own memory, and changes of size inside `fingerpaint_TRY`.

### Bugs
**4. When a finger grows, a streak at its rim can jump to the other side of the trail.** It looks like bug 1, but here the finger grows, and there are only two primaries, so no mud is being avoided.
- Input: the canvas is 201 × 201. In columns 30 to 70 of rows 130 to 170, the cells where x + y ≥ 207 are wet (0, 0, 60000), and the others are (0, 20000, 0). But those where x + y = 197 have a stain too faint to see, (0, 20000, 10). A clean finger of radius 5 taps at (50, 150), so its lower right rim touches the blue. Then it drags from (110, 90) to (160, 40), giving radius 8.
- Right answer: a green edge on the trail's lower right side, and plain yellow on its upper left. The ticket says that the trail "carries on in the same colors across its new width, and its streaks keep their order", and NOTES.md lets a streak's edge move by two spots. With no radius, the drag lays 35,909 of blue on the lower right (x + y > 200) and 24 on the upper left, and (118, 91) is (0, 886, 517).
- What it did: it lays no blue on the lower right, and 30,782 on the upper left, where two green lines appear. (118, 76) is (0, 221, 121).
- The same happens from radius 15 to 25, with the blue at x + y ≥ 221. With no radius that lays 9,434 and 78, and with the radius, 0 and 11,152.
- It takes a thin streak on a slanting part of the rim, and the same primary somewhere else on the finger. Among the random taps, only 3 moved a primary's center by over half a radius.

### For the owner to decide
- **Should smearing one thick mixture change its color?** On a blank 900 × 101 canvas, squirt a red-orange rope of (30000, 10000, 0) and radius 35 from (40, 50) to (500, 50). Tap a clean finger of 20 at (50, 50), and drag it to (850, 50). The trail is a plain orange, (4436, 3239, 0) at (600, 50), and the rope is left redder, (29749, 6324, 0) at (300, 50). That follows NOTES.md's rule for a full spot. A rope of (12000, 4000, 0) keeps its color.
- **Is half as long again "little longer"?** On a 1920 × 1080 canvas, ten fingers that each moved one cell a frame took 1.5 ms a frame at a steady 25, and 2.3 ms with a new size from 15 to 25 in every frame. On 320 × 200 it was about twice as long, 0.9 ms against 1.8. README.md says "up to a tenth longer", which was about right for one finger on the large canvas, or for fast ones.
- **Should README.md say which heap to give `fingerpaint_TRY`?** A game that calls `Finger_new` plainly, and `smear` inside `fingerpaint_TRY(&heap, …)`, worked before the ticket, and still does until a stroke changes a size. Then it dies of a segmentation fault. That breaks a rule in fingerpaint_rt.h, so it's the game's mistake, but README.md suggests `fingerpaint_TRY` without a word on heaps. It works with NULL for the heap, or with the same heap for both calls.
