# fingerpaint
Finger paint that smears and never turns brown, as a library for a game written in C.

A tube squirts paint on, and a sponge wipes wet paint off. A finger picks up wet paint, drags it along and leaves a ridge on each side of its trail. Two primaries mix. Where a third would join them, the older paint dries underneath, and the new paint lies on top. But if one of the three is only a trace, it dries by itself, out of sight, and the other two mix. Thin paint on dry takes a bright hue between the two colors. NOTES.md has the exact rules. The game keeps the touch input, the screen and all of the state.

## Build it, and see a picture
```sh
stet release fingerpaint.stet --lib c -o dist/c
cc -O2 -iquote dist/c hosts/c/demo.c dist/c/fingerpaint_rt.c dist/c/libfingerpaint.a -pthread -lm -o dist/demo
dist/demo > dist/demo.ppm
```
[hosts/c/demo.c](hosts/c/demo.c) stands in for the game. It paints blobs, swirls, waves and ropes, wipes across the ropes, and ends with two trails that swell and thin. Of its three straight strokes across the swirls, only the yellow one ends without a tap. [test/hosts.sh](test/hosts.sh) runs it, the tests in C and the two programs below.

## Call it
```c
#include <inttypes.h>
#include <stdio.h>
#include "fingerpaint.h"

enum { WIDTH = 320, HEIGHT = 200, CELLS = WIDTH * HEIGHT };
static fingerpaint_Wet wet[CELLS];  // Zeros are blank paper.
static fingerpaint_Dry dry[CELLS];
static fingerpaint_Pixel pixels[CELLS];  // Red, green, blue and alpha, a byte each.

int main(void) {
  fingerpaint_Grid grid = {.width = WIDTH, .height = HEIGHT};
  fingerpaint_MutablePixelSlice screen = {pixels, CELLS};

  // At the start, shade the whole canvas.
  fingerpaint_NothingOrProblem blank = fingerpaint_shade(
    &grid, (fingerpaint_WetSlice){wet, CELLS}, (fingerpaint_DrySlice){dry, CELLS},
    &(fingerpaint_Region){.right = WIDTH, .bottom = HEIGHT}, screen);
  if (blank.kind != fingerpaint_NothingOrProblem_ok) return 1;

  // Squirt a blob. A tube whose `from` and `to` differ makes a rope.
  fingerpaint_TubeStroke blob = {.from = {150, 100}, .to = {150, 100}, .radius = 40, .paint = {.yellow = 7000}};
  fingerpaint_ReportOrProblem squirted = fingerpaint_squirt(
    &grid, (fingerpaint_MutableWetSlice){wet, CELLS}, (fingerpaint_MutableDrySlice){dry, CELLS},
    (fingerpaint_TubeStrokeSlice){&blob, 1}, screen);
  if (squirted.kind != fingerpaint_ReportOrProblem_ok) return 1;

  printf("The tube gave %" PRIu64 " of yellow.\n", squirted.ok.paint.yellow.low);  // 18041312

  fingerpaint_Finger finger = fingerpaint_Finger_new(20);
  fingerpaint_Finger_dip(&finger, &(fingerpaint_Wet){.red = 50000});

  // In each frame, pass the latest strokes. Tap as a finger touches down, and again as it lifts.
  // A stroke that gives a radius changes the finger's size, so this trail widens halfway along.
  fingerpaint_Stroke strokes[] = {
    {.finger = 0, .from = {100, 100}, .to = {100, 100}},
    {.finger = 0, .from = {100, 100}, .to = {175, 100}},
    {.finger = 0, .from = {175, 100}, .to = {250, 100}, .radius = {.is_some = true, .value = 24}},
    {.finger = 0, .from = {250, 100}, .to = {250, 100}},
  };
  fingerpaint_RegionOrProblem shaded = fingerpaint_smear(
    &grid, (fingerpaint_MutableWetSlice){wet, CELLS}, (fingerpaint_MutableDrySlice){dry, CELLS},
    (fingerpaint_MutableFingerSlice){&finger, 1}, (fingerpaint_StrokeSlice){strokes, 4}, screen);
  if (shaded.kind != fingerpaint_RegionOrProblem_ok) return 1;

  printf("Redraw columns %d to %d.\n", shaded.ok.left, shaded.ok.right - 1);  // 73 to 283

  // Wipe across the trail, and off the edges.
  fingerpaint_SpongeStroke rub = {.from = {200, -50}, .to = {200, 250}, .radius = 15};
  fingerpaint_ReportOrProblem wiped = fingerpaint_wipe(
    &grid, (fingerpaint_MutableWetSlice){wet, CELLS}, (fingerpaint_DrySlice){dry, CELLS},
    (fingerpaint_SpongeStrokeSlice){&rub, 1}, screen);
  if (wiped.kind != fingerpaint_ReportOrProblem_ok) return 1;

  printf("Redraw columns %d to %d.\n", wiped.ok.region.left, wiped.ok.region.right - 1);  // 184 to 216
  fingerpaint_drop_Finger(&finger);
}
```
- **Grids** are stored row by row, with one pixel for each cell. A wet cell holds up to 65,535 of each primary, and 1,024 in all hides what's under it.
- **A finger** has a radius of 0 to 255 cells, and a `load` with one spot of paint for each cell under it. `dip` replaces the load, so it's how a finger gets fresh paint. The load is allocated, so make each finger by `Finger_new`, and not by copying another, and drop it once.
- **Strokes** are made in order. Send a tap, whose `from` and `to` are the same, when a finger touches down, and then start each stroke where the last one ended. The finger remembers its `pace` from one stroke to the next, so they can be as short as you like. Send another tap as the finger lifts, or its trail ends in a pale, square fade.
- **For a trail that swells and thins,** give each stroke the touch's `radius`, with `is_some` set. The finger takes that size as the stroke starts, and keeps it until another stroke changes it. A stroke doesn't taper, so short ones make a smoother edge. An initializer that leaves `radius` out gives none, but if you fill a stroke in field by field, zero it first.
- **A finger's paint** stretches or shrinks with it, so a wider trail is thinner. What a smaller finger has no room for waits in its `spare`, and feeds the trail, so count that too if you add up its paint. A change of size moves the `load`, so don't keep a pointer into it. To dip at a new size, first send a tap that gives the radius, off the canvas.
- **Streaks** keep their colors through a change of size, and their places to within two spots of the narrower finger. A streak can be hidden only where it would make mud with the paint beside it, as a blue line in orange would, and only if it's under two of those spots wide, or within two of the rim. It waits as spare paint in the same place, and comes out when the color on top runs out, and not just because the finger grows again. A broader streak can lose its edges that way, but not its middle.
- **A tube or a sponge** needs no state and no taps. Each stroke has its own radius, from 0 to 255, and acts at both of its ends and all the way between. A tube's `paint` is the depth of one or two primaries at its center. It tops cells up to that, so a tube that's held still adds no more. A sponge leaves dry paint.
- **A `Report`** from `squirt` or `wipe` has the `region` to redraw, and the `paint` that the call added or took. Each amount has 128 bits, and its `low` half is all of it unless the canvas has over four billion cells.
- **You can write to the grids yourself,** to load a picture or clear the page. Then `shade` that region, with a margin of one cell, which can hang over the edge. Dry paint is drawn from its `surface`, and not from its amounts.
- **Mistakes.** A grid of the wrong size, a stroke by a finger that you didn't pass, or a tube with all three primaries is returned as a `Problem`, and the call changes nothing. Data that breaks a rule in the header, such as a wet cell with all three primaries, is checked on every call, and aborts the process unless the call is inside `fingerpaint_TRY`, as below.

### Guard a call
**Give `fingerpaint_TRY` the heap that the fingers were made with.** That's `NULL` if you call `Finger_new` plainly, as this game does. With any other heap, it crashes when a finger changes size.
```c
#include <stdio.h>
#include "fingerpaint.h"

enum { WIDTH = 320, HEIGHT = 200, CELLS = WIDTH * HEIGHT };
static fingerpaint_Wet wet[CELLS];
static fingerpaint_Dry dry[CELLS];
static fingerpaint_Pixel pixels[CELLS];

int main(void) {
  fingerpaint_Grid grid = {.width = WIDTH, .height = HEIGHT};
  fingerpaint_Finger finger = fingerpaint_Finger_new(20);
  fingerpaint_Finger_dip(&finger, &(fingerpaint_Wet){.red = 50000});

  for (int frame = 0; frame < 20; frame++) {
    fingerpaint_Stroke stroke = {
      .from = {50 + 10 * frame, 100}, .to = {60 + 10 * frame, 100},
      .radius = {.is_some = true, .value = 15 + frame % 11},
    };
    fingerpaint_RegionOrProblem shaded;
    fingerpaint_TryStatus status = fingerpaint_TRY(NULL, shaded = fingerpaint_smear(
      &grid, (fingerpaint_MutableWetSlice){wet, CELLS}, (fingerpaint_MutableDrySlice){dry, CELLS},
      (fingerpaint_MutableFingerSlice){&finger, 1}, (fingerpaint_StrokeSlice){&stroke, 1},
      (fingerpaint_MutablePixelSlice){pixels, CELLS}));
    if (status != fingerpaint_RETURNED) {
      puts(fingerpaint_stopped());  // The finger is lost, so don't use it or drop it.
      return 1;
    }
    if (shaded.kind != fingerpaint_RegionOrProblem_ok) return 1;
  }

  fingerpaint_drop_Finger(&finger);
}
```
To use a heap of your own, put every call that makes, dips, smears or drops a finger inside `fingerpaint_TRY(&heap, …)`, with that same heap. If one of those calls stops, all of the heap's fingers are freed.

### Speed
On one core and a 1920 × 1080 canvas, a frame took 1.4 ms with one scribbling finger of radius 20, and 11 ms with ten. About 0.9 ms of that is the check of the wet grid, so skip frames that have no strokes. The work for each cell that a finger moves grows with its radius, and at 255 a stroke across the whole canvas took 1 s.

A change of size takes 0.05 to 0.08 ms at radii from 15 to 25, and up to 65 ms at 255. With fast fingers that took a new size from 15 to 25 in every frame, a frame took about as long as with steady ones of 25. With slow ones on a small canvas, it took about twice as long.

At radius 20, ten tubes take about half as long as ten fingers, and ten sponges about a third. They skip no points, so their work grows with the square of the radius. At 255, a tube took 3 s to cross the canvas, and a sponge 1 s.

## What's proved
These hold for any strokes, even off the edge, and for any canvas and fingers that pass the checks at run time. They're mostly about what can't go wrong. That a finger moves paint at all, and where it goes, is only tested.

### Every call
- **Nothing overflows or reads outside a grid,** and every smear, squirt and wipe ends.
- **Only the game's mistakes are refused:** a grid of the wrong size, a finger that wasn't passed, or a tube with all three primaries. A refused call changes nothing.
- **No mud.** No wet cell holds all three primaries, and nor does any spot of a finger or any dab of its spare paint.
- **Dry paint never moves.** No cell loses any, and its `surface` changes only when more dries there. The surface gains no more paint than dried. That goes for each primary too, unless the old surface and what dried have all three between them.

### Fingers
- **No paint is made or lost.** After a smear, the canvas and the fingers together have as much of each primary as before. That counts wet, dry and spare paint.
- **The rest is left alone.** A finger with no stroke doesn't change, and nor does a cell that no stroke reaches. A stroke reaches 1¼ radii plus 2½ cells from its line, across and down, at the size that its finger has for that stroke.
- **A finger keeps its size until one of its own strokes changes it,** and ends the frame at the last radius that they gave. A finger that has no spare paint gets none unless its size changes.
- **A change of size keeps all of the finger's paint,** and a clean finger becomes exactly a new one of that size.
- **Passing paint keeps a mixture's color, however thick it is.** Each time that wet paint passes from a spot to a cell or back, neither ends further from a mixture's proportions than the two were between them, but for two drops of rounding.
- **Nothing dries if a primary is missing** from the fingers that have strokes, and from the wet paint within their reach.
- **Where a spot lays paint in a cell, something dries exactly when the two hold all three primaries.** If one is only a trace, all of it dries by itself, and the `surface` stays as it was. Of several traces, the least dries. With no trace, all of the cell's wet paint dries, and a layer of up to 1,024 keeps its color exactly. If the dry layer has no room, the spot and the cell stay as they are.
- **A tap dries paint by that rule in every cell under the finger,** and nowhere else. That's proved for a tap that's alone in its frame.

### Tubes and sponges
Each acts at a row of points, which lie within half a cell of its stroke's line, across and down.
- **The report is exact.** The canvas's paint, wet and dry together, changes by just what the call reports, in each primary.
- **At each point, a tube follows the rules in NOTES.md** for how deep its paint is, what's topped up and what dries. It changes no cell that it doesn't cover.
- **Holding one tube still adds nothing.** The same blob twice in a row, in one call or in two, leaves the paint that one would, and the second call reports none. That needs nothing else to touch those cells in between: two overlapping tubes with all three primaries between them dry each other, and add paint in every frame.
- **A sponge empties exactly the cells that it covers,** and leaves dry paint alone.

### The picture
- **The screen keeps up.** After a smear, a squirt or a wipe, a pixel is what `shade` would draw, unless it was already out of date and the call didn't change how its cell looks. The region that's returned is on the canvas, and has every pixel that changed.
- **`shade` draws exactly its region.** Each pixel depends only on its own cell and the depth of wet paint in the four beside it.
- **No pixel is drawn brown or gray.** Brown means that 200 > red ≥ green ≥ blue. Gray means that the channels differ by less than 50 and are all under 200, or by less than 10 and are all under 230. A faint stain can still be a neutral off-white.
- **New paint never makes solid dry paint look white.** Dry paint is solid if its `surface` hides at least 15/16 of the paper, as 960 of one or two primaries does. It stays solid whatever dries on it, and its pixel always has a channel below 170. Where any wet paint on it is flat, the highest and lowest channels differ by at least 100.
- **A ridge catches the light whichever way it runs.** One of its two faces gets light in proportion to its steepness, up to a limit, and no face gets more than if it were turned toward the top left.

## What's only tested
- That paint does move: it's picked up and dragged by a finger of any size, mixed, and piled into ridges. So is which cells a drag lays paint in, and therefore which ones it dries.
- That a frame's strokes are made in order, and that two fingers that both have strokes aren't mixed up.
- That a drag leaves its trail wherever it starts, and lays about as much paint however it's cut into strokes.
- That one mixture keeps its color over a whole smear, where the rounding could add up, and that different ones still mix when a spot and a cell are full.
- Where a finger's paint goes when its size changes: that it covers the new width, that each streak keeps its color, its place and its own paint however narrow it is, which streaks can be hidden, and that they don't blur as the size keeps changing. So is that spare paint feeds the trail until it's gone.
- That a stroke uses the whole of its new size, and that fingers of radius 20 or less that never change size paint what they always did, unless a spot or a cell fills up. That's tested against checksums from an earlier library.
- That a stroke's points run from one end to the other with no gaps, and that a rope is a blob at each of them, in order. Ropes, and frames of several tubes, are tested against a slow model.
- Which `Problem` a refused call returns.
- That the part of a finger that's off the canvas keeps its paint, and that a finger comes clean.
- That once a trace has dried, the other two primaries mix just as they would have without it.
- Which color a mixture has, and how thin paint blends with the surface: that the hue goes steadily from one to the other, and the same way round for nearly even mixtures. The proofs about the screen use the library's own functions for those, and for the light.
- How much a slope's light changes its pixel, and so that a real stroke's ridges can be seen in every direction. That an even coat and dry paint look flat.
- That the region that's returned is no larger than the strokes need.
- What `Finger_new` and `Finger_dip` put on a finger.
- The calls from C, the programs on this page, that tubes and sponges of radius 20 are no slower than fingers, and that fingers that keep changing from 15 to 25 take at most half as long again as steady ones, or twice as long if they move one cell a frame.

## What's checked at run time
Each call checks the data that the game passes in: that no wet cell, spot or dab holds all three primaries, that a finger's load is the right size for its radius, that each dab is under one of its spots, and that the canvas's width and height aren't negative.
